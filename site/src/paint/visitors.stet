// Butterflies and fireflies. They have no state, since the time alone says where each one is, and
// they never land, since only water may bend a leaf.
import shading { Rgb, Vec2, abs, noise, sin, smoothstep, srgb, vec2 }
import ../garden/space { ground, width }
import ./light { Light }
import ./shapes { Shape, disc, glow, oval, stroke }

const wing_colors: [Rgb; _] = [srgb(0xff9a3c), srgb(0xf8f0d8), srgb(0xd8a0ff)]
const body_color = srgb(0x302020)
const firefly_color = srgb(0xe8ff80)

fn wandering(seed: Int, time: F32) -> Vec2 {
  lane = F32(seed) * 13
  across = shading.random(seed) * 0.7 + noise(vec2(time * 0.08, lane)) * 0.5 - 0.1
  vec2(across * width, ground - 4 - noise(vec2(time * 0.17, lane + 5)) * 38)
}

pub fn butterfly_place(k: Int, time: F32) -> Vec2 {
  wandering(k, time) + vec2(0, sin(time * 4.5 + F32(k)) * 0.7)
}

pub fn firefly_place(k: Int, time: F32) -> Vec2 { wandering(k + 50, time * 0.6) }

// Each flower that has bloomed brings another, up to a dozen.
pub fn butterflies(flowers: Int, light: Light) -> List<Shape> {
  var parts = List<Shape>()
  for k in 0..min(flowers + 1, 12) {
    beat = light.time * 9 + F32(k)
    at = butterfly_place(k, light.time)
    for part in butterfly(wing_colors[k % 3], 0.3 + abs(sin(beat))) {
      parts.push(part.placed(at, 1).faded(smoothstep(0.7, 0.5, light.night)))
    }
  }

  parts
}

fn butterfly(color: Rgb, spread: F32) -> List<Shape> {
  wings = [vec2(spread, 1), vec2(-spread, 1)].flat_map(side => [
    oval(Vec2.zero(), side * vec2(0.9, 1), 0.4, color * 0.7),
    oval(Vec2.zero(), side * vec2(1.4, -1.2), 0.55, color),
  ])

  wings + [stroke(vec2(0, -0.5), vec2(0, 0.6), 0.15, body_color)]
}

pub fn fireflies(light: Light) -> List<Shape> {
  var parts = List<Shape>()
  for k in 0..36 {
    at = firefly_place(k, light.time)
    blink = smoothstep(-0.3, 0.8, sin(light.time * 1.4 + F32(k) * 2.1))
    brightness = blink * smoothstep(0.5, 0.9, light.night)
    parts.push(glow(at, 2.4, firefly_color).faded(brightness * 0.3))
    parts.push(disc(at, 0.22, firefly_color).luminous().faded(brightness))
  }

  parts
}
