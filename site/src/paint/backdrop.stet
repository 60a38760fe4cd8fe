// The sky, the trees, the hedge and the soil, which are all worked out for each pixel.
import shading { Rgb, Vec2, abs, exp, floor, fract, noise, sin, smoothstep, srgb, vec2 }
import ../garden/space { ground }
import ./light { Light }

const rainy_sky = srgb(0x4c7088)
const rainy_horizon = srgb(0x9fbfbc)
const clear_sky = srgb(0x4b9cc9)
const clear_horizon = srgb(0xd9e8c8)
const sunlight = srgb(0xffe2a0)
const foliage = srgb(0x0b3038)
const topsoil = srgb(0x4d3328)
const subsoil = srgb(0x1f1518)
const pebble = srgb(0x66524a)
const moss = srgb(0x4f8a3c)

const sun_center = vec2(126, 15)

pub fn color_at(at: Vec2, light: Light) -> Rgb {
  if at.y > ground { return light.on(soil(at, light)) }

  air = sky(at, light)
  var color = air
  for row in 0..3 { color = with_trees(color, air, at, F32(row), light) }
  color + sunbeams(at, light)
}

fn sky(at: Vec2, light: Light) -> Rgb {
  high = rainy_sky.mix(clear_sky, light.sun)
  low = rainy_horizon.mix(clear_horizon, light.sun)
  drifted = (at + vec2(light.time * 0.6, 0)) * vec2(0.022, 0.11)
  wisps = smoothstep(0.5, 1.1, noise(drifted) + noise(drifted * 3.1) * 0.3)
  from_sun = (at - sun_center).length()
  shine = exp(-from_sun / 12) * 0.7 + smoothstep(5.2, 4.4, from_sun) * light.sun
  high.mix(low, smoothstep(-12, 52, at.y)).mix(low, wisps * 0.45)
    + sunlight * (shine * (0.2 + 0.8 * light.sun))
}

// Each row of trees is lower, nearer and darker than the last, so the plant stands out from them.
fn with_trees(behind: Rgb, air: Rgb, at: Vec2, row: F32, light: Light) -> Rgb {
  x = at.x + row * 71
  crowns = abs(sin(x * 0.075)) * 7 + abs(sin(x * 0.27 + sin(x * 0.1))) * 2 + abs(sin(x * 0.9)) * 0.6
  top = 34 + row * 14 + noise(vec2(x * 0.025, row)) * 12 - crowns
  if at.y < top - 1 { return behind }

  dapple = noise(vec2(x + at.y * 0.5, at.y * 1.5 - x * 0.4) * 0.42)
  leafiness = 1 + smoothstep(0.6, 0.68, dapple) * 0.16 * smoothstep(top + 22, top, at.y)
  haze = 0.42 * exp(-row * 1.05) * smoothstep(top + 60, top - 10, at.y)
  trees = light.on(foliage).mix(air * Rgb { r: 0.55, g: 0.9, b: 0.9 }, haze) * leafiness
  behind.mix(trees, light.cover(top - at.y))
}

fn sunbeams(at: Vec2, light: Light) -> Rgb {
  away = at - sun_center
  beams = noise(away.normalize_or_zero() * 7 + vec2(light.time * 0.06, 0))
  reach = smoothstep(4, 30, away.length()) * smoothstep(140, 20, away.length())
  sunlight * (smoothstep(0.4, 0.9, beams) * reach * light.sun * 0.06)
}

fn soil(at: Vec2, light: Light) -> Rgb {
  depth = at.y - ground
  earth = topsoil.mix(subsoil, smoothstep(0, 15, depth + noise(at * vec2(0.1, 0.5)) * 4))

  // Each cell of a grid may have a pebble somewhere inside it.
  cell = (at / vec2(5, 3.4)).map(floor)
  center = vec2(noise(cell * 7), noise(cell * 11 + 3)) * 0.5 + 0.25
  size = noise(cell * 5 + 9) * 0.5 - 0.27
  stone = light.cover((((at / vec2(5, 3.4)).map(fract) - center).length() - size) * 4)
  turf = light.cover(depth - 0.6 - noise(vec2(at.x * 0.8, 0)) * 1.1)
  earth.mix(pebble, stone * 0.4).mix(moss * (1 - depth * 0.3), turf)
}
