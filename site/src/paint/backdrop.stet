// The sky, the trees and the soil, which are all worked out for each pixel.
import shading { Rgb, Vec2, abs, exp, floor, fract, noise, rgb, sin, smoothstep, srgb, vec2 }
import ../garden/space { ground }
import ./light { Light }
import ./sky

const foliage = srgb(0x0b3038)
const topsoil = srgb(0x4d3328)
const subsoil = srgb(0x1f1518)
const pebble = srgb(0x66524a)
const moss = srgb(0x4f8a3c)

pub fn color_at(at: Vec2, light: Light) -> Rgb {
  if at.y > ground { return light.on(soil(at, light)) }

  air = sky.haze(at, light)
  var color = sky.with_heavens(air, at, light)
  for row in 0..3 { color = with_trees(color, air, at, F32(row), light) }
  color + sky.sunbeams(at, light)
}

// Each row of trees is lower, nearer and darker than the last, so the plant stands out from them.
fn with_trees(behind: Rgb, air: Rgb, at: Vec2, row: F32, light: Light) -> Rgb {
  x = at.x + row * 71
  crowns = abs(sin(x * 0.075)) * 7 + abs(sin(x * 0.27 + sin(x * 0.1))) * 2 + abs(sin(x * 0.9)) * 0.6
  top = 34 + row * 14 + noise(vec2(x * 0.025, row)) * 12 - crowns
  if at.y < top - 1 { return behind }

  dapple = noise(vec2(x + at.y * 0.5, at.y * 1.5 - x * 0.4) * 0.42)
  leafiness = 1 + smoothstep(0.6, 0.68, dapple) * 0.16 * smoothstep(top + 22, top, at.y)
  haze = 0.42 * exp(-row * 1.05) * smoothstep(top + 60, top - 10, at.y)
  tint = light.by_hour(rgb(0.5, 0.9, 0.9), rgb(0.45, 0.4, 1.7), rgb(0.5, 0.9, 0.9))
  trees = light.on(foliage).mix(air * tint, haze) * leafiness
  behind.mix(trees, light.cover(top - at.y))
}

fn soil(at: Vec2, light: Light) -> Rgb {
  depth = at.y - ground
  earth = topsoil.mix(subsoil, smoothstep(0, 15, depth + noise(at * vec2(0.1, 0.5)) * 4))

  // Each cell of a grid may have a pebble somewhere inside it.
  cell = (at / vec2(5, 3.4)).map(floor)
  center = vec2(noise(cell * 7), noise(cell * 11 + 3)) * 0.5 + 0.25
  size = noise(cell * 5 + 9) * 0.5 - 0.27
  stone = light.cover((((at / vec2(5, 3.4)).map(fract) - center).length() - size) * 4)
  turf = light.cover(depth - 0.6 - noise(vec2(at.x * 0.8, 0)) * 1.1)
  earth.mix(pebble, stone * 0.4).mix(moss * (1 - depth * 0.3), turf)
}
