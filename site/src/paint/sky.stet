// The sky, with its sun and rainbow by day, and its moon and stars by night.
import shading { Rgb, Vec2, abs, exp, floor, fract, noise, rgb, sin, smoothstep, srgb, vec2 }
import ./light { Light }

const rainy_sky = srgb(0x4c7690)
const rainy_horizon = srgb(0xa4c8c4)
const clear_sky = srgb(0x3f96d0)
const clear_horizon = srgb(0xcfe6cc)
const twilight_sky = srgb(0x6a5a9c)
const twilight_horizon = srgb(0xffa878)
const night_sky = srgb(0x0c1238)
const night_horizon = srgb(0x30487c)
const sunlight = srgb(0xffe2a0)
const moonlight = srgb(0xe4ecff)

const moon_center = vec2(128, 14)

// The sun sinks behind the trees as night comes.
fn sun_center(light: Light) -> Vec2 { vec2(126, 15 + light.night * 46) }

// The color of the air alone, which also tints whatever is far away.
pub fn haze(at: Vec2, light: Light) -> Rgb {
  high = light.by_hour(rainy_sky.mix(clear_sky, light.sun), twilight_sky, night_sky)
  low = light.by_hour(rainy_horizon.mix(clear_horizon, light.sun), twilight_horizon, night_horizon)
  drifted = (at + vec2(light.time * 0.6, 0)) * vec2(0.022, 0.11)
  wisps = smoothstep(0.5, 1.1, noise(drifted) + noise(drifted * 3.1) * 0.3)
  shine =
    exp(-(at - sun_center(light)).length() / 12) * (0.15 + 0.5 * light.sun) * (1 - light.night)
  high.mix(low, smoothstep(-12, 52, at.y)).mix(low, wisps * 0.45) + sunlight * shine
}

// Adds the things that the trees can hide.
pub fn with_heavens(air: Rgb, at: Vec2, light: Light) -> Rgb {
  sun = smoothstep(5.2, 4.4, (at - sun_center(light)).length()) * light.sunshine()
  with_rainbow(air, at, light)
    + sunlight * sun
    + moonlight * ((moon(at, light) + stars(at, light)) * smoothstep(0.55, 1, light.night))
}

fn with_rainbow(air: Rgb, at: Vec2, light: Light) -> Rgb {
  band = ((at - vec2(56, 76)).length() - 55) / 4.5
  hue = rgb(
    smoothstep(-0.1, 0.35, band),
    smoothstep(0.7, 0.2, abs(band)),
    smoothstep(0.1, -0.35, band),
  )
  air.mix(hue, smoothstep(1, 0.5, abs(band)) * light.sunshine() * 0.42)
}

fn moon(at: Vec2, light: Light) -> F32 {
  distance = (at - moon_center).length()
  shadow = light.cover((at - moon_center + vec2(2, 1.1)).length() - 4.1)
  light.cover(distance - 4.6) * (1 - shadow) + exp(-distance / 7) * 0.1
}

// Each cell of a grid may have a star somewhere inside it.
fn stars(at: Vec2, light: Light) -> F32 {
  cell = (at / 4).map(floor)
  center = vec2(noise(cell * 3), noise(cell * 7 + 5)) * 0.8 + 0.1
  brightness =
    smoothstep(0.55, 1, noise(cell * 5 + 1)) * (0.7 + sin(light.time + center.x * 50) * 0.3)
  smoothstep(0.07, 0, ((at / 4).map(fract) - center).length()) * brightness
}

pub fn sunbeams(at: Vec2, light: Light) -> Rgb {
  away = at - sun_center(light)
  beams = noise(away.normalize_or_zero() * 7 + vec2(light.time * 0.06, 0))
  reach = smoothstep(4, 30, away.length()) * smoothstep(140, 20, away.length())
  sunlight * (smoothstep(0.4, 0.9, beams) * reach * light.sunshine() * 0.05)
}
