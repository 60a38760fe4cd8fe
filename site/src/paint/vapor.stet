// The water that's neither falling nor on a leaf: the cloud, the mist and the damp in the soil.
import shading { Rgb, random, sin, smoothstep, sqrt, srgb, vec2 }
import ../garden/soil { Soil }
import ../garden/space { ground }
import ../garden/weather { Weather, cloud_radius }
import ../rules/ledger { speck_count }
import ./light { Light }
import ./shapes { Shape, disc, glow, oval }

const damp_color = srgb(0x4aa8e8)
const mist_color = srgb(0xe8f8ff)

// The cloud is painted in three layers, from its lit top to its belly.
const stormy_layers: [Rgb; _] = [srgb(0xd4e0e8), srgb(0x93a8bf), srgb(0x64799a)]
const fair_layers: [Rgb; _] = [srgb(0xffffff), srgb(0xe2ecff), srgb(0xbccff0)]
const puff_count = 13

// The cloud swells with the specks that it holds.
pub fn cloud(weather: Weather, light: Light) -> List<Shape> {
  fullness = 0.5 + 0.65 * sqrt(F32(weather.cloud.size) / F32(speck_count))
  var puffs = List<Shape>()
  for layer in 0..3 {
    color = stormy_layers[layer].mix(fair_layers[layer], light.sun)
    for k in 0..puff_count {
      side = F32(k) / F32(puff_count - 1) * 2 - 1
      billow = random(k * 3 + layer) * 2.6 + sin(light.time * 0.5 + F32(k * 5 + layer)) * 0.5
      radius = (2.4 + (1 - side * side) * 3.6 + billow) * fullness * (1 - F32(layer) * 0.24)
      offset = vec2(side * (cloud_radius + 2 - F32(layer)), 3.2 + F32(layer) * 0.6 - radius * 0.75)
      puffs.push(disc(weather.cloud_center() + offset, radius, color).flat())
    }
  }

  puffs
}

pub fn mist(weather: Weather) -> List<Shape> {
  weather.mist.map(wisp => {
    twinkle = 0.45 + sin(wisp.age * 5 + F32(wisp.speck)) * 0.25
    glow(wisp.at, 0.5, mist_color).faded(twinkle)
  })
}

// A speck that has just landed also makes a little splash.
pub fn damp(soil: Soil) -> List<Shape> {
  var specks = soil.seeps.map(seep => disc(seep.at(), 0.22, damp_color).faded(0.5))
  for seep in soil.seeps.filter(seep => seep.age < 0.3) {
    (center, spread) = (vec2(seep.x, ground), vec2(0.5 + seep.age * 5, 0))
    fade = smoothstep(0.3, 0, seep.age) * 0.6
    specks.push(oval(center - spread, center + spread, 0.35, mist_color).faded(fade))
  }

  specks
}
