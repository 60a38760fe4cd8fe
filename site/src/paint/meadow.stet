// The grass and the wild flowers along the ground.
import shading { Rgb, random, srgb, vec2 }
import ../garden/space { ground, width }
import ./shapes { Shape, disc, stroke }

const grass_root = srgb(0x1d4a30)
const grass_tip = srgb(0x6fae4a)
const blossom_colors: [Rgb; _] = [srgb(0xb79cf0), srgb(0xf2a0c0), srgb(0xf5ecd0)]

// The meadow runs on past the garden's sides, for wide windows.
const overhang: F32 = 50

fn scattered_x(seed: Int) -> F32 { random(seed) * (width + overhang * 2) - overhang }

pub fn grass() -> List<Shape> {
  List.filled_by(600, k => {
    root = vec2(scattered_x(k), ground + 0.4)
    tip = root + vec2(random(k + 1000) * 2.4 - 1.2, -1.2 - random(k + 2000).powi(3) * 4.5)
    stroke(root, tip, 0.3, grass_root)
      .tapering_to(0.04)
      .blending_to(grass_tip * (0.4 + random(k + 3000) * 0.6))
  })
}

// Each is a spike of small blossoms, like a lupine.
pub fn wild_flowers() -> List<Shape> {
  var shapes = List<Shape>()
  for k in 0..36 {
    root = vec2(scattered_x(k + 4000), ground)
    tip = root + vec2(random(k + 5000) * 3 - 1.5, -6 - random(k + 6000) * 7)
    shapes.push(stroke(root, tip, 0.14, grass_root * 1.6))
    for blossom in 0..11 {
      down = F32(blossom) / 11
      at = tip.mix(root, down * 0.5) + vec2((F32(blossom % 2) - 0.5) * down * 1.4, 0)
      shapes.push(disc(at, 0.25 + down * 0.3, blossom_colors[k % 3] * (0.6 - down * 0.35)))
    }
  }

  shapes
}
