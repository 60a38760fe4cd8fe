// The flowers, each of which begins as a wilted seedling in the pot.
import math { pi, tau }
import shading { Rgb, Vec2, direction, mix, smoothstep, sqrt, srgb, vec2 }
import ../garden/pot { Pot }
import ../garden/shelter { pot_mouth }
import ../garden/space { ground }
import ../puzzle/puzzle { star_scores }
import ./shapes { Shape, disc, glow, oval, stroke }

const wilted_color = srgb(0xa88c50)
const fresh_color = srgb(0x58b04a)
const pollen_color = srgb(0xffd860)
const heart_color = srgb(0x6a3418)

data Species { petal_count: Int, petal_width: F32, inner: Rgb, outer: Rgb }

const all_species: [Species; _] = [
  Species { petal_count: 16, petal_width: 0.85, inner: srgb(0xf07818), outer: srgb(0xffe040) },
  Species { petal_count: 8, petal_width: 1.5, inner: srgb(0xc82078), outer: srgb(0xffc0e0) },
  Species { petal_count: 12, petal_width: 1.0, inner: srgb(0x5038d0), outer: srgb(0xa8d0ff) },
  Species { petal_count: 5, petal_width: 2.3, inner: srgb(0x981020), outer: srgb(0xff6848) },
  Species { petal_count: 18, petal_width: 0.65, inner: srgb(0xb088e0), outer: srgb(0xffffff) },
]

const stem_pieces = 12

// The flower bed has room for the latest flowers, at these distances from the garden's left side.
const beds: [F32; _] = [12, 124, 30, 96, 4, 48, 110, 21, 86, 39, 131, 57]

// The flower in the pot, and those that have been planted out.
pub fn shapes_of(pot: Pot) -> List<Shape> {
  var all = flower(pot_mouth, pot.growth, pot.planted_out)
  for variety in max(pot.planted_out - beds.size, 0)..pot.planted_out {
    settled = if variety == pot.planted_out - 1 { smoothstep(0, 1, pot.settled) } else { 1 }
    leap = vec2(0, settled * (settled - 1) * 70)
    root = pot_mouth.mix(vec2(beds[variety % beds.size], ground), settled) + leap
    for part in flower(Vec2.zero(), 1, variety) {
      all.push(part.placed(root, mix(1, 0.58, settled)))
    }
  }

  all
}

// A puzzle's seedling doesn't grow, but it revives as the pot fills, and fully by three stars.
pub fn seedling(specks: Size) -> List<Shape> {
  stem_and_blossom(pot_mouth, 0, min(F32(specks) / F32(star_scores[2]), 1), 0)
}

fn flower(root: Vec2, growth: F32, variety: Size) -> List<Shape> {
  stem_and_blossom(root, growth, smoothstep(0, 0.35, growth), variety)
}

// `growth` runs from 0 to 1, and so does `vigor`, from wilted to upright and green. Each `variety`
// is a different flower, until they come round again.
fn stem_and_blossom(root: Vec2, growth: F32, vigor: F32, variety: Size) -> List<Shape> {
  green = wilted_color.mix(fresh_color, vigor)
  var stem = List<Shape>(), at = root
  for k in 0..stem_pieces {
    share = F32(k) / F32(stem_pieces)
    lean = mix(share * share * 3.2, 0.45 - share * 0.6, vigor)
    next = at + direction(lean - pi / 2) * (mix(8, 22, growth) / F32(stem_pieces))
    stem.push(stroke(at, next, mix(0.22, 0.42, growth), green))
    if k is 3 | 4 | 7 | 8 {
      outward = direction(mix(0.9, -0.5, vigor)) * vec2(if k % 2 == 0 { 1 } else { -1 }, 1)
      stem.push(oval(next, next + outward * mix(1.8, 5.5, growth), mix(0.35, 1.2, growth), green))
    }

    at = next
  }

  stem + blossom(at, growth, all_species[variety % all_species.size], green)
}

// The petals begin as a bud that points straight up, and fan out into a circle.
fn blossom(center: Vec2, growth: F32, species: Species, green: Rgb) -> List<Shape> {
  openness = smoothstep(0.8, 1, growth)
  length = smoothstep(0.3, 1.1, growth) * 7
  var parts: List<Shape> = [glow(center, 20, species.outer).faded(openness * 0.22)]
  for ring in 0..2 {
    for k in 0..species.petal_count {
      turn = (F32(k) + F32(ring) / 2) / F32(species.petal_count) - 0.5
      reach =
        direction(turn * tau * mix(0.1, 1, openness) - pi / 2) * length * (1 - F32(ring) * 0.2)
      shade = 0.65 + F32(ring) * 0.35
      petal = oval(center, center + reach, species.petal_width * length / 7, species.inner * shade)
      parts.push(petal.blending_to(species.outer * shade))
    }
  }

  parts.push(disc(center, 0.5 + growth * 0.4 + openness, green.mix(heart_color, openness)))
  parts + pollen(center, openness)
}

fn pollen(center: Vec2, openness: F32) -> List<Shape> {
  golden_angle: F32 = 2.4
  List.filled_by(24, k => {
    offset = direction(F32(k) * golden_angle) * (sqrt(F32(k) + 0.5) * 0.33 * openness)
    disc(center + offset, 0.17, pollen_color).faded(openness)
  })
}
