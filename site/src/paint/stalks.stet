// The stalks, which fan out from the plant's crown to its leaves.
import shading { Vec2, direction, mix, sign, srgb, vec2 }
import ../garden/leaf { Leaf }
import ../garden/plant { crown }
import ./shapes { Shape, disc, stroke }

const root_color = srgb(0x5a3c48)
const stalk_color = srgb(0x4c8f5a)
const joint_color = srgb(0x8fbf6a)

const pieces = 22

pub fn shapes_of(leaf: Leaf, stature: F32) -> List<Shape> {
  base = leaf.blade.base
  tone = 0.65 + shading.random(leaf.id) * 0.35
  stalk = List.filled_by(pieces, k => {
    (from, to) = (F32(k) / F32(pieces), F32(k + 1) / F32(pieces))
    stroke(point_at(base, from), point_at(base, to), radius_at(from), color_at(from) * tone)
      .tapering_to(radius_at(to))
      .blending_to(color_at(to) * tone)
  })

  shoot = point_at(base, 0.55 + tone * 0.2)
  tendril(sign(base.x - crown.x)).map(piece => piece.placed(shoot, stature))
    + stalk
    + [disc(base, 0.7, joint_color)]
}

fn radius_at(share: F32) -> F32 { mix(0.95, 0.36, share) }
fn color_at(share: F32) -> shading.Rgb { root_color.mix(stalk_color, shading.saturate(share * 2)) }

// A stalk is a Bezier curve, which rises straight up and then arches over to its leaf.
fn point_at(base: Vec2, share: F32) -> Vec2 {
  span = base - crown
  root = crown + vec2(span.x * 0.12, 0.5)
  (rise, arch) = (root + span * vec2(0.03, 0.55), base - span * vec2(0.6, -0.02))
  middle = rise.mix(arch, share)
  root.mix(rise, share).mix(middle, share).mix(middle.mix(arch.mix(base, share), share), share)
}

// A shoot that curls ever more tightly, to the right if `side` is 1 and to the left if it's -1.
fn tendril(side: F32) -> List<Shape> {
  var curl = List<Shape>(), at = Vec2.zero()
  for k in 0..20 {
    share = F32(k) / 20
    next = at + direction(share * share * 9 - 0.9) * vec2(side, 1) * mix(0.9, 0.25, share)
    curl.push(stroke(at, next, mix(0.2, 0.1, share), stalk_color).flat())
    at = next
  }

  curl
}
