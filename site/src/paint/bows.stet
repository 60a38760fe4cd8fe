// A gold bow is tied on the stalk of each leaf that's been changed in a puzzle.
import shading { Vec2, srgb, vec2 }
import ../puzzle/arrangement { Arrangement }
import ./shapes { Shape, disc, stroke }

const ribbon_color = srgb(0xffd75e)
const knot_color = srgb(0xb8641c)

pub fn shapes_of(arrangement: Arrangement) -> List<Shape> {
  var bows = List<Shape>()
  for id, blade in arrangement.puzzle.plant {
    if arrangement.is_changed(id) { bows.append(bow(blade.base)) }
  }

  bows
}

fn bow(at: Vec2) -> List<Shape> {
  ribbons = [F32(-1), 1].flat_map(side => [
    stroke(at, at + vec2(side * 1.3, 3), 0.3, ribbon_color * 0.7),
    stroke(at, at + vec2(side * 2.2, -0.6), 0.3, ribbon_color).tapering_to(1.2),
  ])

  (ribbons + [disc(at, 0.7, knot_color)]).map(shape => shape.luminous())
}
