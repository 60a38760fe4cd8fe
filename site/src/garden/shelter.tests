import shading { Vec2 }
import ./blade { Midrib }

// Measures a midrib against the solid things, without the help of the code that stops a leaf.

const solids: [(Vec2, Vec2); _] = [
  (vec2(133, 53), vec2(175, 40.4)),
  (vec2(144.5, 85), vec2(144.5, 96)),
  (vec2(157.5, 85), vec2(157.5, 96)),
  (vec2(-100, 96), vec2(300, 96)),
]

fn straddles(from: Vec2, to: Vec2, a: Vec2, b: Vec2) -> Bool {
  across = (b - a).perpendicular()
  (from - a).dot(across) * (to - a).dot(across) <= 0
}

pub fn crosses_a_solid(line: [Vec2]) -> Bool {
  for k in 1..line.size {
    (from, to) = (line[k - 1], line[k])
    if solids.any(((a, b)) => straddles(from, to, a, b) and straddles(a, b, from, to)) {
      return true
    }
  }

  false
}

pub fn is_near_a_solid(midrib: Midrib, within: F32) -> Bool {
  solids.any(((corner, _)) => midrib.nearest(corner, within) is not none)
    or [vec2(0, -within), vec2(0, within), vec2(within, 0)].any(shift => {
      crosses_a_solid(midrib.points.map(point => point + shift))
    })
}

test "a line may reach over the pot or into its mouth, but not through anything" {
  expect not crosses_a_solid([vec2(130, 80), vec2(160, 84)])
  expect not crosses_a_solid([vec2(140, 80), pot_mouth + vec2(0, 2)])
  for through in [vec2(150, 40), vec2(150, 92), vec2(160, 86), vec2(130, ground + 1)] {
    expect crosses_a_solid([vec2(130, 70), vec2(140, 80), through])
  }
}
