import ./shapes { center_of, color_of, is_painted }

fn painted(specks: Size) -> List<Shape> { seedling(specks).filter(is_painted) }

// The bud at the end of its stem.
pub fn seedling_tip(specks: Size) -> Vec2 {
  center_of(painted(specks).last() else panic("there's a seedling"))
}

test "a puzzle's seedling starts as wilted as the garden's, and is upright and green from 800" {
  expect seedling(0) == shapes_of(Pot())
  expect painted(0).all(shape => color_of(shape) == wilted_color)
  expect (seedling_tip(0) - pot_mouth).y > -4 and (seedling_tip(400) - pot_mouth).y < -5

  tip = seedling_tip(800) - pot_mouth
  expect tip.y < -7.5 and tip.x.abs() < 1.5
  expect painted(800).all(shape => color_of(shape).g > color_of(shape).r * 4)
  for specks in [801, 1191, 1200] { expect seedling(specks) == seedling(800) }
}

// The angle from upright, from its root to its tip.
fn lean(specks: Size) -> F32 {
  tip = seedling_tip(specks) - pot_mouth
  tip.x.atan2(-tip.y).abs()
}

test "it gets straighter and greener all the way to 800, and never has a petal" {
  for specks in 10..=800 by 10 {
    (before, now) = (painted(specks - 10), painted(specks))
    expect lean(specks) < lean(specks - 10)
    expect color_of(now[0]).r < color_of(before[0]).r
    expect now.size == before.size and now.all(shape => color_of(shape) == color_of(now[0]))
  }
}
