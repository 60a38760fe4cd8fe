fn thrown(at: Vec2, velocity: Vec2) -> Drop {
  var drop = Drop { speck: 0, at, velocity }
  while not drop.is_in_pot() and not drop.is_in_soil() { drop.fly() }
  drop
}

test "the roof keeps the rain out of the pot, wherever it falls" {
  for x in 0..=352 {
    expect thrown(vec2(F32(x) / 2, 10), vec2(0, 30)).is_in_soil()
  }

  expect thrown(vec2(pot_mouth.x, 10), vec2(0, 30)).at.x < eave.x
}

test "a drop gets into the pot by its mouth, and not through its side" {
  expect thrown(pot_mouth - vec2(10, 8), vec2(20, 0)).is_in_pot()
  expect not thrown(pot_mouth - vec2(8, -1), vec2(30, 0)).is_in_pot()
}

test "a drop that's flicked up under the roof doesn't pass through it" {
  expect thrown(pot_mouth - vec2(0, 30), vec2(0, -50)).is_in_pot()
}
