const level = Blade { base: vec2(50, 50), full_length: 24, surface: :waxy }

test "a level leaf has a hollow, and bending tips it out" {
  (straight, bent) = (level.midrib(), level.midrib(bend: 0.7))
  expect straight.heading_at(2).y > 0.2 and straight.heading_at(23).y < -0.2
  expect bent.heading_at(23).y > 0 and bent.tip().y > straight.tip().y + 5
}

test "a leaf that faces left is the mirror image, and still faces the sky" {
  (left, right) = (Blade { ..level, pose: Pose { facing: -1 } }.midrib(), level.midrib())
  expect (left.tip().x + right.tip().x).is_near(100, 0.001) and left.tip().y == right.tip().y
  expect left.up_at(12).y < -0.9 and right.up_at(12).y < -0.9
}

test "trimming leaves the rest of the leaf where it was" {
  trimmed = Blade { ..level, pose: Pose { kept: 0.5 } }.midrib()
  expect (trimmed.tip() - level.midrib().middle()).length() < 0.05
}

test "the nearest place is found only within reach" {
  midrib = level.midrib()
  above = midrib.point_at(9) + midrib.up_at(9) * 2
  found = midrib.nearest(above, 2.5) else panic("it's within reach")
  expect found.along.is_near(9, 0.1) and found.distance.is_near(2, 0.05)
  expect midrib.nearest(above, 1.5) is none
}
