const level = Blade { base: vec2(50, 50), full_length: 24, surface: :waxy }

test "a level leaf has a hollow, and bending tips it out" {
  (straight, bent) = (level.midrib(), level.midrib(bend: 0.7))
  expect straight.heading_at(2).y > 0.2 and straight.heading_at(23).y < -0.2
  expect bent.heading_at(23).y > 0 and bent.tip().y > straight.tip().y + 5
}

test "a leaf that faces left is the mirror image, and still faces the sky" {
  (left, right) = (Blade { ..level, pose: Pose { facing: -1 } }.midrib(), level.midrib())
  expect (left.tip().x + right.tip().x).is_near(100, 0.001) and left.tip().y == right.tip().y
  expect left.up_at(12).y < -0.9 and right.up_at(12).y < -0.9
}

test "trimming leaves the rest of the leaf where it was" {
  trimmed = Blade { ..level, pose: Pose { kept: 0.5 } }.midrib()
  expect (trimmed.tip() - level.midrib().middle()).length() < 0.05
}

test "the nearest place is found only within reach" {
  midrib = level.midrib()
  above = midrib.point_at(9) + midrib.up_at(9) * 2
  found = midrib.nearest(above, 2.5) else panic("it's within reach")
  expect found.along.is_near(9, 0.1) and found.distance.is_near(2, 0.05)
  expect midrib.nearest(above, 1.5) is none
}

test "the nearest place is the nearest of all, for all the shortcuts that are taken to find it" (
  facing: i8,
  tilt: i8,
  bend: i8,
  cut: u8,
) {
  pose = Pose { facing: F32(facing) / 128, tilt: F32(tilt) / 116, kept: 1 - F32(cut) / 425 }
  midrib = Blade { ..level, pose }.midrib(bend: F32(bend) / 160)
  places = List.filled_by(241, k => midrib.point_at(midrib.length * F32(k) / 240))
  for along in [-1.5, 0, midrib.length * 0.4, midrib.length, midrib.length + 1.5] {
    for offset in [vec2(0, 0.9), vec2(0.3, -1.05), vec2(-1.2, 0), vec2(4, 4)] {
      point = midrib.point_at(along) + offset
      least = places.map(place => (place - point).length()).min() else panic("there are places")
      for reach in [F32(1.1), 6] {
        found = midrib.nearest(point, reach) else {
          expect least > reach - 0.001
          continue
        }

        expect found.distance <= reach and found.distance.is_near(least, 0.051)
        expect (midrib.point_at(found.along) - point).length().is_near(found.distance, 0.001)
      }
    }
  }
}
