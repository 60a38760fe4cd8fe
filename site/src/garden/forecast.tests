import shading { vec2 }
import ./blade { Blade, Surface }

test "a cut leaf's water is forecast to leave from the cut" {
  leaf = Leaf(0, Blade { base: vec2(50, 50), full_length: 25, surface: :waxy })
  drops = spills(leaf, Pose { tilt: 0.2, kept: 0.5 })
  expect drops.size == sample_size
  for drop in drops { expect (drop.at - leaf.blade.base).length() < 13.5 }
}

test "a long leaf that's slow to dump its pool still has a forecast" {
  leaf = Leaf(0, Blade { base: vec2(50, 50), full_length: 38, surface: :wettable })
  expect spills(leaf, Pose { tilt: -0.1 }).size == sample_size
}

test "every leaf has a full forecast, at every tilt" {
  set_time_limit(2m)
  (surface, full_length) = (each(Surface.all), each(F32(18), 25, 31, 38))
  leaf = Leaf(0, Blade { base: vec2(50, 50), full_length, surface })
  for kept in [F32(0.4), 0.8, 1] {
    for twentieths in -22..=22 {
      expect spills(leaf, Pose { tilt: F32(twentieths) / 20, kept }).size == sample_size
    }
  }
}
