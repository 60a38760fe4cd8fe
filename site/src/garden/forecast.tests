import shading { vec2 }
import ./blade { Blade }

test "a cut leaf's water is forecast to leave from the cut" {
  leaf = Leaf(0, Blade { base: vec2(50, 50), full_length: 25, surface: :waxy })
  drops = spills(leaf, Pose { tilt: 0.2, kept: 0.5 })
  expect drops.size == sample_size
  for drop in drops { expect (drop.at - leaf.blade.base).length() < 13.5 }
}

test "a long leaf that's slow to dump its pool, still has a forecast" {
  leaf = Leaf(0, Blade { base: vec2(50, 50), full_length: 38, surface: :wettable })
  expect spills(leaf, Pose { tilt: -0.1 }).size == sample_size
}
