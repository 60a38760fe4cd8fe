import ./shapes { center_of }

// The water sets off from the leaf, so some dot is within a few steps' flight of it.
fn dots_start_on(garden: Garden, hand: Hand) -> Bool {
  leaf = garden.leaves[hand.leaf else panic("a leaf has been picked")]
  shapes_of(garden, hand).any(dot => {
    (center_of(dot) - leaf.blade.base).length() < leaf.midrib.length + 3
  })
}

test "the dots start on a leaf that's growing back, and not where its tip will be" {
  var garden = Garden(1), hand = Hand()
  garden.toggle_help()
  hand.apply(:select(1), edit garden)
  garden.trim(0, 0.4)
  garden.run_for(61)
  expect 0.4 < garden.leaves[0].blade.pose.kept < 0.5
  expect dots_start_on(garden, hand)
}
