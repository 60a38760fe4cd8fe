test "a plant has both kinds of leaf, and they're all in the garden" (seed: u32) {
  var rng = random.new(seed)
  blades = sprout(edit rng)
  expect blades.size == leaf_count
  for surface in Surface.all { expect blades.any(blade => blade.surface == surface) }
  for point in blades.flat_map(blade => blade.midrib().points) {
    expect 0 < point.x < space.width and 0 < point.y < ground
  }
}
