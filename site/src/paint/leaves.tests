// The line down the middle of what's painted.
fn spine(panels: [Panel]) -> List<Vec2> { panels.map(panel => panel.to.center) }

test "the tip that's cut from a bowed leaf is first painted where it was" {
  var garden = Garden(1)
  garden.run_for(6)
  bowed = copy garden.leaves.max_by(leaf => leaf.spring.bend) else panic("a plant has leaves")
  expect bowed.spring.bend > 400_000
  garden.trim(bowed.id, 0.5)
  expect spine(clipping_panels(garden.clippings[0])) == spine(leaf_panels(bowed, Hand()))
}
