import ../rules/ledger { leaf_count }

// The line down the middle of what's painted.
fn spine(panels: [Panel]) -> List<Vec2> { panels.map(panel => panel.to.center) }

test "the tip that's cut from a bowed leaf is first painted where it was" {
  var garden = Garden(1)
  garden.run_for(6)
  bowed = copy garden.leaves.max_by(leaf => leaf.spring.bend) else panic("a plant has leaves")
  expect bowed.spring.bend > 400_000
  garden.trim(bowed.id, 0.5)
  expect spine(clipping_panels(garden.clippings[0])) == spine(leaf_panels(bowed, Hand()))
}

test "a cut moves no part of the picture, however the leaf is bent or swinging" (
  steps: u8,
  cut: u8,
) {
  var garden = Garden(1)
  garden.run_for(4)
  for id in 0..leaf_count by 2 { garden.turn(id, -1, 0.5) }
  for _ in 0..steps { garden.step() }
  for leaf in copy garden.leaves {
    garden.trim(leaf.id, F32(cut) / 256)
    tip = garden.clippings.last() else panic("the leaf was whole")
    expect spine(clipping_panels(tip)) == spine(leaf_panels(leaf, Hand()))
    for at in spine(leaf_panels(garden.leaves[leaf.id], Hand())) {
      expect leaf.midrib.nearest(at, 0.2) is not none
    }
  }
}
