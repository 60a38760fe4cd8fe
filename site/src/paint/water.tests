import ../roof { crowded_eave, goes_through, side_of }

test "a bead is painted on its own side of the roof" {
  var garden = crowded_eave(each(0..8))
  for _ in 0..600 {
    garden.step()
    for leaf in garden.leaves {
      for bead in leaf.beads {
        at = bead.at(leaf.midrib_under(bead))
        expect not goes_through(side_of(at), side_of(bead_blob(bead, leaf).center))
      }
    }
  }
}
