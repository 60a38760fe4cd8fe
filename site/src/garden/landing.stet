// Where a drop's flight ends.
import ../rules/ledger { LeafId }
import ./drop { Drop }
import ./leaf { Leaf }

pub type Landing = leaf(id: LeafId, along: F32) | pot | soil

// Returns none if the drop is still in the air.
pub fn find(drop: Drop, leaves: [Leaf]) -> Landing? {
  claim (result is some(:pot)) == drop.is_in_pot()
  claim (result is some(:soil)) == (drop.is_in_soil() and not drop.is_in_pot())
  claim if result is none {
    every leaf in leaves { leaf.intercept(drop) is none }
  }

  claim if result is some(:leaf(id, _)) {
    any leaf in leaves { leaf.id == id and leaf.intercept(drop) is not none }
  }

  if drop.is_in_pot() { return :pot }
  if drop.is_in_soil() { return :soil }
  for leaf in leaves {
    if leaf.intercept(drop) is some(along) { return :leaf(leaf.id, along) }
  }

  none
}
