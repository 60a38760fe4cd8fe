// The whole garden, moved a step at a time. Nothing here knows about the screen.
import random { Rng }
import ../rules/ledger { leaf_count }
import ./leaf { Leaf }
import ./plant
import ./space { step_seconds }

pub type Garden { pub readonly leaves: List<Leaf>, pub readonly seconds: F64 = 0, rng: Rng }

pub fn Garden.new(seed: Int) -> Garden {
  var rng = random.new(seed)
  Garden { leaves: grow_leaves(edit rng), rng }
}

fn grow_leaves(edit rng: Rng) -> List<Leaf> {
  blades = plant.sprout(edit rng)
  List.filled_by(leaf_count, id => Leaf(id, blades[id]))
}

pub fn Garden.step(edit self) { @seconds += step_seconds }
