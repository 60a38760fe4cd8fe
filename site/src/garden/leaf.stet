// A living leaf: its shape, its spring and the water on it.
import ../rules/ledger { LeafId }
import ../rules/spring { Spring }
import ./blade { Blade, Midrib }

pub type Leaf {
  pub readonly id: LeafId,
  pub readonly blade: Blade,
  pub readonly midrib: Midrib,
  pub readonly spring: Spring = Spring(),
}

pub fn Leaf.new(id: LeafId, blade: Blade) -> Leaf { Leaf { id, blade, midrib: blade.midrib() } }
