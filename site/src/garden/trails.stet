// Chooses which of the ledger's chains get a colored trail. There are only a few colors, so they go
// to the busiest chains, and a chain keeps its color for as long as it has one.
import ../rules/ledger { Chain, gained_one }
import ./space { approach }

pub table Dye | hex: u32 {
  rose        | 0xff5cb8
  amber       | 0xffb028
  violet      | 0xb583ff
  lemon       | 0xfff27a
  azure       | 0x48b4ff
  coral       | 0xff5a40
}

// `chain` is a position in the ledger's chains. `unrolled` goes from 0 to 1 as a new trail appears,
// and `flash` is 1 at a delivery and then fades.
pub data Trail { chain: Size, dye: Dye, unrolled: F32 = 0, flash: F32 = 1 }

pub type Trails { pub readonly shown: List<Trail> = [] }
  // No two trails have the same color or the same chain.
  claim every position, trail in @shown { Int(trail.dye) == position }
  claim every later in 0..@shown.size {
    every earlier in 0..later { @shown[earlier].chain != @shown[later].chain }
  }

// Each trail is a real chain's. A chain only goes without one if all the colors are taken, by
// chains that have delivered at least as much.
pub spec fn Trails.show_busiest(self, chains: [Chain]) -> Bool {
  (every trail in @shown { trail.chain < chains.size }) and every position, chain in chains {
    (any trail in @shown { trail.chain == position })
      or (@shown.size == Dye.all.size
        and every trail in @shown { chains[trail.chain].deliveries >= chain.deliveries })
  }
}

pub fn Trails.new() -> Trails { Trails {} }

pub fn Trails.note_delivery(edit self, chain: Size, chains: [Chain]) {
  claim every earlier: List<Chain> {
    if (old self).show_busiest(earlier) and gained_one(chain, earlier, chains) {
      @show_busiest(chains)
    }
  }

  if @shown.find_where(trail => trail.chain == chain) is some(known) {
    @shown[known].flash = 1
  } else if Dye.all.get(@shown.size) is some(dye) {
    @shown.push(Trail { chain, dye })
  } else if @shown.min_by(trail => chains[trail.chain].deliveries) is some(quietest)
      and chains[quietest.chain].deliveries < chains[chain].deliveries {
    @shown[Int(quietest.dye)] = Trail { chain, dye: quietest.dye }
  }
}

pub fn Trails.step(edit self) {
  claim @shown.size == old @shown.size
  claim every position, trail in @shown { trail.chain == (old @shown)[position].chain }

  for edit trail in @shown {
    trail.unrolled = approach(trail.unrolled, 1, 0.7)
    trail.flash = approach(trail.flash, 0, 0.6)
  }
}
