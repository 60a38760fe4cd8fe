// Chooses which of the ledger's chains get a colored trail. There are only a few colors, so they go
// to the busiest chains, and a chain keeps its color for as long as it has one.
import ../rules/ledger { Chain }
import ./space { approach }

pub table Dye | hex: u32 {
  rose        | 0xff5cb8
  amber       | 0xffb028
  violet      | 0xb583ff
  lemon       | 0xfff27a
  azure       | 0x48b4ff
  coral       | 0xff5a40
}

// `chain` is a position in the ledger's chains. `unrolled` goes from 0 to 1 as a new trail appears,
// and `flash` is 1 at a delivery and then fades.
pub data Trail { chain: Size, dye: Dye, unrolled: F32 = 0, flash: F32 = 1 }

pub type Trails { pub readonly shown: List<Trail> = [] }

pub fn Trails.new() -> Trails { Trails {} }

pub fn Trails.note_delivery(edit self, chain: Size, chains: [Chain]) {
  if @shown.find_where(trail => trail.chain == chain) is some(known) {
    @shown[known].flash = 1
  } else if Dye.all.get(@shown.size) is some(dye) {
    @shown.push(Trail { chain, dye })
  } else if @shown.min_by(trail => chains[trail.chain].deliveries) is some(quietest)
      and chains[quietest.chain].deliveries < chains[chain].deliveries {
    @shown[Int(quietest.dye)] = Trail { chain, dye: quietest.dye }
  }
}

pub fn Trails.step(edit self) {
  for edit trail in @shown {
    trail.unrolled = approach(trail.unrolled, 1, 0.7)
    trail.flash = approach(trail.flash, 0, 0.6)
  }
}
