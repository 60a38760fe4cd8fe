// The pot, whose flower grows as it's watered.
import ../rules/ledger { SpeckId }
import ./space { approach }

// How many specks it takes to bring the flower into bloom.
pub const thirst = 600

// `growth` runs from 0 to 1, and lags a little behind the water.
pub type Pot { pub readonly specks: List<SpeckId> = [], pub readonly growth: F32 = 0 }

pub fn Pot.new() -> Pot { Pot {} }

pub fn Pot.fill(edit self, speck: SpeckId) { @specks.push(speck) }

pub fn Pot.fullness(self) -> F32 { min(F32(@specks.size) / F32(thirst), 1) }
pub fn Pot.is_in_bloom(self) -> Bool { @growth >= 1 }

// A flower that has had enough breathes out the rest. This returns the speck that it gives off.
pub fn Pot.step(edit self) -> SpeckId? {
  @growth = approach(@growth, @fullness(), 0.06)
  if @specks.size > thirst { @specks.pop() } else { none }
}
