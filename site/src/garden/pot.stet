// The pot, whose flower grows as it's watered.
import ../rules/ledger { SpeckId, speck_count }
import ./space { approach, step_seconds }

// How many specks it takes to bring the flower into bloom.
pub const thirst = 600

// `growth` runs from 0 to 1, and lags a little behind the water. `planted_out` counts the flowers
// that have left the pot, and `settled` goes from 0 to 1 as the latest moves to its place.
pub type Pot {
  pub readonly specks: List<SpeckId> = [],
  pub readonly growth: F32 = 0,
  pub readonly seconds_in_bloom: F32 = 0,
  pub readonly planted_out: Size = 0,
  pub readonly settled: F32 = 1,
}

pub fn Pot.new() -> Pot { Pot {} }

pub fn Pot.fill(edit self, speck: SpeckId) { @specks.push(speck) }

pub fn Pot.fullness(self) -> F32 { min(F32(@specks.size) / F32(thirst), 1) }
pub fn Pot.is_in_bloom(self) -> Bool { @growth >= 1 }

// A full pot's flower moves to the garden, even if it has yet to open, and a seedling takes its
// place.
pub fn Pot.plant_out(edit self) {
  if @specks.size >= thirst {
    self = Pot { specks: @specks, planted_out: @planted_out + 1, settled: 0 }
  }
}

// Returns the specks that evaporate. A flower that has had enough breathes out the rest.
pub fn Pot.step(edit self, is_drying: Bool) -> List<SpeckId> {
  claim every speck in 0..speck_count {
    @specks.count_of(speck) + result.count_of(speck) == (old @specks).count_of(speck)
  }

  @growth = if is_drying { approach(@growth, 0, 0.6) } else { approach(@growth, @fullness(), 0.06) }
  @settled = approach(@settled, 1, 0.35)
  if @is_in_bloom() { @seconds_in_bloom += step_seconds }

  (kept, most_lost) = if is_drying { (0, 8) } else { (thirst, 1) }
  var lost = List<SpeckId>()
  while @specks.size > kept and lost.size < most_lost and @specks.pop() is some(speck) {
    lost.push(speck)
  }

  lost
}
