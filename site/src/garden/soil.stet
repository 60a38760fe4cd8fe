// The water that missed the pot. It seeps down until the sun draws it out again.
import random { Rng }
import shading { Vec2, vec2 }
import ../rules/ledger { SpeckId, speck_count }
import ./space { ground, step_seconds }

pub data Seep { speck: SpeckId, x: F32, age: F32 = 0 }

pub fn Seep.at(self) -> Vec2 {
  resting = vec2(shading.random(@speck) * 5 - 2.5, 1.5 + shading.random(-@speck - 1) * 5)
  vec2(@x, ground) + resting * (@age / (@age + 1))
}

pub spec fn times_in_seeps(seeps: [Seep], speck: SpeckId) -> Int {
  seeps.count(seep => seep.speck == speck)
}

pub type Soil { pub readonly seeps: List<Seep> = [] }

pub fn Soil.new() -> Soil { Soil {} }

pub fn Soil.soak(edit self, speck: SpeckId, x: F32) { @seeps.push(Seep { speck, x }) }

pub fn Soil.seep(edit self) {
  claim every speck in 0..speck_count {
    times_in_seeps(@seeps, speck) == times_in_seeps(old @seeps, speck)
  }

  for edit seep in @seeps { seep.age += step_seconds }
}

// Returns the specks that evaporate in this step.
pub fn Soil.step(edit self, sun: F32, edit rng: Rng) -> List<Seep> {
  claim every speck in 0..speck_count {
    times_in_seeps(@seeps, speck) + times_in_seeps(result, speck)
      == times_in_seeps(old @seeps, speck)
  }

  @seep()
  due = F32(@seeps.size) * (0.02 + sun * 0.25) * step_seconds + F32(rng.float())
  var dried = List<Seep>()
  for _ in 0..due.to_int_clamped(0, @seeps.size) {
    dried.push(@seeps.swap_remove(rng.below(@seeps.size)))
  }

  dried
}
