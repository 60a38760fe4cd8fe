// Lays out a new plant. It always has a staircase of leaves that could carry water to the pot,
// though they start out pointing any which way, and are hidden among others.
import random { Rng }
import shading { Vec2, vec2 }
import ../rules/ledger { leaf_count }
import ./blade { Blade, Pose, Surface }
import ./shelter
import ./space { between, ground }

// All the stalks rise from here.
pub const crown = vec2(72, ground)

const stair_count = 5

// The blades come in order from the highest to the lowest.
pub fn sprout(edit rng: Rng) -> List<Blade> {
  var blades = staircase(edit rng)
  while blades.size < leaf_count { blades.push(fill_gap(blades, edit rng)) }
  for edit blade in blades { blade.pose.tilt = between(edit rng, -0.15, 0.25) }

  // There's always something to put right: one stair is backward, one upright and one overgrown.
  askew = rng.sample([0, 1, 2, 3], 3)
  blades[askew[0]].pose.facing = -1
  blades[askew[1]].pose.tilt = -0.8
  blades[askew[2]].full_length *= 1.35
  blades.sorted_by(blade => blade.base.y)
}

// Works up from the pot, placing each leaf so that it spills on the one before.
fn staircase(edit rng: Rng) -> List<Blade> {
  var stairs = List<Blade>(), target = shelter.pot_mouth
  wettable_stair = rng.between(1, stair_count - 1)
  for stair in 0..stair_count {
    full_length = between(edit rng, 24, 28)
    surface: Surface = if stair == wettable_stair { :wettable } else { :waxy }

    // Water flies off the end of a waxy leaf, but drips from beneath a wettable one.
    throw = if surface == :waxy { full_length } else { full_length * 0.72 }
    base = target - vec2(throw, between(edit rng, 10.4, 11.4))
    stairs.push(Blade { base, full_length, surface })
    target = base + vec2(full_length * 0.33, 0)
  }

  stairs
}

// Tries many places for a leaf, and picks the one with the most room.
fn fill_gap(blades: [Blade], edit rng: Rng) -> Blade {
  var best = random_blade(edit rng)
  for _ in 0..40 {
    candidate = random_blade(edit rng)
    if room_around(candidate, blades) > room_around(best, blades) { best = candidate }
  }

  best
}

fn random_blade(edit rng: Rng) -> Blade {
  base = vec2(between(edit rng, 36, 104), between(edit rng, 31, 80))
  Blade {
    base,
    full_length: between(edit rng, 18, 25),
    surface: if rng.chance(0.55) { :wettable } else { :waxy },
    pose: Pose { facing: if base.x < crown.x { -1 } else { 1 } },
  }
}

// The bases need room too, because a leaf may be turned round.
fn room_around(blade: Blade, others: [Blade]) -> F32 {
  gaps = others.map(other => min(gap(middle(other), middle(blade)), gap(other.base, blade.base)))
  gaps.min() else F32.infinity()
}

// Leaves are long and flat, so room above and below counts for more than room beside.
fn gap(a: Vec2, b: Vec2) -> F32 { ((a - b) * vec2(1, 2)).length() }

fn middle(blade: Blade) -> Vec2 {
  blade.base + vec2(blade.pose.facing * blade.full_length / 2, 0)
}
