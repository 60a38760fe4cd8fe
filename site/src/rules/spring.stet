// How far a leaf is bent. A Spring can only be moved by a Load, which only the ledger can make, so
// nothing but water can bend a leaf. Angles are whole microradians, and a positive one is downward.
import ./ledger { LeafId, Load }

pub const most_bend = 800_000

// With 60 steps to a second, a leaf swings one and a half times a second, and soon settles.
const inertia = 40
const friction = 1

// Whole numbers can leave this much of a step's force unaccounted for.
const rounding = inertia + friction

// A speck that strikes a leaf pushes it this hard, for one step.
const impact = 50_000

// A push that's this hard may swing a leaf to its limit.
const overwhelming_push = (most_bend - 300) / 3 + 1

pub type Bend = Int where -most_bend <= it <= most_bend
type Speed = Int where -2 * most_bend <= it <= 2 * most_bend

// How far each carried speck would bend the leaf. Water near the tip has more leverage.
pub const most_leverage = 40_000
pub type Leverage = Int where 0 <= it <= most_leverage

// `speed` is how much the bend changed in the last step. `hardest_push` is the most that water has
// pushed it in any step since it was last at rest.
pub type Spring {
  pub readonly leaf: LeafId,
  pub readonly bend: Bend,
  pub readonly speed: Speed,
  hardest_push: ProofOnly<Int> = proof_only(0),
}
  // However the water is timed, even in step with the swing, a leaf bends at most three times as
  // far as its hardest push would hold it. The 300 is for rounding, and is a sixtieth of a degree.
  claim @bend.abs() <= 3 * @hardest_push + 300
  claim @hardest_push >= 0
  claim every limit in @hardest_push..overwhelming_push { is_confined(@bend, @speed, limit) }

pub fn Spring.new(leaf: LeafId) -> Spring {
  claim result.leaf == leaf and result.is_at_rest()

  Spring { leaf, bend: 0, speed: 0 }
}

pub fn Spring.is_at_rest(self) -> Bool { @bend == 0 and @speed == 0 }

// A push is measured by how far it would bend the leaf if it were kept up.
pub spec fn push_of(carried: Int, caught: Int, leverage: Int) -> Int {
  carried * leverage + caught * impact
}

spec fn square(number: Int) -> Int { number * number }
spec fn energy(bend: Int, speed: Int) -> Int { square(bend) + inertia * square(speed) }

// The energy of its swinging, about the bend at which this push would hold it.
spec fn Spring.energy_about(self, push: Int) -> Int { energy(@bend - push, @speed) }

// Newton's law, for one step: the speed changes by the push, less the spring's own pull and its
// friction. At the limit of its bend, the stop takes up what's left.
pub spec fn Spring.is_one_step_after(self, before: Spring, push: Int) -> Bool {
  force = push - @bend - friction * @speed
  unspent = force - inertia * (@speed - before.speed)
  has_settled = push == 0 and before.speed == 0 and before.bend.abs() <= rounding
  if has_settled { return @is_at_rest() }

  @bend == before.bend + @speed
    and (unspent <= rounding or @bend == most_bend)
    and (unspent >= -rounding or @bend == -most_bend)
}

pub fn Spring.step(edit self, take load: Load, leverage: Leverage) {
  proved require load.leaf == @leaf
  spec is_dry = (old load).carried == 0 and (old load).caught == 0
  spec was_at_rest = (old self).is_at_rest()
  spec pushed = push_of((old load).carried, (old load).caught, leverage)

  claim @leaf == old @leaf and @is_one_step_after(old self, pushed)
  claim @hardest_push == if @is_at_rest() { 0 } else { max(old @hardest_push, pushed) }
  claim if is_dry and was_at_rest { @is_at_rest() }

  // Energy is a whole number, so a dry leaf can't lose it forever, and has to come to rest.
  claim if is_dry and not was_at_rest { @energy_about(0) < (old self).energy_about(0) }

  // In the same way, a leaf under a steady load stops swinging, at the bend that the load gives it.
  claim if @speed != 0 or old @speed != 0 {
    @energy_about(pushed) < (old self).energy_about(pushed)
  }

  claim if @speed == 0 and old @speed == 0 { (@bend - min(pushed, most_bend)).abs() < 50 }

  claim if was_at_rest { @bend >= 0 }
  claim if was_at_rest and (load.caught > 0 or load.carried * leverage >= 100) { @bend > 0 }

  push = load.carried * leverage + load.caught * impact

  // This is a backward Euler step, which can't add energy even when it's rounded toward zero.
  swing = (inertia * @speed + push - @bend) / (inertia + friction + 1)

  // Rounding would otherwise leave a dry leaf stuck a hair away from straight.
  if push == 0 and swing == 0 and @speed == 0 {
    (@bend, @hardest_push) = (0, proof_only(0))
    return
  }

  bend = (@bend + swing).clamp(-most_bend, most_bend)
  proof loses_energy(@bend - push, @speed, bend - @bend)
  prove every limit in max(@hardest_push, push)..overwhelming_push {
    is_confined(@bend + swing, swing, limit) and bend == @bend + swing
  } by {
    stays_confined(@bend, @speed, swing, limit)
    is_bounded(@bend + swing, swing, limit)
  }

  proof is_bounded(bend, bend - @bend, max(@hardest_push, push))
  (@bend, @speed) = (bend, bend - @bend)
  @hardest_push = proof_only(if @bend == 0 and @speed == 0 { 0 } else { max(@hardest_push, push) })
}

// ## Lemmas

// A spring loses energy by any swing that goes no farther than the exact step would. `bend` is
// measured from where its load would hold it.
proof fn loses_energy(bend: Int, speed: Int, swing: Int) {
  spec exact = inertia * speed - bend
  spec taken = (inertia + friction + 1) * swing
  claim if (0 <= taken <= exact or exact <= taken <= 0) and (speed != 0 or swing != 0) {
    energy(bend + swing, swing) < energy(bend, speed)
  }
}

// Pushes from 0 to `limit` can only keep up so much energy, taken about the middle of their range.
// Everything is doubled here, so that the middle is a whole number.
spec fn is_confined(bend: Int, speed: Int, limit: Int) -> Bool {
  energy(2 * bend - limit, 2 * speed) <= 25 * square(limit + 2 * rounding)
}

proof fn is_bounded(bend: Int, speed: Int, limit: Int) {
  claim if limit >= 0 and is_confined(bend, speed, limit) { bend.abs() <= 3 * limit + 5 * rounding }
}

proof fn stays_confined(bend: Int, speed: Int, swing: Int, limit: Int) {
  spec push = push_needed(bend, speed, swing)

  require is_confined(bend, speed, limit), -rounding <= push <= limit + rounding, limit >= 0

  claim is_confined(bend + swing, swing, limit)

  renews_energy(2 * bend - limit, 2 * speed, 2 * swing)
}

spec fn push_needed(bend: Int, speed: Int, swing: Int) -> Int {
  (inertia + friction + 1) * swing - inertia * speed + bend
}

// A step loses a 49th of the energy, and gains at most a 49th of 25 times the push squared.
proof fn renews_energy(bend: Int, speed: Int, swing: Int) {
  spec push = push_needed(bend, speed, swing)
  spec to_spare = 48 * energy(bend, speed) + 25 * square(push) - 49 * energy(bend + swing, swing)
  claim to_spare >= 0

  // It's a sum of squares.
  prove 7 * to_spare
    == 160 * square(42 * (swing - speed) + bend) + square(bend - 7 * swing) + 7 * square(push)
}
