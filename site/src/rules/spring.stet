// How far a leaf is bent. A Spring can only be moved by a Load, which only the ledger can make, so
// nothing but water can bend a leaf. Angles are whole microradians, and a positive one is downward.
import ./ledger { LeafId, Load }

pub const most_bend = 800_000

// With 60 steps to a second, a leaf swings one and a half times a second, and soon settles.
const inertia = 40
const friction = 1

// A speck that strikes a leaf pushes it this hard, for one step.
const impact = 50_000

pub type Bend = Int where -most_bend <= it <= most_bend
type Speed = Int where -2 * most_bend <= it <= 2 * most_bend

// How far each carried speck would bend the leaf. Water near the tip has more leverage.
pub const most_leverage = 40_000
pub type Leverage = Int where 0 <= it <= most_leverage

// `speed` is how much the bend changed in the last step.
pub type Spring { pub readonly leaf: LeafId, pub readonly bend: Bend, pub readonly speed: Speed }

pub fn Spring.new(leaf: LeafId) -> Spring {
  claim result.leaf == leaf and result.is_at_rest()

  Spring { leaf, bend: 0, speed: 0 }
}

pub fn Spring.is_at_rest(self) -> Bool { @bend == 0 and @speed == 0 }

spec fn energy(spring: Spring) -> Int {
  spring.bend * spring.bend + inertia * spring.speed * spring.speed
}

pub fn Spring.step(edit self, take load: Load, leverage: Leverage) {
  proved require load.leaf == @leaf
  spec is_dry = (old load).carried == 0 and (old load).caught == 0
  spec was_at_rest = (old self).is_at_rest()

  claim if is_dry and was_at_rest { @is_at_rest() }

  // Energy is a whole number, so a dry leaf can't lose it forever, and has to come to rest.
  claim if is_dry and not was_at_rest { energy(self) < energy(old self) }

  claim if was_at_rest { @bend >= 0 }
  claim if was_at_rest and (load.caught > 0 or load.carried * leverage >= 100) { @bend > 0 }

  push = load.carried * leverage + load.caught * impact

  // This is a backward Euler step, which can't add energy even when it's rounded toward zero.
  swing = (inertia * @speed + push - @bend) / (inertia + friction + 1)

  // Rounding would otherwise leave a dry leaf stuck a hair away from straight.
  if push == 0 and swing == 0 and @speed == 0 {
    @bend = 0
    return
  }

  bend = (@bend + swing).clamp(-most_bend, most_bend)
  proof loses_energy(@bend, @speed, bend - @bend)
  (@bend, @speed) = (bend, bend - @bend)
}

// An unloaded spring loses energy by any swing that goes no farther than the exact step would.
proof fn loses_energy(bend: Int, speed: Int, swing: Int) {
  spec exact = inertia * speed - bend
  spec taken = (inertia + friction + 1) * swing
  claim if (0 <= taken <= exact or exact <= taken <= 0) and (speed != 0 or swing != 0) {
    (bend + swing) * (bend + swing) + inertia * swing * swing
      < bend * bend + inertia * speed * speed
  }
}
