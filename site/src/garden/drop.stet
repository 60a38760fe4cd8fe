// A speck that's flying through the air.
import shading { Vec2, abs, sign }
import ../rules/ledger { LeafId, SpeckId }
import ./roof
import ./shelter { pot_mouth, pot_radius }
import ./space { crossing, gravity, ground, step_seconds }

// A drop falls no faster than this, though it may be thrown sideways at any speed.
const top_speed: F32 = 60

// A drop that's farther below the rim than this has fallen behind the pot.
const pot_depth: F32 = 4

// `source` is the leaf that it came from, and `age` is how many seconds ago. `stride` is how it
// moved in the last step.
pub data Drop {
  speck: SpeckId,
  at: Vec2,
  velocity: Vec2,
  source: LeafId? = none,
  age: F32 = 0,
  stride: Vec2 = Vec2.zero(),
}

pub spec fn times_in_drops(drops: [Drop], speck: SpeckId) -> Int {
  drops.count(drop => drop.speck == speck)
}

// A drop needs a moment to get clear of its leaf, or it would be caught again at once.
pub fn Drop.has_just_left(self, leaf: LeafId) -> Bool { @source == leaf and @age < 0.45 }

// The roof and the pot meet a drop anywhere on its path, so it can't skip through them.
pub fn Drop.fly(edit self) {
  claim @speck == old @speck

  from = @at
  @age += step_seconds
  @velocity.y = min(@velocity.y + gravity * step_seconds, top_speed)
  @at += @velocity * step_seconds
  @meet_roof(from)
  @meet_pot(from)
  @stride = @at - from
}

fn Drop.meet_roof(edit self, from: Vec2) {
  if not roof.is_between(from, @at) { return }
  @at = roof.against(@at.x, from)
  @velocity = roof.deflected(@velocity, from)
}

fn Drop.meet_pot(edit self, from: Vec2) {
  side = sign(from.x - pot_mouth.x)
  if is_inside_pot(from) {
    // It was spilled by a leaf that reaches into the pot.
    @at = from
  } else if passes_mouth(from, @at) {
    @at.x = @at.x.clamp(pot_mouth.x - pot_radius + 0.1, pot_mouth.x + pot_radius - 0.1)
  } else if strikes_side(from, @at, side) {
    @at.x = pot_mouth.x + side * (pot_radius + 0.1)
    @velocity.x *= -0.2
  } else if from.y >= pot_mouth.y + pot_depth and @is_in_pot() {
    (@at.y, @velocity.y) = (pot_mouth.y + pot_depth, 0)
  }
}

fn passes_mouth(from: Vec2, to: Vec2) -> Bool {
  hit = crossing(from, to, point => point.y - pot_mouth.y) else return false
  to.y > from.y and abs(hit.x - pot_mouth.x) < pot_radius
}

// `side` is -1 for the pot's left, and 1 for its right.
fn strikes_side(from: Vec2, to: Vec2, side: F32) -> Bool {
  hit = crossing(from, to, point => pot_radius - (point.x - pot_mouth.x) * side) else return false
  (to.x - from.x) * side < 0 and 0 <= hit.y - pot_mouth.y < pot_depth
}

fn is_inside_pot(point: Vec2) -> Bool {
  0 < point.y - pot_mouth.y < pot_depth and abs(point.x - pot_mouth.x) < pot_radius
}

pub fn Drop.is_in_pot(self) -> Bool { is_inside_pot(@at) }
pub fn Drop.is_in_soil(self) -> Bool { @at.y >= ground }
