// A speck that's flying through the air.
import shading { Vec2, abs, sign, vec2 }
import ../rules/ledger { LeafId, SpeckId }
import ./shelter { eave, pot_mouth, pot_radius, roof_end, roof_height, roof_slope }
import ./space { gravity, ground, step_seconds }

// A drop falls at most one unit in a step, so it can't skip through a leaf, the roof or the pot.
const top_speed: F32 = 60

// `source` is the leaf that it came from, and `age` is how many seconds ago.
pub data Drop { speck: SpeckId, at: Vec2, velocity: Vec2, source: LeafId? = none, age: F32 = 0 }

// A drop needs a moment to get clear of its leaf, or it would be caught again at once.
pub fn Drop.has_just_left(self, leaf: LeafId) -> Bool { @source == leaf and @age < 0.45 }

pub fn Drop.fly(edit self) {
  @age += step_seconds
  @velocity.y = min(@velocity.y + gravity * step_seconds, top_speed)
  was_above_roof = @at.y <= roof_height(@at.x)
  was_beside_pot = @at.y > pot_mouth.y and not @is_in_pot()
  @at += @velocity * step_seconds

  if eave.x <= @at.x <= roof_end and was_above_roof != (@at.y <= roof_height(@at.x)) {
    if was_above_roof { @slide_down_roof() } else { @drop_from_rafters() }
  }

  if was_beside_pot and @is_in_pot() { @glance_off_pot() }
}

fn Drop.slide_down_roof(edit self) {
  downhill = -vec2(1, roof_slope).normalize_or_zero()
  @velocity = downhill * @velocity.dot(downhill) * 0.95
  @at.y = roof_height(@at.x)
}

fn Drop.drop_from_rafters(edit self) {
  @at.y = roof_height(@at.x) + 0.1
  @velocity = Vec2.zero()
}

fn Drop.glance_off_pot(edit self) {
  @at.x = pot_mouth.x + sign(@at.x - pot_mouth.x) * (pot_radius + 0.1)
  @velocity.x *= -0.2
}

// A drop that's far below the rim has fallen behind the pot.
pub fn Drop.is_in_pot(self) -> Bool {
  0 < @at.y - pot_mouth.y < 4 and abs(@at.x - pot_mouth.x) < pot_radius
}

pub fn Drop.is_in_soil(self) -> Bool { @at.y >= ground }
