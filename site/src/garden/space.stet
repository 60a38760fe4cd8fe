// The garden's measurements. x runs right and y runs down, and a leaf is about 25 units long.
import random { Rng }
import shading { Vec2, mix }

pub const width: F32 = 176
pub const height: F32 = 110
pub const ground: F32 = 96

// This is gentler than the real thing, so that the eye can follow a drop.
pub const gravity: F32 = 70

pub const steps_per_second = 60
pub const step_seconds: F32 = 1 / F32(steps_per_second)

pub fn between(edit rng: Rng, low: F32, high: F32) -> F32 { mix(low, high, F32(rng.float())) }

// Moves a value toward its goal for one step, at this speed for each second.
pub fn approach(value: F32, goal: F32, speed: F32) -> F32 {
  goal.clamp(value - speed * step_seconds, value + speed * step_seconds)
}

// Where a straight path crosses a line. `beyond` says how far a point is past that line.
pub fn crossing(from: Vec2, to: Vec2, beyond: fn(Vec2) -> F32) -> Vec2? {
  (before, after) = (beyond(from), beyond(to))
  if (before > 0) == (after > 0) { return none }
  from.mix(to, before / (before - after))
}
