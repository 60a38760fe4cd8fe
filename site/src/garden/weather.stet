// The cloud, its showers, and the mist that fills it again when the sun comes out.
import random { Rng }
import shading { Vec2, sin, vec2 }
import ../rules/ledger { SpeckId, speck_count }
import ./drop { Drop }
import ./space { approach, between, step_seconds }

const shower_seconds: F32 = 20
const sunny_seconds: F32 = 9
const cloud_height: F32 = 14
pub const cloud_radius: F32 = 24

// This share of the garden's rain falls from high up, anywhere over the garden or the roof.
const drizzle = 0.1
const drizzle_height: F32 = -40

// A speck that's rising to the cloud.
pub data Wisp { speck: SpeckId, at: Vec2, age: F32 = 0 }

// The garden's cloud wanders over the plant, so that different leaves get their turn, and changes
// between shower and sun when no seconds are left. A puzzle's stands still at `x`. It drops the
// specks that are `due`, one in each step, and never rains again.
type Climate = wandering(seconds: F64, seconds_left: F32) | standing(x: F32, due: Size)

// `sun` eases between 0 in a shower and 1 after it.
pub type Weather {
  pub readonly cloud: List<SpeckId>,
  pub readonly mist: List<Wisp> = [],
  pub readonly is_raining: Bool = true,
  pub readonly sun: F32 = 0,
  climate: Climate = :wandering(0, shower_seconds),
}

spec fn times_in_mist(mist: [Wisp], speck: SpeckId) -> Int {
  mist.count(wisp => wisp.speck == speck)
}

pub spec fn Weather.times_held(self, speck: SpeckId) -> Int {
  @cloud.count_of(speck) + times_in_mist(@mist, speck)
}

pub fn Weather.new() -> Weather {
  claim every speck in 0..speck_count { result.times_held(speck) == 1 }

  Weather { cloud: List.filled_by(speck_count, id => id) }
}

pub fn Weather.standing(x: F32, due: Size) -> Weather {
  claim every speck in 0..speck_count { result.times_held(speck) == 1 }

  Weather { ..Weather(), is_raining: false, sun: 1, climate: :standing(x, due) }
}

pub fn Weather.cloud_center(self) -> Vec2 {
  match @climate {
    :wandering(seconds, _) => vec2(70 + F32((seconds * 0.11).sin()) * 14, cloud_height)
    :standing(x, _) => vec2(x, cloud_height)
  }
}

pub fn Weather.start_shower(edit self) {
  :wandering(seconds, _) = @climate else return
  (@is_raining, @climate) = (true, :wandering(seconds, shower_seconds))
}

pub fn Weather.lift(edit self, speck: SpeckId, at: Vec2) { @mist.push(Wisp { speck, at }) }

// Returns the drop that falls in this step, if one does.
pub fn Weather.step(edit self, edit rng: Rng) -> Drop? {
  claim every speck in 0..speck_count {
    @times_held(speck) + Int(result?.speck == speck) == (old self).times_held(speck)
  }

  @follow_climate()
  @sun = approach(@sun, if @is_raining { 0 } else { 1 }, 0.5)
  @gather_mist()
  if @is_raining { @shed_drop(edit rng) } else { none }
}

// Decides whether it rains in this step.
fn Weather.follow_climate(edit self) {
  match edit @climate {
    :wandering(seconds, seconds_left) => {
      seconds += step_seconds
      seconds_left -= step_seconds
      if seconds_left <= 0 {
        @is_raining = not @is_raining
        seconds_left = if @is_raining { shower_seconds } else { sunny_seconds }
      }
    }
    :standing(_, due) => {
      @is_raining = due > 0
      if @is_raining { due -= 1 }
    }
  }
}

fn Weather.gather_mist(edit self) {
  claim every speck in 0..speck_count { @times_held(speck) == (old self).times_held(speck) }

  center = @cloud_center()
  for edit wisp in @mist {
    wisp.age += step_seconds
    berth = center.x + (shading.random(wisp.speck) * 2 - 1) * cloud_radius
    drift = (berth - wisp.at.x) * wisp.age * 0.2 + sin(wisp.age * 2 + F32(wisp.speck)) * 3
    wisp.at += vec2(drift, -4 - wisp.age * 4) * step_seconds
  }

  for wisp in replace(edit @mist, []) {
    if wisp.at.y <= center.y { @cloud.push(wisp.speck) } else { @mist.push(wisp) }
  }
}

fn Weather.shed_drop(edit self, edit rng: Rng) -> Drop? {
  speck = try @cloud.pop()
  at = if @climate is :wandering(_, _) and rng.chance(drizzle) {
    vec2(between(edit rng, 0, space.width), drizzle_height)
  } else {
    @cloud_center() + vec2(between(edit rng, -cloud_radius, cloud_radius), 0)
  }

  Drop { speck, at, velocity: vec2(0, between(edit rng, 15, 30)) }
}
