// The ways that water leaves a leaf: it pours off an end, slops over the side, drips from the lower
// edge, is flicked away, or is wiped off by the roof.
import math { tau }
import random { Rng }
import shading { Vec2, direction, vec2 }
import ../rules/ledger { LeafId, SpeckId }
import ./bead { Bead }
import ./blade { Midrib, Surface }
import ./drop { Drop }
import ./roof
import ./space { between }

// These are counts of specks.
const poured_each_step = 4
pub const drip_size = 8
const most_wrapped = 10
const largest_pool = 120

const fastest_flick: F32 = 46

// Some specks that are about to leave a bead. `scatter` is how much their velocities differ.
pub data Spill { count: Int, velocity: Vec2, scatter: F32 }

pub fn Spill.drop(self, speck: SpeckId, source: LeafId, at: Vec2, edit rng: Rng) -> Drop {
  stray = direction(between(edit rng, 0, tau)) * between(edit rng, 0, 1).sqrt()
  start = roof.stop(at, at + stray * 0.6)
  Drop { speck, at: start, velocity: @velocity + stray * @scatter, source }
}

// The leaf has gone from under the bead.
pub fn fall(bead: Bead) -> Spill {
  Spill { count: bead.specks.size, velocity: Vec2.zero(), scatter: 8 }
}

// What a bead loses in this step, if anything.
pub fn next(edit bead: Bead, midrib: Midrib, surface: Surface, leaf_velocity: Vec2) -> Spill? {
  claim bead.specks == old bead.specks

  is_cut_off = bead.along > midrib.length + 2
  if is_cut_off { return fall(bead) }
  if bead.ride(leaf_velocity, surface) is some(throw) and bead.motion is not :pouring(_) {
    return flick(bead, midrib, throw)
  }

  is_past_end = not 0 <= bead.along <= midrib.length
  bead.along = bead.along.clamp(0, midrib.length)

  // The bead goes with its leaf, unless the roof wipes it off.
  place = bead.place_on(midrib)
  if roof.is_between(bead.last_at, place) { return fall(bead) }
  bead.last_at = place

  match bead.motion {
    :rolling if is_past_end => {
      start_pouring(edit bead, surface)
      none
    }
    :rolling => slop(bead)
    :pouring(dregs) => pour(edit bead, dregs, midrib, surface)
    :hanging => {
      dripped = drip(bead)
      if dripped is none and is_past_end { bead.speed = 0 }
      dripped
    }
  }
}

// A pool's own weight pushes it over the end, however slowly it got there.
fn start_pouring(edit bead: Bead, surface: Surface) {
  speed = max(bead.speed.abs(), min(3 + bead.radius() * 3.5, 12))
  bead.speed = if bead.along > 0 { speed } else { -speed }
  bead.motion = :pouring(dregs_of(bead, surface))
}

// How many of a bead's specks stay on the leaf when the rest pour off.
fn dregs_of(bead: Bead, surface: Surface) -> Int {
  match surface {
    :waxy => bead.specks.size / 6
    :wettable => min(bead.specks.size, most_wrapped)
  }
}

fn pour(edit bead: Bead, dregs: Int, midrib: Midrib, surface: Surface) -> Spill? {
  if bead.specks.size <= dregs {
    bead.motion = if surface == :wettable { :hanging } else { :rolling }
    bead.speed = 0
    return none
  }

  count = min(poured_each_step, bead.specks.size - dregs)
  Spill { count, velocity: midrib.heading_at(bead.along) * bead.speed, scatter: 3.5 }
}

fn slop(bead: Bead) -> Spill? {
  if bead.specks.size <= largest_pool { return none }
  Spill { count: 1, velocity: vec2(0, 6), scatter: 2 }
}

fn drip(bead: Bead) -> Spill? {
  if bead.specks.size < drip_size or bead.speed.abs() >= 2.5 { return none }
  Spill { count: bead.specks.size - 1, velocity: vec2(0, 2), scatter: 1 }
}

// The swing also slings the water outward, toward the tip.
fn flick(bead: Bead, midrib: Midrib, throw: Vec2) -> Spill {
  speed = min(throw.length(), fastest_flick)
  heading = throw.normalize_or_zero() + midrib.heading_at(bead.along) * 0.3
  Spill { count: bead.specks.size, velocity: heading * speed * 0.85, scatter: speed * 0.2 }
}
