// A living leaf: its shape, its spring and the water on it.
import math
import random { Rng }
import shading { Vec2, vec2 }
import ../rules/ledger { LeafId, Ledger }
import ../rules/spring { Leverage, Spring, most_leverage }
import ./bead { Bead, merged }
import ./blade { Blade, Midrib, Pose, most_tilt, shortest_trim }
import ./clipping { Clipping }
import ./drop { Drop }
import ./plant { crown }
import ./space { approach, between, step_seconds }

// A drop is caught within this distance of the midrib.
const thickness: F32 = 1.1

// These are counts of specks.
const poured_each_step = 4
const drip_size = 8
const most_wrapped = 10
const largest_pool = 120

const fastest_flick: F32 = 46

// A trimmed leaf waits this long before it grows back.
const healing_seconds: F32 = 60

// `aim` is the pose that the blade is moving toward, and `usual_landing` is how far along it water
// has been arriving lately.
pub type Leaf {
  pub readonly id: LeafId,
  pub readonly blade: Blade,
  pub readonly aim: Pose,
  pub readonly midrib: Midrib,
  pub readonly spring: Spring = Spring(),
  pub readonly beads: List<Bead> = [],
  pub readonly usual_landing: F32 = 9,
  full_grown: Blade,
  healing: F32 = 0,
}

pub fn Leaf.new(id: LeafId, blade: Blade) -> Leaf {
  Leaf { id, blade, full_grown: blade, aim: blade.pose, midrib: blade.midrib() }
}

// ## Growing and withering

// Scales the leaf and its stalk about the plant's crown, where 1 is full size.
pub fn Leaf.grow_to(edit self, size: F32) {
  @blade.base = @full_grown.base.mix(crown, 1 - size)
  @blade.full_length = @full_grown.full_length * max(size, 0.05)
}

pub fn Leaf.shake_dry(edit self, edit ledger: Ledger, edit rng: Rng) -> List<Drop> {
  var spilled = List<Drop>(), beads = replace(edit @beads, [])
  for edit bead in beads {
    everything = Spill { count: bead.specks.size, velocity: Vec2.zero(), scatter: 8 }
    spilled.append(@shed(edit bead, everything, edit ledger, edit rng))
  }

  spilled
}

// ## Turning and trimming

pub fn Leaf.turn(edit self, facing: F32, tilt: F32) {
  (@aim.facing, @aim.tilt) = (facing, tilt.clamp(-most_tilt, most_tilt))
}

// Returns the piece that's cut off, unless the leaf is already that short.
pub fn Leaf.trim(edit self, share: F32) -> Clipping? {
  kept = max(share, shortest_trim)
  if kept >= @blade.pose.kept { return none }

  clipping = Clipping { blade: @blade, cut_at: kept * @blade.full_length }
  (@blade.pose.kept, @aim.kept, @healing) = (kept, kept, healing_seconds)
  clipping
}

fn Leaf.follow_aim(edit self) {
  @healing = approach(@healing, 0, 1)
  if @healing == 0 { @aim.kept = 1 }

  pose = @blade.pose
  @blade.pose = Pose {
    facing: approach(pose.facing, @aim.facing, 5),
    tilt: approach(pose.tilt, @aim.tilt, 0.2 + min((@aim.tilt - pose.tilt).abs() * 9, 4)),
    kept: approach(pose.kept, @aim.kept, 0.04),
  }
}

// ## Catching

// Where along the leaf a drop lands, if it does. A rising drop passes behind it.
pub fn Leaf.intercept(self, drop: Drop) -> F32? {
  if drop.velocity.y < 0 or drop.has_just_left(@id) { return none }
  @midrib.nearest(drop.at, thickness)?.along
}

pub fn Leaf.receive(edit self, drop: Drop, along: F32, edit ledger: Ledger, edit rng: Rng) {
  ledger.land(drop.speck, @id)
  @usual_landing = shading.mix(@usual_landing, along, 0.02)
  strays = @blade.surface == :wettable and rng.chance(0.12)
  @beads.push(Bead {
    specks: [drop.speck],
    along: along.clamp(@midrib.length * 0.02, @midrib.length * 0.98),
    speed: drop.velocity.dot(@midrib.heading_at(along)) * 0.3,
    motion: if strays { :hanging } else { :rolling },
  })
}

// ## Bending and spilling

// Returns the drops that leave the leaf.
pub fn Leaf.step(edit self, edit ledger: Ledger, edit rng: Rng) -> List<Drop> {
  @follow_aim()
  @spring.step(ledger.weigh(@id), @leverage())
  before = replace(edit @midrib, @blade.midrib(bend: F32(@spring.bend) / 1e6))

  var spilled = List<Drop>(), beads = replace(edit @beads, [])
  for edit bead in beads {
    bead.slide(@midrib, @blade.surface)
    if @spill_from(edit bead, before) is some(spill) {
      spilled.append(@shed(edit bead, spill, edit ledger, edit rng))
    }
  }

  beads.retain(bead => not bead.specks.is_empty())
  @beads = merged(beads)
  spilled
}

// Leverage grows so steeply toward the tip that a full leaf gives way all at once: bending moves
// the pool outward, which bends the leaf further.
fn Leaf.leverage(self) -> Leverage {
  moment =
    @beads.sum(bead => F32(bead.specks.size) * (bead.along * 260 + bead.along.powi(3) * 0.62))
  weight = max(@beads.sum(bead => bead.specks.size), 1)
  (moment / F32(weight)).to_int_clamped(0, most_leverage)
}

// Some specks that are about to leave a bead. `scatter` is how much their velocities differ.
data Spill { count: Int, velocity: Vec2, scatter: F32 }

const slop_over_side = Spill { count: 1, velocity: vec2(0, 6), scatter: 2 }

// `before` is where the leaf was a step ago.
fn Leaf.spill_from(self, edit bead: Bead, before: Midrib) -> Spill? {
  leaf_velocity = (@midrib.point_at(bead.along) - before.point_at(bead.along)) / step_seconds
  if bead.ride(leaf_velocity, @blade.surface) is some(throw) and bead.motion is not :pouring(_) {
    return @flick(bead, throw)
  }

  is_past_end = not 0 <= bead.along <= @midrib.length
  bead.along = bead.along.clamp(0, @midrib.length)
  match bead.motion {
    :rolling if bead.specks.size > largest_pool and not is_past_end => slop_over_side
    :rolling => {
      if is_past_end { @start_pouring(edit bead) }
      none
    }
    :pouring(dregs) => @pour(edit bead, dregs)
    :hanging if bead.specks.size >= drip_size and bead.speed.abs() < 2.5 => Spill {
      count: bead.specks.size - 1,
      velocity: vec2(0, 2),
      scatter: 1,
    }
    :hanging => {
      if is_past_end { bead.speed = 0 }
      none
    }
  }
}

// A pool's own weight pushes it over the end, however slowly it got there.
fn Leaf.start_pouring(self, edit bead: Bead) {
  speed = max(bead.speed.abs(), min(3 + bead.radius() * 3.5, 12))
  bead.speed = if bead.along > 0 { speed } else { -speed }
  bead.motion = :pouring(@dregs_of(bead))
}

// How many of a bead's specks stay on the leaf when the rest pour off.
fn Leaf.dregs_of(self, bead: Bead) -> Int {
  match @blade.surface {
    :waxy => bead.specks.size / 6
    :wettable => min(bead.specks.size, most_wrapped)
  }
}

fn Leaf.pour(self, edit bead: Bead, dregs: Int) -> Spill? {
  if bead.specks.size <= dregs {
    bead.motion = if @blade.surface == :wettable { :hanging } else { :rolling }
    bead.speed = 0
    return none
  }

  count = min(poured_each_step, bead.specks.size - dregs)
  Spill { count, velocity: @midrib.heading_at(bead.along) * bead.speed, scatter: 3.5 }
}

// The swing also slings the water outward, toward the tip.
fn Leaf.flick(self, bead: Bead, throw: Vec2) -> Spill {
  speed = min(throw.length(), fastest_flick)
  heading = throw.normalize_or_zero() + @midrib.heading_at(bead.along) * 0.3
  Spill { count: bead.specks.size, velocity: heading * speed * 0.85, scatter: speed * 0.2 }
}

fn Leaf.shed(
  self,
  edit bead: Bead,
  spill: Spill,
  edit ledger: Ledger,
  edit rng: Rng,
) -> List<Drop> {
  var drops = List<Drop>()
  while drops.size < spill.count and bead.specks.pop() is some(speck) {
    ledger.leave(speck, @id)
    stray = shading.direction(between(edit rng, 0, math.tau)) * between(edit rng, 0, 1).sqrt()
    velocity = spill.velocity + stray * spill.scatter
    drops.push(Drop { speck, at: bead.at(@midrib) + stray * 0.6, velocity, source: @id })
  }

  drops
}
