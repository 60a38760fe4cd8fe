// A living leaf: its shape, its spring and the water on it.
import random { Rng }
import shading { Vec2, mix }
import ../rules/ledger { LeafId, Ledger, leaf_count, speck_count }
import ../rules/spring { Leverage, Spring, most_leverage, push_of }
import ./bead { Bead, merged, times_in_beads }
import ./blade { Blade, Midrib, Pose, shortest_trim }
import ./clipping { Clipping }
import ./drop { Drop, times_in_drops }
import ./plant { crown }
import ./roof
import ./space { approach, step_seconds }
import ./spill { Spill }
import ./sweep { Sweep }

// A drop is caught within this distance of the midrib.
const thickness: F32 = 1.1

// A trimmed leaf waits this long before it grows back.
const healing_seconds: F32 = 60

// A spring counts in microradians, so that its proofs need only whole numbers.
const microradians_per_radian: F32 = 1e6

// `aim` is the pose that the blade is moving toward, and `usual_landing` is how far along it water
// has been arriving lately. `last_midrib` is its shape a step ago, and `stride` is the farthest
// that any part has moved since. `left` and `right` are the tilts that it can take on each side.
// `healing` is how many seconds a cut has yet to wait.
pub type Leaf {
  pub readonly id: LeafId,
  pub readonly blade: Blade,
  pub readonly aim: Pose,
  pub readonly midrib: Midrib,
  pub readonly spring: Spring,
  pub readonly beads: List<Bead> = [],
  pub readonly usual_landing: F32 = 9,
  last_midrib: Midrib,
  stride: F32 = 0,
  full_grown: Blade,
  left: Sweep,
  right: Sweep,
  healing: F32 = 0,
}
  claim @spring.leaf == @id
  // Whoever turns it, it's never aimed past a stop, and no trimming or growing moves one.
  claim not (if @aim.facing < 0 { @left } else { @right }).excludes(@aim.tilt)
  claim every method { identical((@left, @right), old (@left, @right)) }

// Its stops are those of the whole blade, even if it starts out cut.
pub fn Leaf.new(id: LeafId, full_grown: Blade, size: F32 = 1) -> Leaf {
  at_rest(id, full_grown, size, Sweep(full_grown, -1), Sweep(full_grown, 1))
}

fn at_rest(id: LeafId, full_grown: Blade, size: F32, left: Sweep, right: Sweep) -> Leaf {
  aim = nearest_allowed(full_grown.pose, left, right)
  blade = Blade { ..scaled(full_grown, size), pose: aim }
  midrib = blade.midrib()
  Leaf { id, blade, full_grown, aim, left, right, midrib, last_midrib: midrib, spring: Spring(id) }
}

// A dry copy of it in another pose.
pub fn Leaf.model(self, pose: Pose) -> Leaf {
  blade = Blade { ..@blade, pose: @nearest_possible(pose) }
  at_rest(@id, blade, 1, @left, @right)
}

// Its beads hold each speck that the ledger has on it once, and hold no others.
pub spec fn Leaf.agrees_with(self, ledger: Ledger) -> Bool {
  every speck in 0..speck_count {
    times_in_beads(@beads, speck) == ledger.times_at(speck, :leaf(@id))
  }
}

// How hard its own water is pushing it.
pub spec fn Leaf.push(self, ledger: Ledger) -> Int {
  push_of(ledger.carried_by(@id), ledger.caught_by(@id), leverage(@beads))
}

pub proof fn is_unloaded(leaf: Leaf, ledger: Ledger) {
  require leaf.agrees_with(ledger), leaf.beads.is_empty()
  claim ledger.carried_by(leaf.id) == 0
}

// The drops' specks have each gone from this leaf to the air, and no other speck has moved.
pub spec fn are_spilled(drops: [Drop], leaf: LeafId, before: Ledger, after: Ledger) -> Bool {
  after.chains == before.chains and every speck in 0..speck_count {
    was = before.specks[speck].place
    now = after.specks[speck].place
    if times_in_drops(drops, speck) == 0 {
      now == was
    } else {
      times_in_drops(drops, speck) == 1 and was == :leaf(leaf) and now == :air
    }
  }
}

spec fn keeps_other_loads(leaf: LeafId, before: Ledger, after: Ledger) -> Bool {
  every other in 0..leaf_count {
    other == leaf
      or (after.carried_by(other) == before.carried_by(other)
        and after.caught_by(other) == before.caught_by(other))
  }
}

// ## Growing and withering

// Scales a blade and its stalk about the plant's crown, where 1 is full size.
fn scaled(blade: Blade, size: F32) -> Blade {
  base = blade.base.mix(crown, 1 - size)
  Blade { ..blade, base, full_length: blade.full_length * max(size, 0.05) }
}

pub fn Leaf.grow_to(edit self, size: F32) {
  @blade = Blade { ..scaled(@full_grown, size), pose: @blade.pose }
}

// A cut only grows back if this is called in each step.
pub fn Leaf.heal(edit self) {
  @healing = approach(@healing, 0, 1)
  if @healing == 0 { @aim.kept = 1 }
}

pub fn Leaf.shake_dry(edit self, edit ledger: Ledger, edit rng: Rng) -> List<Drop> {
  proved require @agrees_with(ledger)
  claim @id == old @id and @beads.is_empty() and @agrees_with(ledger)
  claim are_spilled(result, @id, old ledger, ledger)

  var spilled = List<Drop>(), beads = replace(edit @beads, [])
  for done, edit bead in beads {
    invariant every speck in 0..speck_count {
      times_in_beads(beads[done..], speck) == ledger.times_at(speck, :leaf(@id))
    }

    spilled.append(@shed(edit bead, spill.fall(bead), edit ledger, edit rng))
  }

  spilled
}

// ## Turning and trimming

fn nearest_allowed(pose: Pose, left: Sweep, right: Sweep) -> Pose {
  sweep = if pose.facing < 0 { left } else { right }
  Pose { ..pose, tilt: pose.tilt.clamp(sweep.highest, sweep.lowest) }
}

// A leaf can be turned or cut at once, but it only gets longer by growing.
pub fn Leaf.nearest_possible(self, pose: Pose) -> Pose {
  nearest_allowed(Pose { ..pose, kept: min(pose.kept, @blade.pose.kept) }, @left, @right)
}

pub fn Leaf.turn(edit self, facing: F32, tilt: F32) {
  @aim = nearest_allowed(Pose { ..@aim, facing, tilt }, @left, @right)
}

// Returns the piece that's cut off, unless the leaf is already that short.
pub fn Leaf.trim(edit self, share: F32) -> Clipping? {
  kept = max(share, shortest_trim)
  if kept >= @blade.pose.kept { return none }

  clipping = Clipping { blade: @blade, bend: @bend(), cut_at: kept * @blade.full_length }
  (@blade.pose.kept, @aim.kept, @healing) = (kept, kept, healing_seconds)

  // The tip is gone at once, and doesn't sweep up drops on its way to the cut.
  @midrib = @bent_midrib()
  clipping
}

// It takes the pose's length at once, even a longer one, but still swings to its tilt.
pub fn Leaf.set_pose(edit self, pose: Pose) {
  @turn(pose.facing, pose.tilt)
  (@blade.pose.kept, @aim.kept) = (pose.kept, pose.kept)
  @midrib = @bent_midrib()
}

fn Leaf.bend(self) -> F32 { F32(@spring.bend) / microradians_per_radian }
fn Leaf.bent_midrib(self) -> Midrib { @blade.midrib(bend: @bend()) }

// A bead that's beyond a fresh cut is still on the curve of the whole leaf.
pub fn Leaf.midrib_under(self, bead: Bead) -> Midrib {
  if bead.along <= @midrib.length { return @midrib }
  Blade { ..@blade, pose: Pose { ..@blade.pose, kept: 1 } }.midrib(bend: @bend())
}

fn Leaf.follow_aim(edit self) {
  pose = @blade.pose
  @blade.pose = Pose {
    facing: approach(pose.facing, @aim.facing, 5),
    tilt: approach(pose.tilt, @aim.tilt, 0.2 + min((@aim.tilt - pose.tilt).abs() * 9, 4)),
    kept: approach(pose.kept, @aim.kept, 0.04),
  }
}

// ## Catching

// Where along the leaf a drop lands, if it does. A rising drop passes behind it, and it can't take
// one that was across the roof at either end of the step.
pub fn Leaf.intercept(self, drop: Drop) -> F32? {
  if drop.velocity.y < 0 or drop.has_just_left(@id) { return none }
  closing = @stride + drop.stride.length()
  nearest = try @midrib.nearest(drop.at, max(thickness, closing))
  along = if nearest.distance <= thickness {
    nearest.along
  } else {
    try @intercept_midway(drop, closing)
  }

  (was_at, place) = (drop.at - drop.stride, @landing_place(along))
  if roof.bars_catch(drop.at, place) or roof.bars_catch(was_at, place) { return none }
  along
}

// Where a new bead forms, for a drop that lands this far along.
pub fn Leaf.landing_place(self, along: F32) -> Vec2 { @midrib.point_at(@inside_ends(along)) }

fn Leaf.inside_ends(self, along: F32) -> F32 {
  along.clamp(@midrib.length * 0.02, @midrib.length * 0.98)
}

// A fast drop and a swinging leaf can pass through each other within a step. So this goes over the
// step again, in parts that each bring them less than the leaf's thickness closer.
fn Leaf.intercept_midway(self, drop: Drop, closing: F32) -> F32? {
  parts = (closing / thickness).to_int_clamped(low: 0) + 1
  for part in 1..parts {
    share = F32(part) / F32(parts)
    at = drop.at - drop.stride * (1 - share)
    if @last_midrib.mix(@midrib, share).nearest(at, thickness) is some(hit) { return hit.along }
  }

  none
}

// The drop becomes a bead this far along the leaf, which sets out from `at`.
pub fn Leaf.receive(
  edit self,
  drop: Drop,
  along: F32,
  at: Vec2,
  edit ledger: Ledger,
  edit rng: Rng,
) {
  proved require @agrees_with(ledger) and ledger.specks[drop.speck].place == :air
  claim @id == old @id and @agrees_with(ledger) and ledger.chains == old ledger.chains
  claim every speck in 0..speck_count {
    ledger.specks[speck].place
      == if speck == drop.speck { :leaf(@id) } else { (old ledger).specks[speck].place }
  }

  ledger.land(drop.speck, @id)
  @usual_landing = mix(@usual_landing, along, 0.02)
  strays = @blade.surface == :wettable and rng.chance(0.12)
  @beads.push(Bead {
    specks: [drop.speck],
    along: @inside_ends(along),
    last_at: at,
    speed: drop.velocity.dot(@midrib.heading_at(along)) * 0.3,
    motion: if strays { :hanging } else { :rolling },
  })
}

// ## Bending and spilling

// Returns the drops that leave the leaf.
pub fn Leaf.step(edit self, edit ledger: Ledger, edit rng: Rng) -> List<Drop> {
  proved require @agrees_with(ledger)
  claim @id == old @id and @agrees_with(ledger) and are_spilled(result, @id, old ledger, ledger)
  claim @spring.is_one_step_after(old @spring, (old self).push(old ledger))
  claim ledger.caught_by(@id) == 0 and keeps_other_loads(@id, old ledger, ledger)

  @follow_aim()
  @spring.step(ledger.weigh(@id), leverage(@beads))
  @last_midrib = replace(edit @midrib, @bent_midrib())
  @stride = @last_midrib.stride_to(@midrib)

  var spilled = List<Drop>(), beads = replace(edit @beads, [])
  for edit bead in beads {
    invariant every speck in 0..speck_count {
      times_in_beads(beads, speck) == ledger.times_at(speck, :leaf(@id))
    }

    bead.slide(@midrib, @blade.surface)
    velocity = (@midrib.point_at(bead.along) - @last_midrib.point_at(bead.along)) / step_seconds
    if spill.next(edit bead, @midrib, @blade.surface, velocity) is some(loss) {
      spilled.append(@shed(edit bead, loss, edit ledger, edit rng))
    }
  }

  beads.retain(bead => not bead.specks.is_empty())
  @beads = merged(beads)
  spilled
}

// A speck bends its leaf by the sum of two parts, in microradians. One goes by its distance from
// the base, as on a stiff lever. The other goes by the cube of that, as on a springy beam, and is
// the larger from about 20 units out. Both figures were tuned for play.
const lever_bend: F32 = 260
const beam_bend: F32 = 0.62

fn bend_by_speck(along: F32) -> F32 { along * lever_bend + along.powi(3) * beam_bend }

// Leverage grows so steeply toward the tip that a full leaf gives way all at once: bending moves
// the pool outward, which bends the leaf further.
fn leverage(beads: [Bead]) -> Leverage {
  moment = beads.sum(bead => F32(bead.specks.size) * bend_by_speck(bead.along))
  weight = max(beads.sum(bead => bead.specks.size), 1)
  (moment / F32(weight)).to_int_clamped(0, most_leverage)
}

fn Leaf.shed(self, edit bead: Bead, loss: Spill, edit ledger: Ledger, edit rng: Rng) -> List<Drop> {
  proved require every speck in 0..speck_count {
    bead.specks.count_of(speck) <= ledger.times_at(speck, :leaf(@id))
  }

  claim are_spilled(result, @id, old ledger, ledger)
  claim every speck in 0..speck_count {
    bead.specks.count_of(speck) + times_in_drops(result, speck) == (old bead).specks.count_of(speck)
  }

  claim ledger.caught_by(@id) == (old ledger).caught_by(@id)
    and keeps_other_loads(@id, old ledger, ledger)
  claim if loss.count >= old bead.specks.size { bead.specks.is_empty() }

  at = bead.at(@midrib_under(bead))
  var drops = List<Drop>()
  while drops.size < loss.count and bead.specks.pop() is some(speck) {
    invariant are_spilled(drops, @id, old ledger, ledger)
    invariant every id in 0..speck_count {
      bead.specks.count_of(id) + times_in_drops(drops, id) == (old bead).specks.count_of(id)
    }

    invariant drops.size + bead.specks.size == old bead.specks.size

    ledger.leave(speck, @id)
    drops.push(loss.drop(speck, @id, at, edit rng))
  }

  drops
}
