// Specks that cling together on a leaf.
import shading { Vec2, abs, sqrt }
import ../rules/ledger { SpeckId, speck_count }
import ./blade { Midrib, Surface }
import ./roof
import ./space { approach, gravity, step_seconds }

// A bead rolls on a leaf's face until it reaches an end, and there it pours until only its `dregs`
// are left. On a wettable leaf it can also creep round to hang from the lower edge.
pub type Motion = rolling | pouring(dregs: Int) | hanging

// `sag` goes from 0 on the midrib to 1 on the lower edge. `carried_at` is the velocity of the leaf
// beneath the bead. A leaf can bow or swing through the roof, but its water can't, so a bead has
// to get to its place on the leaf from `last_at`, where it last was.
pub data Bead {
  specks: List<SpeckId>,
  along: F32,
  last_at: Vec2,
  speed: F32 = 0,
  motion: Motion = :rolling,
  sag: F32 = 0,
  carried_at: Vec2 = Vec2.zero(),
}

pub spec fn times_in_beads(beads: [Bead], speck: SpeckId) -> Int {
  beads.sum(bead => bead.specks.count_of(speck))
}

pub fn Bead.radius(self) -> F32 { 0.42 * sqrt(F32(@specks.size)) }

pub fn Bead.at(self, midrib: Midrib) -> Vec2 { roof.stop(@last_at, @place_on(midrib)) }

// Where its leaf would have it, if there were no roof.
pub fn Bead.place_on(self, midrib: Midrib) -> Vec2 {
  on_midrib = midrib.point_at(@along)
  if @sag == 0 { on_midrib } else { on_midrib.mix(midrib.edge_at(@along), @sag) }
}

pub fn Bead.slide(edit self, midrib: Midrib, surface: Surface) {
  claim @specks == old @specks

  if @motion is :pouring(_) { return }
  if @motion is :hanging { @sag = approach(@sag, 1, 1.2) }

  slope = if @motion is :hanging {
    (midrib.edge_at(@along + 1) - midrib.edge_at(@along - 1)).normalize_or_zero().y
  } else {
    midrib.heading_at(@along).y
  }

  // A small bead stays pinned to a gentle slope until another sweeps it up.
  if abs(@speed) < 1 and abs(slope) * @radius() < surface.pinning {
    @speed = 0
  } else {
    @speed += (gravity * slope - @speed * @drag(surface)) * step_seconds
  }

  @along += @speed * step_seconds
}

// The larger a bead is, the less of it touches the leaf.
fn Bead.drag(self, surface: Surface) -> F32 { 1.2 + surface.drag / (1 + @radius() * 1.3) }

// Joins every pair of beads that touch.
pub fn merged(take beads: List<Bead>) -> List<Bead> {
  claim every speck in 0..speck_count {
    times_in_beads(result, speck) == times_in_beads(beads, speck)
  }

  beads.sort_by(bead => (bead.motion is :hanging, bead.along))
  var apart = List<Bead>()
  spec in_order = beads
  for done, bead in take beads {
    invariant every speck in 0..speck_count {
      times_in_beads(apart, speck) == times_in_beads(in_order[..done], speck)
    }

    if apart.last() is some(neighbor) and neighbor.touches(bead) {
      apart[apart.size - 1].absorb(bead)
    } else {
      apart.push(bead)
    }
  }

  apart
}

fn Bead.touches(self, other: Bead) -> Bool {
  @motion == other.motion
    and abs(@sag - other.sag) < 0.3
    and abs(@along - other.along) < @radius() + other.radius()
    and not roof.is_between(@last_at, other.last_at)
}

fn Bead.absorb(edit self, other: Bead) {
  @specks.extend(other.specks)
  share = F32(other.specks.size) / F32(@specks.size)
  @along = shading.mix(@along, other.along, share)
  @speed = shading.mix(@speed, other.speed, share)
}

// A rising leaf throws off a bead at the moment that it begins to slow down. This returns the
// velocity of the throw.
pub fn Bead.ride(edit self, leaf_velocity: Vec2, surface: Surface) -> Vec2? {
  before = replace(edit @carried_at, leaf_velocity)
  is_slowing = leaf_velocity.y > before.y + gravity * step_seconds
  if is_slowing and -before.y > surface.grip { before } else { none }
}
