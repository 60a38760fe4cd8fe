// The shape of a leaf. Seen from the side it's a spoon, which dips from its stalk to a hollow and
// rises again to a lip. Bending flattens the lip, and trimming cuts it off.
import json { Json }
import shading { Vec2, direction, saturate, vec2 }

pub const segment_count = 12
pub const most_tilt: F32 = 1.1
pub const shortest_trim: F32 = 0.4

// `drag` slows a bead, `pinning` holds a small one still, and `grip` is how fast the leaf has to
// rise to throw one off.
pub table Surface | drag: F32 | pinning: F32 | grip: F32 {
  waxy            | 0.6       | 0.03         | 13
  wettable        | 12        | 0.1          | 20
}

// How a leaf has been arranged. `facing` is 1 for right and -1 for left, and passes through 0 as
// the leaf swings round. `tilt` is in radians below level, and `kept` is the share that's uncut.
pub data Pose { facing: F32 = 1, tilt: F32 = 0, kept: F32 = 1 }
Pose is Json

pub data Blade { base: Vec2, full_length: F32, surface: Surface, pose: Pose = Pose {} }

// The midrib of a blade, as evenly spaced points from its base to its tip. A place on it is given
// by `along`, its distance from the base.
pub type Midrib { pub readonly points: List<Vec2>, pub readonly length: F32, full_length: F32 }
  where points.size == segment_count + 1

pub fn Blade.midrib(self, bend: F32 = 0) -> Midrib {
  length = @full_length * @pose.kept
  var points = List.filled(segment_count + 1, @base)
  for k in 0..segment_count {
    share = (F32(k) + 0.5) / F32(segment_count) * @pose.kept
    spoon = 0.3 - 0.9 * share * share
    heading = direction(@pose.tilt + spoon + bend * share * (0.35 + 0.8 * share))
    points[k + 1] = points[k] + heading * vec2(@pose.facing, 1) * (length / F32(segment_count))
  }

  Midrib { points, length, full_length: @full_length }
}

// How far a blade's edge is from its midrib, at a distance from its base.
pub fn half_width(along: F32, full_length: F32) -> F32 {
  share = saturate(along / full_length)
  full_length * 0.33 * share.sqrt() * (1 - share) * (1 + share * 0.5)
}

// The segment that a place is on, and how far through that segment it is.
fn Midrib.locate(self, along: F32) -> (Int, F32) {
  position = along / @length * F32(segment_count)
  segment = position.to_int_clamped(0, segment_count - 1)
  (segment, position - F32(segment))
}

// Beyond either end, this carries straight on.
pub fn Midrib.point_at(self, along: F32) -> Vec2 {
  (segment, through) = @locate(along)
  @points[segment].mix(@points[segment + 1], through)
}

// The direction toward the tip.
pub fn Midrib.heading_at(self, along: F32) -> Vec2 {
  (@point_at(along + 1) - @point_at(along - 1)).normalize_or_zero()
}

// The direction straight out of the leaf's upper face.
pub fn Midrib.up_at(self, along: F32) -> Vec2 {
  @heading_at(along).perpendicular() * (if @points[1].x < @points[0].x { 1 } else { -1 })
}

// The point on the blade's lower edge, below a place on the midrib.
pub fn Midrib.edge_at(self, along: F32) -> Vec2 {
  @point_at(along) - @up_at(along) * half_width(along, @full_length)
}

pub fn Midrib.middle(self) -> Vec2 { @points[segment_count / 2] }
pub fn Midrib.tip(self) -> Vec2 { @points[segment_count] }

// Its shape partway through a change to another.
pub fn Midrib.mix(self, other: Midrib, share: F32) -> Midrib {
  points = List.filled_by(segment_count + 1, k => @points[k].mix(other.points[k], share))
  Midrib { ..other, points }
}

// The farthest that any part of it moves in a change to another.
pub fn Midrib.stride_to(self, other: Midrib) -> F32 {
  var squared: F32 = 0
  for k, point in @points {
    squared = max(squared, (other.points[k] - point).length_squared())
  }

  squared.sqrt()
}

pub data Nearest { along: F32, distance: F32 }

// The nearest place to a point, if there's one within reach.
pub fn Midrib.nearest(self, point: Vec2, reach: F32) -> Nearest? {
  if (point - @middle()).length() > @length / 2 + reach { return none }

  var best = Nearest { along: 0, distance: F32.infinity() }
  for k in 0..segment_count {
    // A leaf is long and flat, so most points are well above or below any one segment.
    if (point.y - @points[k].y).abs() > (@points[k + 1].y - @points[k].y).abs() + reach { continue }

    (offset, span) = (point - @points[k], @points[k + 1] - @points[k])
    through = saturate(offset.dot(span) / max(span.length_squared(), 0.0001))
    distance = (offset - span * through).length()
    if distance < best.distance {
      best = Nearest { along: (F32(k) + through) / F32(segment_count) * @length, distance }
    }
  }

  if best.distance <= reach { best } else { none }
}
