// How far a leaf can tilt before it meets the roof, the ground or the pot's wall.
import shading { Vec2, saturate, vec2 }
import ./blade { Blade, Pose, most_tilt }
import ./shelter { eave, pot_mouth, pot_radius, roof_end, roof_height }
import ./space { ground }

// A midrib stops this far short of anything solid. It's measured at places that are no farther
// apart than this, so that no corner can slip between them.
const clearance: F32 = 0.2

// A leaf that has less room than this has met something.
const touching: F32 = 0.01

// The tilts that a leaf can take on one side.
pub data Sweep { highest: F32, lowest: F32 } where highest <= lowest

pub spec fn Sweep.excludes(self, tilt: F32) -> Bool { tilt < @highest or tilt > @lowest }

// It's judged by the whole, dry blade, and runs each way from level to the first thing that's met.
pub fn Sweep.new(blade: Blade, facing: F32) -> Sweep {
  // The rare leaf that would touch the eave when it's level goes beneath it.
  var start = Pose { facing }
  while room(blade, start) < touching and start.tilt < most_tilt { start.tilt += 0.01 }
  Sweep { highest: stop(blade, start, -most_tilt), lowest: stop(blade, start, most_tilt) }
}

// Tilts a blade toward a limit. No part of it moves farther at once than it has room for, so it
// can't jump anything.
fn stop(blade: Blade, start: Pose, limit: F32) -> F32 {
  var pose = start
  while pose.tilt != limit {
    spare = room(blade, pose)
    if spare < touching { break }
    safe = spare / blade.full_length
    pose.tilt = limit.clamp(pose.tilt - safe, pose.tilt + safe)
  }

  pose.tilt
}

// How much nearer to something solid the midrib may come.
fn room(blade: Blade, pose: Pose) -> F32 {
  midrib = Blade { ..blade, pose }.midrib()
  parts = (midrib.length / clearance).to_int_clamped(low: 0) + 1
  var least = F32.infinity()
  for part in 0..=parts {
    least = min(least, distance_to_solid(midrib.point_at(midrib.length * F32(part) / F32(parts))))
  }

  least - clearance
}

fn distance_to_solid(point: Vec2) -> F32 {
  to_roof = distance_to(point, eave, vec2(roof_end, roof_height(roof_end)))
  wall = pot_mouth.x + (if point.x < pot_mouth.x { -pot_radius } else { pot_radius })
  to_wall = distance_to(point, vec2(wall, pot_mouth.y), vec2(wall, ground))
  min(min(to_roof, to_wall), ground - point.y)
}

// The distance to the nearest place on a straight line.
fn distance_to(point: Vec2, from: Vec2, to: Vec2) -> F32 {
  (offset, span) = (point - from, to - from)
  (offset - span * saturate(offset.dot(span) / span.length_squared())).length()
}
