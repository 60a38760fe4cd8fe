// Paints each trail as a ribbon that threads its leaves and ends in the pot, with a stud on every
// leaf that it credits. Ribbons that share leaves run side by side, like lines on a subway map.
import shading { Vec2, sin, smoothstep, srgb, vec2 }
import ../garden/blade { Midrib }
import ../garden/garden { Garden }
import ../garden/leaf { Leaf }
import ../garden/shelter { pot_mouth }
import ../garden/trails { Dye, Trail }
import ./shapes { Shape, disc, glow, stroke }

const lane_width: F32 = 0.5

pub fn shapes_of(garden: Garden, time: F32) -> List<Shape> {
  var ribbons = List<Shape>(), studs = List<Shape>()
  for trail in garden.trails.shown {
    route = garden.ledger.chains[trail.chain].route
    path = path_through(route.map(id => garden.leaves[id].midrib), trail.dye)
    ribbons.append(ribbon(path, trail, time))
    for id in route { studs.append(stud(garden.leaves[id], trail)) }
  }

  ribbons + studs
}

// How far a color's lane is to the right of the water's own path, looking downstream.
fn lane_offset(dye: Dye) -> F32 { F32(Int(dye)) * lane_width - 0.8 }

fn stud_share(dye: Dye) -> F32 { 0.45 + F32(Int(dye)) * 0.045 }

pub fn stud_place(midrib: Midrib, dye: Dye) -> Vec2 {
  along = midrib.length * stud_share(dye)
  midrib.point_at(along) + midrib.heading_at(along).perpendicular() * lane_offset(dye)
}

pub fn path_through(midribs: [Midrib], dye: Dye) -> List<Vec2> {
  path = smoothed(smoothed(smoothed(waypoints(midribs, dye))))
  List.filled_by(path.size, k => {
    heading = (path[min(k + 1, path.size - 1)] - path[max(k - 1, 0)]).normalize_or_zero()
    path[k] + heading.perpendicular() * lane_offset(dye)
  })
}

// The path runs on past each tip, so that it arcs outward and down as the water does.
fn waypoints(midribs: [Midrib], dye: Dye) -> List<Vec2> {
  var points = List<Vec2>()
  for midrib in midribs {
    entry = if points.is_empty() { stud_share(dye) } else { 0.3 }
    for along in [midrib.length * entry, midrib.length * 0.72, midrib.length + 2.5] {
      points.push(midrib.point_at(along))
    }
  }

  points + [pot_mouth + vec2(-2, 1)]
}

// Rounds off a path by cutting each corner, which is Chaikin's method.
fn smoothed(path: [Vec2]) -> List<Vec2> {
  var rounder: List<Vec2> = [path[0]]
  for k in 1..path.size {
    rounder.extend([path[k - 1].mix(path[k], 0.25), path[k - 1].mix(path[k], 0.75)])
  }

  rounder + [path[path.size - 1]]
}

// Pulses of light run along it toward the pot. A new one unrolls backward from there.
fn ribbon(path: [Vec2], trail: Trail, time: F32) -> List<Shape> {
  color = srgb(trail.dye.hex)
  first = ((1 - trail.unrolled) * F32(path.size)).to_int_clamped(1, path.size)
  var pieces = List<Shape>(), to_go: F32 = 0
  for k in reverse first..path.size {
    to_go += (path[k] - path[k - 1]).length()
    pulse = smoothstep(0.6, 1, sin(to_go * 0.16 + time * 3.5 + F32(Int(trail.dye)) * 0.5))
    lit = color * (0.75 + trail.flash * 0.15 + pulse * 0.25)
    pieces.push(
      stroke(path[k - 1], path[k], 0.17 + trail.flash * 0.04 + pulse * 0.1, lit).luminous()
    )
  }

  pieces
}

fn stud(leaf: Leaf, trail: Trail) -> List<Shape> {
  (at, color) = (stud_place(leaf.midrib, trail.dye), srgb(trail.dye.hex))
  [glow(at, 3.5, color).faded(trail.flash * 0.5), disc(at, 0.55 * trail.unrolled, color).luminous()]
}
