import math { tau }
import shading { vec2 }
import ./shelter { eave, roof_end, roof_height }

fn thrown(at: Vec2, velocity: Vec2) -> Drop {
  var drop = Drop { speck: 0, at, velocity }
  while not drop.is_in_pot() and not drop.is_in_soil() { drop.fly() }
  drop
}

test "the roof keeps the rain out of the pot, wherever it falls" {
  for x in 0..=352 {
    expect thrown(vec2(F32(x) / 2, 10), vec2(0, 30)).is_in_soil()
  }

  expect thrown(vec2(pot_mouth.x, 10), vec2(0, 30)).at.x < eave.x
}

test "a drop gets into the pot by its mouth, and not through its side" {
  expect thrown(pot_mouth - vec2(10, 8), vec2(20, 0)).is_in_pot()
  expect not thrown(pot_mouth - vec2(8, -1), vec2(30, 0)).is_in_pot()
}

test "a drop that's flicked up under the roof doesn't pass through it" {
  expect thrown(pot_mouth - vec2(0, 30), vec2(0, -50)).is_in_pot()
}

// Drops whose next step takes them through this point, from every side, and at speeds up to far
// more than a leaf can throw.
pub fn aimed_through(point: Vec2, shares: [F32] = [0.05, 0.3, 0.5, 0.7, 0.95]) -> List<Drop> {
  var drops = List<Drop>()
  for turn in 0..24 {
    for speed in [F32(10), 45, 60, 85, 400] {
      wanted = shading.direction((F32(turn) + 0.5) / 24 * tau) * speed
      velocity = vec2(wanted.x, min(wanted.y, 60))
      for share in shares {
        at = point - velocity * step_seconds * share
        drops.push(Drop { speck: 0, at, velocity: velocity - vec2(0, gravity * step_seconds) })
      }
    }
  }

  drops
}

pub fn flown(start: Drop) -> Drop {
  var drop = start
  drop.fly()
  drop
}

fn is_under_roof_line(drop: Drop) -> Bool { drop.at.y > roof_height(drop.at.x) }

test "no drop skips through the roof, even at its ends" {
  x = each(eave.x + 0.05, eave.x + 0.5, 150, roof_end - 0.5, roof_end - 0.05)
  for drop in aimed_through(vec2(x, roof_height(x))) {
    expect is_under_roof_line(flown(drop)) == is_under_roof_line(drop)
  }
}

test "a drop that just misses the roof flies on" {
  x = each(eave.x - 0.05, roof_end + 0.05)
  for drop in aimed_through(vec2(x, roof_height(x))) {
    expect is_under_roof_line(flown(drop)) != is_under_roof_line(drop)
  }
}

test "every drop that falls through the pot's mouth is caught, even beside the rim" {
  offset = each(0.05 - pot_radius, 0, pot_radius - 0.5, pot_radius - 0.05)
  for drop in aimed_through(pot_mouth + vec2(offset, 0)) {
    if drop.at.y < pot_mouth.y { expect flown(drop).is_in_pot() }
  }
}

test "every drop that strikes the pot's side glances off it, even just under the rim" {
  (side, depth) = (each(F32(-1), 1), each(F32(0.05), 0.5, 3.95))
  for drop in aimed_through(pot_mouth + vec2(side * pot_radius, depth)) {
    if drop.velocity.x * side < 0 {
      expect pot_radius < (flown(drop).at.x - pot_mouth.x) * side < pot_radius + 0.2
    }
  }
}

test "a drop that rises from behind the pot is stopped where it is, and doesn't get in" {
  drop = flown(Drop { speck: 0, at: pot_mouth + vec2(1, 4.2), velocity: vec2(0, -40) })
  expect not drop.is_in_pot() and (drop.at - pot_mouth - vec2(1, 4.2)).length() < 0.7
}

test "a drop that's spilled inside the pot doesn't get out through its side" {
  start = Drop { speck: 0, at: pot_mouth + vec2(pot_radius - 0.2, 2), velocity: vec2(40, 0) }
  expect flown(start).is_in_pot()
}
