// Watches for water that gets through the roof, without the help of the code that stops it.
import random
import shading { Vec2, vec2 }
import ../paint/guide
import ../paint/shapes { center_of }
import ../paint/water { painted_at }
import ../puzzle/attempt { Attempt, keys_for }
import ../puzzle/puzzle { Puzzle }
import ../puzzle/shower { outcome_of }
import ../puzzle/solutions { Fix, arranged, solution }
import ../rules/ledger { leaf_count, speck_count }
import ./blade { Blade, Pose, Surface }
import ./forecast
import ./garden { Garden, Meddlings, meddle }
import ./shelter { crosses_a_solid }
import ./space { between }

type Side = over | beneath | beside

// How far a place is below the top of the tiles.
fn depth_of(at: Vec2) -> F32 { at.y - (53 - (at.x - 133) * 0.3) }

fn side_of(at: Vec2) -> Side {
  if not 133 <= at.x <= 175 { :beside } else if depth_of(at) > 0 { :beneath } else { :over }
}

fn is_on_tiles(at: Vec2) -> Bool { side_of(at) == :over and depth_of(at) > -0.01 }

fn goes_through(from: Side, to: Side) -> Bool { from != to and from != :beside and to != :beside }

data Sighting { at: Vec2, is_on_leaf: Bool = false }

// Each speck that's a drop, in a bead or mist.
fn sightings_in(garden: Garden) -> List<Sighting?> {
  var seen: List<Sighting?> = List.filled(speck_count, none)
  for drop in garden.drops { seen[drop.speck] = Sighting { at: drop.at } }
  for wisp in garden.weather.mist { seen[wisp.speck] = Sighting { at: wisp.at } }
  for leaf in garden.leaves {
    for bead in leaf.beads {
      at = bead.at(leaf.midrib_under(bead))
      for speck in bead.specks { seen[speck] = Sighting { at, is_on_leaf: true } }
    }
  }

  seen
}

// Runs the garden, and counts the times that a speck goes through the roof.
fn leaks_in(edit garden: Garden, steps: Int) -> Int {
  var before = sightings_in(garden), leaks = 0
  for _ in 0..steps {
    garden.step()
    after = sightings_in(garden)
    for speck in 0..speck_count {
      (some(was), some(now)) = (before[speck], after[speck]) else continue

      // In one step a bead can be carried, spilled and caught, which may take it round the eave.
      if was.is_on_leaf and min(was.at.x, now.at.x) < 135 { continue }
      leaks += Int(goes_through(side_of(was.at), side_of(now.at)))
    }

    before = after
  }

  leaks
}

// ## In the puzzles

fn keyed_in(puzzle: Puzzle, fix: Fix) -> Attempt {
  var attempt = Attempt(puzzle)
  for gesture in keys_for([fix]) { attempt.apply(gesture) }
  for _ in 0..60 { _ = attempt.step() }
  attempt
}

// The picked leaf's dots, at each stage of their march.
fn dots_of(take attempt: Attempt) -> List<Vec2> {
  var dots = List<Vec2>()
  for _ in 0..15 {
    _ = attempt.step()
    dots.append(guide.shapes_of(attempt.garden(), attempt.hand).map(center_of))
  }

  dots
}

fn above_the_eave(downs: Int) -> Attempt {
  keyed_in(:wrong_way, Fix { leaf: 2, flips: true, downs })
}

test "a leaf that's tilted down to the roof spills on the tiles, and that runs off the eave" {
  set_time_limit(2m)
  var garden = above_the_eave(each(2..=6)).arrangement.staged(1200)
  var spilled = Set<Int>(), landed = Set<Int>(), run_off = Set<Int>()
  for _ in 0..1800 {
    expect leaks_in(edit garden, 1) == 0
    for drop in garden.drops.filter(drop => drop.source == 2) {
      expect side_of(drop.at) != :beneath
      if side_of(drop.at) == :over { spilled.add(drop.speck) }
      if is_on_tiles(drop.at) { landed.add(drop.speck) }
      if landed.has(drop.speck) and drop.at.x < 133 { run_off.add(drop.speck) }
    }
  }

  // The leaf is so low that it can catch a speck again as that slides beneath it.
  expect spilled.size > 150 and landed.size == spilled.size
  for speck in landed {
    expect run_off.has(speck) or garden.ledger.specks[speck].place == :leaf(2)
  }
}

test "its dots go the same way, and so do those of the sixth puzzle's leaf above the roof" {
  set_time_limit(2m)
  first = [2, 3, 4, 5, 6].map(downs => (Puzzle.wrong_way, Fix { leaf: 2, flips: true, downs }))
  (puzzle, fix) = each(first + [(:drip_by_drip, Fix { leaf: 1, flips: true, downs: 12 })])
  dots = dots_of(keyed_in(puzzle, fix))
  expect dots.count(dot => side_of(dot) == :beneath) == 0
  expect dots.any(is_on_tiles) and dots.any(dot => dot.x < 133 and depth_of(dot) > 1)
}

test "a leaf that's stopped by the roof's underside sends no water or dots up through it" {
  set_time_limit(2m)
  attempt = keyed_in(:wrong_way, Fix { leaf: 12, flips: true, downs: -15 })
  expect 0 < depth_of(attempt.dry.leaves[12].midrib.tip()) < 0.3
  dots = dots_of(attempt)
  expect not dots.is_empty() and dots.count(dot => side_of(dot) == :over) == 0
  var garden = attempt.arrangement.staged(1200)
  expect leaks_in(edit garden, 1800) == 0
}

test "nor does one take the water that's running down the tiles" {
  set_time_limit(2m)
  var garden = keyed_in(:off_the_roof, Fix { leaf: 7, downs: -3 }).arrangement.staged(1200)
  expect leaks_in(edit garden, 1800) == 0
}

test "an arrangement whose water keeps clear of the roof scores what it always has" {
  set_time_limit(2m)
  expect [0, 1, 2].map(downs => outcome_of(above_the_eave(downs).arrangement).score) == [45, 39, 41]
  expect Puzzle.all.map(it => outcome_of(arranged(it, [])).score) == [25, 0, 2, 0, 0, 0, 0, 0]
  expect Puzzle.all.map(it => outcome_of(arranged(it, solution(it))).score)
    == [1171, 1164, 1163, 1191, 1156, 1057, 1154, 1064]

  // This leaf's tip is just short of the eave, where it takes drops that are about to run off.
  var by_the_eave = arranged(:wrong_way, [])
  by_the_eave.change(7, Pose { tilt: -0.21 })
  expect outcome_of(by_the_eave).score == 152
}

fn score_after(puzzle: Puzzle, fix: Fix) -> Int {
  outcome_of(keyed_in(puzzle, fix).arrangement).score
}

test "one whose water meets the roof, from above or below, keeps its score too" {
  set_time_limit(2m)
  expect [3, 4, 5, 6].map(downs => outcome_of(above_the_eave(downs).arrangement).score)
    == [21, 66, 55, 49]
  expect score_after(:wrong_way, Fix { leaf: 12, flips: true, downs: -20 }) == 22
  expect score_after(:drip_by_drip, Fix { leaf: 6, downs: -30 }) == 115
}

// ## However a leaf is set or bent

// Leaves of every kind, over, beneath and beside the eave, under a cloud that rains on the roof.
fn crowded_eave(seed: Int) -> Garden {
  var rng = random.new(seed), blades = List<Blade>()
  while blades.size < leaf_count {
    blades.push(Blade {
      base: vec2(between(edit rng, 105, 136), between(edit rng, 25, 75)),
      full_length: between(edit rng, 16, 38),
      surface: Surface.all[rng.below(2)],
      pose: Pose { tilt: between(edit rng, -2, 2) },
    })
  }

  Garden.staged(blades, blades.map(blade => blade.pose), 135, speck_count)
}

test "no water goes through the roof, however the leaves are set, swung, cut or pulled up" (
  seed: u32,
  script: Meddlings,
) {
  set_time_limit(3m)
  var garden = crowded_eave(seed)
  expect leaks_in(edit garden, 600) == 0
  for (meddling, steps) in script {
    meddle(edit garden, meddling)
    expect leaks_in(edit garden, steps) == 0
  }
}

test "nor when every leaf is swung round and back with its pool" (seed: u32) {
  set_time_limit(3m)
  var garden = crowded_eave(seed)
  for round in 0..6 {
    expect leaks_in(edit garden, 150) == 0
    for id in 0..leaf_count {
      garden.turn(id, if (round + id) % 2 == 0 { -1 } else { 1 }, F32((round + id) % 3) - 1)
    }
  }
}

// These plants have a leaf above the eave, or one that only just goes beneath it.
test "nor in the garden, as the mist rises and plants wither and grow" {
  set_time_limit(3m)
  var garden = Garden(each(1, 45, 463, 950, 1997))
  for tilt in [F32(-2), 2] {
    for id in 0..leaf_count { garden.turn(id, 1, tilt) }
    expect leaks_in(edit garden, 1800) == 0
    garden.replant()
    expect leaks_in(edit garden, 360) == 0
  }
}

test "no leaf's dots go through the roof, or start across it from the leaf's stalk" (seed: u32) {
  set_time_limit(3m)
  var garden = crowded_eave(seed)

  // A forecast goes by where the rain has been landing.
  garden.run_for(10)

  // No plant has a leaf that's so near the tiles that it has to lie through them.
  for leaf in garden.leaves.filter(leaf => not crosses_a_solid(leaf.blade.midrib().points)) {
    for drop in forecast.spills(leaf, leaf.aim) {
      sides = [side_of(leaf.blade.base)] + forecast.flight(drop, garden.leaves).path.map(side_of)
      for k in 1..sides.size { expect not goes_through(sides[k - 1], sides[k]) }
    }
  }
}

test "a bead is painted on its own side of the roof" {
  var garden = crowded_eave(each(0..8))
  for _ in 0..600 {
    garden.step()
    for leaf in garden.leaves {
      for bead in leaf.beads {
        at = bead.at(leaf.midrib_under(bead))
        expect not goes_through(side_of(at), side_of(painted_at(bead, leaf)))
      }
    }
  }
}
