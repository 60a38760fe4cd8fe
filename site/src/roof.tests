// Watches for water that gets through the roof, without the help of the code that stops it.
import shading { Vec2 }
import ./garden/blade { Pose }
import ./garden/garden { Garden }
import ./paint/guide
import ./paint/shapes { center_of }
import ./puzzle/attempt { Attempt, keys_for }
import ./puzzle/puzzle { Puzzle }
import ./puzzle/shower { outcome_of }
import ./puzzle/solutions { Fix, arranged, solution }
import ./rules/ledger { speck_count }

type Side = over | beneath | beside

// How far a place is below the top of the tiles.
fn depth_of(at: Vec2) -> F32 { at.y - (53 - (at.x - 133) * 0.3) }

fn side_of(at: Vec2) -> Side {
  if not 133 <= at.x <= 175 { :beside } else if depth_of(at) > 0 { :beneath } else { :over }
}

fn is_on_tiles(at: Vec2) -> Bool { side_of(at) == :over and depth_of(at) > -0.01 }

fn goes_through(from: Side, to: Side) -> Bool { from != to and from != :beside and to != :beside }

// Where each speck is seen, whether it's a drop, in a bead or mist.
fn sides_in(garden: Garden) -> List<Side> {
  var sides = List.filled(speck_count, Side.beside)
  for drop in garden.drops { sides[drop.speck] = side_of(drop.at) }
  for wisp in garden.weather.mist { sides[wisp.speck] = side_of(wisp.at) }
  for leaf in garden.leaves {
    for bead in leaf.beads {
      side = side_of(bead.at(leaf.midrib_under(bead)))
      for speck in bead.specks { sides[speck] = side }
    }
  }

  sides
}

// Runs the garden, and counts the times that a speck goes through the roof.
fn leaks_in(edit garden: Garden, steps: Int) -> Int {
  var before = sides_in(garden), leaks = 0
  for _ in 0..steps {
    garden.step()
    after = sides_in(garden)
    for speck, side in after { leaks += Int(goes_through(before[speck], side)) }
    before = after
  }

  leaks
}

// ## In the puzzles

fn keyed_in(puzzle: Puzzle, fix: Fix) -> Attempt {
  var attempt = Attempt(puzzle)
  for gesture in keys_for([fix]) { attempt.apply(gesture) }
  for _ in 0..60 { _ = attempt.step() }
  attempt
}

// The picked leaf's dots, at each stage of their march.
fn dots_of(take attempt: Attempt) -> List<Vec2> {
  var dots = List<Vec2>()
  for _ in 0..15 {
    _ = attempt.step()
    dots.append(guide.shapes_of(attempt.garden(), attempt.hand).map(center_of))
  }

  dots
}

fn above_the_eave(downs: Int) -> Attempt {
  keyed_in(:wrong_way, Fix { leaf: 2, flips: true, downs })
}

test "a leaf that's tilted down to the roof spills on the tiles, and that runs off the eave" {
  set_time_limit(2m)
  var garden = above_the_eave(each(2..=6)).arrangement.staged(1200)
  var spilled = Set<Int>(), landed = Set<Int>(), run_off = Set<Int>()
  for _ in 0..1800 {
    expect leaks_in(edit garden, 1) == 0
    for drop in garden.drops.filter(drop => drop.source == 2) {
      expect side_of(drop.at) != :beneath
      if side_of(drop.at) == :over { spilled.add(drop.speck) }
      if is_on_tiles(drop.at) { landed.add(drop.speck) }
      if landed.has(drop.speck) and drop.at.x < 133 { run_off.add(drop.speck) }
    }
  }

  expect spilled.size > 150 and run_off.size == spilled.size
}

test "its dots go the same way, and so do those of the sixth puzzle's leaf above the roof" {
  set_time_limit(2m)
  first = [2, 3, 4, 5, 6].map(downs => (Puzzle.wrong_way, Fix { leaf: 2, flips: true, downs }))
  (puzzle, fix) = each(first + [(:drip_by_drip, Fix { leaf: 1, flips: true, downs: 12 })])
  dots = dots_of(keyed_in(puzzle, fix))
  expect dots.count(dot => side_of(dot) == :beneath) == 0
  expect dots.any(is_on_tiles) and dots.any(dot => dot.x < 133 and depth_of(dot) > 1)
}

test "a leaf that's stopped by the roof's underside sends no water or dots up through it" {
  set_time_limit(2m)
  attempt = keyed_in(:wrong_way, Fix { leaf: 12, flips: true, downs: -15 })
  expect 0 < depth_of(attempt.dry.leaves[12].midrib.tip()) < 0.3
  dots = dots_of(attempt)
  expect not dots.is_empty() and dots.count(dot => side_of(dot) == :over) == 0
  var garden = attempt.arrangement.staged(1200)
  expect leaks_in(edit garden, 1800) == 0
}

test "nor does one take the water that's running down the tiles" {
  set_time_limit(2m)
  var garden = keyed_in(:off_the_roof, Fix { leaf: 7, downs: -3 }).arrangement.staged(1200)
  expect leaks_in(edit garden, 1800) == 0
}

test "an arrangement whose water keeps clear of the roof scores what it always has" {
  set_time_limit(2m)
  expect [0, 1, 2].map(downs => outcome_of(above_the_eave(downs).arrangement).score) == [45, 39, 41]
  expect Puzzle.all.map(it => outcome_of(arranged(it, [])).score) == [25, 0, 2, 0, 0, 0, 0, 0]
  expect Puzzle.all.map(it => outcome_of(arranged(it, solution(it))).score)
    == [1171, 1164, 1163, 1191, 1156, 1057, 1154, 1064]

  // This leaf's tip is just short of the eave, where it takes drops that are about to run off.
  var by_the_eave = arranged(:wrong_way, [])
  by_the_eave.change(7, Pose { tilt: -0.21 })
  expect outcome_of(by_the_eave).score == 152
}
