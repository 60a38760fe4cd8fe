import ../garden/garden { agrees_with_ledger }
import ./puzzle { Puzzle }
import ./solutions { arranged, solution, take_hint }

test "a shower drops 1,200 specks in 20 seconds and ends at 30, and untouched it earns no star" {
  set_time_limit(2m)
  (puzzle, is_solved) = (each(Puzzle.all), each(false, true))
  var shower = Shower(arranged(puzzle, if is_solved { solution(puzzle) } else { [] }))
  for step in 1..1800 {
    (pot, soil) = (shower.garden.pot.specks.size, shower.garden.soil.seeps.size)
    expect shower.step() is none
    expect shower.garden.weather.cloud.size == 2400 - min(step, 1200)
    expect shower.garden.pot.specks.size >= pot and shower.garden.soil.seeps.size >= soil
  }

  outcome = shower.step() else panic("it ends at 30 seconds")
  (garden, tally) = (shower.garden, shower.garden.ledger.tally())
  expect outcome.score == tally.pot and if is_solved { tally.pot >= 800 } else { tally.pot < 400 }
  expect tally.leaves + tally.soil + tally.pot + garden.drops.size == 1200
  expect garden.weather.cloud.size == 1200 and agrees_with_ledger(garden)
  expect garden.pot.growth == 0 and garden.pot.planted_out == 0
}

test "one hint short of its solution, no puzzle earns a star" {
  set_time_limit(2m)
  var scores = List<Int>(), soaked = List<Int>()
  for puzzle in Puzzle.all {
    var arrangement = Arrangement.untouched(puzzle)
    for _ in 1..puzzle.allowance { _ = take_hint(edit arrangement) }
    var shower = Shower(arrangement)
    while shower.step() is none {}
    scores.push(shower.score())
    soaked.push(shower.garden.ledger.tally().soil)
  }

  expect scores == [25, 18, 386, 3, 0, 4, 10, 5]
  expect soaked == [1170, 1100, 791, 1172, 1131, 886, 1155, 1084]
}

test "once it's over the water holds still, and the trails finish unrolling" {
  var shower = Shower(arranged(:bucket_brigade, solution(:bucket_brigade)))
  while shower.step() is none {}
  ended = copy shower.garden
  for _ in 0..600 { expect shower.step() is none }
  expect shower.garden.ledger == ended.ledger and shower.garden.drops == ended.drops
  for leaf in shower.garden.leaves {
    expect leaf.midrib == ended.leaves[leaf.id].midrib and leaf.beads == ended.leaves[leaf.id].beads
  }

  expect shower.garden.trails.shown.size == 6
  expect shower.garden.trails.shown.all(trail => trail.unrolled == 1 and trail.flash == 0)
}
