import ../puzzle/attempt { Attempt }
import ../puzzle/puzzle { Puzzle }
import ../rules/ledger { leaf_count }
import ./shapes { center_of }

// The water sets off from the leaf, so some dot is within a few steps' flight of it.
fn dots_start_on(garden: Garden, hand: Hand) -> Bool {
  leaf = garden.leaves[hand.leaf else panic("a leaf has been picked")]
  shapes_of(garden, hand).any(dot => {
    (center_of(dot) - leaf.blade.base).length() < leaf.midrib.length + 3
  })
}

test "the dots start on a leaf that's growing back, and not where its tip will be" {
  var garden = Garden(1), hand = Hand()
  garden.toggle_help()
  hand.apply(:select(1), edit garden)
  garden.trim(0, 0.4)
  garden.run_for(61)
  expect 0.4 < garden.leaves[0].blade.pose.kept < 0.5
  expect dots_start_on(garden, hand)
}

test "every leaf's dots start on it, however it's been turned and whenever it was cut" {
  set_time_limit(2m)
  var garden = Garden(1), hand = Hand()
  garden.toggle_help()
  for id in 0..leaf_count {
    garden.turn(id, if id % 2 == 0 { 1 } else { -1 }, F32(id % 5) * 0.3 - 0.2)
    garden.trim(id, 0.4 + F32(id % 3) * 0.2)
  }

  for _ in 0..16 {
    garden.run_for(5)
    for _ in 0..leaf_count {
      hand.apply(:select(1), edit garden)
      expect dots_start_on(garden, hand)
    }
  }

  expect garden.leaves.all(leaf => leaf.blade.pose.kept == 1)
}

test "the dots of a leaf that's been stopped start at its tip, and not where it was pushed" {
  var garden = Garden(1), hand = Hand()
  for _ in 0..11 { hand.apply(:select(1), edit garden) }
  hand.apply(:flip, edit garden)
  hand.apply(:snip, edit garden)
  hand.apply(:snip, edit garden)
  hand.apply(:tilt(2), edit garden)
  garden.run_for(2)
  tip = garden.leaves[10].blade.midrib().tip()
  expect tip.y < 93 and shapes_of(garden, hand).any(dot => (center_of(dot) - tip).length() < 2.5)
}

test "every leaf that a hint sets has its dots" {
  puzzle = each(Puzzle.all)
  var attempt = Attempt(puzzle)
  for _ in 0..puzzle.allowance {
    attempt.apply(:hint)
    expect dots_start_on(attempt.garden(), attempt.hand)
  }
}
