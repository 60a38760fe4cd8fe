import ../rules/ledger { leaf_count }
import ./shower { outcome_of }

pub fn score_of(puzzle: Puzzle, fixes: [Fix]) -> Int { outcome_of(arranged(puzzle, fixes)).score }

// The leaves that the hints set, in order, until there's none left.
fn take_all_hints(edit arrangement: Arrangement) -> List<LeafId> {
  var leaves = List<LeafId>()
  loop {
    before = copy arrangement
    hinted = take_hint(edit arrangement)
    for id in 0..leaf_count {
      expect (arrangement.changes[id] != before.changes[id]) == (hinted == id)
    }

    expect arrangement.changed_count() <= arrangement.puzzle.allowance
    id = hinted else return leaves
    expect not leaves.has(id)
    leaves.push(id)
  }
}

test "the hints go down an untouched plant, and end in three stars that can be saved" {
  set_time_limit(2m)
  puzzle = each(Puzzle.all)
  var arrangement = Arrangement.untouched(puzzle)
  heights = take_all_hints(edit arrangement).map(id => puzzle.plant[id].base.y)
  expect heights == heights.sorted() and heights.size == puzzle.allowance
  expect arrangement.changed_count() == puzzle.allowance and outcome_of(arrangement).score >= 800
  expect Arrangement.if_allowed(puzzle, arrangement.changes) == arrangement
}

// The solution has leaves 0, 8 and 12.
fn hints_after(fixes: [Fix]) -> List<LeafId> {
  var arrangement = arranged(:overgrown, fixes)
  take_all_hints(edit arrangement)
}

test "a leaf that's exactly right is passed over, and one that's nearly right isn't" {
  expect hints_after([flip(8)]) == [0, 12]
  expect hints_after([tilt(0, -10), flip(8), snip(12, 4)]) == [0, 12]
  expect hints_after(solution(:overgrown)) == []
}

test "a leaf that the solution leaves alone is put back in its turn" {
  expect hints_after([flip(3)]) == [0, 3, 8, 12]
}

test "at the limit, a leaf waits until another has been put back" {
  expect hints_after([flip(13)]) == [0, 8, 13, 12]
  expect hints_after([flip(3), flip(9), flip(13)]) == [3, 0, 9, 8, 13, 12]
  expect hints_after([flip(3), tilt(8, 1), flip(13)]) == [3, 0, 8, 13, 12]
}

test "a leaf that was turned back to where it began is only put back to make room" {
  expect hints_after([flip(1), Fix { leaf: 1 }]) == [0, 8, 1, 12]
  expect hints_after([flip(8), Fix { leaf: 8 }]) == [0, 8, 12]
}

type Fixes = List<(LeafId, Bool, i8, Bool)> where it.size <= 12

test "from any arrangement, the hints end in the solution" (puzzle: Puzzle, fixes: Fixes) {
  var arrangement = Arrangement.untouched(puzzle)
  for (leaf, flips, downs, is_turned_back) in fixes {
    arrangement.change(leaf, Fix { leaf, flips, downs: downs % 13 }.pose_in(puzzle))
    if is_turned_back { arrangement.change(leaf, puzzle.plant[leaf].pose) }
  }

  _ = take_all_hints(edit arrangement)
  expect arrangement == arranged(puzzle, solution(puzzle))
}
