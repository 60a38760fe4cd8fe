import ../garden/shelter { crosses_a_solid }
import ../rules/ledger { LeafId }
import ./arrangement { Arrangement }
import ./solutions { Fix, score_of, solution }

test "the puzzles allow 1, 2, 2, 3, 3, 4, 4 and 5 leaves, and each has its own cloud" {
  expect Puzzle.all.map(puzzle => puzzle.allowance) == [1, 2, 2, 3, 3, 4, 4, 5]
  expect Set.of(Puzzle.all.map(puzzle => puzzle.cloud_x.to_int())).size == 8
}

test "each plant starts as it's listed, in order, in view and clear of anything solid" {
  puzzle = each(Puzzle.all)
  leaves = Arrangement.untouched(puzzle).staged(0).leaves
  expect leaves.map(leaf => leaf.blade) == puzzle.plant.map(blade => blade)
  expect leaves.map(leaf => leaf.blade.base.y) == leaves.map(leaf => leaf.blade.base.y).sorted()
  for leaf in leaves {
    expect not crosses_a_solid(leaf.midrib.points)
    expect leaf.midrib.points.all(at => 5 < at.x < 171 and at.y > 21)
  }
}

test "each puzzle's solution earns three stars, and needs every leaf that it's allowed" {
  set_time_limit(3m)
  puzzle = each(Puzzle.all)
  fixes = solution(puzzle)
  expect fixes.size == puzzle.allowance and score_of(puzzle, fixes) >= 800
  for left_out in fixes {
    expect score_of(puzzle, fixes.filter(fix => fix != left_out)) < 800
  }
}

test "two solutions rely on a cut, and no tilt of that leaf will do instead" {
  set_time_limit(3m)
  puzzle = each(Puzzle.overgrown, :switchback)
  cut = solution(puzzle).first_where(fix => fix.snips > 0) else panic("it has a cut")
  others = solution(puzzle).filter(fix => fix != cut)
  for downs in -12..=4 by 2 {
    expect score_of(puzzle, others + [Fix { leaf: cut.leaf, downs }]) < 400
  }
}

test "from the fourth on, no one leaf of a solution earns a star" {
  set_time_limit(3m)
  puzzle = each(Puzzle.all[3..])
  for fix in solution(puzzle) { expect score_of(puzzle, [fix]) < 400 }
}

type Downs = Int where -25 <= it <= 25
type Snips = Int where 0 <= it <= 4

test "nor does any other change to one leaf" (
  leaf: LeafId,
  flips: Bool,
  downs: Downs,
  snips: Snips,
) {
  set_time_limit(3m)
  for puzzle in Puzzle.all[3..] {
    expect score_of(puzzle, [Fix { leaf, flips, downs, snips }]) < 400
  }
}
