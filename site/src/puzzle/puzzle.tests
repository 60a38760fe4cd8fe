import ../garden/blade { Pose }
import ../garden/shelter { crosses_a_solid }
import ../rules/ledger { LeafId }
import ./arrangement { Arrangement }
import ./shower { outcome_of }

// What a solution does to one leaf, in presses of the keys. `downs` is negative for Up.
pub data Fix { leaf: LeafId, flips: Bool = false, downs: Int = 0, snips: Int = 0 }

fn flip(leaf: LeafId) -> Fix { Fix { leaf, flips: true } }
fn tilt(leaf: LeafId, downs: Int) -> Fix { Fix { leaf, downs } }
fn snip(leaf: LeafId, snips: Int) -> Fix { Fix { leaf, snips } }

pub fn solution(puzzle: Puzzle) -> List<Fix> {
  match puzzle {
    :wrong_way => [flip(12)]
    :two_stairs => [flip(3), tilt(5, 11)]
    :off_the_roof => [tilt(7, 9), flip(11)]
    :overgrown => [tilt(0, -11), flip(8), snip(12, 3)]
    :the_long_way => [tilt(1, -11), tilt(5, 11), flip(9)]
    :drip_by_drip => [flip(0), flip(3), tilt(6, -11), tilt(10, 6)]
    :switchback => [flip(1), flip(4), tilt(6, 11), snip(9, 3)]
    :bucket_brigade => [
      tilt(0, -11),
      tilt(3, 6),
      Fix { ..flip(5), downs: -11 },
      tilt(7, 11),
      flip(13),
    ]
  }
}

pub fn Fix.pose_in(self, puzzle: Puzzle) -> Pose {
  var pose = puzzle.plant[@leaf].pose
  if @flips { pose.facing = -pose.facing }

  // It rounds as the keys do, since the last digit of a tilt can change a score.
  for _ in 0..@downs.abs() {
    pose.tilt += if @downs < 0 { -0.08 } else { 0.08 }
  }

  for _ in 0..@snips { pose.kept -= 0.15 }
  pose
}

pub fn arranged(puzzle: Puzzle, fixes: [Fix]) -> Arrangement {
  var arrangement = Arrangement.untouched(puzzle)
  for fix in fixes { arrangement.change(fix.leaf, fix.pose_in(puzzle)) }
  arrangement
}

fn score(puzzle: Puzzle, fixes: [Fix]) -> Int { outcome_of(arranged(puzzle, fixes)).score }

test "the puzzles allow 1, 2, 2, 3, 3, 4, 4 and 5 leaves, and each has its own cloud" {
  expect Puzzle.all.map(puzzle => puzzle.allowance) == [1, 2, 2, 3, 3, 4, 4, 5]
  expect Set.of(Puzzle.all.map(puzzle => puzzle.cloud_x.to_int())).size == 8
}

test "each plant starts as it's listed, in order, in view and clear of anything solid" {
  puzzle = each(Puzzle.all)
  leaves = Arrangement.untouched(puzzle).staged(0).leaves
  expect leaves.map(leaf => leaf.blade) == puzzle.plant.map(blade => blade)
  expect leaves.map(leaf => leaf.blade.base.y) == leaves.map(leaf => leaf.blade.base.y).sorted()
  for leaf in leaves {
    expect not crosses_a_solid(leaf.midrib.points)
    expect leaf.midrib.points.all(at => 5 < at.x < 171 and at.y > 21)
  }
}

test "each puzzle's solution earns three stars, and needs every leaf that it's allowed" {
  set_time_limit(3m)
  puzzle = each(Puzzle.all)
  fixes = solution(puzzle)
  expect fixes.size == puzzle.allowance and score(puzzle, fixes) >= 800
  for left_out in fixes {
    expect score(puzzle, fixes.filter(fix => fix != left_out)) < 800
  }
}

test "two solutions rely on a cut, and no tilt of that leaf will do instead" {
  set_time_limit(3m)
  puzzle = each(Puzzle.overgrown, :switchback)
  cut = solution(puzzle).first_where(fix => fix.snips > 0) else panic("it has a cut")
  others = solution(puzzle).filter(fix => fix != cut)
  for downs in -12..=4 by 2 { expect score(puzzle, others + [tilt(cut.leaf, downs)]) < 400 }
}

test "from the fourth on, no one leaf of a solution earns a star" {
  set_time_limit(3m)
  puzzle = each(Puzzle.all[3..])
  for fix in solution(puzzle) { expect score(puzzle, [fix]) < 400 }
}

type Downs = Int where -25 <= it <= 25
type Snips = Int where 0 <= it <= 4

test "nor does any other change to one leaf" (
  leaf: LeafId,
  flips: Bool,
  downs: Downs,
  snips: Snips,
) {
  set_time_limit(3m)
  for puzzle in Puzzle.all[3..] {
    expect score(puzzle, [Fix { leaf, flips, downs, snips }]) < 400
  }
}
