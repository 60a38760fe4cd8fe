// Each puzzle's one solution, which earns three stars. It's given in presses of the keys, so a
// player can reach it exactly.
import ../garden/blade { Pose }
import ../hand { key_snip, key_tilt }
import ../rules/ledger { LeafId, leaf_count }
import ./arrangement { Arrangement }
import ./puzzle { Puzzle }

// What a solution does to one leaf, in presses of the keys. `downs` is negative for Up.
pub data Fix { leaf: LeafId, flips: Bool = false, downs: Int = 0, snips: Int = 0 }

fn flip(leaf: LeafId) -> Fix { Fix { leaf, flips: true } }
fn tilt(leaf: LeafId, downs: Int) -> Fix { Fix { leaf, downs } }
fn snip(leaf: LeafId, snips: Int) -> Fix { Fix { leaf, snips } }

pub fn solution(puzzle: Puzzle) -> List<Fix> {
  match puzzle {
    :wrong_way => [flip(12)]
    :two_stairs => [flip(3), tilt(5, 11)]
    :off_the_roof => [tilt(7, 9), flip(11)]
    :overgrown => [tilt(0, -11), flip(8), snip(12, 3)]
    :the_long_way => [tilt(1, -11), tilt(5, 11), flip(9)]
    :drip_by_drip => [flip(0), flip(3), tilt(6, -11), tilt(10, 6)]
    :switchback => [flip(1), flip(4), tilt(6, 11), snip(9, 3)]
    :bucket_brigade => [
      tilt(0, -11),
      tilt(3, 6),
      Fix { ..flip(5), downs: -11 },
      tilt(7, 11),
      flip(13),
    ]
  }
}

pub fn Fix.pose_in(self, puzzle: Puzzle) -> Pose {
  var pose = puzzle.plant[@leaf].pose
  if @flips { pose.facing = -pose.facing }

  // It rounds as the keys do, since the last digit of a tilt can change a score.
  for _ in 0..@downs.abs() {
    pose.tilt += if @downs < 0 { -key_tilt } else { key_tilt }
  }

  for _ in 0..@snips { pose.kept -= key_snip }
  pose
}

pub fn arranged(puzzle: Puzzle, fixes: [Fix]) -> Arrangement {
  var arrangement = Arrangement.untouched(puzzle)
  for fix in fixes { arrangement.change(fix.leaf, fix.pose_in(puzzle)) }
  arrangement
}

const all_solved = Puzzle.all.map(puzzle => arranged(puzzle, solution(puzzle)))

pub fn solved(puzzle: Puzzle) -> Arrangement {
  // A pose that wasn't a number would equal nothing, and be hinted for ever.
  claim result.puzzle == puzzle and result.changes == result.changes

  all_solved[Int(puzzle)]
}

// How many leaves aren't as they are in the solution.
pub spec fn hints_left(arrangement: Arrangement) -> Int {
  goal = solved(arrangement.puzzle)
  range_list(0, leaf_count).count(id => arrangement.changes[id] != goal.changes[id])
}

// Sets one leaf as it is in the solution, and returns which.
pub fn take_hint(edit arrangement: Arrangement) -> LeafId? {
  // The hints run out, and only at the solution.
  claim (result is none) == (old arrangement == solved(arrangement.puzzle))
  claim if result is some(id) {
    hints_left(arrangement) == hints_left(old arrangement) - 1
      and arrangement.differs_only_at(id, old arrangement)
  } else {
    identical(arrangement, old arrangement)
  }

  arrangement.step_toward(solved(arrangement.puzzle))
}
