import shading
import ./attempt { Attempt, keys_for }
import ./solutions { Fix, arranged, solution }

fn outcome(fixes: [Fix]) -> Outcome { outcome_of(arranged(:wrong_way, fixes)) }

test "a higher score is a new best, and a lower one or a tie isn't" {
  // The last leaf is far from the rain, so turning it makes no difference.
  (untouched, tied) = (outcome([]), outcome([Fix { leaf: 13, flips: true }]))
  solved = outcome(solution(:wrong_way))
  expect tied.score == untouched.score

  var bests = Bests()
  expect bests.offer(untouched) and not bests.offer(tied) and bests.of(:wrong_way) == untouched
  expect bests.offer(solved) and not bests.offer(untouched) and bests.of(:wrong_way) == solved
  expect Puzzle.all.filter(puzzle => bests.of(puzzle) is not none) == [:wrong_way]
}

type Drags = List<(u8, i8, i8, u8)> where it.size <= 4

test "whatever the player has done, its best is believed when it's read back" (
  puzzle: Puzzle,
  drags: Drags,
) {
  set_time_limit(2m)
  var attempt = Attempt(puzzle), bests = Bests()
  for (leaf, x, y, cut) in drags {
    midrib = copy attempt.dry.leaves[leaf % 14].midrib
    to = midrib.middle() + shading.vec2(F32(x), F32(y))
    attempt.apply(:choose(if cut < 20 { :trim } else { :turn }))
    attempt.apply(:press(midrib.point_at(F32(cut % 20))))
    attempt.apply(:move(to))
    attempt.apply(:release)
  }

  bests.offer(outcome_of(attempt.arrangement))
  saved = read_saved(json.encode(bests.saved())) else panic("it can be read")
  expect saved.bests.get(puzzle.name)?.replayed(puzzle) == bests.of(puzzle)
}

test "so is one with a leaf that was turned back to where it began" {
  var attempt = Attempt(:wrong_way), bests = Bests()
  for gesture in keys_for(solution(:wrong_way) + solution(:wrong_way)) { attempt.apply(gesture) }
  bests.offer(outcome_of(attempt.arrangement))
  read_back = bests.saved().bests.get("wrong_way")?.replayed(:wrong_way)
  expect read_back?.arrangement == attempt.arrangement and attempt.arrangement.changed_count() == 1
}

test "a saved best isn't believed if its arrangement doesn't earn it" {
  solved = outcome(solution(:wrong_way))
  honest = SavedBest { score: solved.score, changes: solved.arrangement.changes }
  expect honest.replayed(:wrong_way) == solved and honest.replayed(:two_stairs) is none
  for score in [solved.score + 1, solved.score - 1, -1] {
    expect SavedBest { ..honest, score }.replayed(:wrong_way) is none
  }
}

test "nor is an arrangement that no player could make" {
  solved = arranged(:wrong_way, solution(:wrong_way))
  pose = solved.pose(12)
  expect Arrangement.if_allowed(:wrong_way, solved.changes) == solved
  for size in [0, 13] {
    expect Arrangement.if_allowed(:wrong_way, solved.changes[..size]) is none
  }

  expect Arrangement.if_allowed(:wrong_way, solved.changes + [none]) is none

  var changes = solved.changes
  (id, forged) = each(
    (0, Pose {}),
    (12, Pose { ..pose, facing: 0.5 }),
    (12, Pose { ..pose, facing: 2 }),
    (12, Pose { ..pose, tilt: 0.9 }),
    (12, Pose { ..pose, tilt: F32.infinity() }),
    (12, Pose { ..pose, kept: 0.39 }),
    (12, Pose { ..pose, kept: 1.01 }),
    (12, Pose { ..pose, kept: 1e30 }),
  )

  changes[id] = forged
  expect Arrangement.if_allowed(:wrong_way, changes) is none
}
