import shading { Vec2, vec2 }
import ../garden/shelter { crosses_a_solid }
import ../rules/ledger { LeafId }
import ./solutions { Fix, solution }
import ./shower { outcome_of }

fn Attempt.play(edit self, gestures: [Gesture]) {
  for gesture in gestures { @apply(gesture) }
}

fn Attempt.wait(edit self, steps: Int) -> List<Outcome> {
  var outcomes = List<Outcome>()
  for _ in 0..steps {
    if @step() is some(outcome) { outcomes.push(outcome) }
  }

  outcomes
}

pub fn pick(id: LeafId) -> List<Gesture> { [Gesture.withdraw] + List.filled(id + 1, :select(1)) }

pub fn keys_for(fixes: [Fix]) -> List<Gesture> {
  fixes.flat_map(fix => {
    pick(fix.leaf)
      + List.filled(Int(fix.flips), Gesture.flip)
      + List.filled(fix.downs.abs(), Gesture.tilt(if fix.downs < 0 { -0.08 } else { 0.08 }))
      + List.filled(fix.snips, Gesture.snip)
  })
}

fn Attempt.middle_of(self, id: LeafId) -> Vec2 { @garden().leaves[id].midrib.middle() }

fn Attempt.poses(self) -> List<Pose> { @garden().leaves.map(leaf => leaf.blade.pose) }
fn Attempt.changed(self) -> Int { @arrangement.changed_count() }
fn first_poses(puzzle: Puzzle) -> List<Pose> { puzzle.plant.map(blade => blade.pose) }

fn Attempt.drag(edit self, id: LeafId, by: [Vec2]) {
  from = @middle_of(id)
  @apply(:press(from))
  for offset in by { @apply(:move(from + offset)) }
  @apply(:release)
  _ = @wait(60)
}

fn Attempt.steps_undone(edit self) -> Int {
  var steps = 0
  while @can_undo() {
    @apply(:undo)
    steps += 1
  }

  steps
}

test "a puzzle waits untouched and dry, and the keys can earn three stars in it" {
  set_time_limit(2m)
  puzzle = each(Puzzle.all)
  var attempt = Attempt(puzzle)
  attempt.play([:toggle_help, :replant, :try_again])
  expect attempt.wait(60 * 60).is_empty() and attempt.poses() == first_poses(puzzle)
  expect attempt.garden().weather.cloud.size == 2400 and attempt.garden().stature == 1

  attempt.play(keys_for(solution(puzzle)) + [Gesture.call_rain])
  expect attempt.changed() == puzzle.allowance
  expect attempt.wait(40 * 60).map(outcome => outcome.score >= 800) == [true]
}

test "so can a finger" {
  set_time_limit(2m)
  puzzle = each(Puzzle.all)
  var attempt = Attempt(puzzle)
  for fix in solution(puzzle) {
    (leaf, pose) = (copy attempt.dry.leaves[fix.leaf], fix.pose_in(puzzle))
    if fix.snips > 0 {
      attempt.play([:choose(:trim), :press(leaf.midrib.point_at(leaf.midrib.length * pose.kept))])
      attempt.play([:release, :choose(:turn)])
    } else {
      attempt.drag(fix.leaf, [leaf.model(pose).midrib.middle() - leaf.midrib.middle()])
    }
  }

  attempt.apply(:press(vec2(puzzle.cloud_x, 14)))
  expect attempt.wait(30 * 60).map(outcome => outcome.score >= 800) == [true]
}

test "a leaf counts once it's turned or cut, others refuse at the limit, and it can be put back" {
  var attempt = Attempt(:two_stairs)
  attempt.drag(3, [Vec2.zero()])
  expect attempt.changed() == 0 and not attempt.can_undo()
  attempt.play(pick(3) + [Gesture.tilt(0.08), :snip])
  expect attempt.changed() == 1
  attempt.play(pick(5) + [Gesture.flip])
  _ = attempt.wait(60)
  expect attempt.changed() == 2

  at_limit = attempt.poses()
  attempt.drag(0, [vec2(0, 9)])
  attempt.play(pick(0) + [Gesture.tilt(-0.08), :flip, :snip, :choose(:trim)])
  attempt.play([:press(attempt.middle_of(0)), :release])
  _ = attempt.wait(60)
  expect attempt.poses() == at_limit and attempt.dry.clippings.size == 0 and attempt.changed() == 2

  attempt.play(pick(3) + [Gesture.tilt(0.08)])
  _ = attempt.wait(60)
  worked = attempt.poses()[3]
  expect worked.tilt.is_near(at_limit[3].tilt + 0.08, 0.0001) and worked.kept.is_near(0.85, 0.0001)

  attempt.play(each<List<Gesture>>([:put_back], [:choose(:put_back), :press(attempt.middle_of(3))]))
  _ = attempt.wait(60)
  expect attempt.poses()[3] == first_poses(:two_stairs)[3] and attempt.changed() == 1
  attempt.apply(:undo)
  _ = attempt.wait(120 * 60)
  expect attempt.poses()[3] == worked and attempt.changed() == 2
}

test "a whole drag is one step, each snip is another, and the steps outlast a shower" {
  var attempt = Attempt(:overgrown)
  attempt.drag(0, List.filled_by(20, k => vec2(F32(k), -F32(k))))
  attempt.play(pick(12) + [Gesture.snip, :snip, :call_rain])
  expect attempt.wait(30 * 60).size == 1
  attempt.play([:try_again, :undo, :undo])
  expect attempt.changed() == 1
  for _ in 0..2 {
    attempt.apply(:undo)
    _ = attempt.wait(60)
    expect attempt.changed() == 0 and attempt.poses() == first_poses(:overgrown)
    expect not attempt.can_undo()
  }
}

test "what changes nothing isn't a step" {
  var attempt = Attempt(:overgrown)

  // The fifth snip would take off only what rounding has left, and the leaf stops at its limit.
  attempt.play(pick(12) + [Gesture.put_back] + List.filled(6, Gesture.snip))
  attempt.play(pick(0) + List.filled(5, Gesture.tilt(0.08)))
  _ = attempt.wait(60)
  attempt.drag(0, [vec2(20, -20), vec2(0, 30)])
  attempt.restore(copy attempt.arrangement)
  expect attempt.steps_undone() == 4 + 2
}

test "the steps go all the way back to the start, however many there are" {
  var attempt = Attempt(:wrong_way)
  attempt.play(pick(0) + List.filled(1500, Gesture.flip))
  expect attempt.changed() == 1 and attempt.steps_undone() == 1500 and attempt.changed() == 0
}

test "a snip during a drag is a step of its own, and splits the drag in two" {
  var attempt = Attempt(:wrong_way)
  from = attempt.middle_of(0)
  attempt.play([:press(from), :move(from + vec2(0, 2))])
  dragged = attempt.arrangement.pose(0)
  attempt.play([:snip, :move(from + vec2(0, 4)), :move(from + vec2(0, 6)), :release])
  expect attempt.arrangement.pose(0).tilt > dragged.tilt > first_poses(:wrong_way)[0].tilt

  attempt.apply(:undo)
  expect attempt.arrangement.pose(0) == Pose { ..dragged, kept: 0.85 }
  attempt.apply(:undo)
  expect attempt.arrangement.pose(0) == Pose { ..dragged, kept: 1 }
  attempt.apply(:undo)
  expect attempt.changed() == 0 and not attempt.can_undo()
}

test "undoing in the middle of a drag takes back that drag, and ends it" {
  var attempt = Attempt(:overgrown)
  from = attempt.middle_of(0)
  attempt.play(pick(12) + [Gesture.snip, :press(from), :move(from + vec2(9, 0)), :undo])
  attempt.play([:move(from + vec2(12, 0)), :release])
  expect attempt.changed() == 1 and attempt.arrangement.is_changed(12)
  expect attempt.steps_undone() == 1
}

test "the child follows the hand" {
  var attempt = Attempt(:overgrown)
  attempt.apply(:press(attempt.middle_of(0)))

  // As in the garden, she lowers her pole two seconds after the last gesture.
  _ = attempt.wait(115)
  expect attempt.dry.leaves[0].midrib.nearest(attempt.dry.child.pole_tip, 1) is not none
}

type Act = drag(i8, i8) | up | flip | snip | shears(u8) | put_back | undo | hint | shower(u8)
type Acts = List<(u8, Act)> where it.size <= 24

// A leaf's pose as it's seen, and whether it's marked.
fn Attempt.seen(self) -> List<(Pose, Bool)> {
  @dry.leaves.map(leaf => (leaf.blade.pose, @arrangement.is_changed(leaf.id)))
}

test "whatever the player does, the limit and the stops hold, and undo retraces what was seen" (
  puzzle: Puzzle,
  acts: Acts,
) {
  set_time_limit(2m)
  var attempt = Attempt(puzzle), retraced = List<List<(Pose, Bool)>>()
  for (leaf, act) in acts {
    (id, before) = (leaf % 7 * 2, attempt.seen())
    attempt.play(pick(id) + [Gesture.choose(:turn)])
    match act {
      :drag(x, y) => attempt.drag(id, [vec2(F32(y), 0), vec2(F32(x), F32(y))])
      :up => attempt.apply(:tilt(-0.08))
      :flip => attempt.apply(:flip)
      :snip => attempt.apply(:snip)
      :shears(along) => {
        at = attempt.dry.leaves[id].midrib.point_at(F32(along % 30))
        attempt.play([:choose(:trim), :press(at), :release])
      }
      :put_back => attempt.apply(:put_back)
      :undo => attempt.apply(:undo)
      :hint => expect attempt.ask().size <= 1
      :shower(steps) => {
        attempt.play([:call_rain, :flip, :undo, :hint])
        _ = attempt.wait(steps)
        attempt.apply(:try_again)
      }
    }

    _ = attempt.wait(70)
    now = attempt.seen()
    if act is :undo {
      expect now == (retraced.pop() else before)
    } else if now != before {
      expect act is not :shower(_)
      retraced.push(before)
    }

    expect now.count(((_, is_marked)) => is_marked) <= puzzle.allowance
    for k, (pose, is_marked) in now {
      expect is_marked or pose == puzzle.plant[k].pose
      expect not crosses_a_solid(attempt.dry.leaves[k].midrib.points)
    }

    rained_on = attempt.arrangement.staged(0).leaves
    expect rained_on.map(it => it.midrib) == attempt.dry.leaves.map(it => it.midrib)
  }

  expect attempt.steps_undone() == retraced.size and attempt.changed() == 0
}

// ## The shower

fn Attempt.rain_to_end(edit self) -> (Int, List<(List<LeafId>, Int)>) {
  @apply(:call_rain)
  [outcome] = @wait(30 * 60) else panic("a shower ends once")
  (outcome.score, @garden().ledger.chains.map(chain => (chain.route, chain.deliveries)))
}

type Approach = after_waiting | after_abandoning | after_finishing | restored | in_reverse

test "an arrangement scores the same, with the same deliveries, however it's reached" {
  fixes = solution(:the_long_way)
  var at_once = Attempt(:the_long_way), other = Attempt(:the_long_way)
  at_once.play(keys_for(fixes))
  expect at_once.poses()[9].facing != at_once.arrangement.pose(9).facing

  approach = each(Approach.all)
  match approach {
    :restored => other.restore(at_once.arrangement)
    :in_reverse => other.play(keys_for(fixes.reversed()))
    else => other.play(keys_for(fixes))
  }

  if approach is :after_abandoning | :after_finishing { other.apply(:call_rain) }
  _ = other.wait(if approach == :after_abandoning { 777 } else { 120 * 60 })
  other.apply(:try_again)
  expected = at_once.rain_to_end()
  expect expected.0 >= 800 and other.rain_to_end() == expected
}

test "nothing that the player does affects a shower, except trying again" {
  var attempt = Attempt(:the_long_way)
  attempt.play(keys_for(solution(:the_long_way)))
  _ = attempt.wait(60)
  (left_alone, from) = (outcome_of(attempt.arrangement), attempt.middle_of(5))
  attempt.play([:press(from), :call_rain, :move(from + vec2(0, 9))])
  expect attempt.wait(10 * 60).is_empty()
  attempt.play(pick(5) + [Gesture.call_rain, :undo, :put_back, :snip, :hint, :replant])
  attempt.apply(:press(vec2(54, 14)))
  attempt.restore(Arrangement.untouched(:the_long_way))
  expect attempt.wait(20 * 60 - 1).is_empty() and attempt.step() == left_alone

  attempt.play([:try_again, :call_rain])
  expect attempt.wait(29 * 60).is_empty()
  attempt.play([:press(attempt.middle_of(5)), :try_again, :move(from + vec2(0, 9))])
  garden = attempt.garden()
  expect garden.ledger.tally().air == 2400 and garden.weather.cloud.size == 2400
  expect garden.leaves.all(leaf => leaf.beads.is_empty() and leaf.spring.is_at_rest())
  expect garden.trails.shown.is_empty() and garden.ledger.chains.is_empty()
  expect attempt.wait(60 * 60).is_empty() and attempt.arrangement == left_alone.arrangement
}

// ## Hints

// Asks for a hint, and returns the leaves that are seen to change.
fn Attempt.ask(edit self) -> List<LeafId> {
  before = @seen()
  @apply(:hint)
  _ = @wait(70)
  @dry.leaves.map(leaf => leaf.id).filter(id => @seen()[id] != before[id])
}

fn hinted_to_the_end(puzzle: Puzzle) -> (List<LeafId>, List<Pose>, Int) {
  var attempt = Attempt(puzzle), leaves = List<LeafId>()
  for count in 1..=puzzle.allowance {
    [id] = attempt.ask() else panic("it alters one leaf")
    expect attempt.changed() == count and attempt.hand.leaf == id
    expect leaves.all(last => puzzle.plant[last].base.y <= puzzle.plant[id].base.y)
    leaves.push(id)
  }

  expect attempt.ask().is_empty()
  poses = attempt.poses()
  (leaves, poses, attempt.rain_to_end().0)
}

test "each hint alters one leaf and picks it, and they always end in the same three stars" {
  set_time_limit(2m)
  puzzle = each(Puzzle.all)
  first = hinted_to_the_end(puzzle)
  expect first.2 >= 800 and hinted_to_the_end(puzzle) == first
}

test "a hint that's undone is given again" {
  var attempt = Attempt(:overgrown)
  expect attempt.ask() == [0]
  after_one = attempt.seen()
  expect attempt.ask() == [8]
  after_two = attempt.seen()
  attempt.apply(:undo)
  _ = attempt.wait(70)
  expect attempt.seen() == after_one and attempt.changed() == 1
  expect attempt.ask() == [8] and attempt.seen() == after_two
}

test "a hint sets a leaf's side, tilt and length together, as one step" {
  var attempt = Attempt(:the_long_way)
  expect attempt.ask() == [1]
  hinted = attempt.seen()
  attempt.play([:flip, :snip, :snip, :snip, :tilt(0.08)])
  _ = attempt.wait(70)
  spoiled = attempt.seen()
  expect spoiled[1].0.facing == -1 and spoiled[1].0.kept.is_near(0.55, 0.0001)
  expect attempt.ask() == [1] and attempt.seen() == hinted and attempt.changed() == 1
  attempt.apply(:undo)
  _ = attempt.wait(70)
  expect attempt.seen() == spoiled
}

test "a hinted leaf swings to its pose, and can be put back" {
  var attempt = Attempt(:wrong_way)
  attempt.apply(:hint)
  _ = attempt.wait(5)
  expect -1 < attempt.poses()[12].facing < 1
  attempt.apply(:put_back)
  _ = attempt.wait(70)
  expect attempt.poses() == first_poses(:wrong_way) and attempt.changed() == 0
}

test "with nothing left to set, a hint isn't a step" {
  var attempt = Attempt(:wrong_way)
  expect [attempt.ask(), attempt.ask(), attempt.ask(), attempt.ask()] == [[12], [], [], []]
  expect attempt.steps_undone() == 1 and attempt.arrangement == Arrangement.untouched(:wrong_way)
}

test "a hint ends a drag, and is a step of its own" {
  var attempt = Attempt(:overgrown)
  from = attempt.middle_of(4)
  attempt.play([:press(from), :move(from + vec2(0, 6))])
  dragged = copy attempt.arrangement
  attempt.apply(:hint)
  expect attempt.hand.leaf == 0 and not attempt.dry.child.gives_way
  attempt.play([:move(from + vec2(0, 9)), :release, :undo])
  expect attempt.arrangement == dragged and attempt.steps_undone() == 1
}
