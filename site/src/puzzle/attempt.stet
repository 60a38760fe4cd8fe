// A puzzle that's open: the player arranges it, lets it rain, and tries again.
import extra/undo { History }
import ../garden/blade { Pose, shortest_trim }
import ../garden/garden { Garden }
import ../hand { Gesture, Hand, Request }
import ../rules/ledger { LeafId, leaf_count }
import ./arrangement { Arrangement }
import ./puzzle { Puzzle }
import ./shower { Outcome, Shower }
import ./solutions { hints_left, take_hint }

// Cutting a leaf where it already ends can take off this share of it, which nobody could see.
const sliver: F32 = 0.005

// What the child did when she was asked for a hint.
pub type Hint = set(from: Pose, to: Pose) | put_back | nothing_left

// It never rains on `dry`, where the leaves swing to their poses and the child follows the hand.
// `before_drag` is there once a drag has changed something, and becomes one step when that ends.
// `last_hint` is there until the player next does something.
pub type Attempt {
  pub readonly arrangement: Arrangement,
  pub readonly dry: Garden,
  pub readonly shower: Shower? = none,
  pub readonly hand: Hand = Hand(),
  pub readonly last_hint: Hint? = none,
  history: History<Arrangement> = History<Arrangement>.new(max_steps: Size.largest()),
  before_drag: Arrangement? = none,
}
  claim if @shower is some(shower) { identical(shower.arrangement, @arrangement) }
  // There's always room to record a step.
  claim @history.max_steps > 0
  // The leaves are locked from the start of a shower until it's cleared away.
  claim every pub method {
    if old @shower is not none { identical(@arrangement, old @arrangement) }
  }

pub fn Attempt.new(puzzle: Puzzle) -> Attempt {
  arrangement = Arrangement.untouched(puzzle)
  Attempt { arrangement, dry: arrangement.staged(0) }
}

// The one whose leaves and water are seen.
pub fn Attempt.garden(self) -> read Garden {
  if @shower is some(shower) { shower.garden } else { @dry }
}

pub fn Attempt.can_undo(self) -> Bool { @shower is none and @history.can_undo() }

// Returns the outcome in the step that ends a shower.
pub fn Attempt.step(edit self) -> Outcome? {
  @dry.step()
  if edit @shower is some(shower) { shower.step() } else { none }
}

pub fn Attempt.apply(edit self, gesture: Gesture) {
  // Trying again clears a shower away, and no other gesture has any effect on it.
  claim if old @shower is not none {
    if gesture is :try_again { @shower is none } else { identical(@shower, old @shower) }
  }

  // A hint alters one leaf at most. Before a shower, it always brings the solution one leaf nearer.
  claim if gesture is :hint {
    identical(@arrangement, old @arrangement)
      or (@hand.leaf is some(id) and @arrangement.differs_only_at(id, old @arrangement))
  }

  claim if gesture is :hint and old @shower is none {
    hints_left(@arrangement) == max(hints_left(old @arrangement) - 1, 0)
  }

  // One Undo takes back a hint, even one that's asked for during a drag.
  claim if gesture is :hint and old @shower is none and hints_left(old @arrangement) > 0 {
    @shower is none
      and @before_drag is none
      and identical(undone(@history, @arrangement), old @arrangement)
  }

  claim if gesture is :undo and old @shower is none and old @before_drag is none {
    identical(@arrangement, undone(old @history, old @arrangement))
  }

  request = @follow(gesture)
  if @shower is none {
    if request is some(wanted) { @grant(wanted, is_dragged: gesture is :move(_)) }
  } else if request is some(:try_again) {
    @shower = none
  }

  // A locked leaf can't be held, so no drag outlasts a shower.
  if @shower is not none { @hand.release() }
  if @hand.held_leaf() is none or gesture is :press(_) { @end_drag() }
  @hand.lead_child(edit @dry)
}

// What Undo would bring back. Only claims use this.
fn undone(history: History<Arrangement>, now: Arrangement) -> Arrangement {
  var steps = history, earlier = now
  steps.undo(edit earlier)
  earlier
}

// Takes up another arrangement of this puzzle, as one step.
pub fn Attempt.restore(edit self, arrangement: Arrangement) {
  if @shower is not none or arrangement.puzzle != @arrangement.puzzle { return }
  @apply(:release)
  @last_hint = none
  @rearrange(arrangement, is_dragged: false)
}

fn Attempt.follow(edit self, gesture: Gesture) -> Request? {
  var hand = @hand
  request = hand.follow(gesture, @garden())

  // A hint and its picked leaf outlast a pointer that wanders, until that finds another leaf.
  is_wandering = gesture is :move(_) | :release | :move_away
    and request is none
    and (hand.leaf is none or hand.leaf == @hand.leaf)
  if not is_wandering { @last_hint = none }
  if @last_hint is not none and hand.leaf is none and @hand.leaf is some(id) { hand.pick(id) }
  @hand = hand
  request
}

fn Attempt.grant(edit self, request: Request, is_dragged: Bool) {
  proved require @shower is none

  var next = copy @arrangement
  match request {
    :turn(id, pose) => next.change(id, @dry.leaves[id].nearest_possible(pose))
    :trim(id, share) => next.change(id, trimmed(next.pose(id), share))
    :put_back(id) => next.put_back(id)
    :undo => return @undo()
    :hint => return @hint()
    :rain => {
      @shower = Shower(@arrangement)
      return
    }
    :replant | :toggle_help | :try_again => {}
  }

  @rearrange(next, is_dragged)
}

fn Attempt.hint(edit self) {
  proved require @shower is none

  var next = copy @arrangement
  id = take_hint(edit next) else {
    @last_hint = :nothing_left
    return
  }

  @last_hint = if next.is_changed(id) {
    :set(@arrangement.pose(id), next.pose(id))
  } else {
    :put_back
  }

  @hand.pick(id)
  @rearrange(next, is_dragged: false)
}

fn trimmed(pose: Pose, share: F32) -> Pose {
  kept = max(share, shortest_trim)
  if kept < pose.kept - sliver { Pose { ..pose, kept } } else { pose }
}

fn Attempt.rearrange(edit self, next: Arrangement, is_dragged: Bool) {
  proved require @shower is none

  if next == @arrangement { return }
  if not is_dragged {
    @end_drag()
    @history.record(@arrangement)
  } else if @before_drag is none {
    @before_drag = @arrangement
  }

  @arrangement = next
  @move_leaves()
}

fn Attempt.end_drag(edit self) {
  if @before_drag.take() is some(before) and before != @arrangement { @history.record(before) }
}

fn Attempt.undo(edit self) {
  proved require @shower is none

  @hand.release()
  @end_drag()
  @history.undo(edit @arrangement)
  @move_leaves()
}

fn Attempt.move_leaves(edit self) {
  for id in 0..leaf_count {
    if @dry.leaves[id].aim != @arrangement.pose(id) { @dry.arrange(id, @arrangement.pose(id)) }
  }
}
