// A puzzle that's open: the player arranges it, lets it rain, and tries again.
import ../garden/blade { Pose, shortest_trim }
import ../garden/garden { Garden }
import ../hand { Gesture, Hand, Request }
import ../rules/ledger { leaf_count }
import ./arrangement { Arrangement }
import ./hint { Hint }
import ./puzzle { Puzzle }
import ./shower { Outcome, Shower }
import ./solutions { hints_left, take_hint }
import ./undo_steps { UndoSteps }

// Cutting a leaf where it already ends can take off this share of it, which nobody could see.
const sliver: F32 = 0.005

// It never rains on `dry`, where the leaves swing to their poses and the child follows the hand.
// `last_hint` is there for as long as hint.stet says that it lasts.
pub type Attempt {
  pub readonly arrangement: Arrangement,
  pub readonly dry: Garden,
  pub readonly shower: Shower? = none,
  pub readonly hand: Hand = Hand(),
  pub readonly last_hint: Hint? = none,
  undo_steps: UndoSteps = UndoSteps(),
}
  claim if @shower is some(shower) { identical(shower.arrangement, @arrangement) }
  // The leaves are locked from the start of a shower until it's cleared away.
  claim every pub method {
    if old @shower is not none { identical(@arrangement, old @arrangement) }
  }

pub fn Attempt.new(puzzle: Puzzle) -> Attempt {
  arrangement = Arrangement.untouched(puzzle)
  Attempt { arrangement, dry: arrangement.staged(0) }
}

// The scene's garden, whose leaves and water are seen.
pub fn Attempt.garden(self) -> read Garden {
  if @shower is some(shower) { shower.garden } else { @dry }
}

pub fn Attempt.can_undo(self) -> Bool { @shower is none and @undo_steps.can_undo() }

// Returns the outcome in the step that ends a shower.
pub fn Attempt.step(edit self) -> Outcome? {
  @dry.step()
  if edit @shower is some(shower) { shower.step() } else { none }
}

pub fn Attempt.apply(edit self, gesture: Gesture) {
  // Trying again clears a shower away, and no other gesture has any effect on it.
  claim if old @shower is not none {
    if gesture is :try_again { @shower is none } else { identical(@shower, old @shower) }
  }

  // A hint alters one leaf at most. Before a shower, it always brings the solution one leaf nearer.
  claim if gesture is :hint {
    identical(@arrangement, old @arrangement)
      or (@hand.leaf is some(id) and @arrangement.differs_only_at(id, old @arrangement))
  }

  claim if gesture is :hint and old @shower is none {
    hints_left(@arrangement) == max(hints_left(old @arrangement) - 1, 0)
  }

  // One Undo takes back a hint, even one that's asked for during a drag.
  claim if gesture is :hint and old @shower is none and hints_left(old @arrangement) > 0 {
    @shower is none
      and not @undo_steps.has_open_drag()
      and identical(@undo_steps.undone(@arrangement), old @arrangement)
  }

  claim if gesture is :undo and old @shower is none and not old @undo_steps.has_open_drag() {
    identical(@arrangement, (old @undo_steps).undone(old @arrangement))
  }

  before = copy @arrangement
  request = @follow(gesture)
  if @shower is none {
    if request is some(wanted) { @grant(wanted) }
  } else if request is some(:try_again) {
    @shower = none
  }

  // A locked leaf can't be held, so no drag outlasts a shower.
  if @shower is not none { @hand.release() }
  @undo_steps.note(gesture, before, @arrangement, is_held: @hand.held_leaf() is not none)
  @hand.lead_child(edit @dry)
}

// Takes up another arrangement of this puzzle, as one step.
pub fn Attempt.restore(edit self, arrangement: Arrangement) {
  if @shower is not none or arrangement.puzzle != @arrangement.puzzle { return }
  @apply(:release)
  @last_hint = none
  if arrangement == @arrangement { return }
  @undo_steps.add(@arrangement)
  @arrangement = arrangement
  @move_leaves()
}

// Moves the hand, and returns what the gesture asks for.
fn Attempt.follow(edit self, gesture: Gesture) -> Request? {
  var hand = @hand
  request = hand.follow(gesture, @garden())
  if not hint.outlasts(gesture, request, @hand.leaf, hand) { @last_hint = none }
  if @last_hint is not none { hint.keep_picked(@hand.leaf, edit hand) }
  @hand = hand
  request
}

fn Attempt.grant(edit self, request: Request) {
  proved require @shower is none

  match request {
    :turn(id, pose) => @arrangement.change(id, @dry.leaves[id].nearest_possible(pose))
    :trim(id, share) => @arrangement.change(id, trimmed(@arrangement.pose(id), share))
    :put_back(id) => @arrangement.put_back(id)
    :undo => {
      @hand.release()
      @undo_steps.undo(edit @arrangement)
    }
    :hint => @give_hint()
    :rain => @shower = Shower(@arrangement)
    :replant | :toggle_help | :try_again => {}
  }

  @move_leaves()
}

fn Attempt.give_hint(edit self) {
  proved require @shower is none

  before = copy @arrangement
  id = take_hint(edit @arrangement) else {
    @last_hint = :nothing_left
    return
  }

  @last_hint = Hint.about(id, before, @arrangement)
  @hand.pick(id)
}

fn trimmed(pose: Pose, share: F32) -> Pose {
  kept = max(share, shortest_trim)
  if kept < pose.kept - sliver { Pose { ..pose, kept } } else { pose }
}

// Sends the leaves that are seen to their poses in the arrangement.
fn Attempt.move_leaves(edit self) {
  for id in 0..leaf_count {
    if @dry.leaves[id].aim != @arrangement.pose(id) { @dry.arrange(id, @arrangement.pose(id)) }
  }
}
