// What the child did when she was asked for a hint, and how long that's shown.
import ../garden/blade { Pose }
import ../hand { Gesture, Hand, Request }
import ../rules/ledger { LeafId }
import ./arrangement { Arrangement }

pub type Hint = set(from: Pose, to: Pose) | put_back | nothing_left

pub fn Hint.about(id: LeafId, before: Arrangement, after: Arrangement) -> Hint {
  if after.is_changed(id) { :set(before.pose(id), after.pose(id)) } else { :put_back }
}

// A hint lasts until the player next does something. A pointer that only wanders doesn't count,
// until it finds another leaf. `hand` has followed the gesture, and `picked` was its leaf before.
pub fn outlasts(gesture: Gesture, request: Request?, picked: LeafId?, hand: Hand) -> Bool {
  gesture is :move(_) | :release | :move_away
    and request is none
    and (hand.leaf is none or hand.leaf == picked)
}

// While a hint lasts, its leaf stays picked even if the pointer has wandered off it.
pub fn keep_picked(picked: LeafId?, edit hand: Hand) {
  if hand.leaf is none and picked is some(id) { hand.pick(id) }
}
