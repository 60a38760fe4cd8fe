// What Undo takes back. Each change to an arrangement is one step, except that a whole drag is one.
// A key that changes a leaf during a drag is a step of its own, and so splits the drag in two.
import extra/undo { History }
import ../hand { Gesture }
import ./arrangement { Arrangement }

// `before_drag` is there once a drag has changed something, and becomes a step when that ends.
pub type UndoSteps {
  history: History<Arrangement> = History<Arrangement>.new(max_steps: Size.largest()),
  before_drag: Arrangement? = none,
}
  // There's always room to record a step.
  claim @history.max_steps > 0

pub fn UndoSteps.new() -> UndoSteps { UndoSteps {} }

pub fn UndoSteps.can_undo(self) -> Bool { @history.can_undo() }

// Takes note of what a gesture did to the arrangement, and whether a leaf is held after it.
pub fn UndoSteps.note(
  edit self,
  gesture: Gesture,
  before: Arrangement,
  after: Arrangement,
  is_held: Bool,
) {
  if after != before {
    match gesture {
      :move(_) => if @before_drag is none { @before_drag = before }
      :undo => {}
      else => @add(before)
    }
  }

  // A press starts a new drag, even if the last was never released.
  if not is_held or gesture is :press(_) { @end_drag(after) }
}

// Adds a step that leads back to `before`.
pub fn UndoSteps.add(edit self, before: Arrangement) {
  @end_drag(before)
  @history.record(before)
}

// Takes back the last step, which is the drag if one is under way.
pub fn UndoSteps.undo(edit self, edit arrangement: Arrangement) {
  @end_drag(arrangement)
  @history.undo(edit arrangement)
}

// A drag that ends where it began isn't a step.
fn UndoSteps.end_drag(edit self, now: Arrangement) {
  if @before_drag.take() is some(before) and before != now { @history.record(before) }
}

// ## The words that claims use

pub spec fn UndoSteps.has_open_drag(self) -> Bool { @before_drag is not none }

// What Undo would bring back, if there's no open drag.
pub fn UndoSteps.undone(self, now: Arrangement) -> Arrangement {
  var steps = @history, earlier = now
  steps.undo(edit earlier)
  earlier
}
