// The garden, and the puzzle that's open in its place, if one is.
import ./garden/child { Child }
import ./garden/garden { Garden }
import ./hand { Gesture, Hand }
import ./puzzle/arrangement { Arrangement }
import ./puzzle/attempt { Attempt }
import ./puzzle/puzzle { Puzzle }
import ./puzzle/shower { Outcome }

pub type Input = gesture(Gesture) | open(Puzzle) | restore(Arrangement) | leave

// `hand` is the garden's. A puzzle has its own, so the tool and the picked leaf wait too.
pub type Game {
  pub readonly garden: Garden,
  pub readonly attempt: Attempt? = none,
  hand: Hand = Hand(),
}
  // The garden waits exactly as it was left.
  claim every method {
    if old @attempt is not none { identical((@garden, @hand), old (@garden, @hand)) }
  }

pub fn Game.new(take garden: Garden) -> Game { Game { garden } }

pub fn Game.apply(edit self, input: Input) {
  match input {
    :gesture(gesture) => if edit @attempt is some(attempt) {
      attempt.apply(gesture)
    } else {
      @hand.apply(gesture, edit @garden)
    }
    :open(puzzle) => {
      // The end of a drag would go to the puzzle, and leave the garden's leaf held.
      if @attempt is none { @hand.apply(:release, edit @garden) }
      @attempt = Attempt(puzzle)
    }
    :restore(arrangement) => if edit @attempt is some(attempt) { attempt.restore(arrangement) }
    :leave => @attempt = none
  }
}

// Returns the outcome in the step that ends a puzzle's shower.
pub fn Game.step(edit self) -> Outcome? {
  if edit @attempt is some(attempt) { return attempt.step() }
  @garden.step()
  @hand.keep_up_with(@garden)
  none
}

pub fn Game.player(self) -> read Hand {
  if @attempt is some(attempt) { attempt.hand } else { @hand }
}

// What's seen. The child and the time of day are given apart from the garden, because in a puzzle
// they go on whether a shower has begun, ended or been cleared away.
pub data Scene { garden: read Garden, child: read Child, seconds: F64 }

pub fn Game.scene(self) -> Scene {
  if @attempt is some(attempt) {
    Scene { garden: attempt.garden(), child: attempt.dry.child, seconds: attempt.dry.seconds }
  } else {
    Scene { garden: @garden, child: @garden.child, seconds: @garden.seconds }
  }
}
