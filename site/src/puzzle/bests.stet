// Each puzzle's best outcome, and the form in which they're saved.
import json { Json }
import ../garden/blade { Pose }
import ./arrangement { Arrangement }
import ./puzzle { Puzzle }
import ./shower { Outcome, outcome_of }

// Only a shower makes an Outcome, so a best's arrangement always earns its score.
pub type Bests { outcomes: List<Outcome?> = List.filled(Puzzle.all.size, none) }
  where outcomes.size == Puzzle.all.size
  claim every puzzle: Puzzle {
    if @outcomes[Int(puzzle)] is some(best) { best.arrangement.puzzle == puzzle }
  }
  // A best never falls, and a tie keeps the earlier one.
  claim every method {
    every puzzle: Puzzle {
      if (old self).of(puzzle) is some(was) {
        @of(puzzle) is some(now) and (now.score > was.score or identical(now, was))
      }
    }
  }

pub fn Bests.new() -> Bests { Bests {} }

pub fn Bests.of(self, puzzle: Puzzle) -> Outcome? { @outcomes[Int(puzzle)] }

pub fn Bests.is_beaten_by(self, puzzle: Puzzle, score: Int) -> Bool {
  if @of(puzzle) is some(best) { score > best.score } else { true }
}

// Returns whether it's a new best.
pub fn Bests.offer(edit self, outcome: Outcome) -> ignorable Bool {
  claim @of(outcome.arrangement.puzzle) is some(best) and best.score >= outcome.score
  claim if result {
    identical(@of(outcome.arrangement.puzzle), some(outcome))
  } else {
    identical(self, old self)
  }

  claim every other: Puzzle {
    other == outcome.arrangement.puzzle or identical(@of(other), (old self).of(other))
  }

  puzzle = outcome.arrangement.puzzle
  if not @is_beaten_by(puzzle, outcome.score) { return false }
  @outcomes[Int(puzzle)] = outcome
  true
}

// ## Saving

// These may have been written by anyone. `bests` goes by the puzzles' names.
pub data SavedBest { score: Int, changes: List<Pose?> }
pub data Saved { bests: Map<Text, SavedBest> = Map() }
SavedBest is Json
Saved is Json

// A damaged best is left out, and costs no other.
pub fn read_saved(text: Str) -> Saved? {
  // One with a NaN in it would equal nothing, so it would never be known to have been checked.
  claim if result is some(saved) {
    every _, best in saved.bests { best == best }
  }

  var saved = json.decode_saved<Saved>(text) catch _ { try read_one_by_one(text) }
  saved.bests.retain((_, best) => best == best)
  saved
}

data Unread { bests: Map<Text, json.RawJson> = Map() }
Unread is Json

fn read_one_by_one(text: Str) -> Saved? {
  var saved = Saved {}
  for name, raw in (try json.try_decode<Unread>(text)).bests {
    if json.try_decode<SavedBest>(raw.text()) is some(best) { saved.bests[name] = best }
  }

  saved
}

pub fn Bests.saved(self) -> Saved {
  var saved = Saved {}
  for puzzle in Puzzle.all {
    best = @of(puzzle) else continue
    saved.bests[puzzle.name] = SavedBest { score: best.score, changes: best.arrangement.changes }
  }

  saved
}

// What's saved is only believed if it keeps the puzzle's rules, and earns its score again.
pub fn SavedBest.replayed(self, puzzle: Puzzle) -> Outcome? {
  claim if result is some(outcome) {
    outcome.score == @score and outcome.arrangement.puzzle == puzzle
  }

  outcome = outcome_of(try Arrangement.if_allowed(puzzle, @changes))
  if outcome.score == @score { outcome } else { none }
}
