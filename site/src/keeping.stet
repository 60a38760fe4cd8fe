// Keeps the bests in the browser. A saved one is replayed before it's believed, which takes a
// moment, so that's done in a worker.
import storage
import worker
import ./puzzle/bests { Bests, Saved, read_saved }
import ./puzzle/puzzle { Puzzle }
import ./puzzle/shower { Outcome }

// These outlast anything that happens to what's saved.
pub var bests = Bests()

// This is about the last shower that ended.
pub var is_new_best = false

live slot = storage.slot("bests", Saved {}, from_text: read_saved, on.outside_change: load())

// What was saved when it was last looked through.
var checked = Saved {}

task load_at_start { load() }

// Whether a better score is saved for this puzzle, and has yet to be believed.
pub fn is_checking(puzzle: Puzzle) -> Bool {
  saved = @slot.value.bests.get(puzzle.name) else return false
  @checked.bests.get(puzzle.name) != saved and @bests.is_beaten_by(puzzle, saved.score)
}

action load() {
  skip if running

  await catch_up()
}

// Another tab may have done better, so what's saved is taken in first.
pub action keep(outcome: Outcome) {
  overlap if running

  @is_new_best = false
  await catch_up()
  @is_new_best = @bests.offer(outcome)
  @slot.set(@bests.saved())
}

// It returns straight after it has found nothing more to check, so its caller can save at once.
fn catch_up() {
  loop {
    @slot.read_again()
    puzzle = Puzzle.all.first_where(is_checking) else return
    saved = copy @slot.value.bests.get(puzzle.name) else panic("it's being checked")
    replayed = await worker.run(() => saved.replayed(puzzle)) else saved.replayed(puzzle)
    if replayed is some(outcome) { @bests.offer(outcome) }
    @checked.bests[puzzle.name] = saved
  }
}
