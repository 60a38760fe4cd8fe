// The list of puzzles.
import widgets/dialog { Dialog }
import ./game { Input }
import ./keeping
import ./panels { Stars }
import ./play
import ./puzzle/puzzle { Puzzle }

fn go(input: Input) {
  play.ask(input)
  play.show_puzzles(false)
}

pub view Chooser() {
  <Dialog aria-label="Puzzles" class="chooser" on.close={play.show_puzzles(false)}>
    <div class="stack">
      <h2 tabindex="-1" autofocus>"Puzzles"</h2>
      <ol>
        for puzzle in Puzzle.all {
          <li>
            <button on.click={go(:open(puzzle))}>
              <span>
                <b>"{puzzle.number()}. {puzzle.title}"</b>
                <small>"Change {puzzle.allowance.with_noun("leaf", "leaves")}"</small>
              </span>
              <Best puzzle={puzzle}/>
            </button>
          </li>
        }
      </ol>
      <div class="row">
        <button class="primary" on.click={go(:leave)}>"Back to the garden"</button>
        if play.figures.progress is not none {
          <button on.click={play.show_puzzles(false)}>"Back to the puzzle"</button>
        }
      </div>
    </div>
  </Dialog>
}

view Best(puzzle: Puzzle) {
  live score = keeping.bests.of(puzzle)?.score

  <span class="best">
    <Stars score={@score else 0}/>
    <small>
      match @score {
        _ if keeping.is_checking(puzzle) => "Checking…"
        some(best) => "Best {best}"
        none => "No best yet"
      }
    </small>
  </span>
}
