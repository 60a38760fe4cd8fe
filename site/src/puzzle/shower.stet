// A puzzle's one shower. It has a garden of its own, made from the arrangement alone, which nothing
// else can reach. So neither the player nor the clock can affect a score.
import ../garden/garden { Garden }
import ../garden/space { steps_per_second }
import ./arrangement { Arrangement }

// A speck falls in each step for 20 seconds, and then they have 10 more to drain.
const rainfall = 20 * steps_per_second
const all_steps = 30 * steps_per_second

pub type Shower {
  pub readonly arrangement: Arrangement,
  pub readonly garden: Garden,
  steps: Size = 0,
}

// Only a shower that has run to its end makes one.
pub type Outcome { pub readonly arrangement: Arrangement, pub readonly score: Int }

pub fn Shower.new(arrangement: Arrangement) -> Shower {
  Shower { arrangement, garden: arrangement.staged(rainfall) }
}

pub fn Shower.is_over(self) -> Bool { @steps == all_steps }
pub fn Shower.score(self) -> Int { @garden.pot.specks.size }
pub fn Shower.seconds_left(self) -> Int { (all_steps - @steps).ceil_div(steps_per_second) }

// Returns the outcome in the step that ends it. After that, the water holds still.
pub fn Shower.step(edit self) -> Outcome? {
  if @is_over() {
    @garden.linger()
    return none
  }

  @garden.step()
  @steps += 1
  if not @is_over() { return none }
  Outcome { arrangement: @arrangement, score: @score() }
}

// Runs a whole shower at once.
pub fn outcome_of(arrangement: Arrangement) -> Outcome {
  var shower = Shower(arrangement)
  loop {
    if shower.step() is some(outcome) { return outcome }
  }
}
