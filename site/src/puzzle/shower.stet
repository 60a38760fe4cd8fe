// A puzzle's one shower. It has a garden of its own, made from the arrangement alone, which nothing
// else can reach. So neither the player nor the clock can affect a score.
import ../garden/garden { Garden }
import ../garden/space { steps_per_second }
import ./arrangement { Arrangement }

// A speck falls in each step for 20 seconds, and then they have 10 more to drain.
const rainfall = 20 * steps_per_second
const all_steps = 30 * steps_per_second

pub type Shower {
  pub readonly arrangement: Arrangement,
  pub readonly garden: Garden,
  steps: Size = 0,
}
  claim @steps <= all_steps
  claim garden_after(@arrangement, @steps) is some(due)
    and identical(@garden.pot, due.pot)
    and (@steps == all_steps or identical(@garden, due))

// Only a shower that has run to its end makes one.
pub type Outcome { pub readonly arrangement: Arrangement, pub readonly score: Int }
  // The score is the pot's count, and depends on nothing but the arrangement.
  claim garden_after(@arrangement, all_steps) is some(ended) and @score == ended.pot.specks.size

// It's none only if a step would panic.
spec fn garden_after(arrangement: Arrangement, steps: Int) -> Garden? {
  if steps <= 0 { opening(arrangement) } else { stepped(try garden_after(arrangement, steps - 1)) }
}

fn opening(arrangement: Arrangement) -> Garden? { arrangement.staged(rainfall) }

fn stepped(garden: Garden) -> Garden? {
  var next = garden
  next.step()
  next
}

// However and whenever it was reached, the same arrangement scores the same.
pub proof fn scores_the_same(first: Outcome, second: Outcome) {
  require identical(first.arrangement, second.arrangement)

  claim first.score == second.score
}

pub fn Shower.new(arrangement: Arrangement) -> Shower {
  Shower { arrangement, garden: arrangement.staged(rainfall) }
}

pub fn Shower.is_over(self) -> Bool { @steps == all_steps }
pub fn Shower.score(self) -> Int { @garden.pot.specks.size }
pub fn Shower.seconds_left(self) -> Int { (all_steps - @steps).ceil_div(steps_per_second) }

// Returns the outcome in the step that ends it. After that, the water holds still.
pub fn Shower.step(edit self) -> Outcome? {
  claim identical(@arrangement, old @arrangement) and @steps == min(old @steps + 1, all_steps)
  claim (result is not none) == (old @steps == all_steps - 1)
  claim if result is some(outcome) { identical(outcome.arrangement, @arrangement) }

  if @is_over() {
    @garden.linger()
    return none
  }

  @garden.step()
  @steps += 1
  prove identical(garden_after(@arrangement, @steps), some(@garden))
  if not @is_over() { return none }
  Outcome { arrangement: @arrangement, score: @score() }
}

// Runs a whole shower at once.
pub fn outcome_of(arrangement: Arrangement) -> Outcome {
  claim identical(result.arrangement, arrangement)

  var shower = Shower(arrangement)
  loop {
    if shower.step() is some(outcome) { return outcome }
  }
}
