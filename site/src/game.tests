import shading { vec2 }
import ./play { opening_garden }
import ./puzzle/attempt { keys_for }
import ./puzzle/solutions { solution }
import ./report { Report }

fn Game.play(edit self, gestures: [Gesture]) {
  for gesture in gestures { @apply(:gesture(gesture)) }
}

fn Game.scores_in(edit self, seconds: Int) -> List<Int> {
  var scores = List<Int>()
  for _ in 0..seconds * 60 {
    if @step() is some(outcome) { scores.push(outcome.score) }
  }

  scores
}

test "after three stars in a puzzle, the garden goes on as if it had never been left" {
  set_time_limit(2m)
  var game = Game(opening_garden())
  while game.garden.pot.planted_out == 0 or game.garden.stature < 1 { _ = game.step() }
  while game.garden.pot.specks.size < 300 { _ = game.step() }
  game.play(each<List<Gesture>>([], [:toggle_help, :choose(:trim), :select(1)]))
  var never_left = copy game

  game.apply(:open(:overgrown))
  game.play(keys_for(solution(:overgrown)) + [Gesture.call_rain, :replant, :toggle_help])
  expect game.scores_in(40).map(score => score >= 800) == [true] and Report.of(game).flowers == 0
  game.apply(:leave)
  for _ in 0..3 {
    expect Report.of(game) == Report.of(never_left) and game.player() == never_left.player()
    expect game.scene().garden.ledger == never_left.garden.ledger and Report.of(game).flowers > 0
    expect game.scene().garden.leaves.map(it => it.midrib)
      == never_left.garden.leaves.map(it => it.midrib)
    expect game.scores_in(5) == never_left.scores_in(5)
  }
}

test "a shower that's left scores nothing, and its puzzle opens untouched again" {
  var game = Game(opening_garden())
  game.apply(:open(:wrong_way))
  game.play(keys_for(solution(:wrong_way)) + [Gesture.call_rain])
  expect game.scores_in(29).is_empty()
  game.apply(each(Input.leave, :open(:two_stairs)))
  expect game.scores_in(2).is_empty()
  game.apply(:open(:wrong_way))
  expect game.scores_in(31).is_empty()
  attempt = game.attempt else panic("it's open")
  expect attempt.arrangement.changed_count() == 0 and not attempt.can_undo()
}

test "a leaf that's held as a puzzle opens is let go" {
  var game = Game(opening_garden())
  game.play([:press(game.garden.leaves[0].midrib.middle())])
  expect game.garden.child.gives_way
  game.apply(:open(:wrong_way))
  expect not game.garden.child.gives_way
}

test "the advice says why a leaf refuses, even once the finger has gone" {
  var game = Game(opening_garden())
  game.apply(:open(:wrong_way))
  expect Report.of(game).advice == "Change 1 leaf to pass the rain to the pot, then let it rain."
  game.play([:select(1), :flip])
  expect Report.of(game).advice == "This waxy leaf is changed. You can still work on it."
  game.play([:select(1), :flip])
  expect Report.of(game).advice == "Only 1 leaf may be changed. Put one back to change this one."
  game.play([:withdraw])
  expect Report.of(game).advice == "Only 1 leaf may be changed. Let it rain, or put one back."
  game.play([:call_rain])
  expect game.scores_in(12).is_empty()
  expect Report.of(game).advice == "The leaves are locked for the shower. 18 seconds to go."
}

// ## Hints

fn opened(puzzle: Puzzle) -> Game {
  var game = Game(Garden(1))
  game.apply(:open(puzzle))
  game
}

fn Game.advice_after(edit self, gestures: [Gesture]) -> Text {
  @play(gestures)
  Report.of(self).advice
}

test "the advice says what each hint did, and at last to let it rain" {
  var game = opened(:overgrown)
  expect game.advice_after([:hint]) == "The child tilted this leaf up."
  expect game.advice_after([:hint]) == "The child turned this leaf round."
  expect game.advice_after([:select(1), :flip, :hint])
    == "The child put this leaf back as it began."
  expect game.advice_after([:hint]) == "The child trimmed this leaf."
  expect game.advice_after([:flip, :snip, :hint])
    == "The child turned this leaf round and lengthened it."
  expect game.advice_after([:flip, :tilt(-0.08), :snip, :hint])
    == "The child turned this leaf round, tilted it down and lengthened it."
  expect game.advice_after([:hint]) == "The child has nothing left to set, so let it rain."
  expect game.player().leaf == 12
  expect game.advice_after([:call_rain, :hint])
    == "The leaves are locked for the shower. 30 seconds to go."
  expect game.advice_after([:try_again]) == "This waxy leaf is changed. You can still work on it."
}

test "a hint's advice and its picked leaf outlast time and a wandering pointer" {
  var game = opened(:wrong_way)
  game.play([:hint])
  expect game.scores_in(60).is_empty()
  on_it = game.scene().garden.leaves[12].midrib.middle()
  for gesture in [Gesture.move(vec2(90, 105)), :move(on_it), :move_away, :release] {
    expect game.advice_after([gesture]) == "The child turned this leaf round."
    expect game.player().leaf == 12
  }

  // After that, the pointer lets go of a leaf as it always did.
  game.play([:choose(:turn), each(Gesture.move_away, :move(vec2(90, 105)))])
  expect game.player().leaf is none
}

test "whatever else the player does ends a hint's advice" {
  var game = opened(:wrong_way)
  other_leaf = game.scene().garden.leaves[0].midrib.middle()
  expect game.advice_after(List.filled(each(1, 2), :hint)).starts_with("The child")
  gestures: List<Gesture> = [
    :move(other_leaf), :press(vec2(90, 105)), :withdraw, :select(1), :choose(:trim), :tilt(0.08),
    :flip, :snip, :put_back, :undo, :call_rain,
  ]

  game.apply(
    each(gestures.map(it => Input.gesture(it)) + [:restore(Arrangement.untouched(:wrong_way))])
  )
  expect not Report.of(game).advice.starts_with("The child")
}

test "a hint does nothing in the garden" {
  var game = Game(opening_garden())
  game.play([:select(1)])
  var unasked = copy game
  game.play([:hint])
  expect game.scores_in(2) == unasked.scores_in(2)
  expect Report.of(game) == Report.of(unasked) and game.player() == unasked.player()
  expect game.garden.leaves.map(it => it.midrib) == unasked.garden.leaves.map(it => it.midrib)
}
