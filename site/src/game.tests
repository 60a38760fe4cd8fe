import ./play { opening_garden }
import ./puzzle/attempt { keys_for }
import ./puzzle/solutions { solution }
import ./report { Report }

fn Game.play(edit self, gestures: [Gesture]) {
  for gesture in gestures { @apply(:gesture(gesture)) }
}

fn Game.scores_in(edit self, seconds: Int) -> List<Int> {
  var scores = List<Int>()
  for _ in 0..seconds * 60 {
    if @step() is some(outcome) { scores.push(outcome.score) }
  }

  scores
}

test "after three stars in a puzzle, the garden goes on as if it had never been left" {
  set_time_limit(2m)
  var game = Game(opening_garden())
  while game.garden.pot.planted_out == 0 or game.garden.stature < 1 { _ = game.step() }
  while game.garden.pot.specks.size < 300 { _ = game.step() }
  game.play(each<List<Gesture>>([], [:toggle_help, :choose(:trim), :select(1)]))
  var never_left = copy game

  game.apply(:open(:overgrown))
  game.play(keys_for(solution(:overgrown)) + [Gesture.call_rain, :replant, :toggle_help])
  expect game.scores_in(40).map(score => score >= 800) == [true] and Report.of(game).flowers == 0
  game.apply(:leave)
  for _ in 0..3 {
    expect Report.of(game) == Report.of(never_left) and game.player() == never_left.player()
    expect game.shown().ledger == never_left.garden.ledger and Report.of(game).flowers > 0
    expect game.shown().leaves.map(it => it.midrib) == never_left.garden.leaves.map(it => it.midrib)
    expect game.scores_in(5) == never_left.scores_in(5)
  }
}

test "a shower that's left scores nothing, and its puzzle opens untouched again" {
  var game = Game(opening_garden())
  game.apply(:open(:wrong_way))
  game.play(keys_for(solution(:wrong_way)) + [Gesture.call_rain])
  expect game.scores_in(29).is_empty()
  game.apply(each(Input.leave, :open(:two_stairs)))
  expect game.scores_in(2).is_empty()
  game.apply(:open(:wrong_way))
  expect game.scores_in(31).is_empty()
  attempt = game.attempt else panic("it's open")
  expect attempt.arrangement.changed_count() == 0 and not attempt.can_undo()
}

test "a leaf that's held as a puzzle opens is let go" {
  var game = Game(opening_garden())
  game.play([:press(game.garden.leaves[0].midrib.middle())])
  expect game.garden.child.gives_way
  game.apply(:open(:wrong_way))
  expect not game.garden.child.gives_way
}

test "the advice says why a leaf refuses, even once the finger has gone" {
  var game = Game(opening_garden())
  game.apply(:open(:wrong_way))
  expect Report.of(game).advice == "Change 1 leaf to pass the rain to the pot, then let it rain."
  game.play([:select(1), :flip])
  expect Report.of(game).advice == "This waxy leaf is changed. You can still work on it."
  game.play([:select(1), :flip])
  expect Report.of(game).advice == "Only 1 leaf may be changed. Put one back to change this one."
  game.play([:withdraw])
  expect Report.of(game).advice == "Only 1 leaf may be changed. Let it rain, or put one back."
  game.play([:call_rain])
  expect game.scores_in(12).is_empty()
  expect Report.of(game).advice == "The leaves are locked for the shower. 18 seconds to go."
}
