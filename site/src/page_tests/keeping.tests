// How the page keeps the best scores, through reloads, other tabs and damage.
import json
import test_tabs { BrowserTab, becomes_true, css, wait }
import ../garden/blade { Pose }
import ../puzzle/bests { Saved, SavedBest }
import ../puzzle/puzzle { Puzzle }
import ../puzzle/solutions { Fix, arranged, score_of, solution }
import ./helpers/page { advice, changed, choose, key_in, open_page, press, reload, result }

with test_tabs

// What the list says of each puzzle.
fn listed(tab: BrowserTab) -> List<Text> {
  tab.click("Puzzles")
  expect becomes_true(10s, () => not tab.texts(css(".best small")).has("Checking…"))
  rows = List.filled_by(8, k => {
    row = ".chooser li:nth-child({k + 1})"
    "{tab.texts(css("{row} .best small"))[0]}, {tab.count(css("{row} .earned"))} stars"
  })

  press(tab, "escape")
  rows
}

// Plays a puzzle to its score, and returns whether that's said to be a new best.
fn earn(tab: BrowserTab, puzzle: Puzzle, fixes: [Fix], hints: Size = 0) -> Bool {
  choose(tab, puzzle)
  key_in(tab, fixes, then: "h ".repeat(hints) + "r")
  wait(31s)
  expect result(tab) != ""
  tab.is_visible("New best!")
}

const no_best: Text = "No best yet, 0 stars"

fn solved(puzzle: Puzzle) -> Text { "Best {score_of(puzzle, solution(puzzle))}, 3 stars" }

test "a best survives a lower score, a reload, and a tab that was opened before it was earned" {
  set_time_limit(4m)
  (tab, second) = (open_page(), open_page())
  expect listed(second) == List.filled(8, no_best)
  expect earn(tab, :wrong_way, solution(:wrong_way)) and not earn(tab, :wrong_way, [])
  reload(tab)
  expect listed(tab) == [solved(:wrong_way)] + List.filled(7, no_best)
  expect tab.texts(css("h1")) == ["Leaf to Leaf"]

  expect not earn(second, :wrong_way, [])
  reload(tab)
  expect listed(tab)[0] == solved(:wrong_way) and listed(second)[0] == solved(:wrong_way)
}

test "showers that end in the same frame of three tabs lose no best" {
  set_time_limit(4m)
  tabs = [open_page(), open_page(), open_page()]
  for k, tab in tabs {
    puzzle: Puzzle = if k == 1 { :two_stairs } else { :wrong_way }
    choose(tab, puzzle)
    key_in(tab, if k < 2 { solution(puzzle) } else { [] })
  }

  for k in each([0, 1, 2], [2, 1, 0]) { tabs[k].press("r") }
  wait(32s)
  reload(tabs[2])
  for tab in tabs {
    expect listed(tab)[..3] == [solved(:wrong_way), solved(:two_stairs), no_best]
  }
}

test "after a reload, Show my best is one step, and scores the same, in slow motion too" {
  set_time_limit(4m)
  tab = open_page()
  expect earn(tab, :the_long_way, solution(:the_long_way))
  first = (result(tab), tab.texts(css(".chains li")))
  expect tab.is_disabled("Show my best")
  reload(tab)
  expect listed(tab)[4] == solved(:the_long_way)

  choose(tab, :the_long_way)
  press(tab, "right f")
  tab.click("Show my best")
  press(tab, "m")
  expect changed(tab) == "3 of 3 leaves changed"
  press(tab, "z")
  expect changed(tab) == "1 of 3 leaves changed"
  press(tab, "m s r")
  wait(89s)
  expect result(tab) == ""
  wait(2s)
  expect (result(tab), tab.texts(css(".chains li"))) == first and not tab.is_visible("New best!")
}

test "a hint undoes an arrangement that beats the solution, but that one stays the best" {
  set_time_limit(4m)
  tab = open_page()
  choose(tab, :wrong_way)
  press(tab, "h down r")
  wait(31s)
  expect result(tab) == "Score 1179, 3 of 3 stars" and tab.is_visible("New best!")

  press(tab, "t h")
  expect advice(tab) == "The child tilted this leaf up."
  press(tab, "r")
  wait(31s)
  expect result(tab) == "Score 1171, 3 of 3 stars" and not tab.is_visible("New best!")

  press(tab, "t m r")
  wait(31s)
  expect result(tab) == "Score 1179, 3 of 3 stars" and not tab.is_visible("New best!")
}

test "a tie keeps the earlier arrangement, and a shower that's abandoned or left saves nothing" {
  set_time_limit(4m)
  tab = open_page()
  expect earn(tab, :wrong_way, []) and not earn(tab, :wrong_way, [Fix { leaf: 13, flips: true }])
  press(tab, "t m")
  expect changed(tab) == "0 of 1 leaf changed"

  before = (tab.stored(:local, "bests"), listed(tab))
  for leaving in ["t", "p tab tab enter", "p" + " tab".repeat(9) + " enter"] {
    choose(tab, :wrong_way)
    key_in(tab, solution(:wrong_way), then: "r")
    wait(29s)
    press(tab, leaving)
    wait(2s)
  }

  expect before.0 is not none and (tab.stored(:local, "bests"), listed(tab)) == before
}

fn honest(puzzle: Puzzle) -> SavedBest {
  fixes = solution(puzzle)
  SavedBest { score: score_of(puzzle, fixes), changes: arranged(puzzle, fixes).changes }
}

type Damage = nonsense | two_leaves | false_score

test "what's unreadable or breaks the rules shows no best, and a new one can be kept" {
  set_time_limit(4m)
  (tab, damage) = (open_page(), each(Damage.all))
  var forged = honest(:wrong_way), saved = Saved {}

  // That leaf is far from the rain, so the score is still true.
  if damage == :two_leaves { forged.changes[13] = Pose { tilt: 0.2 } }
  if damage == :false_score { forged.score = 1200 }
  saved.bests["wrong_way"] = forged
  saved.bests["two_stairs"] = honest(:two_stairs)
  tab.store(:local, "bests", if damage == :nonsense { "]nonsense" } else { json.encode(saved) })
  reload(tab)
  other = if damage == :nonsense { no_best } else { solved(:two_stairs) }
  expect listed(tab)[..2] == [no_best, other]

  expect earn(tab, :wrong_way, solution(:wrong_way))
  reload(tab)
  expect listed(tab)[..2] == [solved(:wrong_way), other]
}

test "if nothing can be saved, a best lasts as long as the page" {
  set_time_limit(4m)
  tab = open_page()
  tab.set_storage_full(true)
  expect earn(tab, :wrong_way, solution(:wrong_way)) and not earn(tab, :wrong_way, [])
  expect listed(tab)[0] == solved(:wrong_way) and tab.stored(:local, "bests") is none
  press(tab, "t m")
  expect changed(tab) == "1 of 1 leaf changed"
}

// The page wrote this before it had hints, and only the line breaks are new.
const old_bests: [u8] = embed "bests_before_hints.json"
const old_scores: List<Int> = [25, 422, 972, 582, 436, 799, 0, 543]

fn open_with_old_bests() -> BrowserTab {
  tab = open_page()
  tab.store(:local, "bests", old_bests.utf8_lossy())
  reload(tab)
  tab
}

fn listed_scores(tab: BrowserTab) -> List<Int> {
  listed(tab).map(row => row.cut(',').0.strip_prefix("Best ")?.to_int() else panic("{row}"))
}

test "the bests that were saved before there were hints are listed, and each is earned again" {
  set_time_limit(8m)
  tab = open_with_old_bests()
  expect listed_scores(tab) == old_scores
  for k, puzzle in Puzzle.all {
    choose(tab, puzzle)
    press(tab, "m r")
    wait(31s)
    expect result(tab).starts_with("Score {old_scores[k]},") and not tab.is_visible("New best!")
  }
}

test "a higher score that's reached with hints is a new best, and survives a reload" {
  set_time_limit(4m)
  tab = open_with_old_bests()
  choose(tab, :overgrown)
  press(tab, "m h h r")
  wait(31s)
  expect result(tab) == "Score 1191, 3 of 3 stars" and tab.is_visible("New best!")
  reload(tab)
  expect listed_scores(tab) == old_scores[..3] + [1191] + old_scores[4..]
}

// ## Damage

// The first puzzle's solution, as it's saved, with any part replaced by other JSON.
fn first_best(score: Str = "1171", facing: Str = "1", tilt: Str = "0.06", kept: Str = "1") -> Text {
  with_change("\{\"facing\":{facing},\"tilt\":{tilt},\"kept\":{kept}}", score: score)
}

fn with_change(change: Str, score: Str = "1171") -> Text {
  "\{\"score\":{score},\"changes\":[{"null,".repeat(12)}{change},null]}"
}

fn store_bests(tab: BrowserTab, first: Str, others: [Puzzle]) {
  rest = others.map(puzzle => ",\"{puzzle.name}\":{json.encode(honest(puzzle))}")
  tab.store(:local, "bests", "\{\"bests\":\{\"wrong_way\":{first}{rest.join("")}}}")
  reload(tab)
}

test "a saved tilt that isn't a number doesn't stop other bests from being kept" {
  set_time_limit(4m)
  tab = open_page()
  store_bests(tab, first_best(score: "25", facing: "-1", tilt: `"NaN"`), [])
  expect listed(tab) == List.filled(8, no_best)
  expect earn(tab, :two_stairs, [], hints: 2) and result(tab) == "Score 1164, 3 of 3 stars"
  expect earn(tab, :wrong_way, [], hints: 1) and result(tab) == "Score 1171, 3 of 3 stars"
  reload(tab)
  expect listed(tab)[..3] == ["Best 1171, 3 stars", "Best 1164, 3 stars", no_best]
}

test "when one of eight bests is damaged, the other seven are listed, and outlast the next save" {
  set_time_limit(8m)
  (tab, all_eight) = (open_page(), Puzzle.all.map(solved))
  store_bests(tab, first_best(), Puzzle.all[1..])
  expect listed(tab) == all_eight

  var damaged: List<Text> = [
    first_best(score: `"1171"`),
    first_best().replace(`"score":1171,`, ""),
    first_best().replace("[null,", "["),
    "null",
  ]

  for odd in [`"NaN"`, `"Infinity"`] {
    damaged.append([first_best(facing: odd), first_best(tilt: odd), first_best(kept: odd)])
  }

  for first in damaged {
    store_bests(tab, first, Puzzle.all[1..])
    expect listed(tab) == [no_best] + all_eight[1..]
    expect earn(tab, :wrong_way, [], hints: 1) and result(tab) == "Score 1171, 3 of 3 stars"
    reload(tab)
    expect listed(tab) == all_eight
  }
}

// No part of the first puzzle's best is any of these.
const odd_values: List<Text> = [
  "null", "true", "-7", "0.5", "1e39", "1e400", "99999999999999999999", `""`, `"1"`, `"NaN"`,
  `"Infinity"`, `"-Infinity"`, `"\ud800"`, "[]", "[null]", `{"tilt":1,"tilt":2}`,
  "[".repeat(300) + "]".repeat(300),
]

type Part = whole | score | changes | change | facing | tilt | kept

fn first_best_with(part: Part, value: Str) -> Text {
  match part {
    :whole => "{value}"
    :score => first_best(score: value)
    :changes => "\{\"score\":1171,\"changes\":{value}}"
    :change => with_change(value)
    :facing => first_best(facing: value)
    :tilt => first_best(tilt: value)
    :kept => first_best(kept: value)
  }
}

test "whatever is in any part of one best, it alone is dropped, and nothing is left unchecked" {
  set_time_limit(8m)
  (tab, part) = (open_page(), each(Part.all))
  expected = [no_best, solved(:two_stairs)] + List.filled(6, no_best)
  for value in odd_values {
    store_bests(tab, first_best_with(part, value), [:two_stairs])
    expect listed(tab) == expected
  }
}

test "what isn't a list of bests at all leaves none, and a new one can be kept" {
  set_time_limit(4m)
  tab = open_page()
  tab.store(:local, "bests", each("null", "[]", `{"bests":7}`, `{"bests":[null]}`, `{"bests":{`))
  reload(tab)
  expect listed(tab) == List.filled(8, no_best) and earn(tab, :wrong_way, [], hints: 1)
  reload(tab)
  expect listed(tab)[0] == solved(:wrong_way)
}
