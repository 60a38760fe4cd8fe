// Hints, as they're asked for on the page.
import test_tabs { css, role, wait }
import ../puzzle/puzzle { Puzzle }
import ../puzzle/solutions { score_of, solution }
import ./helpers/page { advice, changed, choose, open_page, press, result }
import ./helpers/screen { Screen }

with test_tabs

const nothing_left = "The child has nothing left to set, so let it rain."

test "in each puzzle, H changes one more leaf until it's time to rain, for three stars" {
  set_time_limit(8m)
  (tab, puzzle) = (open_page(), each(Puzzle.all))
  choose(tab, puzzle)
  for count in 1..=puzzle.allowance {
    press(tab, "h")
    expect changed(tab).starts_with("{count} of") and advice(tab).contains("this leaf")
  }

  press(tab, "h")
  expect advice(tab) == nothing_left and changed(tab).starts_with("{puzzle.allowance} of")
  press(tab, "r")
  wait(31s)
  expect result(tab) == "Score {score_of(puzzle, solution(puzzle))}, 3 of 3 stars"
}

test "Z takes back one hint, and an H that alters nothing isn't a step" {
  set_time_limit(2m)
  tab = open_page()
  choose(tab, :overgrown)
  press(tab, "h h")
  expect changed(tab) == "2 of 3 leaves changed"
  press(tab, "z")
  expect changed(tab) == "1 of 3 leaves changed"

  choose(tab, :the_long_way)
  press(tab, "h f x x x h")
  expect changed(tab) == "1 of 3 leaves changed"
  expect advice(tab) == "The child turned this leaf round and lengthened it."

  choose(tab, :wrong_way)
  press(tab, "h h h h z")
  expect changed(tab) == "0 of 1 leaf changed" and tab.is_disabled("Undo")
}

test "there's no hint from the start of a shower until Try again, or in the garden" {
  set_time_limit(4m)
  tab = open_page()
  press(tab, "h")
  expect not tab.is_visible("Hint")
  expect advice(tab) == "Drag the leaves to pass the rain along to the pot."

  // The button has the focus as it's disabled, and the keys still work.
  choose(tab, :drip_by_drip)
  tab.click("Hint")
  press(tab, "h r")
  for time in [10s, 21s] {
    wait(time)
    press(tab, "h")
    expect tab.is_disabled("Hint") and changed(tab) == "2 of 4 leaves changed"
  }

  score = score_of(:drip_by_drip, solution(:drip_by_drip)[..2])
  expect result(tab).starts_with("Score {score},")
  press(tab, "t h")
  expect changed(tab) == "3 of 4 leaves changed" and not tab.is_disabled("Hint")
}

test "a hint can still be read as the mouse rests on its button, or strays over the soil and back" {
  set_time_limit(2m)
  tab = open_page(on: Screen { width: 1000, height: 600 })
  choose(tab, :wrong_way)
  tab.hover("Hint")
  wait(1s)
  expect tab.count(role(:tooltip)) == 1
  tab.click("Hint")
  wait(1s)
  expect tab.count(role(:tooltip)) == 0
  tab.point_at(css("canvas"), 20, 580)
  tab.hover("Undo")
  wait(1s)
  expect advice(tab) == "The child turned this leaf round."
  press(tab, "b")
  expect changed(tab) == "0 of 1 leaf changed"
}

test "slow motion, the help and the list leave a hint's advice and its picked leaf alone" {
  set_time_limit(2m)
  tab = open_page()
  choose(tab, :wrong_way)
  for key in ["h", "s", "?", "escape", "p", "escape"] {
    press(tab, key)
    expect advice(tab) == "The child turned this leaf round."
  }

  press(tab, "b")
  expect changed(tab) == "0 of 1 leaf changed"
}
