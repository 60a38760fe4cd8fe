// Puzzles, as they're played on the page.
import shading { vec2 }
import test_tabs { becomes_true, css, wait }
import ../puzzle/puzzle { Puzzle }
import ../puzzle/solutions { arranged, score_of, solution }
import ./helpers/page {
  a_frame, changed, choose, counts, key_in, open_page, press, result, specks_in_pot,
}
import ./helpers/pointer { touch }
import ./helpers/screen { sideways_phone, upright_phone }

with test_tabs

const all_in_the_cloud: List<Text> = ["2400", "0", "0", "0"]

test "P lists eight puzzles, and the keys alone open one and leave it" {
  set_time_limit(2m)
  tab = open_page()
  expect tab.is_visible("Child helps") and tab.is_visible("Grow a new plant")
  press(tab, "p")
  expect tab.texts(css(".chooser li b + small")).map(text => text.words().list()[1].to_int() else 0)
    == [1, 2, 2, 3, 3, 4, 4, 5]
  press(tab, "tab tab enter")
  expect tab.texts(css("h1")) == ["2. Two stairs"] and changed(tab) == "0 of 2 leaves changed"
  expect not tab.is_visible("Child helps") and not tab.is_visible("Grow a new plant")
  press(tab, "p" + " tab".repeat(9) + " enter")
  expect tab.texts(css("h1")) == ["Leaf to Leaf"] and tab.is_visible("Child helps")
}

test "the README's example earns three stars" {
  set_time_limit(2m)
  tab = open_page()
  press(tab, "p tab enter")
  expect tab.texts(css("h1")) == ["1. Wrong way"]
  press(tab, "right ".repeat(13) + "f")
  expect changed(tab) == "1 of 1 leaf changed"
  press(tab, "r")
  wait(31s)
  expect result(tab) == "Score 1171, 3 of 3 stars"
}

test "each puzzle stays dry for a minute, earns no star untouched, and three by its solution" {
  set_time_limit(8m)
  (tab, puzzle) = (open_page(), each(Puzzle.all))
  choose(tab, puzzle)
  wait(60s)
  expect counts(tab) == all_in_the_cloud
  tab.click("Let it rain")
  wait(31s)
  expect result(tab) == "Score {score_of(puzzle, [])}, 0 of 3 stars"

  tab.click("Try again")
  key_in(tab, solution(puzzle), then: "r")
  wait(31s)
  score = score_of(puzzle, solution(puzzle))
  expect result(tab) == "Score {score}, 3 of 3 stars" and counts(tab)[3] == "{score}"
  expect tab.count(css(".flowers")) == 0
}

test "the panel counts the leaves that are changed, through the limit, putting back and undo" {
  set_time_limit(2m)
  tab = open_page()
  choose(tab, :two_stairs)
  expect tab.is_disabled("Undo")
  press(tab, "right down x")
  expect changed(tab) == "1 of 2 leaves changed"
  press(tab, "right f right up f x")
  expect changed(tab) == "2 of 2 leaves changed"
  expect tab.is_visible("Only 2 leaves may be changed. Put one back to change this one.")
  press(tab, "left left b")
  expect changed(tab) == "1 of 2 leaves changed"
    and tab.is_visible("This waxy leaf is as it began.")
  tab.click("Undo")
  wait(a_frame)
  expect changed(tab) == "2 of 2 leaves changed"
  press(tab, "z z z")
  expect changed(tab) == "0 of 2 leaves changed" and tab.is_disabled("Undo")
}

test "no key affects a shower, which ends at 30 seconds, except T" {
  set_time_limit(4m)
  tab = open_page()
  choose(tab, :wrong_way)
  key_in(tab, solution(:wrong_way), then: "r")
  wait(10s)
  press(tab, "r z b x n")
  expect tab.is_disabled("Undo")
  wait(19600ms)
  expect result(tab) == ""
  wait(300ms)
  expect result(tab) == "Score {score_of(:wrong_way, solution(:wrong_way))}, 3 of 3 stars"

  press(tab, "t r")
  wait(29s)
  expect not tab.is_visible("None yet")
  press(tab, "t")
  wait(5s)
  expect counts(tab) == all_in_the_cloud and tab.is_visible("None yet") and result(tab) == ""
  expect changed(tab) == "1 of 1 leaf changed"
}

test "a double click on Let it rain starts a shower and cancels it" {
  set_time_limit(4m)
  tab = open_page()
  choose(tab, :wrong_way)
  press(tab, "h")
  tab.click("Let it rain")
  wait(150ms)
  tab.click(css(".toolbar .primary"))
  wait(35s)
  expect tab.is_visible("Let it rain") and counts(tab) == all_in_the_cloud
  expect changed(tab) == "1 of 1 leaf changed"
  expect result(tab) == "" and tab.stored(:local, "bests") is none
}

test "the garden waits behind the list and the puzzle, and a shower waits behind the list" {
  set_time_limit(4m)
  tab = open_page()
  expect becomes_true(60s, () => specks_in_pot(tab) >= 300)
  tab.click("Child helps")
  press(tab, "p")
  left = (counts(tab), tab.texts(css(".chains li")))
  wait(5s)
  press(tab, "tab enter")
  key_in(tab, solution(:wrong_way), then: "r")
  wait(29s)
  press(tab, "p")
  wait(5s)
  expect result(tab) == ""
  tab.click("Back to the puzzle")
  wait(2s)
  expect result(tab).ends_with("3 of 3 stars")

  // The list is opened again in the same frame, so that the garden is seen before it moves.
  tab.click("Puzzles")
  tab.click("Back to the garden")
  press(tab, "p")
  expect (counts(tab), tab.texts(css(".chains li"))) == left
  press(tab, "escape")
  wait(1s)
  expect counts(tab) != left.0 and not tab.is_checked("Child helps")
}

test "on a phone either way up, a finger alone can earn three stars" {
  set_time_limit(8m)
  screen = each(upright_phone, sideways_phone)
  tab = open_page(on: screen, has_touch: true)
  tab.tap("Puzzles")
  for k in 1..=8 {
    expect screen.holds(tab.bounding_box(css(".chooser li:nth-child({k})")))
  }

  expect screen.holds(tab.bounding_box("Back to the garden"))
  tab.tap(css(".chooser li:nth-child(1) button"))
  wait(a_frame)

  leaves = arranged(:wrong_way, []).staged(0).leaves
  (idle, backward) = (leaves[13].midrib.middle(), leaves[12].midrib.middle())
  turn_round = [backward, vec2(leaves[12].blade.base.x * 2 - backward.x, backward.y)]
  touch(tab, [idle], on: screen)
  expect changed(tab) == "0 of 1 leaf changed"
  tab.tap("Trim")
  touch(tab, [idle], on: screen)
  tab.tap("Turn")
  touch(tab, turn_round, on: screen)
  expect tab.has_text(css(".advice"), "Only 1 leaf may be changed.")
  tab.tap("Put back")
  touch(tab, [idle], on: screen)
  expect changed(tab) == "0 of 1 leaf changed"
  tab.tap("Turn")
  touch(tab, turn_round, on: screen)
  touch(tab, [vec2(Puzzle.wrong_way.cloud_x, 16)], on: screen)
  wait(30s)
  expect result(tab).ends_with("3 of 3 stars")
}
