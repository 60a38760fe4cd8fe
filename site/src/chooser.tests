// Puzzles, as they're played on the page.
import test_tabs { BrowserTab, becomes_true, css, open_tab, wait }
import ./puzzle/puzzle { Fix, arranged, solution }
import ./puzzle/shower { outcome_of }

with test_tabs

// Gestures take effect in the next frame.
const a_frame = 100ms

pub fn open_page() -> BrowserTab {
  tab = open_tab("/")
  tab.set_frame_rate(10)
  wait(300ms)
  tab
}

pub fn press(tab: BrowserTab, keys: Str) {
  for key in keys.split(' ') { tab.press(key) }
  wait(a_frame)
}

pub fn choose(tab: BrowserTab, puzzle: Puzzle) {
  tab.click("Puzzles")
  tab.click(css(".chooser li:nth-child({puzzle.number()}) button"))
  wait(a_frame)
}

// The last frame comes after the last key, so the last leaf has had no time to swing.
pub fn key_in(tab: BrowserTab, fixes: [Fix], then: Str = "escape") {
  keys = fixes.map(fix => {
    "escape "
      + "right ".repeat(fix.leaf + 1)
      + "f ".repeat(Int(fix.flips))
      + (if fix.downs < 0 { "up " } else { "down " }).repeat(fix.downs.abs())
      + "x ".repeat(fix.snips)
  })

  press(tab, keys.join("") + then)
}

pub fn counts(tab: BrowserTab) -> List<Text> { tab.texts(css(".panel dd")) }
pub fn changed(tab: BrowserTab) -> Text { tab.texts(css(".changed")).join("") }

// The score and the stars, or nothing if there's no result.
pub fn result(tab: BrowserTab) -> Text {
  if tab.count(css(".result b")) == 0 { return "" }
  stars = tab.attribute(css(".result .stars"), "aria-label") else panic("they have a label")
  expect stars.starts_with("{tab.count(css(".result .earned"))} of")
  "{tab.texts(css(".result b"))[0]}, {stars}"
}

pub fn score_of(puzzle: Puzzle, fixes: [Fix]) -> Int { outcome_of(arranged(puzzle, fixes)).score }

const all_in_the_cloud: List<Text> = ["2400", "0", "0", "0"]

test "P lists eight puzzles, and the keys alone open one and leave it" {
  set_time_limit(2m)
  tab = open_page()
  expect tab.is_visible("Child helps") and tab.is_visible("Grow a new plant")
  press(tab, "p")
  expect tab.texts(css(".chooser li b + small")).map(text => text.words().list()[1].to_int() else 0)
    == [1, 2, 2, 3, 3, 4, 4, 5]
  press(tab, "tab tab enter")
  expect tab.texts(css("h1")) == ["2. Two stairs"] and changed(tab) == "0 of 2 leaves changed"
  expect not tab.is_visible("Child helps") and not tab.is_visible("Grow a new plant")
  press(tab, "p" + " tab".repeat(9) + " enter")
  expect tab.texts(css("h1")) == ["Leaf to Leaf"] and tab.is_visible("Child helps")
}

test "each puzzle stays dry for a minute, earns no star untouched, and three by its solution" {
  set_time_limit(8m)
  (tab, puzzle) = (open_page(), each(Puzzle.all))
  choose(tab, puzzle)
  wait(60s)
  expect counts(tab) == all_in_the_cloud
  tab.click("Let it rain")
  wait(31s)
  expect result(tab) == "Score {score_of(puzzle, [])}, 0 of 3 stars"

  tab.click("Try again")
  key_in(tab, solution(puzzle), then: "r")
  wait(31s)
  expect result(tab) == "Score {counts(tab)[3]}, 3 of 3 stars" and tab.count(css(".flowers")) == 0
}

test "the panel counts the leaves that are changed, through the limit, putting back and undo" {
  set_time_limit(2m)
  tab = open_page()
  choose(tab, :two_stairs)
  expect tab.is_disabled("Undo")
  press(tab, "right down x")
  expect changed(tab) == "1 of 2 leaves changed"
  press(tab, "right f right up f x")
  expect changed(tab) == "2 of 2 leaves changed"
  expect tab.is_visible("Only 2 leaves may be changed. Put one back to change this one.")
  press(tab, "left left b")
  expect changed(tab) == "1 of 2 leaves changed"
    and tab.is_visible("This waxy leaf is as it began.")
  tab.click("Undo")
  wait(a_frame)
  expect changed(tab) == "2 of 2 leaves changed"
  press(tab, "z z z")
  expect changed(tab) == "0 of 2 leaves changed" and tab.is_disabled("Undo")
}

test "no key affects a shower, which ends at 30 seconds, except T" {
  set_time_limit(4m)
  tab = open_page()
  choose(tab, :wrong_way)
  key_in(tab, solution(:wrong_way), then: "r")
  wait(10s)
  press(tab, "r z b x n")
  expect tab.is_disabled("Undo")
  wait(19600ms)
  expect result(tab) == ""
  wait(300ms)
  expect result(tab) == "Score {score_of(:wrong_way, solution(:wrong_way))}, 3 of 3 stars"

  press(tab, "t r")
  wait(29s)
  expect not tab.is_visible("None yet")
  press(tab, "t")
  wait(5s)
  expect counts(tab) == all_in_the_cloud and tab.is_visible("None yet") and result(tab) == ""
  expect changed(tab) == "1 of 1 leaf changed"
}

test "the garden waits behind the list and the puzzle, and a shower waits behind the list" {
  set_time_limit(4m)
  tab = open_page()
  expect becomes_true(60s, () => (counts(tab)[3].cut(' ').0.to_int() else 0) >= 300)
  tab.click("Child helps")
  press(tab, "p")
  left = (counts(tab), tab.texts(css(".chains li")))
  wait(5s)
  press(tab, "tab enter")
  key_in(tab, solution(:wrong_way), then: "r")
  wait(29s)
  press(tab, "p")
  wait(5s)
  expect result(tab) == ""
  tab.click("Back to the puzzle")
  wait(2s)
  expect result(tab).ends_with("3 of 3 stars")

  // The list is opened again in the same frame, so that the garden is seen before it moves.
  tab.click("Puzzles")
  tab.click("Back to the garden")
  press(tab, "p")
  expect (counts(tab), tab.texts(css(".chains li"))) == left
  press(tab, "escape")
  wait(1s)
  expect counts(tab) != left.0 and not tab.is_checked("Child helps")
}
