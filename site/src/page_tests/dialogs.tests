// What the player can do to the leaves behind the list or the help.
import shading { Vec2, vec2 }
import test_tabs { BrowserTab, becomes_true, css, wait }
import ../controls { all_keys }
import ../play
import ../puzzle/solutions { arranged }
import ./helpers/page { a_frame, changed, choose, counts, open_page, press }
import ./helpers/pointer { Pointer }

with test_tabs

fn top_leaf() -> Vec2 { arranged(:wrong_way, []).staged(0).leaves[0].midrib.middle() }

test "a leaf that's held as the list or the help opens follows the pointer no more" {
  set_time_limit(4m)
  (pointer, key) = (each(Pointer.all), each("p", "?"))
  tab = open_page(has_touch: pointer == :finger)
  choose(tab, :wrong_way)
  pointer.press(tab, top_leaf())
  press(tab, key)
  pointer.move(tab, top_leaf() + vec2(0, 8))
  expect tab.count(css("dialog")) == 1 and changed(tab) == "0 of 1 leaf changed"
  press(tab, "escape")
  pointer.move(tab, top_leaf() - vec2(0, 8))
  expect tab.count(css("dialog")) == 0 and changed(tab) == "0 of 1 leaf changed"

  pointer.lift(tab)
  pointer.press(tab, top_leaf())
  pointer.move(tab, top_leaf() + vec2(0, 8))
  expect changed(tab) == "1 of 1 leaf changed"
}

// A best is saved with its leaves' poses, to the last digit.
fn saved_after_rain(tab: BrowserTab) -> Text? {
  press(tab, "r")
  wait(31s)
  expect tab.is_visible("New best!")
  tab.stored(:local, "bests")
}

test "in a puzzle, what was dragged before the list opened stays, and is one step to undo" {
  set_time_limit(4m)
  var saved = List<Text?>()
  for is_interrupted in [false, true] {
    tab = open_page()
    choose(tab, :wrong_way)
    Pointer.mouse.press(tab, top_leaf())
    for down in [F32(1), 2] { Pointer.mouse.move(tab, top_leaf() + vec2(0, down)) }
    if is_interrupted {
      press(tab, "p")
      Pointer.mouse.move(tab, top_leaf() - vec2(30, 8))
    }

    Pointer.mouse.lift(tab)
    if is_interrupted { tab.click("Back to the puzzle") }
    saved.push(saved_after_rain(tab))
    press(tab, "t z")
    expect changed(tab) == "0 of 1 leaf changed" and tab.is_disabled("Undo")
    tab.store(:local, "bests", "")
    tab.close()
  }

  expect saved[0] == saved[1]
}

// The garden is deterministic, so any difference in a leaf shows in where the water is.
test "in the garden, it's as if the leaf had been let go, and the child takes over again" {
  set_time_limit(8m)
  (key, leaf) = (each("p", "?"), play.opening_garden().leaves[0].midrib.middle())
  var seen = List<List<Text>>()
  for is_still_down in [false, true] {
    tab = open_page()
    Pointer.mouse.press(tab, leaf)
    Pointer.mouse.move(tab, leaf + vec2(0, 2))
    if not is_still_down { tab.pointer_up() }
    press(tab, key)
    if is_still_down { Pointer.mouse.move(tab, leaf - vec2(30, 8)) } else { wait(a_frame) }
    press(tab, "escape")
    wait(30s)
    seen.push(counts(tab))
    expect becomes_true(90s, () => tab.is_visible("1 flower"))
    tab.close()
  }

  expect seen[0] == seen[1]
}

type Opening = list_key | help_key | list_button | help_button

// A button is touched by a second finger, since the pointer is busy.
fn Opening.open(self, tab: BrowserTab) {
  match self {
    :list_key => tab.press("p")
    :help_key => tab.press("?")
    :list_button | :help_button => {
      tab.finger_down(if self == :list_button { "Puzzles" } else { "Help" }, 10, 10, finger: 2)
      tab.finger_up(finger: 2)
    }
  }

  wait(a_frame)
}

fn state_of(tab: BrowserTab) -> List<Text> {
  [changed(tab), "{tab.count(css("dialog"))} open"] + tab.texts(css(".advice"))
}

test "however a dialog is opened, no key, move or release behind it does anything" {
  set_time_limit(8m)
  (tab, opening) = (open_page(has_touch: true), each(Opening.all))
  leaves = arranged(:two_stairs, []).staged(0).leaves

  // One leaf is changed and another is held, so there's a step to undo and room for one more.
  choose(tab, :two_stairs)
  press(tab, "h")
  Pointer.mouse.press(tab, leaves[0].midrib.middle())
  opening.open(tab)
  before = state_of(tab)
  expect before == ["1 of 2 leaves changed", "1 open", "This waxy leaf is as it began."]
  for key in all_keys().filter(key => key != "escape") {
    press(tab, key)
    expect state_of(tab) == before
  }

  for leaf in leaves {
    Pointer.mouse.move(tab, leaf.midrib.middle() + vec2(0, 2))
    expect state_of(tab) == before
  }

  Pointer.mouse.lift(tab)
  press(tab, "escape z")
  expect changed(tab) == "0 of 2 leaves changed" and tab.is_disabled("Undo")
}
