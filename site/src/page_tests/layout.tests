// Whether the words and the controls fit the window, and leave the garden in view.
import shading { vec2 }
import test_tabs { BoundingBox, BrowserTab, becomes_true, css, wait }
import ../garden/shelter { pot_mouth }
import ../play
import ../puzzle/solutions { solution }
import ../rules/ledger { leaf_count }
import ./helpers/page { a_frame, advice, choose, counts, key_in, open_page, press }
import ./helpers/screen { Screen }

with test_tabs

const screens: List<(Int, Int)> = [
  (390, 800), (800, 390), (320, 568), (375, 553), (568, 320), (720, 352), (880, 550), (1366, 650),
]

const garden_buttons: List<Text> = [
  "Turn", "Trim", "Start a shower", "Slow motion", "Grow a new plant", "Puzzles", "Help",
]

const puzzle_buttons: List<Text> = [
  "Turn", "Trim", "Put back", "Undo", "Show my best", "Hint", "Let it rain", "Slow motion",
  "Puzzles", "Help",
]

fn is_easy_to_touch(box: BoundingBox) -> Bool { box.width >= 38 and box.height >= 38 }

// ## In any window

test "on a narrow phone, the deliveries don't cover the count of the water" {
  set_time_limit(2m)
  tab = open_page(on: Screen { width: 320, height: 640 })
  expect not tab.bounding_box(css("header")).overlaps(tab.bounding_box(css(".chains")))
}

test "in any window, nothing covers anything else or is cut off, even with long chains" {
  set_time_limit(12m)
  tab = open_page()
  expect becomes_true(3m, () => tab.count(css(".chains li svg:nth-child(5)")) > 0)
  phones: List<(Int, Int)> = [(320, 568), (375, 553), (360, 740), (568, 320), (720, 352)]
  for (width, height) in phones + [(880, 550), (1366, 650)] {
    screen = Screen { width, height }
    tab.resize(width, height)
    boxes = ["header", ".chains", ".advice", ".toolbar"].map(it => tab.bounding_box(css(it)))
    screen.expect_room_for(boxes)
    expect not tab.overflows_horizontally(css(".chains"))
    expect tab.bounding_box(css(".advice")).width > 150
    tab.click("Help")
    expect screen.holds(tab.bounding_box(css("dialog h2")))
    tab.press("escape")
  }
}

test "in any window, a puzzle's words and controls fit, and its result hides no trail or pot" {
  set_time_limit(12m)
  tab = open_page()
  choose(tab, :bucket_brigade)
  is_scored = each(false, true)
  key_in(tab, solution(:bucket_brigade), then: if is_scored { "r" } else { "left" })
  if is_scored {
    wait(31s)

    // A wettable leaf that has helped has the longest advice.
    press(tab, "escape right right right right")
  }

  expect tab.is_visible("New best!") == is_scored
  for (width, height) in screens {
    screen = Screen { width, height }
    tab.resize(width, height)
    var boxes =
      ["header", ".chains", ".advice .glass", ".toolbar"].map(it => tab.bounding_box(css(it)))
    pot = screen.box_between(vec2(144, 84), vec2(158, 94))
    if is_scored {
      shown = tab.bounding_box(css(".result p"))
      expect not shown.overlaps(screen.box_between(vec2(20, 26), vec2(160, 96)))
      boxes.push(shown)
    }

    screen.expect_room_for(boxes)
    expect not boxes.any(box => box.overlaps(pot))
    expect not tab.overflows_horizontally(css(".toolbar"))
    tab.click("Puzzles")
    expect screen.holds(tab.bounding_box(css("dialog h2")))
    expect not tab.overflows_horizontally(css("dialog"))
    tab.press("escape")
  }
}

test "on any touch screen, every control is in reach and the longest hint can be read" {
  set_time_limit(4m)
  tab = open_page(has_touch: true)
  choose(tab, :wrong_way)
  press(tab, "h f up x h")
  expect advice(tab) == "The child turned this leaf round, tilted it down and lengthened it."
  for (width, height) in screens + [(667, 375), (844, 390)] {
    screen = Screen { width, height }
    tab.resize(width, height)
    buttons = puzzle_buttons.map(label => tab.bounding_box(label))
    expect buttons.all(is_easy_to_touch)
    expect not puzzle_buttons.any(label => tab.overflows_horizontally(label))
    expect tab.bounding_box(css(".toolbar")).height < if width > height { 60 } else { 110 }
    boxes = buttons + ["header", ".chains", ".advice .glass"].map(it => tab.bounding_box(css(it)))
    screen.expect_room_for(boxes)
  }
}

// ## On a phone that's held sideways

test "on a phone that's held sideways, the help opens at its top" {
  set_time_limit(2m)
  tab = open_page(on: Screen { width: 720, height: 352 })
  tab.click("Help")
  expect tab.bounding_box(css("dialog h2")).y > 0
}

// The plant then stays as it is.
fn tap_off_help(tab: BrowserTab) {
  tab.tap(css(".toolbar label", text: "Child helps"))
  wait(a_frame)
  expect not tab.is_checked("Child helps")
}

test "on a small phone, the garden's toolbar is one row, and a finger finds the lowest leaves" {
  set_time_limit(4m)
  (width, height) = each((568, 320), (640, 300), (640, 360), (667, 375))
  screen = Screen { width, height }
  tab = open_page(on: screen, has_touch: true)
  tap_off_help(tab)
  toolbar = tab.bounding_box(css(".toolbar"))
  expect toolbar.height < 60 and F64(screen.pixel_at(pot_mouth).y) < toolbar.y
  for leaf in play.opening_garden().leaves[leaf_count - 4..] {
    at = screen.pixel_at(leaf.midrib.middle()).to_f64()
    expect at.y < toolbar.y
    tab.finger_down(css("canvas"), at.x, at.y)
    tab.finger_move(css("canvas"), at.x, at.y - 30)
    wait(a_frame)
    expect tab.has_text(css(".advice"), "This {leaf.blade.surface.name} leaf")
    tab.finger_up()
  }
}

test "at 568 by 320, a tap near the long leaf's tip doesn't replace the plant" {
  set_time_limit(4m)
  tab = open_page(on: Screen { width: 568, height: 320 }, has_touch: true)
  tap_off_help(tab)
  tab.finger_down(css("body"), 470, 226)
  tab.finger_up()
  for _ in 0..40 {
    wait(a_frame)
    expect counts(tab)[1].to_int() is some(on_leaves) and on_leaves > 100
  }
}

test "on any of them, each control is in one row, easy to touch, and below the pot and the leaves" {
  set_time_limit(8m)
  tab = open_page(on: Screen { width: 568, height: 320 }, has_touch: true)
  tap_off_help(tab)
  in_puzzle = each(false, true)
  if in_puzzle { choose(tab, :wrong_way) }
  controls = if in_puzzle { puzzle_buttons } else { garden_buttons }
  midribs = play.opening_garden().leaves.flat_map(leaf => leaf.midrib.points)
  for width in 568..=1000 by 12 {
    screen = Screen { width, height: [280, 300, 320, 360, 430][width / 12 % 5] }
    tab.resize(width, screen.height)
    toolbar = tab.bounding_box(css(".toolbar"))
    expect toolbar.height < 60 and screen.holds(toolbar)
    expect (midribs + [pot_mouth]).all(at => F64(screen.pixel_at(at).y) < toolbar.y)
    expect not tab.overflows_horizontally(css(".toolbar"))

    var boxes = controls.map(label => tab.bounding_box(label))
    if not in_puzzle {
      boxes.push(tab.bounding_box(css(".toolbar label", text: "Child helps")))
    }

    expect boxes.all(is_easy_to_touch)
    screen.expect_room_for(boxes)
  }
}
