import test_tabs { BrowserTab, css, wait }
import ./garden/garden { Garden }
import ./garden/shelter { pot_mouth }
import ./hand { Hand }
import ./page_tests/helpers/page { a_frame, choose, counts, open_page }
import ./page_tests/helpers/screen { Screen }
import ./rules/ledger { LeafId, leaf_count }

pub fn all_keys() -> List<Text> { commands.map(command => command.keys) }

// The pointer can be on any leaf, or on none.
test "from any leaf, the keys can get to any other, or to none" {
  var garden = Garden(1), start = Hand()
  for _ in 0..each(1..=leaf_count) { start.apply(:select(1), edit garden) }

  var reached = Set<LeafId?>(), to_try: List<Hand> = [start]
  while to_try.pop() is some(from) {
    for command in commands {
      :gesture(gesture) = command.id else continue
      var hand = copy from
      hand.apply(gesture, edit garden)
      if reached.add(hand.leaf) { to_try.push(hand) }
    }
  }

  expect reached.size == leaf_count + 1
}

// ## On a phone that's held sideways

const garden_buttons: List<Text> = [
  "Turn", "Trim", "Start a shower", "Slow motion", "Grow a new plant", "Puzzles", "Help",
]

// The plant then stays as it is.
fn tap_off_help(tab: BrowserTab) {
  tab.tap(css(".toolbar label", text: "Child helps"))
  wait(a_frame)
  expect not tab.is_checked("Child helps")
}

test "on a small phone, the garden's toolbar is one row, and a finger finds the lowest leaves"
    with test_tabs {
  set_time_limit(4m)
  (width, height) = each((568, 320), (640, 300), (640, 360), (667, 375))
  screen = Screen { width, height }
  tab = open_page(on: screen, has_touch: true)
  tap_off_help(tab)
  toolbar = tab.bounding_box(css(".toolbar"))
  expect toolbar.height < 60 and F64(screen.pixel_at(pot_mouth).y) < toolbar.y
  for leaf in play.opening_garden().leaves[leaf_count - 4..] {
    at = screen.pixel_at(leaf.midrib.middle()).to_f64()
    expect at.y < toolbar.y
    tab.finger_down(css("canvas"), at.x, at.y)
    tab.finger_move(css("canvas"), at.x, at.y - 30)
    wait(a_frame)
    expect tab.has_text(css(".advice"), "This {leaf.blade.surface.name} leaf")
    tab.finger_up()
  }
}

test "at 568 by 320, a tap near the long leaf's tip doesn't replace the plant" with test_tabs {
  set_time_limit(4m)
  tab = open_page(on: Screen { width: 568, height: 320 }, has_touch: true)
  tap_off_help(tab)
  tab.finger_down(css("body"), 470, 226)
  tab.finger_up()
  for _ in 0..40 {
    wait(a_frame)
    expect counts(tab)[1].to_int() is some(on_leaves) and on_leaves > 100
  }
}

test "on any of them, each control is in one row, easy to touch, and below the pot and the leaves"
    with test_tabs {
  set_time_limit(8m)
  tab = open_page(on: Screen { width: 568, height: 320 }, has_touch: true)
  tap_off_help(tab)
  in_puzzle = each(false, true)
  if in_puzzle { choose(tab, :wrong_way) }
  controls = if in_puzzle {
    [
      "Turn", "Trim", "Put back", "Undo", "Show my best", "Hint", "Let it rain", "Slow motion",
      "Puzzles", "Help",
    ]
  } else {
    garden_buttons
  }

  midribs = play.opening_garden().leaves.flat_map(leaf => leaf.midrib.points)
  for width in 568..=1000 by 12 {
    screen = Screen { width, height: [280, 300, 320, 360, 430][width / 12 % 5] }
    tab.resize(width, screen.height)
    toolbar = tab.bounding_box(css(".toolbar"))
    expect toolbar.height < 60 and screen.holds(toolbar)
    expect (midribs + [pot_mouth]).all(at => F64(screen.pixel_at(at).y) < toolbar.y)
    expect not tab.overflows_horizontally(css(".toolbar"))

    var boxes = controls.map(label => tab.bounding_box(label))
    if not in_puzzle {
      boxes.push(tab.bounding_box(css(".toolbar label", text: "Child helps")))
    }

    expect boxes.all(box => box.width >= 38 and box.height >= 38)
    screen.expect_room_for(boxes)
  }
}
