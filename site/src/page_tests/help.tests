// The tooltips and the help.
import test_tabs { css, role, wait }
import ./helpers/page { changed, choose, open_page, press }

with test_tabs

test "the child's switch explains itself when it's reached by Tab" {
  set_time_limit(2m)
  tab = open_page()
  for _ in 0..3 { tab.press("tab") }
  wait(500ms)
  expect tab.is_focused("Child helps")
  expect tab.texts(role(:tooltip)) == ["She tends the plant when you leave it alone"]
}

test "every control has a tooltip that Tab shows" {
  set_time_limit(2m)
  tab = open_page()
  var tips = Set<Text>()
  control_count = tab.count(css("button, input"))
  for _ in 0..control_count {
    tab.press("tab")
    wait(500ms)
    for tip in tab.texts(role(:tooltip)) { tips.add(tip) }
  }

  expect tips.size == control_count > 0
}

test "the help opens and closes" {
  set_time_limit(2m)
  tab = open_page()
  tab.click("Help")
  expect tab.is_visible("Snip its tip")
  tab.click("Back to the garden")
  expect not tab.is_visible("Snip its tip")
}

test "the help has the puzzles' rules and keys, and leads back to the puzzle" {
  set_time_limit(2m)
  tab = open_page()
  choose(tab, :wrong_way)
  press(tab, "?")
  expect tab.has_text(css("dialog"), "one star from 400, two from 600 and three from 800")
  expect tab.has_text(css("dialog"), "Hint has the child set one leaf")
  for key in [
    "Puzzles",
    "Put the picked leaf back",
    "Undo",
    "Hint",
    "Show my best",
    "Let it rain",
    "Try again",
  ] {
    expect tab.texts(css("dialog dt")).has(key)
  }

  tab.click("Back to the puzzle")
  expect tab.count(css("dialog")) == 0 and changed(tab) == "0 of 1 leaf changed"
}
