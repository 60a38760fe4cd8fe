// The garden, as it's played on the page.
import test_tabs { BrowserTab, becomes_true, wait }
import ./helpers/page { open_page, specks_in_air, specks_in_pot }
import ./helpers/pointer { point_at }
import ./helpers/twin { lone_leaf }

with test_tabs

test "in slow motion, the rain falls a third as fast" {
  set_time_limit(2m)
  (normal, slow) = (open_page(), open_page())
  slow.click("Slow motion")
  before = (specks_in_air(normal), specks_in_air(slow))
  wait(6s)
  expect before.0 - specks_in_air(normal) > 250 and 40 < before.1 - specks_in_air(slow) < 180
}

test "the button brings a shower when the sky is clear" {
  set_time_limit(12m)
  (called, left_alone) = (open_page(), open_page())
  wait(17s)
  called.click("Start a shower")
  wait(4s)
  expect specks_in_air(called) < specks_in_air(left_alone) - 150
}

test "the flower blooms by itself unless the child's help is switched off" {
  set_time_limit(12m)
  (tab, is_helping) = (open_page(), each(true, false))
  if not is_helping { tab.click("Child helps") }
  wait(60s)
  expect tab.is_checked("Child helps") == is_helping and tab.is_visible("1 flower") == is_helping
}

// Presses the long leaf above the pot, and doesn't move or let go.
fn hold_long_leaf(tab: BrowserTab) {
  point_at(tab, lone_leaf().midrib.point_at(5))
  tab.pointer_down()
}

test "with a leaf held from the start the flower stays thirsty, and it blooms once that's let go" {
  set_time_limit(12m)
  tab = open_page()
  hold_long_leaf(tab)
  wait(60s)
  expect not tab.is_visible("1 flower")
  tab.pointer_up()
  expect becomes_true(90s, () => tab.is_visible("1 flower"))
}

test "a held plant stays till N is pressed, and the next blooms though the pointer is still down" {
  set_time_limit(12m)
  tab = open_page()
  expect becomes_true(60s, () => tab.is_visible("1 flower"))
  hold_long_leaf(tab)
  wait(30s)
  expect specks_in_pot(tab) >= 600
  tab.press("n")
  wait(3s)
  expect tab.is_visible("1 flower") and specks_in_pot(tab) < 10
  expect becomes_true(2m, () => tab.is_visible("2 flowers"))
}
