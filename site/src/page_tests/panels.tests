// The garden's figures and its advice.
import test_tabs { becomes_true, css, wait }
import ./helpers/colors { skip }
import ./helpers/page { counts, open_page, pot_reading, specks_in_pot }
import ./helpers/pointer { point_at }
import ./helpers/twin { first_frame }

with test_tabs

test "the figures are the ledger's" {
  set_time_limit(12m)
  tab = open_page(has_gpu: true)
  expect tab.is_visible("None yet")
  var twin = first_frame()
  twin.run_for(22)
  skip(tab, 22s)

  tally = twin.ledger.tally()
  expect tab.texts(css(".panel dt")) == ["In the air", "On leaves", "In the soil", "In the pot"]
  expect counts(tab) == ["{tally.air}", "{tally.leaves}", "{tally.soil}", "{tally.pot} / 600"]

  busiest = twin.ledger.chains.sorted_by(chain => -chain.deliveries)
  expect tab.texts(css(".chains b")) == busiest[..6].map(chain => "{chain.deliveries}")
  expect tab.count(css(".chains li:first-child svg")) == busiest[0].route.size

  leaf = twin.leaves[busiest[0].route[0]]
  point_at(tab, leaf.midrib.point_at(5))
  wait(100ms)
  for _ in 0..6 { twin.step() }
  credit = twin.ledger.credit(leaf.id)
  expect tab.is_visible(
    "This {leaf.blade.surface.name} leaf has helped {credit} specks to the pot."
  )
}

test "from 600 up, the panel says that the pot is full" {
  set_time_limit(4m)
  tab = open_page()
  expect becomes_true(60s, () => specks_in_pot(tab) > 500)
  tab.set_frame_rate(60)
  for count in [600, 676] {
    expect becomes_true(20s, () => specks_in_pot(tab) == count)
    expect pot_reading(tab) == "{count}, full"
  }
}

test "as the pot fills, overflows and drains, it reads as whatever the other counts leave" {
  set_time_limit(4m)
  tab = open_page()
  var seen = List<Int>()
  while seen.size < 650 {
    wait(100ms)
    count = 2400 - counts(tab)[..3].sum(text => text.to_int() else panic("{text}"))
    expect pot_reading(tab) == if count < 600 { "{count} / 600" } else { "{count}, full" }
    seen.push(count)
  }

  expect seen.has(600) and seen.any(count => count > 600) and seen[600..].has(0)
}

test "a new plant starts with no deliveries" {
  set_time_limit(12m)
  tab = open_page()
  wait(22s)
  expect not tab.is_visible("None yet")
  tab.click("Grow a new plant")
  wait(3s)
  expect tab.is_visible("None yet") and tab.is_visible("0 / 600")
}

// ## The advice

test "the advice suits the tool" {
  set_time_limit(2m)
  tab = open_page()
  expect tab.is_visible("Drag the leaves to pass the rain along to the pot.")
  tab.click("Trim")
  wait(200ms)
  expect tab.is_visible("Press a leaf to cut it short, and make it a chute.")
}

test "the keys can let go of a leaf, which brings back the advice" {
  set_time_limit(2m)
  tab = open_page()
  tab.press("right")
  wait(200ms)
  expect tab.is_visible("This waxy leaf has helped 0 specks to the pot.")
  tab.press("escape")
  wait(200ms)
  expect tab.is_visible("Drag the leaves to pass the rain along to the pot.")
}

test "the page stops describing a leaf once its plant has gone" {
  set_time_limit(2m)
  tab = open_page()
  tab.press("right")
  tab.press("n")
  wait(1s)
  expect tab.is_visible("This waxy leaf has helped 0 specks to the pot.")
  wait(2s)
  expect tab.is_visible("Drag the leaves to pass the rain along to the pot.")
}
