// What's painted in a puzzle: its plant, the bows, a hinted leaf and the seedling.
import shading { vec2 }
import test_tabs { BrowserTab, becomes_true, css, wait }
import ../garden/forecast
import ../garden/leaf { Leaf }
import ../paint/flower { seedling_tip }
import ../puzzle/arrangement { Arrangement }
import ../puzzle/solutions { arranged, solution }
import ./helpers/colors { color_at, skip }
import ./helpers/page { choose, open_page, press, result, specks_in_pot }
import ./helpers/screen { Screen, desktop, sideways_phone, upright_phone }

with test_tabs

test "a puzzle's plant and cloud are painted, with a bow on a leaf while it's changed" {
  set_time_limit(12m)
  tab = open_page(has_gpu: true)
  tab.set_gpu_drawing(false)
  choose(tab, :off_the_roof)
  leaves = Arrangement.untouched(:off_the_roof).staged(0).leaves
  loops = leaves.map(leaf => leaf.blade.base + vec2(-2.2, -0.6))
  press(tab, "right x right x b escape")
  skip(tab, 3s)
  expect color_at(tab, vec2(160, 12)).brightness() > 600
  expect color_at(tab, vec2(70, 3)).brightness() < 600
  expect color_at(tab, leaves[1].midrib.edge_at(8) - vec2(0, 1)).is_lime()
  expect loops.map(at => color_at(tab, at).is_yellow()) == leaves.map(leaf => leaf.id == 0)
}

// Waxy or wettable, a leaf's own edge has much more green than red or blue.
fn shows_outline(tab: BrowserTab, screen: Screen, leaf: Leaf) -> Bool {
  [F32(6), 7, 8, 9].any(along => {
    seen = color_at(tab, leaf.midrib.edge_at(along) - vec2(0, 0.2), on: screen)
    min(seen.r, seen.b) > 180
  })
}

test "two hints tie two bows, and the second leaf is outlined and has its dots" {
  set_time_limit(12m)
  (tab, screen) = (open_page(has_gpu: true), desktop)
  tab.set_gpu_drawing(false)
  choose(tab, :overgrown)
  press(tab, "h h")
  skip(tab, 5s)
  leaves = arranged(:overgrown, solution(:overgrown)[..2]).staged(0).leaves
  bowed = leaves.filter(leaf => color_at(tab, leaf.blade.base + vec2(-2.2, -0.6)).is_yellow())
  expect bowed.map(leaf => leaf.id) == [0, 8]
  expect bowed.map(leaf => shows_outline(tab, screen, leaf)) == [false, true]

  poured = forecast.spills(leaves[8], leaves[8].aim).filter(drop => drop.velocity.y > -12)
  path = forecast.flight(poured[0], leaves).path
  expect path.any(at => color_at(tab, at).brightness() > 600)
  press(tab, "escape")
  wait(200ms)
  expect not path.any(at => color_at(tab, at).brightness() > 600)
}

// The counts at which its tip is painted, of those that make it wilted and upright.
fn seedling_seen(tab: BrowserTab, screen: Screen) -> List<Int> {
  [0, 800].filter(specks => {
    seen = color_at(tab, seedling_tip(specks), on: screen)
    seen.g > 110 and seen.g > seen.b + 30
  })
}

test "on a phone, touching Hint and Let it rain earns three stars, and revives the seedling" {
  set_time_limit(12m)
  screen = each(upright_phone, sideways_phone)
  tab = open_page(on: screen, has_touch: true, has_gpu: true)
  tab.set_gpu_drawing(false)
  tab.tap("Puzzles")
  tab.tap(css(".chooser li:nth-child(8) button"))
  wait(100ms)
  leaves = arranged(:bucket_brigade, solution(:bucket_brigade)).staged(0).leaves
  for id in [0, 3, 5, 7, 13] {
    tab.tap("Hint")
    skip(tab, 1s)
    advice = tab.bounding_box(css(".advice .glass"))
    expect shows_outline(tab, screen, leaves[id]) and tab.has_text(css(".advice"), "The child")
    expect screen.holds(advice) and not advice.overlaps(tab.bounding_box(css(".toolbar")))
  }

  expect seedling_seen(tab, screen) == [0]
  tab.tap("Let it rain")
  tab.set_gpu_drawing(false)
  expect becomes_true(30s, () => specks_in_pot(tab) >= 400)
  skip(tab, 200ms)
  halfway = color_at(tab, seedling_tip(specks_in_pot(tab)), on: screen)
  expect specks_in_pot(tab) < 500 and halfway.g > halfway.b + 40 and halfway.g > 110
  skip(tab, 15s)
  expect result(tab).ends_with("3 of 3 stars") and seedling_seen(tab, screen) == [800]
  bud = color_at(tab, seedling_tip(800), on: screen)
  expect bud.g > bud.r + 40 and tab.count(css(".flowers")) == 0
  tab.tap("Try again")
  skip(tab, 300ms)
  expect seedling_seen(tab, screen) == [0]
}
