import shading { vec2 }
import test_tabs { BrowserTab, becomes_true, css, open_tab, role, wait }
import ./garden/forecast
import ./garden/leaf { Leaf }
import ./garden/shelter
import ./page_tests/helpers/colors { color_at, color_of_pixel, skip }
import ./page_tests/helpers/page {
  choose, counts, open_page, pot_reading, result, specks_in_air, specks_in_pot,
}
import ./page_tests/helpers/pointer { point_at }
import ./page_tests/helpers/screen { Screen, desktop, sideways_phone, upright_phone }
import ./page_tests/helpers/twin { first_frame, lone_leaf }
import ./paint/flower { seedling_tip }
import ./paint/ribbons
import ./paint/visitors
import ./puzzle/arrangement { Arrangement }
import ./puzzle/solutions { arranged, solution }

with test_tabs

test "the picture has the sky, the soil, the roof, the pot and both kinds of leaf" {
  set_time_limit(12m)
  tab = open_page(has_gpu: true)
  (sky, soil) = (color_at(tab, vec2(105, 3)), color_at(tab, vec2(170, 100)))
  expect sky.b > sky.r + 20 and sky.b > 120
  expect 100 > soil.r > soil.g
  expect color_at(tab, shelter.eave + vec2(1.5, 0.3)).is_clay()
  expect color_at(tab, shelter.pot_mouth + vec2(3, 1)).is_clay()
  stalk = color_at(tab, lone_leaf().blade.base - vec2(2, 0))
  expect stalk.g > stalk.b + 30 and stalk.g > stalk.r + 30
  for leaf in first_frame().leaves {
    is_behind_child = (leaf.midrib.point_at(6) - vec2(first_frame().child.x, 82)).length() < 6
    along: F32 = if is_behind_child { 14 } else { 6 }
    seen = color_at(tab, leaf.midrib.point_at(along) - leaf.midrib.up_at(along) * 2)
    expect if leaf.blade.surface == :waxy { seen.is_sea_green() } else { seen.is_lime() }
  }
}

test "water is painted in the cloud, in the air, on the leaves and in the soil" {
  set_time_limit(12m)
  (tab, twin) = (open_page(has_gpu: true), first_frame())
  belly = color_at(tab, twin.weather.cloud_center())
  expect belly.b > belly.g + 25

  falling = twin.drops.filter(drop => 20 < drop.at.y < 80)
  expect falling.size > 10
  for drop in falling[..10] { expect color_at(tab, drop.at).is_water() }

  pools = twin.leaves.filter_map(leaf => leaf.beads.first()?.at(leaf.midrib))
  expect pools.size > 5
  for pool in pools { expect color_at(tab, pool - vec2(0, 0.2)).is_water() }

  damp = color_at(tab, twin.soil.seeps[0].at())
  expect damp.b > damp.r + 20
}

test "a loaded leaf is painted bowed, and a hanging bead is painted under its edge" {
  set_time_limit(12m)
  (tab, twin) = (open_page(has_gpu: true), first_frame())
  waxy = twin.leaves.filter(leaf => leaf.blade.surface == :waxy)
  bowed = waxy.max_by(leaf => leaf.spring.bend) else panic("a plant has waxy leaves")
  near_tip = bowed.midrib.length - 2
  expect not color_at(tab, bowed.blade.midrib(bend: 0).point_at(near_tip)).is_sea_green()
  expect color_at(tab, bowed.midrib.edge_at(near_tip - 6) - vec2(0, 0.7)).is_sea_green()

  hanging =
    twin.leaves.filter_map(leaf => leaf.beads.last_where(bead => bead.sag == 1)?.at(leaf.midrib))
  expect not hanging.is_empty() and hanging.all(at => color_at(tab, at).is_water())
}

test "a leaf that's dragged is painted where it was put" {
  set_time_limit(12m)
  (tab, leaf) = (open_page(has_gpu: true), lone_leaf())
  (from, to) = (leaf.midrib.point_at(10), leaf.blade.base + vec2(-8, -6))
  expect not color_at(tab, to + vec2(-1, 1)).is_sea_green()
  point_at(tab, from)
  tab.pointer_down()
  point_at(tab, to)
  tab.pointer_up()
  skip(tab, 1s)
  expect color_at(tab, to + vec2(-1, 1)).is_sea_green()
  expect not color_at(tab, from + vec2(0, 2)).is_sea_green()
}

test "the shears show where they'll cut, and the tip falls away" {
  set_time_limit(12m)
  (tab, leaf) = (open_page(has_gpu: true), lone_leaf())
  (kept, cut) = (leaf.midrib.point_at(9) + vec2(0, 2), leaf.midrib.point_at(18) + vec2(0, 1.5))
  tab.click("Trim")
  point_at(tab, leaf.midrib.point_at(13))
  wait(50ms)
  expect color_at(tab, cut).r > 180
  tab.pointer_down()
  point_at(tab, vec2(5, 50))
  skip(tab, 800ms)
  expect color_at(tab, cut + vec2(3, 5)).is_sea_green()
  skip(tab, 2s)
  expect color_at(tab, kept).is_sea_green() and color_at(tab, cut).g < 100
}

test "the keys pick a leaf and turn it round" {
  set_time_limit(12m)
  (tab, leaf) = (open_page(has_gpu: true), first_frame().leaves[0])
  behind = leaf.blade.base + vec2(-leaf.blade.pose.facing * 7, 5)
  expect not color_at(tab, behind).is_sea_green()
  tab.press("right")
  tab.press("f")
  skip(tab, 1s)
  expect color_at(tab, behind).is_sea_green()
}

test "a leaf that's stopped by the roof is painted behind the tiles" {
  set_time_limit(12m)
  tab = open_page(has_gpu: true)
  var twin = first_frame()
  id = lone_leaf().id
  twin.turn(id, 1, -2)
  midrib = twin.leaves[id].model(twin.leaves[id].aim).midrib
  tab.set_gpu_drawing(false)
  for _ in 0..=id { tab.press("right") }
  for _ in 0..14 { tab.press("up") }
  tab.press("escape")
  skip(tab, 1s)
  expect midrib.tip().y - shelter.roof_height(midrib.tip().x) < 0.3
  expect color_at(tab, midrib.point_at(midrib.length - 8)).is_sea_green()
  for short in [F32(0.6), 1, 1.4] {
    seen = color_at(tab, midrib.point_at(midrib.length - short))
    expect seen.r > seen.g + 35
  }
}

test "the child runs to her work, the pot fills, and the flower blooms" {
  set_time_limit(12m)
  tab = open_page(has_gpu: true)
  var twin = first_frame()
  (gauge, petal) = (shelter.pot_mouth + vec2(0, 5), shelter.pot_mouth + vec2(4, -26))
  expect color_at(tab, vec2(twin.child.x - 1, 90)).is_yellow()
  pole = color_at(tab, twin.child.pole_tip + vec2(-1.7, 6.4))
  expect pole.r > 150 and pole.r > pole.b + 40
  expect not color_at(tab, gauge).is_water() and not color_at(tab, petal).is_yellow()

  var seconds = 0
  while not twin.pot.is_in_bloom() {
    twin.run_for(1)
    seconds += 1
  }

  skip(tab, 1s * seconds)
  expect (twin.child.x - first_frame().child.x).abs() > 10
  expect color_at(tab, vec2(twin.child.x - 1, 88)).is_yellow()
  expect color_at(tab, gauge).is_water() and color_at(tab, petal).is_yellow()
}

test "a plant that's pulled up as its pot fills leaves one open flower in the bed" {
  set_time_limit(12m)
  tab = open_page(has_gpu: true)
  tab.set_gpu_drawing(false)
  tab.set_frame_rate(10)
  expect becomes_true(60s, () => specks_in_pot(tab) >= 600)
  expect not tab.is_visible("1 flower")
  tab.press("n")
  tab.press("n")
  wait(1s)
  tab.press("n")
  skip(tab, 10s)
  expect tab.texts(css(".flowers")) == ["1 flower"]

  // These are on the left petals of the bed's first flower, and where the second's would be.
  (first, second) = (color_at(tab, vec2(11, 83.5)), color_at(tab, vec2(123, 83.5)))
  expect first.is_yellow() and second.r < 130
}

test "a trail marks each leaf of its chain and no other, and runs to the pot" {
  set_time_limit(12m)
  tab = open_page(has_gpu: true)
  var twin = first_frame()

  // At this moment the last leaf has sprung up, and doesn't lie across the pot's mouth.
  twin.run_for(21)
  skip(tab, 21s)

  // The last trail is painted over the others.
  trail = twin.trails.shown.last() else panic("there have been deliveries")
  route = twin.ledger.chains[trail.chain].route
  expect route.size > 1
  for leaf in twin.leaves {
    seen = color_at(tab, ribbons.stud_place(leaf.midrib, trail.dye))
    expect seen.is_dyed(trail.dye) == route.has(leaf.id)
  }

  path = ribbons.path_through(route.map(id => twin.leaves[id].midrib), trail.dye)
  uncovered = path.filter(at => twin.drops.all(drop => (drop.at - at).length() > 1.5))
  near_pot =
    uncovered.last_where(at => at.y < shelter.pot_mouth.y - 2) else panic("it starts high up")
  expect (near_pot - shelter.pot_mouth).length() < 8 and color_at(tab, near_pot).is_dyed(trail.dye)
}

test "after a shower there's a sun, a rainbow, a butterfly and rising mist" {
  set_time_limit(12m)
  tab = open_page(has_gpu: true)
  (sun, red_band) = (vec2(126, 15), vec2(30, 24))
  expect color_at(tab, sun).brightness() < 650
  expect color_at(tab, red_band).r < color_at(tab, red_band).g
  var twin = first_frame()
  twin.run_for(19)
  skip(tab, 19s)
  expect color_at(tab, sun).brightness() > 720
  expect color_at(tab, red_band).r > color_at(tab, red_band).g

  wing = visitors.butterfly_place(0, F32(twin.seconds)) + vec2(0.45, -0.7)
  expect color_at(tab, wing).is_clay()

  // The trees behind these are dark.
  low_mist = twin.weather.mist.filter(wisp => 82 < wisp.at.y < 90)
  for wisp in low_mist[..5] { expect color_at(tab, wisp.at).b > 90 }
}

test "by night there's a moon, a lantern and fireflies, and the first flower is in its bed" {
  set_time_limit(48m)
  tab = open_page(has_gpu: true)
  (lantern, petal) = (vec2(164, 55.7), vec2(12, 85))
  expect not color_at(tab, lantern).is_yellow() and not color_at(tab, petal).is_lime()
  skip(tab, 150s)
  expect color_at(tab, vec2(108, 20)).brightness() < 260
  expect color_at(tab, vec2(131, 15.5)).brightness() > 650
  expect color_at(tab, lantern).is_yellow()
  expect color_at(tab, petal).r > color_at(tab, petal).b + 60

  fireflies = List.filled_by(8, k => color_at(tab, visitors.firefly_place(k, 156.05)))
  expect fireflies.any(seen => seen.is_lime() and seen.g > 220)
}

test "a dotted guide shows where the chosen leaf's water will go" {
  set_time_limit(12m)
  (tab, leaf) = (open_page(has_gpu: true), lone_leaf())
  path = forecast.flight(forecast.spills(leaf, leaf.aim)[0], first_frame().leaves).path
  stretch = path[10..15]
  expect stretch.all(at => color_at(tab, at).brightness() < 400)
  point_at(tab, leaf.midrib.middle())
  wait(34ms)
  expect stretch.any(at => color_at(tab, at).brightness() > 500)
}

test "a puzzle's plant and cloud are painted, with a bow on a leaf while it's changed" {
  set_time_limit(12m)
  tab = open_page(has_gpu: true)
  tab.set_gpu_drawing(false)
  choose(tab, :off_the_roof)
  leaves = Arrangement.untouched(:off_the_roof).staged(0).leaves
  loops = leaves.map(leaf => leaf.blade.base + vec2(-2.2, -0.6))
  page.press(tab, "right x right x b escape")
  skip(tab, 3s)
  expect color_at(tab, vec2(160, 12)).brightness() > 600
  expect color_at(tab, vec2(70, 3)).brightness() < 600
  expect color_at(tab, leaves[1].midrib.edge_at(8) - vec2(0, 1)).is_lime()
  expect loops.map(at => color_at(tab, at).is_yellow()) == leaves.map(leaf => leaf.id == 0)
}

// Waxy or wettable, a leaf's own edge has much more green than red or blue.
fn shows_outline(tab: BrowserTab, screen: Screen, leaf: Leaf) -> Bool {
  [F32(6), 7, 8, 9].any(along => {
    seen = color_at(tab, leaf.midrib.edge_at(along) - vec2(0, 0.2), on: screen)
    min(seen.r, seen.b) > 180
  })
}

test "two hints tie two bows, and the second leaf is outlined and has its dots" {
  set_time_limit(12m)
  (tab, screen) = (open_page(has_gpu: true), desktop)
  tab.set_gpu_drawing(false)
  choose(tab, :overgrown)
  page.press(tab, "h h")
  skip(tab, 5s)
  leaves = arranged(:overgrown, solution(:overgrown)[..2]).staged(0).leaves
  bowed = leaves.filter(leaf => color_at(tab, leaf.blade.base + vec2(-2.2, -0.6)).is_yellow())
  expect bowed.map(leaf => leaf.id) == [0, 8]
  expect bowed.map(leaf => shows_outline(tab, screen, leaf)) == [false, true]

  poured = forecast.spills(leaves[8], leaves[8].aim).filter(drop => drop.velocity.y > -12)
  path = forecast.flight(poured[0], leaves).path
  expect path.any(at => color_at(tab, at).brightness() > 600)
  page.press(tab, "escape")
  wait(200ms)
  expect not path.any(at => color_at(tab, at).brightness() > 600)
}

test "on a phone, touching Hint and Let it rain earns three stars, and revives the seedling" {
  set_time_limit(12m)
  screen = each(upright_phone, sideways_phone)
  tab = open_page(on: screen, has_touch: true, has_gpu: true)
  tab.set_gpu_drawing(false)
  tab.tap("Puzzles")
  tab.tap(css(".chooser li:nth-child(8) button"))
  wait(100ms)
  leaves = arranged(:bucket_brigade, solution(:bucket_brigade)).staged(0).leaves
  for id in [0, 3, 5, 7, 13] {
    tab.tap("Hint")
    skip(tab, 1s)
    advice = tab.bounding_box(css(".advice .glass"))
    expect shows_outline(tab, screen, leaves[id]) and tab.has_text(css(".advice"), "The child")
    expect screen.holds(advice) and not advice.overlaps(tab.bounding_box(css(".toolbar")))
  }

  expect seedling_seen(tab, screen) == [0]
  tab.tap("Let it rain")
  tab.set_gpu_drawing(false)
  expect becomes_true(30s, () => specks_in_pot(tab) >= 400)
  skip(tab, 200ms)
  halfway = color_at(tab, seedling_tip(specks_in_pot(tab)), on: screen)
  expect specks_in_pot(tab) < 500 and halfway.g > halfway.b + 40 and halfway.g > 110
  skip(tab, 15s)
  expect result(tab).ends_with("3 of 3 stars") and seedling_seen(tab, screen) == [800]
  bud = color_at(tab, seedling_tip(800), on: screen)
  expect bud.g > bud.r + 40 and tab.count(css(".flowers")) == 0
  tab.tap("Try again")
  skip(tab, 300ms)
  expect seedling_seen(tab, screen) == [0]
}

// The counts at which its tip is painted, of those that make it wilted and upright.
fn seedling_seen(tab: BrowserTab, screen: Screen) -> List<Int> {
  [0, 800].filter(specks => {
    seen = color_at(tab, seedling_tip(specks), on: screen)
    seen.g > 110 and seen.g > seen.b + 30
  })
}

test "the figures are the ledger's" {
  set_time_limit(12m)
  tab = open_page(has_gpu: true)
  expect tab.is_visible("None yet")
  var twin = first_frame()
  twin.run_for(22)
  skip(tab, 22s)

  tally = twin.ledger.tally()
  expect tab.texts(css(".panel dt")) == ["In the air", "On leaves", "In the soil", "In the pot"]
  expect counts(tab) == ["{tally.air}", "{tally.leaves}", "{tally.soil}", "{tally.pot} / 600"]

  busiest = twin.ledger.chains.sorted_by(chain => -chain.deliveries)
  expect tab.texts(css(".chains b")) == busiest[..6].map(chain => "{chain.deliveries}")
  expect tab.count(css(".chains li:first-child svg")) == busiest[0].route.size

  leaf = twin.leaves[busiest[0].route[0]]
  point_at(tab, leaf.midrib.point_at(5))
  wait(100ms)
  for _ in 0..6 { twin.step() }
  credit = twin.ledger.credit(leaf.id)
  expect tab.is_visible(
    "This {leaf.blade.surface.name} leaf has helped {credit} specks to the pot."
  )
}

test "from 600 up, the panel says that the pot is full" {
  set_time_limit(4m)
  tab = open_page()
  expect becomes_true(60s, () => specks_in_pot(tab) > 500)
  tab.set_frame_rate(60)
  for count in [600, 676] {
    expect becomes_true(20s, () => specks_in_pot(tab) == count)
    expect pot_reading(tab) == "{count}, full"
  }
}

test "as the pot fills, overflows and drains, it reads as whatever the other counts leave" {
  set_time_limit(4m)
  tab = open_page()
  var seen = List<Int>()
  while seen.size < 650 {
    wait(100ms)
    count = 2400 - counts(tab)[..3].sum(text => text.to_int() else panic("{text}"))
    expect pot_reading(tab) == if count < 600 { "{count} / 600" } else { "{count}, full" }
    seen.push(count)
  }

  expect seen.has(600) and seen.any(count => count > 600) and seen[600..].has(0)
}

test "the advice suits the tool" {
  set_time_limit(2m)
  tab = open_page()
  expect tab.is_visible("Drag the leaves to pass the rain along to the pot.")
  tab.click("Trim")
  wait(200ms)
  expect tab.is_visible("Press a leaf to cut it short, and make it a chute.")
}

test "the keys can let go of a leaf, which brings back the advice" {
  set_time_limit(2m)
  tab = open_page()
  tab.press("right")
  wait(200ms)
  expect tab.is_visible("This waxy leaf has helped 0 specks to the pot.")
  tab.press("escape")
  wait(200ms)
  expect tab.is_visible("Drag the leaves to pass the rain along to the pot.")
}

test "the child's switch explains itself when it's reached by Tab" {
  set_time_limit(2m)
  tab = open_page()
  for _ in 0..3 { tab.press("tab") }
  wait(500ms)
  expect tab.is_focused("Child helps")
  expect tab.texts(role(:tooltip)) == ["She tends the plant when you leave it alone"]
}

test "every control has a tooltip that Tab shows" {
  set_time_limit(2m)
  tab = open_page()
  var tips = Set<Text>()
  control_count = tab.count(css("button, input"))
  for _ in 0..control_count {
    tab.press("tab")
    wait(500ms)
    for tip in tab.texts(role(:tooltip)) { tips.add(tip) }
  }

  expect tips.size == control_count > 0
}

test "the flower blooms by itself unless the child's help is switched off" {
  set_time_limit(12m)
  (tab, is_helping) = (open_page(), each(true, false))
  if not is_helping { tab.click("Child helps") }
  wait(60s)
  expect tab.is_checked("Child helps") == is_helping and tab.is_visible("1 flower") == is_helping
}

// Presses the long leaf above the pot, and doesn't move or let go.
fn hold_long_leaf(tab: BrowserTab) {
  point_at(tab, lone_leaf().midrib.point_at(5))
  tab.pointer_down()
}

test "with a leaf held from the start the flower stays thirsty, and it blooms once that's let go" {
  set_time_limit(12m)
  tab = open_page()
  hold_long_leaf(tab)
  wait(60s)
  expect not tab.is_visible("1 flower")
  tab.pointer_up()
  expect becomes_true(90s, () => tab.is_visible("1 flower"))
}

test "a held plant stays till N is pressed, and the next blooms though the pointer is still down" {
  set_time_limit(12m)
  tab = open_page()
  expect becomes_true(60s, () => tab.is_visible("1 flower"))
  hold_long_leaf(tab)
  wait(30s)
  expect specks_in_pot(tab) >= 600
  tab.press("n")
  wait(3s)
  expect tab.is_visible("1 flower") and specks_in_pot(tab) < 10
  expect becomes_true(2m, () => tab.is_visible("2 flowers"))
}

test "in slow motion, the rain falls a third as fast" {
  set_time_limit(2m)
  (normal, slow) = (open_page(), open_page())
  slow.click("Slow motion")
  before = (specks_in_air(normal), specks_in_air(slow))
  wait(6s)
  expect before.0 - specks_in_air(normal) > 250 and 40 < before.1 - specks_in_air(slow) < 180
}

test "the button brings a shower when the sky is clear" {
  set_time_limit(12m)
  (called, left_alone) = (open_page(), open_page())
  wait(17s)
  called.click("Start a shower")
  wait(4s)
  expect specks_in_air(called) < specks_in_air(left_alone) - 150
}

test "a new plant starts with no deliveries" {
  set_time_limit(12m)
  tab = open_page()
  wait(22s)
  expect not tab.is_visible("None yet")
  tab.click("Grow a new plant")
  wait(3s)
  expect tab.is_visible("None yet") and tab.is_visible("0 / 600")
}

test "the page stops describing a leaf once its plant has gone" {
  set_time_limit(2m)
  tab = open_page()
  tab.press("right")
  tab.press("n")
  wait(1s)
  expect tab.is_visible("This waxy leaf has helped 0 specks to the pot.")
  wait(2s)
  expect tab.is_visible("Drag the leaves to pass the rain along to the pot.")
}

test "on a phone, a finger finds the leaf that's painted under it" {
  set_time_limit(12m)
  tab = open_page(on: Screen { width: 352, height: 720 }, has_touch: true, has_gpu: true)

  // There are two pixels to a unit, and 72% of the spare 500 are above the garden.
  at = (lone_leaf().midrib.point_at(9) + vec2(0, 2)) * 2 + vec2(0, 360)
  expect color_of_pixel(tab, at).is_sea_green()
  tab.finger_down(css("canvas"), F64(at.x), F64(at.y))
  wait(34ms)
  expect tab.is_visible("This waxy leaf has helped 0 specks to the pot.")

  // A second finger doesn't take the leaf from the first.
  tab.finger_down(css("canvas"), 20, 300, finger: 2)
  wait(34ms)
  expect tab.is_visible("This waxy leaf has helped 0 specks to the pot.")
}

test "the help opens and closes" {
  set_time_limit(2m)
  tab = open_page()
  tab.click("Help")
  expect tab.is_visible("Snip its tip")
  tab.click("Back to the garden")
  expect not tab.is_visible("Snip its tip")
}

test "the picture comes back after the GPU is lost" {
  set_time_limit(12m)
  tab = open_page(has_gpu: true)
  tab.lose_gpu(missing_for: 1s)
  skip(tab, 3s)
  expect color_at(tab, shelter.pot_mouth + vec2(3, 1)).is_clay()
}

test "a browser without a GPU is told why there's no picture" {
  set_time_limit(2m)
  tab = open_tab("/")
  wait(50ms)
  expect tab.is_visible("This page needs a browser that has WebGPU.")
}
