// What's painted in the garden.
import shading { vec2 }
import test_tabs { becomes_true, css, open_tab, wait }
import ../garden/forecast
import ../garden/shelter
import ../paint/ribbons
import ../paint/visitors
import ./helpers/colors { color_at, color_of_pixel, skip }
import ./helpers/page { open_page, specks_in_pot }
import ./helpers/pointer { point_at }
import ./helpers/screen { Screen }
import ./helpers/twin { first_frame, lone_leaf }

with test_tabs

test "the picture has the sky, the soil, the roof, the pot and both kinds of leaf" {
  set_time_limit(12m)
  tab = open_page(has_gpu: true)
  (sky, soil) = (color_at(tab, vec2(105, 3)), color_at(tab, vec2(170, 100)))
  expect sky.b > sky.r + 20 and sky.b > 120
  expect 100 > soil.r > soil.g
  expect color_at(tab, shelter.eave + vec2(1.5, 0.3)).is_clay()
  expect color_at(tab, shelter.pot_mouth + vec2(3, 1)).is_clay()
  stalk = color_at(tab, lone_leaf().blade.base - vec2(2, 0))
  expect stalk.g > stalk.b + 30 and stalk.g > stalk.r + 30
  for leaf in first_frame().leaves {
    is_behind_child = (leaf.midrib.point_at(6) - vec2(first_frame().child.x, 82)).length() < 6
    along: F32 = if is_behind_child { 14 } else { 6 }
    seen = color_at(tab, leaf.midrib.point_at(along) - leaf.midrib.up_at(along) * 2)
    expect if leaf.blade.surface == :waxy { seen.is_sea_green() } else { seen.is_lime() }
  }
}

test "water is painted in the cloud, in the air, on the leaves and in the soil" {
  set_time_limit(12m)
  (tab, twin) = (open_page(has_gpu: true), first_frame())
  belly = color_at(tab, twin.weather.cloud_center())
  expect belly.b > belly.g + 25

  falling = twin.drops.filter(drop => 20 < drop.at.y < 80)
  expect falling.size > 10
  for drop in falling[..10] { expect color_at(tab, drop.at).is_water() }

  pools = twin.leaves.filter_map(leaf => leaf.beads.first()?.at(leaf.midrib))
  expect pools.size > 5
  for pool in pools { expect color_at(tab, pool - vec2(0, 0.2)).is_water() }

  damp = color_at(tab, twin.soil.seeps[0].at())
  expect damp.b > damp.r + 20
}

test "a loaded leaf is painted bowed, and a hanging bead is painted under its edge" {
  set_time_limit(12m)
  (tab, twin) = (open_page(has_gpu: true), first_frame())
  waxy = twin.leaves.filter(leaf => leaf.blade.surface == :waxy)
  bowed = waxy.max_by(leaf => leaf.spring.bend) else panic("a plant has waxy leaves")
  near_tip = bowed.midrib.length - 2
  expect not color_at(tab, bowed.blade.midrib(bend: 0).point_at(near_tip)).is_sea_green()
  expect color_at(tab, bowed.midrib.edge_at(near_tip - 6) - vec2(0, 0.7)).is_sea_green()

  hanging =
    twin.leaves.filter_map(leaf => leaf.beads.last_where(bead => bead.sag == 1)?.at(leaf.midrib))
  expect not hanging.is_empty() and hanging.all(at => color_at(tab, at).is_water())
}

// ## What the player does

test "a leaf that's dragged is painted where it was put" {
  set_time_limit(12m)
  (tab, leaf) = (open_page(has_gpu: true), lone_leaf())
  (from, to) = (leaf.midrib.point_at(10), leaf.blade.base + vec2(-8, -6))
  expect not color_at(tab, to + vec2(-1, 1)).is_sea_green()
  point_at(tab, from)
  tab.pointer_down()
  point_at(tab, to)
  tab.pointer_up()
  skip(tab, 1s)
  expect color_at(tab, to + vec2(-1, 1)).is_sea_green()
  expect not color_at(tab, from + vec2(0, 2)).is_sea_green()
}

test "the shears show where they'll cut, and the tip falls away" {
  set_time_limit(12m)
  (tab, leaf) = (open_page(has_gpu: true), lone_leaf())
  (kept, cut) = (leaf.midrib.point_at(9) + vec2(0, 2), leaf.midrib.point_at(18) + vec2(0, 1.5))
  tab.click("Trim")
  point_at(tab, leaf.midrib.point_at(13))
  wait(50ms)
  expect color_at(tab, cut).r > 180
  tab.pointer_down()
  point_at(tab, vec2(5, 50))
  skip(tab, 800ms)
  expect color_at(tab, cut + vec2(3, 5)).is_sea_green()
  skip(tab, 2s)
  expect color_at(tab, kept).is_sea_green() and color_at(tab, cut).g < 100
}

test "the keys pick a leaf and turn it round" {
  set_time_limit(12m)
  (tab, leaf) = (open_page(has_gpu: true), first_frame().leaves[0])
  behind = leaf.blade.base + vec2(-leaf.blade.pose.facing * 7, 5)
  expect not color_at(tab, behind).is_sea_green()
  tab.press("right")
  tab.press("f")
  skip(tab, 1s)
  expect color_at(tab, behind).is_sea_green()
}

test "a leaf that's stopped by the roof is painted behind the tiles" {
  set_time_limit(12m)
  tab = open_page(has_gpu: true)
  var twin = first_frame()
  id = lone_leaf().id
  twin.turn(id, 1, -2)
  midrib = twin.leaves[id].model(twin.leaves[id].aim).midrib
  tab.set_gpu_drawing(false)
  for _ in 0..=id { tab.press("right") }
  for _ in 0..14 { tab.press("up") }
  tab.press("escape")
  skip(tab, 1s)
  expect midrib.tip().y - shelter.roof_height(midrib.tip().x) < 0.3
  expect color_at(tab, midrib.point_at(midrib.length - 8)).is_sea_green()
  for short in [F32(0.6), 1, 1.4] {
    seen = color_at(tab, midrib.point_at(midrib.length - short))
    expect seen.r > seen.g + 35
  }
}

test "a dotted guide shows where the chosen leaf's water will go" {
  set_time_limit(12m)
  (tab, leaf) = (open_page(has_gpu: true), lone_leaf())
  path = forecast.flight(forecast.spills(leaf, leaf.aim)[0], first_frame().leaves).path
  stretch = path[10..15]
  expect stretch.all(at => color_at(tab, at).brightness() < 400)
  point_at(tab, leaf.midrib.middle())
  wait(34ms)
  expect stretch.any(at => color_at(tab, at).brightness() > 500)
}

test "on a phone, a finger finds the leaf that's painted under it" {
  set_time_limit(12m)
  tab = open_page(on: Screen { width: 352, height: 720 }, has_touch: true, has_gpu: true)

  // There are two pixels to a unit, and 72% of the spare 500 are above the garden.
  at = (lone_leaf().midrib.point_at(9) + vec2(0, 2)) * 2 + vec2(0, 360)
  expect color_of_pixel(tab, at).is_sea_green()
  tab.finger_down(css("canvas"), F64(at.x), F64(at.y))
  wait(34ms)
  expect tab.is_visible("This waxy leaf has helped 0 specks to the pot.")

  // A second finger doesn't take the leaf from the first.
  tab.finger_down(css("canvas"), 20, 300, finger: 2)
  wait(34ms)
  expect tab.is_visible("This waxy leaf has helped 0 specks to the pot.")
}

// ## As time passes

test "the child runs to her work, the pot fills, and the flower blooms" {
  set_time_limit(12m)
  tab = open_page(has_gpu: true)
  var twin = first_frame()
  (gauge, petal) = (shelter.pot_mouth + vec2(0, 5), shelter.pot_mouth + vec2(4, -26))
  expect color_at(tab, vec2(twin.child.x - 1, 90)).is_yellow()
  pole = color_at(tab, twin.child.pole_tip + vec2(-1.7, 6.4))
  expect pole.r > 150 and pole.r > pole.b + 40
  expect not color_at(tab, gauge).is_water() and not color_at(tab, petal).is_yellow()

  var seconds = 0
  while not twin.pot.is_in_bloom() {
    twin.run_for(1)
    seconds += 1
  }

  skip(tab, 1s * seconds)
  expect (twin.child.x - first_frame().child.x).abs() > 10
  expect color_at(tab, vec2(twin.child.x - 1, 88)).is_yellow()
  expect color_at(tab, gauge).is_water() and color_at(tab, petal).is_yellow()
}

test "a plant that's pulled up as its pot fills leaves one open flower in the bed" {
  set_time_limit(12m)
  tab = open_page(has_gpu: true)
  tab.set_gpu_drawing(false)
  tab.set_frame_rate(10)
  expect becomes_true(60s, () => specks_in_pot(tab) >= 600)
  expect not tab.is_visible("1 flower")
  tab.press("n")
  tab.press("n")
  wait(1s)
  tab.press("n")
  skip(tab, 10s)
  expect tab.texts(css(".flowers")) == ["1 flower"]

  // These are on the left petals of the bed's first flower, and where the second's would be.
  (first, second) = (color_at(tab, vec2(11, 83.5)), color_at(tab, vec2(123, 83.5)))
  expect first.is_yellow() and second.r < 130
}

test "a trail marks each leaf of its chain and no other, and runs to the pot" {
  set_time_limit(12m)
  tab = open_page(has_gpu: true)
  var twin = first_frame()

  // At this moment the last leaf has sprung up, and doesn't lie across the pot's mouth.
  twin.run_for(21)
  skip(tab, 21s)

  // The last trail is painted over the others.
  trail = twin.trails.shown.last() else panic("there have been deliveries")
  route = twin.ledger.chains[trail.chain].route
  expect route.size > 1
  for leaf in twin.leaves {
    seen = color_at(tab, ribbons.stud_place(leaf.midrib, trail.dye))
    expect seen.is_dyed(trail.dye) == route.has(leaf.id)
  }

  path = ribbons.path_through(route.map(id => twin.leaves[id].midrib), trail.dye)
  uncovered = path.filter(at => twin.drops.all(drop => (drop.at - at).length() > 1.5))
  near_pot =
    uncovered.last_where(at => at.y < shelter.pot_mouth.y - 2) else panic("it starts high up")
  expect (near_pot - shelter.pot_mouth).length() < 8 and color_at(tab, near_pot).is_dyed(trail.dye)
}

test "after a shower there's a sun, a rainbow, a butterfly and rising mist" {
  set_time_limit(12m)
  tab = open_page(has_gpu: true)
  (sun, red_band) = (vec2(126, 15), vec2(30, 24))
  expect color_at(tab, sun).brightness() < 650
  expect color_at(tab, red_band).r < color_at(tab, red_band).g
  var twin = first_frame()
  twin.run_for(19)
  skip(tab, 19s)
  expect color_at(tab, sun).brightness() > 720
  expect color_at(tab, red_band).r > color_at(tab, red_band).g

  wing = visitors.butterfly_place(0, F32(twin.seconds)) + vec2(0.45, -0.7)
  expect color_at(tab, wing).is_clay()

  // The trees behind these are dark.
  low_mist = twin.weather.mist.filter(wisp => 82 < wisp.at.y < 90)
  for wisp in low_mist[..5] { expect color_at(tab, wisp.at).b > 90 }
}

test "by night there's a moon, a lantern and fireflies, and the first flower is in its bed" {
  set_time_limit(48m)
  tab = open_page(has_gpu: true)
  (lantern, petal) = (vec2(164, 55.7), vec2(12, 85))
  expect not color_at(tab, lantern).is_yellow() and not color_at(tab, petal).is_lime()
  skip(tab, 150s)
  expect color_at(tab, vec2(108, 20)).brightness() < 260
  expect color_at(tab, vec2(131, 15.5)).brightness() > 650
  expect color_at(tab, lantern).is_yellow()
  expect color_at(tab, petal).r > color_at(tab, petal).b + 60

  fireflies = List.filled_by(8, k => color_at(tab, visitors.firefly_place(k, 156.05)))
  expect fireflies.any(seen => seen.is_lime() and seen.g > 220)
}

// ## Without a GPU

test "the picture comes back after the GPU is lost" {
  set_time_limit(12m)
  tab = open_page(has_gpu: true)
  tab.lose_gpu(missing_for: 1s)
  skip(tab, 3s)
  expect color_at(tab, shelter.pot_mouth + vec2(3, 1)).is_clay()
}

test "a browser without a GPU is told why there's no picture" {
  set_time_limit(2m)
  tab = open_tab("/")
  wait(50ms)
  expect tab.is_visible("This page needs a browser that has WebGPU.")
}
