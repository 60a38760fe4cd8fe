import shading { Vec2, vec2 }
import test_tabs { BrowserTab, css, open_blank_tab, open_tab, wait }
import ./garden/shelter

with test_tabs

// The window has the garden's own shape, with this many pixels to each of its units.
const scale = 5.0

fn open_garden() -> BrowserTab {
  tab = open_blank_tab()
  tab.add_gpu()
  tab.resize(880, 550)
  tab.visit("/")
  wait(50ms)
  tab
}

// The garden is deterministic, so this twin says where things should be in the first picture.
fn first_frame() -> Garden {
  var twin = opening_garden()
  for _ in 0..2 { twin.step() }
  twin
}

data Color { r: Int, g: Int, b: Int }

fn color_at(tab: BrowserTab, at: Vec2) -> Color {
  seen = tab.color_at(css("canvas"), F64(at.x) * scale, F64(at.y) * scale)
  Color { r: seen.r, g: seen.g, b: seen.b }
}

fn Color.is_sea_green(self) -> Bool { @g > 110 and @g > @b > @r + 15 }
fn Color.is_lime(self) -> Bool { @g > 110 and @g > @r > @b + 30 }
fn Color.is_glint(self) -> Bool { @b >= @r > 220 }
fn Color.is_water(self) -> Bool { (@b > 150 and @b > @g > @r) or @is_glint() }
fn Color.is_clay(self) -> Bool { @r > 120 and @r > @g + 35 and @g > @b }

test "the picture has the sky, the soil, the roof, the pot and both kinds of leaf" {
  tab = open_garden()
  (sky, soil) = (color_at(tab, vec2(105, 3)), color_at(tab, vec2(170, 100)))
  expect sky.b > sky.r + 20 and sky.b > 120
  expect 100 > soil.r > soil.g
  expect color_at(tab, shelter.eave + vec2(1.5, 0.3)).is_clay()
  expect color_at(tab, shelter.pot_mouth + vec2(3, 1)).is_clay()
  for leaf in first_frame().leaves {
    seen = color_at(tab, leaf.midrib.point_at(6) - leaf.midrib.up_at(6) * 2)
    expect if leaf.blade.surface == :waxy { seen.is_sea_green() } else { seen.is_lime() }
  }
}

test "water is painted in the cloud, in the air, on the leaves and in the soil" {
  (tab, twin) = (open_garden(), first_frame())
  belly = color_at(tab, twin.weather.cloud_center())
  expect belly.b > belly.g + 25

  falling = twin.drops.filter(drop => 20 < drop.at.y < 80)
  expect falling.size > 10
  for drop in falling[..10] { expect color_at(tab, drop.at).is_water() }

  pools =
    twin.leaves.filter_map(leaf => leaf.beads.max_by(bead => bead.specks.size)?.at(leaf.midrib))
  expect pools.size > 5
  for pool in pools { expect color_at(tab, pool - vec2(0, 0.2)).is_water() }

  damp = color_at(tab, twin.soil.seeps[0].at())
  expect damp.b > damp.r + 20
}

test "a browser without a GPU is told why there's no picture" {
  tab = open_tab("/")
  wait(50ms)
  expect tab.is_visible("This page needs a browser that has WebGPU.")
}
