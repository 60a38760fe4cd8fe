// Opens the page, plays it by its keys and buttons, and reads its words.
import test_tabs { BrowserTab, css, open_blank_tab, wait }
import ../../puzzle/puzzle { Puzzle }
import ../../puzzle/solutions { Fix }
import ./screen { Screen, desktop }

// ## Opening

// Without a GPU, the page is given ten frames a second. Gestures take effect in the next one.
pub const a_frame = 100ms

// The garden runs without a GPU too, which is quicker when there's no need to see it. Either way,
// this returns after three frames.
pub fn open_page(
  on: Screen = desktop,
  has_touch: Bool = false,
  has_gpu: Bool = false,
) -> BrowserTab {
  tab = open_blank_tab()
  if has_gpu { tab.add_gpu() }
  if has_touch { tab.add_touch_screen() }
  tab.resize(on.width, on.height)
  tab.visit("/")
  if has_gpu { wait(50ms) } else { start_unpainted(tab) }
  tab
}

pub fn reload(tab: BrowserTab) {
  tab.reload()
  start_unpainted(tab)
}

fn start_unpainted(tab: BrowserTab) {
  tab.set_frame_rate(10)
  wait(a_frame * 3)
}

// ## Playing

pub fn press(tab: BrowserTab, keys: Str) {
  for key in keys.split(' ') { tab.press(key) }
  wait(a_frame)
}

pub fn choose(tab: BrowserTab, puzzle: Puzzle) {
  tab.click("Puzzles")
  tab.click(css(".chooser li:nth-child({puzzle.number()}) button"))
  wait(a_frame)
}

// The last frame comes after the last key, so the last leaf has had no time to swing.
pub fn key_in(tab: BrowserTab, fixes: [Fix], then: Str = "escape") {
  keys = fixes.map(fix => {
    "escape "
      + "right ".repeat(fix.leaf + 1)
      + "f ".repeat(Int(fix.flips))
      + (if fix.downs < 0 { "up " } else { "down " }).repeat(fix.downs.abs())
      + "x ".repeat(fix.snips)
  })

  press(tab, keys.join("") + then)
}

// ## Reading

pub fn advice(tab: BrowserTab) -> Text { tab.texts(css(".advice"))[0] }
pub fn changed(tab: BrowserTab) -> Text { tab.texts(css(".changed")).join("") }

// What the panel says is in the air, on leaves, in the soil and in the pot.
pub fn counts(tab: BrowserTab) -> List<Text> { tab.texts(css(".panel dd")) }

pub fn specks_in_air(tab: BrowserTab) -> Int { counts(tab)[0].to_int() else panic("it's a number") }
pub fn pot_reading(tab: BrowserTab) -> Text { counts(tab)[3] }

pub fn specks_in_pot(tab: BrowserTab) -> Int {
  pot_reading(tab).cut(' ').0.cut(',').0.to_int() else panic("it starts with a number")
}

// The score and the stars, or nothing if there's no result.
pub fn result(tab: BrowserTab) -> Text {
  if tab.count(css(".result b")) == 0 { return "" }
  stars = tab.attribute(css(".result .stars"), "aria-label") else panic("they have a label")
  expect stars.starts_with("{tab.count(css(".result .earned"))} of")
  "{tab.texts(css(".result b"))[0]}, {stars}"
}
