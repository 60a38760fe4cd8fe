// Uses the mouse or a finger at places in the garden. The window is `desktop`, unless one is given.
import shading { Vec2 }
import test_tabs { BrowserTab, css, wait }
import ./page { a_frame }
import ./screen { Screen, desktop }

pub fn point_at(tab: BrowserTab, place: Vec2) {
  at = desktop.pixel_at(place).to_f64()
  tab.point_at(css("canvas"), at.x, at.y)
}

pub type Pointer = mouse | finger

pub fn Pointer.press(self, tab: BrowserTab, place: Vec2) {
  at = desktop.pixel_at(place).to_f64()
  if self == :finger { return tab.finger_down(css("canvas"), at.x, at.y) }
  point_at(tab, place)
  tab.pointer_down()
}

// A test can't aim at what's behind a dialog, so then it measures from the dialog's corner.
pub fn Pointer.move(self, tab: BrowserTab, place: Vec2) {
  front = if tab.count(css("dialog")) > 0 { css("dialog") } else { css("canvas") }
  (at, box) = (desktop.pixel_at(place).to_f64(), tab.bounding_box(front))
  match self {
    :finger => tab.finger_move(front, at.x - box.x, at.y - box.y)
    :mouse => tab.point_at(front, at.x - box.x, at.y - box.y)
  }

  wait(a_frame)
}

pub fn Pointer.lift(self, tab: BrowserTab) {
  if self == :finger { tab.finger_up() } else { tab.pointer_up() }
  wait(a_frame)
}

// A finger comes down at the first place, and lifts at the last.
pub fn touch(tab: BrowserTab, places: [Vec2], on: Screen = desktop) {
  for k, place in places {
    at = on.pixel_at(place).to_f64()
    if k == 0 {
      tab.finger_down(css("canvas"), at.x, at.y)
    } else {
      tab.finger_move(css("canvas"), at.x, at.y)
    }
  }

  tab.finger_up()
  wait(1s)
}
