// The size of a window, and where the garden and the page's boxes are in it.
import shading { Vec2, vec2 }
import test_tabs { BoundingBox }
import ../../paint/light { camera }

pub data Screen { width: Int, height: Int }

// This has the garden's own shape, with five pixels to each of its units.
pub const desktop = Screen { width: 880, height: 550 }

pub const upright_phone = Screen { width: 390, height: 800 }
pub const sideways_phone = Screen { width: 800, height: 390 }

pub fn Screen.pixel_at(self, at: Vec2) -> Vec2 {
  shown = camera(F32(@width) / F32(@height))
  (at - shown.top_left) / shown.size * vec2(F32(@width), F32(@height))
}

pub fn Screen.box_between(self, top_left: Vec2, bottom_right: Vec2) -> BoundingBox {
  (from, to) = (@pixel_at(top_left).to_f64(), @pixel_at(bottom_right).to_f64())
  BoundingBox { x: from.x, y: from.y, width: to.x - from.x, height: to.y - from.y }
}

pub fn Screen.holds(self, box: BoundingBox) -> Bool {
  0 <= box.x <= F64(@width) - box.width and 0 <= box.y <= F64(@height) - box.height
}

// No box is cut off, and none covers another.
pub fn Screen.expect_room_for(self, boxes: [BoundingBox]) {
  for k, box in boxes {
    expect @holds(box) and not boxes[..k].any(other => other.overlaps(box))
  }
}
