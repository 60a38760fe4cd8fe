// The roof's rule: no water passes through it, from either side. Water that meets it stays on the
// side that it came from.
//
// A leaf can bow or swing through the roof, so water has to ask here whenever it moves:
// - A flying drop that finds that the roof `is_between` is put `against` it, and is `deflected`.
// - A bead that finds the same on its way to its place on a leaf falls off that leaf. Nor does it
//   join a bead on the other side.
// - Water that's set down near where it was, as a spilled drop is, only goes as far as `stop`.
// - A leaf doesn't get a drop if the roof `bars_catch`.
import shading { Vec2, vec2 }
import ./shelter { eave, roof_end, roof_height, roof_slope }
import ./space { crossing }

// The roof is a line, and the line itself counts as the top of the tiles. So water that's stopped
// from beneath is kept this far below it.
const underside: F32 = 0.1

// The share of its speed down the tiles that a drop keeps each time that it touches them.
const slip: F32 = 0.95

fn is_on_top(water: Vec2) -> Bool { water.y <= roof_height(water.x) }
fn spans(x: F32) -> Bool { eave.x <= x <= roof_end }

// Where a straight path meets the roof, if it does.
fn meeting(from: Vec2, to: Vec2) -> Vec2? {
  hit = try crossing(from, to, point => point.y - roof_height(point.x))
  if spans(hit.x) { hit } else { none }
}

// ## Whether it's in the way

// This is for water that goes straight from one place to another, which is all but a catch.
pub fn is_between(from: Vec2, to: Vec2) -> Bool { meeting(from, to) is not none }

// A leaf catches any drop that's near it, so that water needn't go straight. It can get round the
// eave to a place that's beyond it, even if the roof's corner is between them.
pub fn bars_catch(water: Vec2, place: Vec2) -> Bool { spans(place.x) and is_between(water, place) }

// ## What it does to water that meets it

// The place on the roof at `x`, on the side that the water came from.
pub fn against(x: F32, from: Vec2) -> Vec2 {
  vec2(x, roof_height(x) + (if is_on_top(from) { 0 } else { underside }))
}

// How far water gets on its way to a place.
pub fn stop(from: Vec2, to: Vec2) -> Vec2 {
  if meeting(from, to) is some(hit) { against(hit.x, from) } else { to }
}

// A drop from above slides down the tiles, and one from beneath stops dead.
pub fn deflected(velocity: Vec2, from: Vec2) -> Vec2 {
  if not is_on_top(from) { return Vec2.zero() }
  downhill = -vec2(1, roof_slope).normalize_or_zero()
  downhill * velocity.dot(downhill) * slip
}
