// The lean-to roof on the right of the garden, and the pot that it keeps dry.
import shading { Vec2, vec2 }
import ./space { crossing, ground }

// The roof rises from its eave toward the right.
pub const eave = vec2(133, 53)
pub const roof_slope: F32 = -0.3
pub const roof_end: F32 = 175

pub fn roof_height(x: F32) -> F32 { eave.y + (x - eave.x) * roof_slope }

// Where a straight path meets the roof, if it does. The line itself counts as the top of the tiles.
fn roof_crossing(from: Vec2, to: Vec2) -> Vec2? {
  hit = try crossing(from, to, point => point.y - roof_height(point.x))
  if eave.x <= hit.x <= roof_end { hit } else { none }
}

pub fn is_roof_between(from: Vec2, to: Vec2) -> Bool { roof_crossing(from, to) is not none }

// Whether the roof keeps some water from a nearby place. It can get round to one that's beyond the
// eave.
pub fn is_screened(place: Vec2, water: Vec2) -> Bool {
  eave.x <= place.x <= roof_end and is_roof_between(water, place)
}

// How far water gets on its way to a place. The roof stops it on the side that it came from.
pub fn stopped_by_roof(from: Vec2, to: Vec2) -> Vec2 {
  hit = roof_crossing(from, to) else return to
  vec2(hit.x, roof_height(hit.x) + (if from.y <= roof_height(from.x) { 0 } else { 0.1 }))
}

// This is the middle of the pot's opening.
pub const pot_mouth = vec2(151, ground - 11)
pub const pot_radius: F32 = 6.5
