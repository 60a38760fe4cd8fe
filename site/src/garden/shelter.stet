// Where the lean-to roof is, on the right of the garden, and the pot that it keeps dry. roof.stet
// has what the roof does to water.
import shading { vec2 }
import ./space { ground }

// The roof rises from its eave toward the right.
pub const eave = vec2(133, 53)
pub const roof_slope: F32 = -0.3
pub const roof_end: F32 = 175

pub fn roof_height(x: F32) -> F32 { eave.y + (x - eave.x) * roof_slope }

// This is the middle of the pot's opening.
pub const pot_mouth = vec2(151, ground - 11)
pub const pot_radius: F32 = 6.5
