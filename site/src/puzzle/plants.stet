// The puzzles' plants. Each lists its leaves from the highest to the lowest, which is the order in
// which the keys pick them.
import shading { vec2 }
import ../garden/blade { Blade, Pose, Surface }
import ../rules/ledger { leaf_count }

const left: F32 = -1
const right: F32 = 1

fn leaf(surface: Surface, x: F32, y: F32, full_length: F32, facing: F32, tilt: F32) -> Blade {
  Blade { base: vec2(x, y), full_length, surface, pose: Pose { facing, tilt } }
}

pub const wrong_way: [Blade; leaf_count] = [
  leaf(:waxy, 86, 30, 26, right, 0.46),
  leaf(:waxy, 50, 32, 20, left, 0),
  leaf(:wettable, 132, 37, 17, left, 0.5),
  leaf(:waxy, 66, 40, 21, left, 0.12),
  leaf(:wettable, 35, 45, 21, left, 0.06),
  leaf(:waxy, 82, 49, 18, right, 0.14),
  leaf(:wettable, 65, 53, 19, left, -0.08),
  leaf(:waxy, 106, 56, 27, right, 0.36),
  leaf(:waxy, 35, 56, 20, left, 0.1),
  leaf(:wettable, 69, 62, 21, left, 0.08),
  leaf(:wettable, 77, 63, 21, right, 0.06),
  leaf(:wettable, 35, 70, 19, left, 0.08),
  leaf(:waxy, 118, 72, 33, left, 0.06),
  leaf(:waxy, 67, 77, 19, left, 0.02),
]

pub const two_stairs: [Blade; leaf_count] = [
  leaf(:waxy, 54, 29, 32, right, 0.08),
  leaf(:wettable, 36, 30, 20, left, -0.14),
  leaf(:waxy, 46, 35, 18, left, 0.18),
  leaf(:wettable, 77, 43, 30, left, 0.26),
  leaf(:wettable, 33, 54, 20, left, -0.08),
  leaf(:waxy, 93, 59, 31, right, -0.78),
  leaf(:wettable, 69, 65, 21, left, -0.12),
  leaf(:wettable, 32, 68, 20, left, 0.12),
  leaf(:wettable, 83, 68, 23, right, 0.2),
  leaf(:waxy, 117, 73, 33, right, 0.08),
  leaf(:wettable, 68, 78, 23, left, -0.14),
  leaf(:wettable, 86, 79, 22, right, 0.08),
  leaf(:waxy, 34, 79, 24, left, 0.26),
  leaf(:waxy, 65, 88, 22, left, -0.08),
]

pub const off_the_roof: [Blade; leaf_count] = [
  leaf(:waxy, 32, 35, 21, right, -0.42),
  leaf(:wettable, 63, 37, 24, right, -0.44),
  leaf(:wettable, 83, 44, 19, right, -0.28),
  leaf(:waxy, 32, 45, 19, right, -0.16),
  leaf(:wettable, 57, 53, 19, right, -0.16),
  leaf(:wettable, 112, 54, 20, right, 0.1),
  leaf(:waxy, 82, 57, 20, right, -0.26),
  leaf(:waxy, 119, 66, 20, right, -0.64),
  leaf(:waxy, 92, 70, 19, right, -0.28),
  leaf(:waxy, 32, 71, 20, right, -0.34),
  leaf(:waxy, 56, 76, 25, right, -0.26),
  leaf(:waxy, 132, 79, 16, left, 0.16),
  leaf(:wettable, 68, 88, 20, right, -0.36),
  leaf(:wettable, 34, 88, 23, right, -0.22),
]

pub const overgrown: [Blade; leaf_count] = [
  leaf(:waxy, 72, 30, 36, right, 0.96),
  leaf(:waxy, 30, 30, 22, left, 0.4),
  leaf(:wettable, 62, 31, 22, left, 0.54),
  leaf(:wettable, 33, 40, 23, left, 0.38),
  leaf(:wettable, 91, 46, 35, right, 0.32),
  leaf(:wettable, 56, 50, 27, left, 0.5),
  leaf(:waxy, 33, 51, 23, left, 0.46),
  leaf(:wettable, 68, 55, 21, left, 0.52),
  leaf(:waxy, 112, 65, 23, left, 0.26),
  leaf(:wettable, 58, 73, 26, left, 0.44),
  leaf(:waxy, 31, 74, 24, left, 0.52),
  leaf(:waxy, 77, 76, 21, right, 0.44),
  leaf(:waxy, 130, 78, 38, right, 0.06),
  leaf(:waxy, 67, 80, 22, left, 0.48),
]

pub const the_long_way: [Blade; leaf_count] = [
  leaf(:waxy, 74, 28, 24, right, 0.16),
  leaf(:waxy, 25, 30, 37, right, 0.78),
  leaf(:waxy, 59, 41, 34, right, 0.04),
  leaf(:waxy, 112, 46, 18, right, 0.02),
  leaf(:waxy, 33, 55, 19, left, -0.02),
  leaf(:waxy, 85, 57, 38, right, -0.84),
  leaf(:waxy, 63, 60, 25, left, 0.18),
  leaf(:waxy, 86, 65, 22, right, 0.16),
  leaf(:waxy, 30, 68, 20, left, 0.06),
  leaf(:waxy, 117, 72, 34, left, 0.06),
  leaf(:waxy, 51, 75, 24, left, 0.2),
  leaf(:waxy, 71, 85, 23, left, 0.16),
  leaf(:waxy, 79, 85, 24, right, 0.14),
  leaf(:waxy, 109, 86, 18, right, 0.02),
]

pub const drip_by_drip: [Blade; leaf_count] = [
  leaf(:wettable, 77, 28, 28, left, 0.14),
  leaf(:wettable, 136, 29, 24, left, 0.42),
  leaf(:wettable, 42, 31, 20, left, 0.38),
  leaf(:wettable, 94, 42, 28, left, 0.2),
  leaf(:wettable, 41, 43, 22, left, 0.14),
  leaf(:wettable, 54, 49, 24, left, 0.3),
  leaf(:wettable, 110, 57, 29, right, 1.04),
  leaf(:wettable, 71, 57, 25, left, 0.3),
  leaf(:wettable, 86, 61, 19, right, 0.44),
  leaf(:wettable, 40, 65, 26, left, 0.1),
  leaf(:wettable, 127, 72, 29, right, -0.32),
  leaf(:wettable, 63, 72, 21, left, 0.26),
  leaf(:wettable, 80, 73, 26, right, 0.3),
  leaf(:wettable, 66, 80, 24, left, 0.28),
]

pub const switchback: [Blade; leaf_count] = [
  leaf(:waxy, 106, 30, 27, left, 0.14),
  leaf(:wettable, 59, 34, 32, left, 0.26),
  leaf(:waxy, 98, 43, 19, right, -0.56),
  leaf(:wettable, 32, 53, 22, left, -0.66),
  leaf(:waxy, 81, 54, 38, left, 0.02),
  leaf(:waxy, 34, 66, 21, left, -0.56),
  leaf(:waxy, 99, 67, 35, right, -0.92),
  leaf(:waxy, 61, 74, 18, left, -0.54),
  leaf(:waxy, 32, 75, 20, left, -0.44),
  leaf(:waxy, 129, 78, 37, right, 0.06),
  leaf(:wettable, 73, 79, 21, right, -0.7),
  leaf(:wettable, 84, 87, 19, right, -0.4),
  leaf(:waxy, 32, 88, 19, left, -0.52),
  leaf(:waxy, 63, 88, 22, left, -0.52),
]

pub const bucket_brigade: [Blade; leaf_count] = [
  leaf(:waxy, 42, 29, 27, right, 0.98),
  leaf(:wettable, 97, 30, 19, left, 0.4),
  leaf(:waxy, 34, 32, 17, left, -0.18),
  leaf(:wettable, 62, 41, 28, right, -0.42),
  leaf(:waxy, 35, 45, 15, left, -0.04),
  leaf(:waxy, 74, 51, 28, left, 0.84),
  leaf(:wettable, 42, 51, 19, left, 0.3),
  leaf(:waxy, 98, 60, 36, right, -0.88),
  leaf(:waxy, 52, 61, 15, left, 0.22),
  leaf(:waxy, 82, 68, 19, right, 0.2),
  leaf(:waxy, 114, 70, 21, right, 0.14),
  leaf(:waxy, 43, 75, 17, left, -0.08),
  leaf(:waxy, 65, 79, 14, left, 0.04),
  leaf(:waxy, 131, 81, 19, left, 0),
]
