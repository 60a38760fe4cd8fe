// The child, in her raincoat and boots, and her pole.
import shading { Vec2, abs, cos, sin, srgb, vec2 }
import ../garden/child { Child }
import ../garden/space { ground }
import ./shapes { Shape, disc, oval, slab, stroke }

const coat_color = srgb(0xffc82e)
const boot_color = srgb(0xe0443a)
const trouser_color = srgb(0x3a5a94)
const skin_color = srgb(0xe2a578)
const cheek_color = srgb(0xe8705c)
const hair_color = srgb(0x42241a)
const bamboo_color = srgb(0xd8b878)

// `hips` is the middle of her coat's hem, `facing` is 1 for right and -1 for left, and `swing` is
// how far one foot is ahead of its place and above it.
data Stance { hips: Vec2, facing: F32, swing: Vec2 }

// A point on her body, given how far it is in front of her hips and below them.
fn Stance.at(self, forward: F32, down: F32) -> Vec2 { @hips + vec2(forward * @facing, down) }

pub fn shapes_of(child: Child, is_cheering: Bool, time: F32) -> List<Shape> {
  effort = min(abs(child.pace) / 20, 1)
  hop = if is_cheering { max(sin(time * 7), 0) * 2 } else { sin(time * 2) * 0.08 }
  stance = Stance {
    hips: vec2(child.x, ground - 4.6 - hop - abs(sin(child.x * 0.5)) * effort * 0.6),
    facing: if child.pace < -1 { -1 } else { 1 },
    swing: vec2(sin(child.x * 0.5) * 2.2, cos(child.x * 0.5)) * effort,
  }

  gaze = (child.pole_tip - stance.at(0, -18)).y.clamp(-20, 0) / 40
  leg(stance, -1)
    + leg(stance, 1)
    + coat(stance)
    + head(stance, gaze, time)
    + hat(stance)
    + pole_and_arm(stance, child.pole_tip)
}

fn leg(stance: Stance, side: F32) -> List<Shape> {
  (forward, lift) = (side * (0.9 + stance.swing.x), max(stance.swing.y * side, 0))
  (knee, heel) = (stance.at(forward * 0.9, 2.2 - lift), stance.at(forward, 4.2 - lift))
  [
    stroke(stance.at(side * 0.8, -0.5), knee, 0.55, trouser_color),
    slab(knee, heel, 0.75, boot_color),
    stroke(heel, heel + vec2(stance.facing, 0.1), 0.7, boot_color).tapering_to(0.55),
  ]
}

fn coat(stance: Stance) -> List<Shape> {
  [
    oval(stance.at(-3, 0), stance.at(3, 0), 0.6, coat_color * 0.7),
    disc(stance.at(0, -5.4), 1.7, coat_color).flat(),
    slab(stance.at(0, -5.6), stance.hips, 1.7, coat_color)
      .tapering_to(3)
      .blending_to(coat_color * 0.8),
    disc(stance.at(1.2, -2.6), 0.22, hair_color),
    disc(stance.at(1.4, -1.2), 0.22, hair_color),
  ]
}

// `gaze` moves her features up as she looks at a high leaf.
fn head(stance: Stance, gaze: F32, time: F32) -> List<Shape> {
  blink: F32 = if shading.fract(time / 3.7) < 0.04 { 0.06 } else { 0.36 }
  eyes = [stance.at(0.4, -8.8 + gaze), stance.at(1.6, -8.8 + gaze)].map(eye => {
    oval(eye - vec2(0.23, 0), eye + vec2(0.23, 0), blink, hair_color * 0.3)
  })

  [
    oval(stance.at(-1.6, -9), stance.at(-3.8, -6 + stance.swing.y * 0.5), 0.85, hair_color),
    disc(stance.at(-0.4, -9), 2.35, hair_color),
    disc(stance.at(0.3, -8.7), 2.1, skin_color),
    disc(stance.at(-0.3, -7.9 + gaze), 0.48, cheek_color).faded(0.7),
    stroke(stance.at(0.55, -7.85 + gaze), stance.at(1.05, -7.55 + gaze), 0.11, boot_color * 0.3),
    stroke(stance.at(1.55, -7.85 + gaze), stance.at(1.05, -7.55 + gaze), 0.11, boot_color * 0.3),
  ] + eyes
}

fn hat(stance: Stance) -> List<Shape> {
  [
    oval(stance.at(-2.6, -10.6), stance.at(1.7, -11.7), 1.4, coat_color),
    oval(stance.at(-4, -9.1), stance.at(3.2, -11.2), 0.65, coat_color * 0.8),
  ]
}

fn pole_and_arm(stance: Stance, tip: Vec2) -> List<Shape> {
  fist = stance.at(3.6, -4.6)
  toward = (tip - fist).normalize_or_zero()
  fork = tip - toward * 1.4
  knots = List.filled_by(((tip - fist).length() / 5).to_int_clamped(0, 20), k => {
    disc(fork - toward * (F32(k) * 5), 0.36, bamboo_color * 0.55)
  })

  [
    stroke(fist - toward * 4, fork, 0.28, bamboo_color).tapering_to(0.2),
    stroke(fork, tip + toward.perpendicular() * 0.9, 0.18, bamboo_color),
    stroke(fork, tip - toward.perpendicular() * 0.9, 0.18, bamboo_color),
    stroke(stance.at(-0.2, -5.2), stance.at(2.7, -4.6), 0.75, coat_color * 0.72),
    disc(fist, 0.65, skin_color),
  ] + knots
}
