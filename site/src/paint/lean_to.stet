// The shelter and the pot.
import shading { Rgb, Vec2, black, random, srgb, vec2 }
import ../garden/shelter { eave, pot_mouth, pot_radius, roof_end, roof_height }
import ../garden/space { ground }
import ./shapes { Shape, glow, oval, slab, stroke }

const plank_color = srgb(0x4a3a3a)
const beam_color = srgb(0x8a6244)
const tile_color = srgb(0xb8503c)
const water_color = srgb(0x60bcf8)
const flame_color = srgb(0xffc868)
const iron_color = srgb(0x707880)
const clay_color = srgb(0xd9834f)

pub fn shelter_shapes() -> List<Shape> { wall() + frame() }

fn under_roof(x: F32, gap: F32) -> Vec2 { vec2(x, roof_height(x) + gap) }

fn wall() -> List<Shape> {
  List.filled_by(8, k => {
    x = eave.x + 8 + F32(k) * 4.2
    color = plank_color * (0.8 + random(k) * 0.45)
    slab(under_roof(x, 2), vec2(x, ground), 2.15, color * 0.3).blending_to(color)
  })
}

fn frame() -> List<Shape> {
  (left, right) = (eave.x + 5.5, roof_end - 3)
  [
    slab(under_roof(left, 9), under_roof(left + 8, 2.5), 0.55, beam_color * 0.5),
    slab(under_roof(right, 12), under_roof(right - 7, 2.5), 0.55, beam_color * 0.5),
    slab(under_roof(left, 2), vec2(left, ground), 0.9, beam_color * 0.4).blending_to(beam_color),
    slab(under_roof(right, 2), vec2(right, ground), 0.9, beam_color * 0.4).blending_to(beam_color),
    slab(under_roof(eave.x + 1.5, 2.4), under_roof(roof_end, 2.4), 0.9, beam_color),
  ]
}

// A leaf stops at the top of the tiles, so they're painted after it, and hide its tip.
pub fn tiles() -> List<Shape> {
  spacing = (roof_end - eave.x) / 10
  List.filled_by(10, k => {
    x = eave.x + F32(k) * spacing
    color = tile_color * (0.8 + random(k + 20) * 0.4)
    stroke(under_roof(x + 1.2, 0.7), under_roof(x + spacing + 0.8, 1.2), 1.15, color)
      .tapering_to(0.85)
      .blending_to(color * 0.55)
  })
}

pub fn lantern(night: F32) -> List<Shape> {
  hook = under_roof(roof_end - 11, 3)
  (top, flame, bottom) = (hook + vec2(0, 7), hook + vec2(0, 9), hook + vec2(0, 11))
  [
    glow(flame + vec2(-2, 5), 26, flame_color).faded(night * 0.2),
    stroke(hook, top, 0.12, iron_color),
    slab(top, bottom, 1.6, flame_color * (0.12 + night * 1.3)).tapering_to(1.2).luminous(),
    slab(top - vec2(0, 1.2), top, 0.5, iron_color).tapering_to(2.1),
    slab(bottom, bottom + vec2(0, 0.6), 1.5, iron_color),
  ]
}

// A glass gauge in the pot's side shows how full it is.
pub fn pot_shapes(fullness: F32) -> List<Shape> {
  (rim, foot) = (pot_mouth + vec2(0, 2.3), vec2(pot_mouth.x, ground + 0.3))
  (empty, full) = (foot - vec2(0, 2), rim + vec2(0, 1.8))
  [
    oval(foot - vec2(8, 0), foot + vec2(7, 0), 0.9, black).faded(0.5),
    slab(rim, foot, pot_radius - 0.6, clay_color * 0.6).tapering_to(4.4).blending_to(clay_color),
    slab(pot_mouth, rim, pot_radius + 0.2, clay_color * 1.1),
    stroke(empty, full, 1.2, clay_color * 0.12),
    stroke(empty, empty.mix(full, fullness), 0.85, water_color).faded(min(fullness * 50, 1)),
  ]
}
