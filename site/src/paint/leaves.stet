// Paints the leaves. Each is a ribbon of panels along its midrib, from which a shader cuts the
// blade.
import gpu
import graphics { RenderPass }
import shading { Rgb, Rgba, Vec2, abs, fract, noise, sin, smoothstep, srgb, step, vec2, white }
import ../garden/blade { Surface, half_width, segment_count }
import ../garden/leaf { Leaf }
import ./light { Light }

const waxy_dark = srgb(0x1c8068)
const waxy_pale = srgb(0x62cfa4)
const wettable_dark = srgb(0x6c9420)
const wettable_pale = srgb(0xc6d653)
const wettable_vein = srgb(0xa8503c)

// `cut_at` is how far from its base the blade ends.
data Look { surface: Surface, full_length: F32, cut_at: F32, seed: F32 }

// A line across a leaf.
data Rib { center: Vec2, up: Vec2, along: F32 }

data Panel { from: Rib, to: Rib, look: Look }

pub fn draw(edit pass: RenderPass, leaves: [Leaf], light: Light) {
  all_panels = leaves.flat_map(leaf => panels_of(leaf))
  (panels, camera) = (gpu.Buffer.of(all_panels), pass.camera)
  pass.draw(
    :triangle_strip,
    4,
    all_panels.size,
    :alpha,
    (corner, index) => {
      panel = try panels.items().get(index)
      rib = if corner < 2 { panel.from } else { panel.to }
      across = panel.look.full_length * (if corner % 2 == 0 { 0.21 } else { -0.21 })
      (camera.project(rib.center + rib.up * across), vec2(rib.along, across))
    },
    (_, place, index) => (try panels.items().get(index)).look.color_at(place, light),
  )
}

fn panels_of(leaf: Leaf) -> List<Panel> {
  midrib = leaf.midrib
  look = Look {
    surface: leaf.blade.surface,
    full_length: leaf.blade.full_length,
    cut_at: midrib.length,
    seed: shading.random(leaf.id),
  }

  ribs = List.filled_by(segment_count + 1, k => {
    along = midrib.length * F32(k) / F32(segment_count)
    Rib { center: midrib.points[k], up: midrib.up_at(along), along }
  })

  List.filled_by(segment_count, k => Panel { from: ribs[k], to: ribs[k + 1], look })
}

// `place` is how far a point is along the midrib, and how far above it.
fn Look.color_at(self, place: Vec2, light: Light) -> Rgba {
  scallop = if @surface == :wettable { 0.88 + 0.16 * abs(sin(place.x * 1.45)) } else { 1 }
  width = max(half_width(place.x, @full_length) * scallop, 0.01)
  side = place.y / width

  // The side veins sweep toward the tip as they leave the midrib.
  from_vein = abs(fract((place.x - abs(place.y) * (0.8 + abs(side) * 0.4)) / 3.1) - 0.5) * 2
  veins = max(
    light.cover(from_vein - 0.04) * 0.45,
    light.cover(abs(place.y) - 0.26 * (1.1 - place.x / @full_length)),
  )

  skin = match @surface {
    :waxy => waxy_skin(place.x / @full_length, side, veins)
    :wettable => wettable_skin(place, side, veins)
  }

  edge = max(abs(place.y) - width, place.x - @cut_at + light.pixel)
  rim = 1 + smoothstep(-0.4, -0.2, edge) * 0.45
  light.on(skin * (rim * (0.78 + from_vein * 0.14 + @seed * 0.22))).with_alpha(light.cover(edge))
}

// The far half of a leaf is shaded toward the fold, and the near half toward its edge.
fn cupping(side: F32) -> F32 {
  shading.mix(0.75 + side * 0.65, 0.05 + side * 0.55, step(0, side))
}

fn waxy_skin(share: F32, side: F32, veins: F32) -> Rgb {
  gleam = smoothstep(1, 0.6, vec2((share - 0.38) / 0.26, (side - 0.64) / 0.11).length())
  waxy_dark.mix(waxy_pale, shading.saturate(cupping(side) + veins * 0.7)).mix(white, gleam * 0.4)
}

fn wettable_skin(place: Vec2, side: F32, veins: F32) -> Rgb {
  fuzz = 0.86 + noise(place * 4) * 0.28
  wettable_dark.mix(wettable_pale, shading.saturate(cupping(side))).mix(wettable_vein, veins) * fuzz
}
