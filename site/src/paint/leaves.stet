// Paints the leaves. Each is a ribbon of panels along its midrib, from which a shader cuts the
// blade.
import gpu
import graphics { RenderPass }
import shading { Rgb, Rgba, Vec2, abs, fract, noise, sin, smoothstep, srgb, step, vec2, white }
import ../garden/blade { Blade, Midrib, Surface, half_width, segment_count, shortest_trim }
import ../garden/clipping { Clipping }
import ../garden/garden { Garden }
import ../garden/leaf { Leaf }
import ../hand { Hand }
import ./light { Light }

const waxy_dark = srgb(0x1c8068)
const waxy_pale = srgb(0x62cfa4)
const wettable_dark = srgb(0x6c9420)
const wettable_pale = srgb(0xc6d653)
const wettable_vein = srgb(0xa8503c)

// The blade is painted from `start` to `end`, and is pale beyond where the shears would cut it.
data Look {
  surface: Surface,
  full_length: F32,
  start: F32 = 0,
  end: F32,
  shears_at: F32,
  is_chosen: Bool = false,
  opacity: F32 = 1,
}

// A line across a leaf.
data Rib { center: Vec2, up: Vec2, along: F32 }

data Panel { from: Rib, to: Rib, look: Look }

pub fn draw(edit pass: RenderPass, garden: Garden, hand: Hand, light: Light) {
  all_panels = garden.leaves.flat_map(leaf => leaf_panels(leaf, hand))
    + garden.clippings.flat_map(clipping_panels)
  (panels, camera) = (gpu.Buffer.of(all_panels), pass.camera)
  pass.draw(
    :triangle_strip,
    4,
    all_panels.size,
    :alpha,
    (corner, index) => {
      panel = try panels.items().get(index)
      rib = if corner < 2 { panel.from } else { panel.to }
      across = panel.look.full_length * (if corner % 2 == 0 { 0.21 } else { -0.21 })
      (camera.project(rib.center + rib.up * across), vec2(rib.along, across))
    },
    (_, place, index) => (try panels.items().get(index)).look.color_at(place, light),
  )
}

fn leaf_panels(leaf: Leaf, hand: Hand) -> List<Panel> {
  var look = look_of(leaf.blade)
  if hand.leaf == leaf.id {
    look.is_chosen = true
    if hand.tool == :trim and hand.pointing_along is some(along) {
      look.shears_at = max(along, shortest_trim * look.full_length)
    }
  }

  panels_along(leaf.midrib, look)
}

fn clipping_panels(clipping: Clipping) -> List<Panel> {
  look = Look { ..look_of(clipping.blade), start: clipping.cut_at, opacity: clipping.opacity() }
  panels_along(clipping.blade.midrib(bend: clipping.bend), look)
}

fn look_of(blade: Blade) -> Look {
  (surface, full_length) = (blade.surface, blade.full_length)
  Look { surface, full_length, end: full_length * blade.pose.kept, shears_at: full_length }
}

fn panels_along(midrib: Midrib, look: Look) -> List<Panel> {
  ribs = List.filled_by(segment_count + 1, k => {
    along = midrib.length * F32(k) / F32(segment_count)
    Rib { center: midrib.points[k], up: midrib.up_at(along), along }
  })

  List.filled_by(segment_count, k => Panel { from: ribs[k], to: ribs[k + 1], look })
}

// `place` is how far a point is along the midrib, and how far above it.
fn Look.color_at(self, place: Vec2, light: Light) -> Rgba {
  scallop = if @surface == :wettable { 0.88 + 0.16 * abs(sin(place.x * 1.45)) } else { 1 }
  width = max(half_width(place.x, @full_length) * scallop, 0.01)
  side = place.y / width

  // The side veins sweep toward the tip as they leave the midrib.
  from_vein = abs(fract((place.x - abs(place.y) * (0.8 + abs(side) * 0.4)) / 3.1) - 0.5) * 2
  veins = max(
    light.cover(from_vein - 0.04) * 0.45,
    light.cover(abs(place.y) - 0.26 * (1.1 - place.x / @full_length)),
  )

  skin = match @surface {
    :waxy => waxy_skin(place.x / @full_length, side, veins)
    :wettable => wettable_skin(place, side, veins)
  }

  edge = max(abs(place.y) - width, max(place.x - @end + light.pixel, @start - place.x))
  rim = smoothstep(-0.45, -0.25, edge)
  shaded = skin * ((1 + rim * 0.45) * (0.88 + from_vein * 0.14))
  highlight = if @is_chosen { max(rim, light.cover(@shears_at - place.x) * 0.55) } else { 0 }
  light.on(shaded).mix(white, highlight).with_alpha(light.cover(edge) * @opacity)
}

// The far half of a leaf is shaded toward the fold, and the near half toward its edge.
fn cupping(side: F32) -> F32 {
  shading.mix(0.75 + side * 0.65, 0.05 + side * 0.55, step(0, side))
}

fn waxy_skin(share: F32, side: F32, veins: F32) -> Rgb {
  gleam = smoothstep(1, 0.6, vec2((share - 0.38) / 0.26, (side - 0.64) / 0.11).length())
  waxy_dark.mix(waxy_pale, shading.saturate(cupping(side) + veins * 0.7)).mix(white, gleam * 0.4)
}

fn wettable_skin(place: Vec2, side: F32, veins: F32) -> Rgb {
  fuzz = 0.86 + noise(place * 4) * 0.28
  wettable_dark.mix(wettable_pale, shading.saturate(cupping(side))).mix(wettable_vein, veins) * fuzz
}
