// Paints beads and drops. Each adds a soft blob to a field, and water is wherever the field is high
// enough, so that neighbors flow together.
import gpu
import graphics { Fragment, RenderPass, Texture }
import shading { Quad, Rgb, Rgba, Vec2, mix, saturate, smoothstep, srgb, vec2, white }
import ../garden/bead { Bead }
import ../garden/drop { Drop }
import ../garden/garden { Garden }
import ../garden/leaf { Leaf }
import ../garden/roof
import ./light { Light }

const deep = srgb(0x1f78d8)
const shallow = srgb(0xa8e8ff)

// A blob reaches this many times as far as the water that it stands for, and at the water's edge
// its height is `shoreline`.
const reach: F32 = 1.6
const shoreline: F32 = 0.37

pub fn draw_field(edit pass: RenderPass, garden: Garden) {
  var blobs = garden.drops.map(drop_blob)
  for leaf in garden.leaves { blobs.append(leaf.beads.map(bead => bead_blob(bead, leaf))) }
  pass.draw_quads(
    gpu.Buffer.of(blobs),
    :sum,
    blob => Quad { center: blob.center, across: blob.across * reach, down: blob.down * reach },
    (pixel, blob) => field_of(blob, pixel.uv * 2 - 1),
  )
}

// A drop is stretched by its speed, and rain is finer than what pours off a leaf.
fn drop_blob(drop: Drop) -> Quad {
  heading = drop.velocity.normalize() else vec2(0, 1)
  radius: F32 = if drop.source is none { 0.22 } else { 0.4 }
  Quad {
    center: drop.at,
    across: heading * (0.4 + drop.velocity.length() * 0.013),
    down: heading.perpendicular() * radius,
  }
}

// Water stands up on wax and spreads out on a wettable leaf. A pool is flattened by its own weight,
// and a hanging bead is drawn out by it.
fn bead_blob(bead: Bead, leaf: Leaf) -> Quad {
  radius = bead.radius() + 0.08
  lying = (if leaf.blade.surface == :waxy { 0.95 } else { 1.25 }) + min(radius, 3) * 0.17
  spread = mix(lying, 0.92, bead.sag)

  // A pool at the lip backs up along the leaf, and doesn't jut out beyond it.
  midrib = leaf.midrib_under(bead)
  along = min(bead.along, midrib.length - radius * spread * 0.75)
  up = midrib.up_at(along)
  place = midrib.point_at(along).mix(midrib.edge_at(along), bead.sag)
  center = place + up * (radius / spread * mix(0.6, -0.3, bead.sag))
  Quad {
    center: roof.stop(bead.at(midrib), center),
    across: up.perpendicular() * (radius * spread),
    down: up * (radius / spread),
  }
}

// Alpha is the blob's height. Red and green are its slope, weighted so that blobs can be summed.
fn field_of(blob: Quad, offset: Vec2) -> Rgba {
  height = saturate(1 - offset.length_squared()).powi(2)
  slope = blob.across.normalize_or_zero() * offset.x + blob.down.normalize_or_zero() * offset.y
  shading.rgba(slope.x * reach, slope.y * reach, 0, 1) * height
}

// The scene at a pixel, as seen through any water that's there.
pub fn over_scene(pixel: Fragment, scene: Texture, field: Texture, light: Light) -> Rgb {
  (dry, here) = (scene.sample(pixel.uv).rgb(), field.sample(pixel.uv))
  softness = pixel.width_of(_ => here.a) * 0.6 + 0.01
  cover = smoothstep(shoreline - softness, shoreline + softness, here.a) * saturate(here.a * 20)
  if cover <= 0 { return dry }

  // A bead is a lens, which gathers the light on the side that's away from the sun.
  slope = here.rg() / here.a
  beyond = scene.sample(pixel.uv - slope * 0.008).rgb()
  gathered = smoothstep(-0.9, 1, slope.dot(vec2(-0.35, 0.95)))
  body = beyond.mix(deep.mix(shallow, gathered) * (1 - light.night * 0.35), 0.72)
  rim = smoothstep(0.72, 1.05, slope.length()) * 0.4
  glint = smoothstep(0.3, 0.16, ((slope - vec2(0.3, -0.48)) * vec2(0.8, 1.2)).length())
  dry.mix(body.mix(shallow, rim).mix(white, glint * 0.9), cover)
}
