// A few simple shapes, from which the stalks, the shelter, the child and the flowers are built.
import gpu
import graphics { RenderPass }
import shading { Quad, Rgb, Rgba, Vec2, abs, mix, saturate, smoothstep, vec2 }
import ./light { Light }

type Form = stroke | slab | oval | glow

// A shape runs along a line, and `radii` has its half widths at the two ends. `relief` is how
// strongly it's shaded, from 0 for flat.
pub type Shape {
  form: Form,
  from: Vec2,
  to: Vec2,
  radii: Vec2,
  color: Rgb,
  end_color: Rgb,
  opacity: F32 = 1,
  relief: F32 = 0.3,
  is_luminous: Bool = false,
}

// A line with round ends.
pub fn stroke(from: Vec2, to: Vec2, radius: F32, color: Rgb) -> Shape {
  Shape { form: :stroke, from, to, radii: vec2(radius, radius), color, end_color: color }
}

// A line with square ends.
pub fn slab(from: Vec2, to: Vec2, radius: F32, color: Rgb) -> Shape {
  Shape { ..stroke(from, to, radius, color), form: :slab }
}

pub fn oval(from: Vec2, to: Vec2, radius: F32, color: Rgb) -> Shape {
  Shape { ..stroke(from, to, radius, color), form: :oval }
}

pub fn disc(center: Vec2, radius: F32, color: Rgb) -> Shape {
  stroke(center, center, radius, color)
}

// A disc that fades away from its center.
pub fn glow(center: Vec2, radius: F32, color: Rgb) -> Shape {
  Shape { ..disc(center, radius, color).luminous(), form: :glow }
}

pub fn Shape.tapering_to(self, radius: F32) -> Shape {
  Shape { ..self, radii: vec2(@radii.x, radius) }
}

pub fn Shape.blending_to(self, end_color: Rgb) -> Shape { Shape { ..self, end_color } }
pub fn Shape.faded(self, opacity: F32) -> Shape { Shape { ..self, opacity } }
pub fn Shape.flat(self) -> Shape { Shape { ..self, relief: 0 } }

// A luminous shape keeps its own color after dark.
pub fn Shape.luminous(self) -> Shape { Shape { ..self, relief: 0, is_luminous: true } }

// Scales a shape about the origin, and then moves it.
pub fn Shape.placed(self, at: Vec2, scale: F32) -> Shape {
  Shape { ..self, from: at + @from * scale, to: at + @to * scale, radii: @radii * scale }
}

// Later shapes cover earlier ones.
pub fn draw(edit pass: RenderPass, shapes: [Shape], light: Light) {
  pass.draw_quads(
    gpu.Buffer.of(shapes),
    :alpha,
    shape => shape.quad(light),
    (pixel, shape) => shape.color_at(pixel.position_2d(), light),
  )
}

// The nudge gives a disc, whose ends coincide, a direction too.
fn Shape.axis(self) -> Vec2 { (@to - @from + vec2(0.001, 0)).normalize_or_zero() }

fn Shape.quad(self, light: Light) -> Quad {
  margin = max(@radii.x, @radii.y) + light.pixel
  Quad {
    center: (@from + @to) / 2,
    across: @axis() * ((@to - @from).length() / 2 + margin),
    down: @axis().perpendicular() * margin,
  }
}

fn Shape.color_at(self, at: Vec2, light: Light) -> Rgba {
  length = max((@to - @from).length(), 0.001)
  (along, across) = ((at - @from).dot(@axis()), (at - @from).cross(@axis()))
  share = saturate(along / length)
  radius = max(mix(@radii.x, @radii.y, share), 0.001)
  outward = at - @from.mix(@to, share)
  cover = match @form {
    :stroke => light.cover(outward.length() - radius)
    :slab => light.cover(max(abs(across) - radius, abs(along - length / 2) - length / 2))
    :oval => light.cover(oval_distance(vec2(along - length / 2, across), vec2(length / 2, radius)))
    :glow => smoothstep(radius, 0, outward.length()).powi(2)
  }

  // A long shape is shaded only across its width, so that a chain of them shows no seams.
  bulge = if length < 0.01 { outward } else { @axis().perpendicular() * -across }
  shade = 1 + @relief * bulge.dot(vec2(0.6, -0.8)) / radius
  color = @color.mix(@end_color, share) * shade
  (if @is_luminous { color } else { light.on(color) }).with_alpha(cover * @opacity)
}

// This is only accurate near the edge, which is where it's needed.
fn oval_distance(at: Vec2, radii: Vec2) -> F32 {
  scaled = max((at / radii).length(), 0.001)
  scaled * (scaled - 1) / max((at / (radii * radii)).length(), 0.0001)
}
