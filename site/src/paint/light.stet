// What every shader needs to know about the moment that's being painted.
import shading { Camera2d, Rgb, Vec2, mix, rgb, saturate, vec2 }
import ../garden/space

// `pixel` is a pixel's size in the garden's units, and `sun` is 0 in a shower and 1 in sunshine.
pub data Light { time: F32, pixel: F32, sun: F32 }

// Shows the whole garden in a window of any shape, with more sky, soil or hedge around it.
pub fn camera(aspect: F32) -> Camera2d {
  height = max(space.height, space.width / aspect)
  size = vec2(height * aspect, height)
  Camera2d { top_left: (vec2(space.width, space.height) - size) * vec2(0.5, 0.55), size }
}

// How a color looks in this light.
pub fn Light.on(self, color: Rgb) -> Rgb {
  color * rgb(0.8, 0.9, 0.97).mix(rgb(1.12, 1.04, 0.88), @sun)
}

// How much of a pixel a shape covers, given the distance to its edge, which is negative inside.
pub fn Light.cover(self, distance: F32) -> F32 { saturate(0.5 - distance / (@pixel * 1.3)) }
