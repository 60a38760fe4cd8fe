// What every shader needs to know about the moment that's being painted.
import math
import shading { Camera2d, Rgb, Vec2, rgb, saturate, smoothstep, vec2 }
import ../garden/space

const day_seconds = 300.0

// `pixel` is a pixel's size in the garden's units. `sun` is 0 in a shower and 1 when it has
// cleared. `night` is 0 by day and 1 by night, with twilight in between.
pub data Light { time: F32, pixel: F32, sun: F32, night: F32 }

// The time starts again every few hours, before an F32 gets too coarse for smooth motion.
pub fn Light.new(seconds: F64, sun: F32, pixel: F32) -> Light {
  depth_of_night = F32(-((seconds / day_seconds - 0.08) * math.tau).cos())
  Light {
    time: F32(seconds.floor_mod(10_000)),
    pixel,
    sun,
    night: smoothstep(-0.1, 0.85, depth_of_night),
  }
}

pub fn Light.sunshine(self) -> F32 { @sun * smoothstep(0.8, 0.4, @night) }

pub fn Light.by_hour(self, day: Rgb, twilight: Rgb, night: Rgb) -> Rgb {
  day.mix(twilight, smoothstep(0, 0.45, @night)).mix(night, smoothstep(0.5, 1, @night))
}

// Shows the whole garden in a window of any shape, with more sky, soil or hedge around it.
pub fn camera(aspect: F32) -> Camera2d {
  height = max(space.height, space.width / aspect)
  size = vec2(height * aspect, height)
  Camera2d { top_left: (vec2(space.width, space.height) - size) * vec2(0.5, 0.72), size }
}

// How a color looks in this light.
pub fn Light.on(self, color: Rgb) -> Rgb {
  daylight = rgb(0.85, 0.94, 1).mix(rgb(1.12, 1.04, 0.88), @sun)
  color * @by_hour(daylight, rgb(1.1, 0.74, 0.7), rgb(0.3, 0.42, 0.72))
}

// How much of a pixel a shape covers, given the distance to its edge, which is negative inside.
pub fn Light.cover(self, distance: F32) -> F32 { saturate(0.5 - distance / (@pixel * 1.3)) }
