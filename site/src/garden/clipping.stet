// The tip of a leaf that's been cut off, as it flutters to the ground.
import shading { sin, vec2 }
import ./blade { Blade }
import ./space { step_seconds }

const lifetime: F32 = 2.2

// `blade` and `bend` are the leaf as it was, and the clipping is the part of it beyond `cut_at`.
pub data Clipping { blade: Blade, bend: F32, cut_at: F32, age: F32 = 0 }

pub fn Clipping.step(edit self) {
  @age += step_seconds
  @blade.base += vec2(sin(@age * 4) * 7, 4 + @age * 9) * step_seconds
  @blade.pose.tilt += sin(@age * 4 + 1) * 0.5 * step_seconds
}

pub fn Clipping.opacity(self) -> F32 { shading.smoothstep(lifetime, lifetime / 2, @age) }
