// Reads the painted picture, of a page that was opened with a GPU.
import shading { Vec2 }
import test_tabs { BrowserTab, css, wait }
import ../../garden/trails { Dye }
import ./screen { Screen, desktop }

// Painting is slow in a test, so only the last frames are painted.
pub fn skip(tab: BrowserTab, time: Duration) {
  tab.set_gpu_drawing(false)
  tab.set_frame_rate(10)
  wait(time - 200ms)
  tab.set_gpu_drawing(true)
  wait(200ms)
}

pub data Color { r: Int, g: Int, b: Int }

pub fn color_at(tab: BrowserTab, place: Vec2, on: Screen = desktop) -> Color {
  color_of_pixel(tab, on.pixel_at(place))
}

pub fn color_of_pixel(tab: BrowserTab, pixel: Vec2) -> Color {
  seen = tab.color_at(css("canvas"), F64(pixel.x), F64(pixel.y))
  Color { r: seen.r, g: seen.g, b: seen.b }
}

pub fn Color.brightness(self) -> Int { @r + @g + @b }
pub fn Color.is_sea_green(self) -> Bool { @g > 110 and @g - 12 > @b > @r + 15 }
pub fn Color.is_lime(self) -> Bool { @g > 110 and @g > @r > @b + 30 }
pub fn Color.is_yellow(self) -> Bool { @r > 170 and @r > @g > @b + 70 }
pub fn Color.is_clay(self) -> Bool { @r > 120 and @r > @g + 35 and @g > @b }
pub fn Color.is_water(self) -> Bool { (@b > 150 and @b > @g > @r) or @is_glint() }
fn Color.is_glint(self) -> Bool { @b >= @r > 220 }

// Compares hues, since a trail's brightness pulses.
pub fn Color.is_dyed(self, dye: Dye) -> Bool {
  seen = shading.vec3(F32(@r), F32(@g), F32(@b))
  wanted = shading.vec3(F32(dye.hex >> 16), F32((dye.hex >> 8) & 255), F32(dye.hex & 255))
  seen.length() > 220 and seen.normalize_or_zero().dot(wanted.normalize_or_zero()) > 0.985
}

fn Color.luminance(self) -> F32 {
  linear = shading.srgb(u32((@r << 16) | (@g << 8) | @b))
  0.2126 * linear.r + 0.7152 * linear.g + 0.0722 * linear.b
}

// This is the contrast that WCAG asks of small text.
pub fn Color.is_readable_on(self, ground: Color) -> Bool {
  (@luminance() + 0.05) / (ground.luminance() + 0.05) >= 4.5
}
