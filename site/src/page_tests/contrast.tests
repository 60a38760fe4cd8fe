// Whether the words can be read over the picture.
import shading { vec2 }
import test_tabs { css }
import ./helpers/colors { Color, color_of_pixel, skip }
import ./helpers/page { open_page }

with test_tabs

// A test can only read the canvas's own pixels, so what lies over them is worked out from this.
const style_sheet: [u8] = embed "../../style.css"

// The text between two marks, in the first rule for a selector.
fn styled(selector: Str, from: Str, to: Str) -> Text {
  rule = style_sheet.cut_bytes("\n{selector} \{").1 else panic("there's a rule for {selector}")
  rest = rule.cut('}').0.cut_bytes(from).1 else panic("{selector} has {from}")
  rest.cut_bytes(to).0.utf8_lossy()
}

fn advice_color() -> Color {
  hex = styled(".advice", "color: #", ";").parse_digits(16) else panic("it's in hex")
  Color { r: hex >> 16, g: (hex >> 8) & 255, b: hex & 255 }
}

fn under_glass(color: Color) -> Color {
  numbers = styled(".glass", "background: rgb(", ")").words().list().filter_map(n => n.to_float())
  [r, g, b, opacity] = numbers else panic("it has a color and an opacity")
  Color {
    r: tinted(color.r, r, opacity),
    g: tinted(color.g, g, opacity),
    b: tinted(color.b, b, opacity),
  }
}

fn tinted(level: Int, tint: F64, opacity: F64) -> Int {
  (F64(level) * (1 - opacity) + tint * opacity).to_int_clamped(0, 255)
}

test "the advice is easy to read over the cloud, in rain and in sun" {
  set_time_limit(12m)
  tab = open_page(has_gpu: true)
  if each(true, false) { skip(tab, 19s) }
  box = tab.bounding_box(css(".advice"))
  expect tab.count(css(".advice .glass")) == 1
  for x in 300..580 by 40 {
    sky = color_of_pixel(tab, vec2(F32(x), F32(box.y + box.height - 4)))
    expect advice_color().is_readable_on(under_glass(sky))
  }
}

test "every word over the picture is on dark glass, so the advice can be read even over white" {
  set_time_limit(12m)
  tab = open_page(has_gpu: true)
  words = "main :is(h1, h2, p, dt, dd, span, b, label, button):not(:has(.glass))"
  expect tab.count(css(words)) > 10
  expect tab.texts(css("{words}:not(.glass, .glass *)")) == []
  expect advice_color().is_readable_on(under_glass(Color { r: 255, g: 255, b: 255 }))
}
