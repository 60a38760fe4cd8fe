// Paints the whole garden, from far to near.
import browser
import graphics { Frame, RenderPass }
import shading { black }
import ../garden/garden { Garden }
import ./backdrop
import ./lean_to
import ./leaves
import ./light { Light, camera }
import ./meadow
import ./shapes
import ./stalks

const scenery = meadow.wild_flowers() + lean_to.shelter_shapes() + meadow.grass()

pub fn draw(garden: Garden, canvas: HTMLCanvasElement) {
  var frame = Frame.new(canvas)
  view = camera(F32(frame.width) / F32(frame.height))
  light = Light { time: F32(garden.seconds), pixel: view.size.y / F32(frame.height), sun: 1 }
  frame.render_to_screen(black, (edit pass) => {
    pass.camera = view
    draw_scene(edit pass, garden, light)
  })
}

fn draw_scene(edit pass: RenderPass, garden: Garden, light: Light) {
  pass.fill(pixel => backdrop.color_at(pixel.position_2d(), light))
  shapes.draw(edit pass, scenery, light)
  shapes.draw(edit pass, garden.leaves.flat_map(stalks.shapes_of), light)
  leaves.draw(edit pass, garden.leaves, light)
  shapes.draw(edit pass, lean_to.pot_shapes(), light)
}
