// Paints the whole garden, from far to near.
import browser
import graphics { Frame, RenderPass }
import shading { black, transparent }
import ../game { Game, Scene }
import ../garden/child { Child }
import ../garden/garden { Garden }
import ../hand { Hand }
import ./backdrop
import ./bows
import ./flower
import ./gardener
import ./guide
import ./lean_to
import ./leaves
import ./light { Light, camera }
import ./meadow
import ./ribbons
import ./shapes { Shape }
import ./stalks
import ./vapor
import ./visitors
import ./water

const scenery = meadow.wild_flowers() + lean_to.shelter_shapes() + meadow.grass()
const tiles = lean_to.tiles()

// The shapes that differ between the garden and a puzzle.
data Props { flowers: List<Shape> = [], seedling: List<Shape> = [], bows: List<Shape> = [] }

fn props_of(game: Game) -> Props {
  attempt = game.attempt else return Props { flowers: flower.shapes_of(game.garden.pot) }
  Props {
    seedling: flower.seedling(attempt.garden().pot.specks.size),
    bows: bows.shapes_of(attempt.arrangement),
  }
}

pub fn draw(game: Game, canvas: HTMLCanvasElement) {
  Scene { garden, child, seconds } = game.scene()
  hand = game.player()
  props = props_of(game)

  var frame = Frame.new(canvas)
  view = camera(F32(frame.width) / F32(frame.height))
  light = Light(seconds, sun: garden.weather.sun, pixel: view.size.y / F32(frame.height))

  behind = frame.render_to_texture(frame.width, frame.height, transparent, (edit pass) => {
    pass.camera = view
    draw_behind_water(edit pass, garden, props.flowers, hand, light)
  })

  field = frame.render_to_texture(frame.width, frame.height, transparent, (edit pass) => {
    pass.camera = view
    water.draw_field(edit pass, garden)
  })

  frame.render_to_screen(black, (edit pass) => {
    pass.camera = view
    pass.fill(pixel => water.over_scene(pixel, behind, field, light))

    // A puzzle's seedling is so small that it's painted over the leaves and the water.
    in_front = props.seedling + foreground(garden, child, hand, light) + props.bows
    shapes.draw(edit pass, in_front, light)
  })
}

fn draw_behind_water(
  edit pass: RenderPass,
  garden: Garden,
  flowers: [Shape],
  hand: Hand,
  light: Light,
) {
  pass.fill(pixel => backdrop.color_at(pixel.position_2d(), light))
  shapes.draw(edit pass, scenery + lean_to.lantern(light.night), light)
  shapes.draw(
    edit pass,
    garden.leaves.flat_map(leaf => stalks.shapes_of(leaf, garden.stature)),
    light,
  )
  shapes.draw(edit pass, flowers, light)
  leaves.draw(edit pass, garden, hand, light)
  shapes.draw(edit pass, tiles + ribbons.shapes_of(garden, light.time), light)
}

fn foreground(garden: Garden, child: Child, hand: Hand, light: Light) -> List<Shape> {
  vapor.damp(garden.soil)
    + vapor.mist(garden.weather)
    + vapor.cloud(garden.weather, light)
    + visitors.butterflies(garden.pot.planted_out, light)
    + visitors.fireflies(light)
    + guide.shapes_of(garden, hand)
    + lean_to.pot_shapes(garden.pot.fullness())
    + gardener.shapes_of(child, garden.pot.is_in_bloom(), light.time)
}
