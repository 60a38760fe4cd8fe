import shading { vec2 }
import ../hand { Gesture, Tool }
import ../report { Report }
import ../rules/ledger { speck_count }
import ./shapes { center_of }

// A drag may go on far outside the garden.
type Input = press(u8, u8) | move(i16, i16) | let_go | key(Key) | choose(Tool)
type Key = next | up | down | flip | snip | rain | replant | child | escape
type Inputs = List<(Input, u8)> where it.size <= 16

fn gesture_for(input: Input) -> Gesture {
  match input {
    :press(x, y) => :press(vec2(F32(x) / 2 + 30, F32(y) / 4 + 25))
    :move(x, y) => :move(vec2(F32(x), F32(y)))
    :let_go => :release
    :choose(tool) => :choose(tool)
    :key(:next) => :select(1)
    :key(:up) => :tilt(-0.8)
    :key(:down) => :tilt(0.8)
    :key(:flip) => :flip
    :key(:snip) => :snip
    :key(:rain) => :call_rain
    :key(:replant) => :replant
    :key(:child) => :toggle_help
    :key(:escape) => :withdraw
  }
}

// A panic, or a forecast that never ended, would stop the garden until the page was reloaded.
test "whatever the player does, there's a picture to paint and figures to show" (
  seed: u8,
  inputs: Inputs,
) {
  set_time_limit(2m)
  var garden = Garden(seed), hand = Hand()
  garden.run_for(Int(seed) % 30)
  for (input, steps) in inputs {
    hand.apply(gesture_for(input), edit garden)
    for _ in 0..steps { garden.step() }
    hand.keep_up_with(garden)

    light = Light(garden.seconds, sun: garden.weather.sun, pixel: 0.2)
    painted = foreground(garden, garden.child, hand, light)
      + ribbons.shapes_of(garden, light.time)
      + flower.shapes_of(garden.pot)
    expect painted.all(shape => center_of(shape).is_finite())
    tally = Report.of_garden(garden, hand.tool, hand.leaf).tally
    expect tally.air + tally.leaves + tally.soil + tally.pot == speck_count
  }
}
