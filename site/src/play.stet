// The running game: it steps the garden 60 times a second, and paints it on each frame.
import browser
import gpu
import graphics
import ./game { Game, Input }
import ./garden/garden { Garden }
import ./garden/space { step_seconds }
import ./hand { Gesture, Hand }
import ./keeping
import ./paint/picture
import ./report { Report }

pub var has_gpu: Bool? = none
pub var player = Hand()
pub var figures = Report {}
pub var is_slow = false
pub var shows_puzzles = false
pub var shows_help = false

var screen: HTMLCanvasElement? = none
var inputs: List<Input> = []

pub fn paint_on(canvas: HTMLCanvasElement) { @screen = canvas }
pub fn ask(input: Input) { @inputs.push(input) }
pub fn toggle_slow_motion() { @is_slow = not @is_slow }

// A pointer that's down still reports to the canvas behind a dialog, where all it may do is leave.
pub fn send(gesture: Gesture) {
  if not (@shows_puzzles or @shows_help) or gesture is :move_away { ask(:gesture(gesture)) }
}

// Nothing moves behind the list, so the garden is left as it was last seen, and a shower can't end
// while the player is leaving it.
pub fn show_puzzles(is_shown: Bool) {
  if is_shown { send(:release) }
  @shows_puzzles = is_shown
}

pub fn show_help(is_shown: Bool) {
  if is_shown { send(:release) }
  @shows_help = is_shown
}

// A browser may take its GPU away, as after a long sleep, and then have none for a while.
task find_gpu {
  loop {
    @has_gpu = await gpu.start()
    if @has_gpu == true {
      await gpu.lost()
      @has_gpu = none
    }

    await sleep(2s)
  }
}

// The page opens partway through a shower, so that there's already water on the leaves.
pub fn opening_garden() -> Garden {
  var garden = Garden(1)
  garden.run_for(6)
  garden
}

// The garden keeps nothing on the GPU, so it outlasts the loss of one.
task run {
  var game = Game(opening_garden())
  var last_frame = await Window.next_frame(), unspent = step_seconds / 4
  loop {
    now = await Window.next_frame()
    for input in replace(edit @inputs, []) { game.apply(input) }

    // Steps are all the same length. A hidden tab gets no frames, so the gap is limited.
    elapsed = F32(now - last_frame) / (if @is_slow { 3000 } else { 1000 })
    if not @shows_puzzles { unspent = min(unspent + elapsed, 6.25 * step_seconds) }
    last_frame = now
    while unspent >= step_seconds {
      if game.step() is some(outcome) { keeping.keep(outcome) }
      unspent -= step_seconds
    }

    @player = game.player()
    @figures = Report.of(game)
    if @has_gpu == true and @screen is some(canvas) {
      graphics.resize_to_display(canvas)
      picture.draw(game, canvas)
    }
  }
}
