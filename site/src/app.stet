// The page: a canvas that fills the window, with the controls over it.
import browser
import shading { Vec2, vec2 }
import widgets/tooltips { Tooltips }
import ./controls { Toolbar }
import ./hand { Gesture }
import ./keeping
import ./paint/light { camera }
import ./panels { Chains, Result, Summary }
import ./play

// Where the pointer is in the garden.
fn place_of(event: PointerEvent) -> Vec2 {
  size = vec2(F32(event.width), F32(event.height)).max(vec2(1, 1))
  shown = camera(size.x / size.y)
  shown.top_left + vec2(F32(event.x), F32(event.y)) / size * shown.size
}

// Only the finger that pressed first is followed, or a leaf would jump between two.
var pressing: Int? = none

fn is_followed(event: PointerEvent) -> Bool { @pressing is none or @pressing == event.id }

fn press(event: PointerEvent) {
  if event.button != 0 or not is_followed(event) { return }
  @pressing = event.id
  play.send(:press(place_of(event)))
}

fn let_go(event: PointerEvent, gesture: Gesture) {
  if not is_followed(event) { return }
  @pressing = none
  play.send(gesture)
}

view Page() {
  <main class="dark" on.keydown={controls.press_key(event)}>
    <canvas
      role="img"
      aria-label="A big plant stands between a rain cloud and a pot that's sheltered by a roof."
      class="tool-{play.player.tool.name}"
      class.over-leaf={play.player.pointing_along is not none}
      on.mount={play.paint_on(element)}
      on.pointerdown={press(event)}
      on.pointermove={if is_followed(event) { play.send(:move(place_of(event))) }}
      on.pointerup={let_go(event, :release)}
      on.pointerleave={let_go(event, :move_away)}
      on.pointercancel={let_go(event, :withdraw)}
    ></canvas>
    <div class="panels">
      <Summary report={play.figures}/>
      <div class="result" role="status">
        if play.figures.progress?.stage is some(:scored(score)) {
          <Result score={score} is_new_best={keeping.is_new_best}/>
        }
      </div>
      <Chains rows={play.figures.chains}/>
    </div>
    <footer>
      <p class="advice"><span class="glass">{play.figures.advice}</span></p>
      <Toolbar/>
    </footer>
    if play.has_gpu == false {
      <p class="no-gpu" role="alert">"This page needs a browser that has WebGPU."</p>
    }
    <Tooltips/>
  </main>
}
