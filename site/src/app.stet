// The page: a canvas that fills the window, with the controls over it.
import browser
import shading { Vec2, vec2 }
import widgets/tooltips { Tooltips }
import ./controls { Toolbar }
import ./paint/light { camera }
import ./panels { Chains, Summary }
import ./play

// Where the pointer is in the garden.
fn place_of(event: PointerEvent) -> Vec2 {
  size = vec2(F32(event.width), F32(event.height)).max(vec2(1, 1))
  shown = camera(size.x / size.y)
  shown.top_left + vec2(F32(event.x), F32(event.y)) / size * shown.size
}

view Page() {
  <main class="dark" on.keydown={controls.press_key(event)}>
    <canvas
      role="img"
      aria-label="A big plant stands between a rain cloud and a pot that's sheltered by a roof."
      class="tool-{play.player.tool.name}"
      class.over-leaf={play.player.pointing_along is not none}
      on.mount={play.paint_on(element)}
      on.pointerdown={if event.button == 0 { play.send(:press(place_of(event))) }}
      on.pointermove={play.send(:move(place_of(event)))}
      on.pointerup={play.send(:release)}
      on.pointerleave={play.send(:withdraw)}
      on.pointercancel={play.send(:withdraw)}
    ></canvas>
    <Summary report={play.figures}/>
    <Chains rows={play.figures.chains}/>
    <footer>
      <p class="advice">{play.figures.advice}</p>
      <Toolbar/>
    </footer>
    if play.has_gpu == false {
      <p class="no-gpu" role="alert">"This page needs a browser that has WebGPU."</p>
    }
    <Tooltips/>
  </main>
}
