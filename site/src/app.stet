// The page: it steps the garden 60 times a second, and paints it on each frame.
import browser
import gpu
import graphics
import ./garden/garden { Garden }
import ./garden/space { step_seconds }
import ./paint/picture

var screen: HTMLCanvasElement? = none
var has_gpu: Bool? = none

// A browser may take its GPU away, as after a long sleep, and then have none for a while.
task find_gpu {
  loop {
    @has_gpu = await gpu.start()
    if @has_gpu == true {
      await gpu.lost()
      @has_gpu = none
    }

    await sleep(2s)
  }
}

// The page opens partway through a shower, so that there's already water on the leaves.
fn opening_garden() -> Garden {
  var garden = Garden(1)
  garden.run_for(6)
  garden
}

// The garden keeps nothing on the GPU, so it outlasts the loss of one.
task play {
  var garden = opening_garden()
  var last_frame = await Window.next_frame(), unspent = step_seconds / 4
  loop {
    now = await Window.next_frame()

    // Steps are all the same length. A hidden tab gets no frames, so the gap is limited.
    unspent = min(unspent + F32(now - last_frame) / 1000, 6.25 * step_seconds)
    last_frame = now
    while unspent >= step_seconds {
      garden.step()
      unspent -= step_seconds
    }

    if @has_gpu == true and @screen is some(canvas) {
      graphics.resize_to_display(canvas)
      picture.draw(garden, canvas)
    }
  }
}

view Page() {
  <main>
    <canvas
      role="img"
      aria-label="A big plant stands between a rain cloud and a pot that's sheltered by a roof."
      on.mount={@screen = element}
    ></canvas>
    if @has_gpu == false {
      <p role="alert">"This page needs a browser that has WebGPU."</p>
    }
  </main>
}
