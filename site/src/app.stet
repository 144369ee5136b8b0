// The page: it passes input to the casting, steps it 60 times a second, and draws it on each frame.
import browser
import gpu
import graphics
import shading { Vec2, vec2 }
import ./camera { Camera }
import ./casting { Casting }
import ./front { Hand }
import ./plate { Plate }
import ./scene

const step_ms = 1000.0 / 60.0

// Frames are limited to this many steps, since a hidden tab gets no frames at all.
const most_steps = 4.25

var screen: HTMLCanvasElement? = none
var has_gpu: Bool? = none

// Where the pointer is held down, from (0, 0) to (1, 1) across the window.
var held_at: Vec2? = none

fn hold(event: PointerEvent) {
  @held_at = vec2(F32(event.x / max(event.width, 1.0)), F32(event.y / max(event.height, 1.0)))
}

// A browser may take its GPU away, as after a long sleep, and then have none for a while.
task find_gpu {
  loop {
    @has_gpu = await gpu.start()
    if @has_gpu == true {
      await gpu.lost()
      @has_gpu = none
    }

    await sleep(2s)
  }
}

// The casting outlasts any one GPU, so losing one doesn't lose the strip.
task play {
  run while @screen is some(canvas)

  var cast = Casting(1)
  loop {
    _ = await Window.next_frame()
    if @has_gpu == true { await play_until_gpu_is_lost(edit cast, canvas) }
  }
}

fn play_until_gpu_is_lost(edit cast: Casting, canvas: HTMLCanvasElement) {
  var on_gpu = Plate()
  var last_frame = await Window.next_frame(), unspent = step_ms / 4.0
  loop {
    now = await Window.next_frame()
    if @has_gpu != true { return }
    unspent = min(unspent + now - last_frame, most_steps * step_ms)
    last_frame = now

    graphics.resize_to_display(canvas)
    lens = Camera(canvas.width, canvas.height)
    hand = @held_at.map(uv => Hand { y: F64(lens.place(uv).y), lead: F64(lens.place(uv).x) })
    while unspent >= step_ms {
      cast.step(front.usual_pull, hand)
      unspent -= step_ms
    }

    on_gpu.catch_up(cast)
    scene.draw(canvas, on_gpu, lens)
  }
}

view Page() {
  <main>
    <canvas
      role="img"
      aria-label="Stripes of silver and copper freeze from a glowing melt. Hold the pointer down to bend the front toward it."
      on.mount={@screen = element}
      on.pointerdown={hold(event)}
      on.pointermove={if @held_at is not none { hold(event) }}
      on.pointerup={@held_at = none}
      on.pointercancel={@held_at = none}
    ></canvas>
    if @has_gpu == false { <p>"This page needs WebGPU."</p> }
  </main>
}
