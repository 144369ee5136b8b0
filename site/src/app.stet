// The page: it passes input to the casting, steps it 60 times a second, and draws it on each frame.
import browser
import gpu
import graphics
import widgets/tooltips { Tooltips }
import ./badges
import ./camera { Camera }
import ./casting { Casting }
import ./controls
import ./front { Hand }
import ./keys
import ./panel { Caption, Tally, Toolbar }
import ./plate { Plate }
import ./scene { Scene }
import ./student

const step_ms = 1000.0 / 60.0

// Frames are limited to this many steps, since a hidden tab gets no frames at all.
const most_steps = 4.25

// The strip is this long when the page opens, which fills all but the widest windows.
const head_start_columns = 800.0

var seed = u32(Random.below(1_000_000_000))
var screen: HTMLCanvasElement? = none
var has_gpu: Bool? = none
var tally = Tally {}

// A browser may take its GPU away, as after a long sleep, and then have none for a while.
task find_gpu {
  loop {
    @has_gpu = await gpu.start()
    if @has_gpu == true {
      await gpu.lost()
      @has_gpu = none
    }

    await sleep(2s)
  }
}

// The casting outlasts any one GPU, so losing one doesn't lose the strip.
task play {
  run while @screen is some(canvas)

  var cast = student.head_start(@seed, head_start_columns)
  loop {
    _ = await Window.next_frame()
    if @has_gpu == true { await play_until_gpu_is_lost(edit cast, canvas) }
  }
}

fn play_until_gpu_is_lost(edit cast: Casting, canvas: HTMLCanvasElement) {
  var on_gpu = Plate()
  var last_frame = await Window.next_frame(), unspent = step_ms / 4.0
  loop {
    now = await Window.next_frame()
    if @has_gpu != true { return }
    unspent = min(unspent + now - last_frame, most_steps * step_ms)
    last_frame = now

    graphics.resize_to_display(canvas)
    lens = Camera(canvas.width, canvas.height)
    while unspent >= step_ms {
      if not controls.is_paused { step(edit cast, lens) }
      unspent -= step_ms
    }

    @tally = Tally { stripes: cast.stripes.all.size, forks: cast.forks, endings: cast.endings }
    on_gpu.catch_up(cast)
    overlay = badges.all(cast, hand_on_front(cast, lens), controls.shows_marks, lens)
    Scene { lens, look: controls.look, time: F32(cast.steps) / 60 }.draw(canvas, on_gpu, overlay)
  }
}

fn step(edit cast: Casting, lens: Camera) {
  if controls.is_student_working {
    controls.follow_student(student.pose(@seed, cast.steps).pull)
  }

  cast.step(controls.pull, hand_on_front(cast, lens))
}

fn hand_on_front(cast: Casting, lens: Camera) -> Hand? {
  if controls.is_student_working { return student.pose(@seed, cast.steps).grip() }
  place = lens.place(try controls.held_at)
  Hand { y: F64(place.y), lead: F64(place.x) }
}

view Page() {
  <main class="dark" on.keydown={keys.press(event)}>
    <canvas
      role="img"
      aria-label="Stripes of silver and copper freeze from a glowing melt. Hold the pointer down to bend the front toward it."
      on.mount={@screen = element}
      on.pointerdown={controls.hold(event)}
      on.pointermove={if controls.held_at is not none { controls.hold(event) }}
      on.pointerup={controls.let_go()}
      on.pointercancel={controls.let_go()}
    ></canvas>
    <Caption tally={@tally}/>
    <Toolbar/>
    <Tooltips/>
    if @has_gpu == false { <p class="no-gpu">"This page needs WebGPU."</p> }
  </main>
}
