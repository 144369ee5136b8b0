// The page: it passes input to the controls, steps the bench 60 times a second, and draws each
// frame.
import browser
import gpu
import graphics
import widgets/tooltips { Tooltips }
import ./about { About, Account }
import ./bench { Bench }
import ./controls
import ./keepsake
import ./keys
import ./laying
import ./mode
import ./notebook_panel { NotebookPanel }
import ./notebook_state
import ./panel { Caption, Tally, Toolbar }
import ./plate { Plate }
import ./pointer
import ./seeds { RandomSeeds, Seeds }
import ./units
import ./viewpoint

with Seeds = RandomSeeds {}

const step_ms = 1000.0 / units.steps_per_second

// Frames are limited to this many steps, since a hidden tab gets no frames at all.
const most_steps = 4.25

var screen: HTMLCanvasElement? = none
var has_gpu: Bool? = none
var tally = Tally {}
var accounts: List<Account> = []

// A browser may take its GPU away, as after a long sleep, and then have none for a while. The
// casting outlasts any one GPU, so losing one doesn't lose the strip.
task play {
  run while @screen is some(canvas)

  // A second bench would start a new strip.
  claim Bench.new.calls.size <= 1

  var work = Bench(Seeds.next())
  loop {
    // Only this task asks for a GPU, so it never gets one while it still has the last one's plate.
    @has_gpu = await gpu.start()
    if @has_gpu == true {
      watch_gpu()
      await play_until_gpu_is_lost(edit work, canvas)
    }

    await sleep(2s)
  }
}

action watch_gpu() {
  restart if running

  await gpu.lost()
  @has_gpu = none
}

fn play_until_gpu_is_lost(edit work: Bench, canvas: HTMLCanvasElement) {
  var plate = Plate()
  var last_frame = await Window.next_frame(), unspent = step_ms / 4.0
  loop {
    now = await Window.next_frame()
    if @has_gpu != true { return }
    unspent = min(unspent + now - last_frame, most_steps * step_ms)
    last_frame = now

    laying.read_new_lines(work.cast.strip)
    graphics.resize_to_display(canvas)
    while unspent >= step_ms {
      work.step(canvas, mode.is_measuring)
      unspent -= step_ms
    }

    work.draw(canvas, edit plate)
    if keepsake.is_wanted { keepsake.save(work.portrait(plate)) }
    @tally = Tally.of(work.cast)
    viewpoint.see(work.sight(canvas))
    if controls.shows_about { @accounts = about.accounts_of(work.cast.melt) }
  }
}

view Page() {
  <main class="dark" class.measuring={mode.is_measuring} on.keydown={keys.press(event)}>
    <canvas
      role="img"
      aria-label="Stripes of silver and copper freeze from a glowing melt. Hold the pointer down to bend the front toward it, or use Shift and the arrow keys. While measuring, the pointer or T lays a test line."
      on.mount={@screen = element}
      on.pointerdown={pointer.press(event)}
      on.pointermove={pointer.move(event)}
      on.pointerup={pointer.lift(event)}
      on.pointercancel={pointer.cancel(event)}
      on.wheel.prevent={pointer.turn_wheel(event)}
      on.contextmenu={if mode.is_measuring { event.prevent_default() }}
    ></canvas>
    if mode.is_measuring { <div class="reticle"></div> }
    <Caption tally={@tally}/>
    if mode.is_measuring or not notebook_state.book.entries.is_empty() { <NotebookPanel/> }
    <Toolbar/>
    <Tooltips/>
    if controls.shows_about {
      <About accounts={@accounts} on.close={controls.toggle_about()}/>
    }
    if @has_gpu == false { <p class="no-gpu">"This page needs WebGPU."</p> }
  </main>
}
