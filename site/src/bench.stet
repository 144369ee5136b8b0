// The workbench, which joins the controls and the student to the casting and its picture.
import browser
import graphics { Texture }
import shading { vec2 }
import ./badges
import ./camera { Camera, Dolly }
import ./casting { Casting }
import ./controls
import ./front { Hand }
import ./handover
import ./laying
import ./mold
import ./notebook_state
import ./plate { Plate }
import ./scene { Scene }
import ./sight { Sight }
import ./sliders
import ./student
import ./viewpoint

// The strip is this long when the page opens, which fills all but the widest windows.
const head_start_columns = 800.0

// `hand` is the one that's on the front now, whether it's the student's or the person's.
pub type Bench {
  pub readonly cast: Casting,
  seed: u32,
  hand: Hand? = none,
  dolly: Dolly = Dolly {},
}
  // No method swaps the casting for another.
  claim every method { @cast.continues(old @cast) }

pub fn Bench.new(seed: u32) -> Bench {
  Bench { cast: student.head_start(seed, head_start_columns), seed }
}

fn Bench.camera(self, canvas: HTMLCanvasElement) -> Camera {
  @camera_of_size(canvas.width, canvas.height)
}

fn Bench.camera_of_size(self, width: Int, height: Int) -> Camera {
  at_front = Camera(width, height, @dolly.zoom, @dolly.focus)
  if viewpoint.middle is some(place) { at_front.centered_on(place) } else { at_front }
}

// This counts the page's pixels. The canvas may have more of its own, or fewer.
pub fn Bench.sight(self, canvas: HTMLCanvasElement) -> Sight {
  Sight.of(@cast, @camera_of_size(canvas.client_width, canvas.client_height))
}

// A sixtieth of a second passes. The camera goes on moving during a pause.
pub fn Bench.step(edit self, canvas: HTMLCanvasElement, is_measuring: Bool) {
  // Measuring never changes the casting.
  claim if is_measuring { identical(@cast, old @cast) }

  if handover.student == :at_work {
    pose = student.pose(@seed, @cast.steps)
    sliders.follow_student(pose.pull)
    @hand = pose.grip()
  } else {
    @hand = persons_hand(@camera(canvas))
  }

  if not (controls.is_paused or is_measuring) { @cast.step(sliders.pull, @hand, sliders.mix) }
  viewpoint.limit_zoom(@camera(canvas).zoom_to_fit(F32(@cast.length())))
  @follow_hand()
}

fn persons_hand(lens: Camera) -> Hand? {
  match try handover.grip {
    :keys(hand) => hand
    :pointer(drag) => {
      place = lens.place_of_drag(drag)
      Hand { y: F64(place.y), lead: F64(place.x) }
    }
  }
}

fn Bench.follow_hand(edit self) {
  y = @dolly.focus.y
  lead = @cast.front.reach_at(mold.to_ticks(F64(y))) - @cast.front.furnace
  @dolly.glide(viewpoint.zoom, vec2(F32(lead), if @hand is some(hand) { F32(hand.y) } else { y }))
}

fn Bench.scene(self, lens: Camera) -> Scene {
  Scene { lens, look: controls.look, time: F32(@cast.steps) / 60 }
}

pub fn Bench.draw(self, canvas: HTMLCanvasElement, edit plate: Plate) {
  lens = @camera(canvas)
  plate.catch_up(@cast)
  (entries, chosen) = (notebook_state.book.entries, notebook_state.chosen)
  overlay = badges.all(@cast, @hand, controls.shows_marks, lens)
    + badges.test_lines(entries, chosen, laying.draft(), Sight.of(@cast, lens))
  @scene(lens).draw(canvas, plate, overlay)
}

// Every GPU allows a picture that's this wide.
const widest_picture = 8192

// The whole strip in one row, from its start to the melt. A short one gets more pixels.
pub fn Bench.portrait(self, plate: Plate) -> Texture {
  size = vec2(F32(front.longest_lead) + 70 - plate.start, camera.mold_width)
  pixel = max(size.x / widest_picture, 0.5)
  lens = Camera { corner: vec2(plate.start, 0), size, pixel, is_turned: false }
  @scene(lens).to_texture(
    plate,
    (size.x / pixel).to_int_clamped(1, widest_picture),
    (size.y / pixel).to_int_clamped(1, widest_picture),
  )
}
