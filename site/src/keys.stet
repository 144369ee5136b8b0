// The keyboard's shortcuts.
import shading { vec2 }
import widgets/shortcuts { Command, Listener }
import ./controls
import ./front { Hand, longest_lead }
import ./handover
import ./laying
import ./mode
import ./mold
import ./sliders
import ./solid_shader { Look }
import ./viewpoint

pub type Shortcut =
  | faster
  | slower
  | nudge_right
  | nudge_left
  | nudge_up
  | nudge_down
  | let_go
  | pause
  | student
  | marks
  | look
  | closer
  | farther
  | measure
  | lay
  | older
  | newer
  | oldest
  | newest
  | about

pub const commands: List<Command<Shortcut>> = [
  Command { id: :faster, label: "Pull faster", keys: "right" },
  Command { id: :slower, label: "Pull slower", keys: "left" },
  Command { id: :nudge_right, label: "Move the hand or the view right", keys: "shift+right" },
  Command { id: :nudge_left, label: "Move the hand or the view left", keys: "shift+left" },
  Command { id: :nudge_up, label: "Move the hand or the view up", keys: "shift+up" },
  Command { id: :nudge_down, label: "Move the hand or the view down", keys: "shift+down" },
  Command { id: :let_go, label: "Let go of the front", keys: "escape" },
  Command { id: :pause, label: "Pause or resume", keys: "p" },
  Command { id: :student, label: "Hand over to the student, or take over", keys: "s" },
  Command { id: :marks, label: "Mark the forks and endings", keys: "m" },
  Command { id: :look, label: "Change the look", keys: "l" },
  Command { id: :closer, label: "Look closer", keys: "up" },
  Command { id: :farther, label: "Step back", keys: "down" },
  Command { id: :measure, label: "Measure, or stop measuring", keys: "r" },
  Command { id: :about, label: "How it works", keys: "?" },
]

// These keys are left to the browser, except while measuring.
pub const measuring_commands: List<Command<Shortcut>> = [
  Command { id: :lay, label: "Lay a test line at the view's middle", keys: "t" },
  Command { id: :older, label: "Go back by a window", keys: "pageup" },
  Command { id: :newer, label: "Go forward by a window", keys: "pagedown" },
  Command { id: :oldest, label: "Go to the oldest strip", keys: "home" },
  Command { id: :newest, label: "Go to the front", keys: "end" },
]

var listener = Listener()

pub fn press(event: KeyEvent) {
  offered = if mode.is_measuring { commands + measuring_commands } else { commands }
  shortcut = @listener.press(event, offered) else return
  match shortcut {
    :faster => sliders.set_speed(sliders.speed + 5)
    :slower => sliders.set_speed(sliders.speed - 5)
    :nudge_right => nudge(1.0, 0.0)
    :nudge_left => nudge(-1.0, 0.0)
    :nudge_up => nudge(0.0, -1.0)
    :nudge_down => nudge(0.0, 1.0)
    :let_go => handover.let_go()
    :pause => controls.toggle_pause()
    :student => controls.toggle_student()
    :marks => controls.toggle_marks()
    :closer => viewpoint.zoom_by(2.0)
    :farther => viewpoint.zoom_by(0.5)
    :measure => if not event.repeat { controls.toggle_measuring() }
    :lay => if not event.repeat { laying.lay_at_middle() }
    :older => viewpoint.move_along(-1.0)
    :newer => viewpoint.move_along(1.0)
    :oldest => viewpoint.go_to(vec2(0, 0.5))
    :newest => viewpoint.go_to(vec2(1, 0.5))
    :about => controls.toggle_about()
    :look => controls.choose_look(Look.all[(Int(controls.look) + 1) % Look.all.size])
  }
}

// ## Shift and an arrow

// The directions are the window's. A key moves the view by a tenth of the window.
fn nudge(right: F64, down: F64) {
  if mode.is_measuring {
    viewpoint.move_by(right / 10.0, down / 10.0)
  } else {
    move_hand(right, down)
  }
}

// A key moves the hand by this many lanes or columns.
const hand_step = 32.0

// The hand starts at the middle of the furnace, and stays where it's put until it's let go. A tall
// window turns the mold.
fn move_hand(right: F64, down: F64) {
  hand = match handover.grip {
    some(:pointer(_)) => return
    some(:keys(held)) => held
    none => Hand { y: mold.width / 2.0, lead: 0.0 }
  }

  (width, height) = Window.size()
  (along, across) = if height > width { (-down, right) } else { (right, down) }
  y = (hand.y + across * hand_step).clamp(0.0, mold.width)
  lead = (hand.lead + along * hand_step).clamp(-longest_lead, longest_lead)
  handover.take_hold(:keys(Hand { y, lead }))
}
