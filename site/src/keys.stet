// The keyboard's shortcuts.
import shading { vec2 }
import widgets/shortcuts { Command, Listener }
import ./controls
import ./handover
import ./laying
import ./mode
import ./solid_shader { Look }
import ./viewpoint

pub type Shortcut =
  | faster
  | slower
  | hand_right
  | hand_left
  | hand_up
  | hand_down
  | let_go
  | pause
  | student
  | marks
  | look
  | closer
  | farther
  | measure
  | lay
  | older
  | newer
  | oldest
  | newest
  | about

pub const commands: List<Command<Shortcut>> = [
  Command { id: :faster, label: "Pull faster", keys: "right" },
  Command { id: :slower, label: "Pull slower", keys: "left" },
  Command { id: :hand_right, label: "Move the hand or the view right", keys: "shift+right" },
  Command { id: :hand_left, label: "Move the hand or the view left", keys: "shift+left" },
  Command { id: :hand_up, label: "Move the hand or the view up", keys: "shift+up" },
  Command { id: :hand_down, label: "Move the hand or the view down", keys: "shift+down" },
  Command { id: :let_go, label: "Let go of the front", keys: "escape" },
  Command { id: :pause, label: "Pause or resume", keys: "p" },
  Command { id: :student, label: "Hand over to the student, or take over", keys: "s" },
  Command { id: :marks, label: "Mark the forks and endings", keys: "m" },
  Command { id: :look, label: "Change the look", keys: "l" },
  Command { id: :closer, label: "Look closer", keys: "up" },
  Command { id: :farther, label: "Step back", keys: "down" },
  Command { id: :measure, label: "Measure, or stop measuring", keys: "r" },
  Command { id: :about, label: "How it works", keys: "?" },
]

// These keys are left to the browser, except while measuring.
pub const measuring_commands: List<Command<Shortcut>> = [
  Command { id: :lay, label: "Lay a test line at the view's middle", keys: "t" },
  Command { id: :older, label: "Go back by a window", keys: "pageup" },
  Command { id: :newer, label: "Go forward by a window", keys: "pagedown" },
  Command { id: :oldest, label: "Go to the oldest strip", keys: "home" },
  Command { id: :newest, label: "Go to the front", keys: "end" },
]

// The browser moves a slider that has the focus with these keys, unless a shortcut takes them.
const slider_keys: List<Text> = [
  "ArrowLeft", "ArrowRight", "ArrowUp", "ArrowDown", "PageUp", "PageDown", "Home", "End",
]

pub fn keep_for_slider(event: KeyEvent) {
  if slider_keys.has(event.key) and not event.shift { event.stop_propagation() }
}

var listener = Listener()

pub fn press(event: KeyEvent) {
  offered = if mode.is_measuring { commands + measuring_commands } else { commands }
  shortcut = @listener.press(event, offered) else return
  match shortcut {
    :faster => controls.slide_to(controls.slider + 5)
    :slower => controls.slide_to(controls.slider - 5)
    :hand_right => controls.nudge_hand(1.0, 0.0)
    :hand_left => controls.nudge_hand(-1.0, 0.0)
    :hand_up => controls.nudge_hand(0.0, -1.0)
    :hand_down => controls.nudge_hand(0.0, 1.0)
    :let_go => handover.let_go()
    :pause => controls.toggle_pause()
    :student => controls.toggle_student()
    :marks => controls.toggle_marks()
    :closer => viewpoint.zoom_by(2.0)
    :farther => viewpoint.zoom_by(0.5)
    :measure => if not event.repeat { controls.toggle_measuring() }
    :lay => if not event.repeat { laying.lay_at_middle() }
    :older => viewpoint.move_along(-1.0)
    :newer => viewpoint.move_along(1.0)
    :oldest => viewpoint.go_to(vec2(0, 0.5))
    :newest => viewpoint.go_to(vec2(1, 0.5))
    :about => controls.toggle_about()
    :look => controls.choose_look(Look.all[(Int(controls.look) + 1) % Look.all.size])
  }
}
