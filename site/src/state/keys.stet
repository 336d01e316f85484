// The keyboard. A key that has no job just now is left to the browser.
import browser
import widgets/shortcuts { Command }
import ../rules/round { Control }
import ./arcade
import ./mode
import ./solving

pub type Job = control(Control) | pause | resume

const playing_keys: List<Command<Job>> = [
  Command { id: Job.control(:rotate), label: "Rotate the fork", keys: "space" },
  Command { id: Job.control(:roll_on), label: "Roll on to the next fork", keys: "down" },
  Command { id: Job.pause, label: "Pause the game", keys: "p" },
]

const undo_keys: List<Command<Job>> = [
  Command { id: Job.control(:undo), label: "Undo, in practice or a puzzle", keys: "u" },
]

pub const all_keys: List<Command<Job>> = playing_keys + undo_keys

const paused_keys: List<Command<Job>> = [
  Command { id: Job.resume, label: "Resume", keys: "p" },
  Command { id: Job.resume, label: "Resume", keys: "space" },
]

var listener = shortcuts.Listener()

live commands: List<Command<Job>> = match mode.current {
  :play if arcade.phase == :playing and arcade.can_undo => all_keys
  :play if arcade.phase == :playing => playing_keys
  :play if arcade.phase == :paused => paused_keys
  :play if arcade.can_undo => undo_keys
  :puzzles if solving.is_active => all_keys
  :puzzles => undo_keys
  else => []
}

pub fn hear(event: KeyEvent) {
  // With no fork to rotate, Space belongs to the button that has the focus, such as Quit.
  if @commands == paused_keys and event.key == " " and is_on_button() { return }

  job = @listener.press(event, @commands) else return

  // A held key would swing a fork back and forth, or rush the fruit to the floor.
  if event.repeat { return }
  match job {
    :control(control) => mode.apply(control)
    :pause => arcade.pause()
    :resume => arcade.resume()
  }
}

const second_enter_ms = 400.0

var is_enter_down = false

// When an Enter brought the focus to the button that has it, if one did.
var focus_entered_at: F64? = none

// A quick second Enter mustn't press a button that the first moved the focus to. This listens on
// the document, since a key that's pressed in a dialog never reaches `hear`.
task drop_second_enter {
  document.on_keydown(key => {
    @is_enter_down = key.key == "Enter"
    if not @is_enter_down { return }
    if @focus_entered_at is some(time) and window.performance.now() - time < second_enter_ms {
      key.prevent_default()
      key.stop_propagation()
    }
  }, capture: true)

  document.on_keyup(key => if key.key == "Enter" { @is_enter_down = false }, capture: true)
  document.on_focusin(_ => {
    @focus_entered_at = if @is_enter_down and is_on_button() {
      window.performance.now()
    } else {
      none
    }
  })
}

fn is_on_button() -> Bool { document.query_selector("button:focus") is not none }
