// The keyboard. A key that has no job just now is left to the browser.
import widgets/shortcuts { Command }
import ../rules/round { Control }
import ./arcade
import ./focus
import ./mode
import ./solving

pub type Job = control(Control) | pause | resume

const playing_keys: List<Command<Job>> = [
  Command { id: Job.control(:rotate), label: "Rotate the fork", keys: "space" },
  Command { id: Job.control(:roll_on), label: "Roll on to the next fork", keys: "down" },
  Command { id: Job.pause, label: "Pause the game", keys: "p" },
]

const undo_keys: List<Command<Job>> = [
  Command { id: Job.control(:undo), label: "Undo, in practice or a puzzle", keys: "u" },
]

pub const all_keys: List<Command<Job>> = playing_keys + undo_keys

const paused_keys: List<Command<Job>> = [
  Command { id: Job.resume, label: "Resume", keys: "p" },
  Command { id: Job.resume, label: "Resume", keys: "space" },
]

var listener = shortcuts.Listener()

live commands: List<Command<Job>> = match mode.current {
  :play if arcade.phase == :playing and arcade.can_undo => all_keys
  :play if arcade.phase == :playing => playing_keys
  :play if arcade.phase == :paused => paused_keys
  :play if arcade.can_undo => undo_keys
  :puzzles if solving.is_active => all_keys
  :puzzles => undo_keys
  else => []
}

pub fn hear(event: KeyEvent) {
  // With no fork to rotate, Space belongs to the button that has the focus, such as Quit.
  if @commands == paused_keys and event.key == " " and focus.is_on_button() { return }

  job = @listener.press(event, @commands) else return

  // A held key would swing a fork back and forth, or rush the fruit to the floor.
  if event.repeat { return }
  match job {
    :control(control) => mode.apply(control)
    :pause => arcade.pause()
    :resume => arcade.resume()
  }
}
