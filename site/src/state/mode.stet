// Which screen is showing, and so gets the player's controls and the time. The other one keeps its
// place.
import ../rules/round { Control }
import ./arcade
import ./demo
import ./solving

pub table Mode | title: Str {
  play         | "Play"
  puzzles      | "Puzzles"
}

pub var current = Mode.play

pub fn choose(chosen: Mode) {
  if chosen != :play { arcade.pause() }
  @current = chosen
}

pub fn apply(control: Control) {
  match @current {
    :play => arcade.apply(control)
    :puzzles => solving.apply(control)
  }
}

pub fn pass_time(seconds: F64) {
  match @current {
    :play if arcade.phase == :demo => demo.pass_time(seconds)
    :play => arcade.pass_time(seconds)
    :puzzles => solving.pass_time(seconds)
  }
}
