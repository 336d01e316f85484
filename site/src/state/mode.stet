// Which screen is showing. The other one keeps its place, and its clock stands still.
import ./arcade
import ./solving

pub table Mode | title: Str {
  play         | "Play"
  puzzles      | "Puzzles"
}

pub var current = Mode.play

pub fn choose(chosen: Mode) {
  if chosen != :play { arcade.pause() }
  @current = chosen
}

pub fn pass_time(seconds: F64) {
  match @current {
    :play => arcade.pass_time(seconds)
    :puzzles => solving.pass_time(seconds)
  }
}
