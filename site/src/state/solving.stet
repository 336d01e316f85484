// The state of the puzzle that's open.
import ../rules/puzzles
import ../rules/round { Control, Round }
import ./focus
import ./records

pub var index = 0
pub var round = Round(puzzles.all[0].game(), false)
pub var round_number = 0

pub live puzzle = puzzles.all[@index]
pub live is_active = @round.game.ending() is none

pub fn open(chosen: Int) {
  @index = chosen
  try_again()
}

pub fn try_again() {
  @round = Round(@puzzle.game(), false)
  @round_number += 1
  focus.to_board()
}

pub fn apply(control: Control) {
  @round.apply(control)
  if control == :roll_on and @round.game.ending() == some(:basket_empty) {
    records.note_solution(@puzzle.title, @round.game.rotations)
  }
}

pub fn pass_time(seconds: F64) { @round.pass_time(seconds) }
