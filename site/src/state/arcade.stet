// The main game, in which fruit comes until it runs out or touches the floor.
import ../rules/crops
import ../rules/game { Game }
import ../rules/round { Control, Round }
import ./focus
import ./records
import ./results_dialog

// While there's no game, the board shows the demo in its place.
pub type Phase = demo | playing | paused | over

// The latest game. Before the first, it's an empty one that's never shown.
pub var round = Round(Game([], crops.floor), false)
pub var round_number = 0
var has_game = false
var is_paused = false

pub live phase: Phase = if not @has_game {
  :demo
} else if @round.game.ending() is not none {
  :over
} else if @is_paused {
  :paused
} else {
  :playing
}

pub live is_on_floor = @round.game.ending() == some(:touched_floor)
pub live can_undo = @phase is :playing | :over and @round.can_undo() and not results_dialog.is_open

pub fn begin(take fresh: Round) {
  @round = fresh
  @round_number += 1
  @has_game = true
  results_dialog.reset()
  resume()
}

pub fn leave() {
  @has_game = false
  results_dialog.reset()
}

pub fn pause() {
  if @phase == :playing { @is_paused = true }
}

pub fn resume() {
  @is_paused = false
  focus.to_board()
}

task pause_when_away {
  loop {
    await Window.wait_for(["blur", "visibilitychange"])
    if @round.is_timed { pause() }
  }
}

pub fn apply(control: Control) {
  is_allowed = if control == :undo { @can_undo } else { @phase == :playing }
  if not is_allowed { return }
  @round.apply(control)
  note_score()

  // Undo may have taken back an ending, and the next one gets fresh results.
  if control == :undo { results_dialog.reset() }
}

// Returns whether the number was taken.
pub fn add(number: Int) -> Bool {
  if @phase != :playing or not @round.add(number) { return false }
  focus.to_board()
  true
}

pub fn pass_time(seconds: F64) {
  if @phase != :playing { return }
  @round.pass_time(seconds)
  note_score()
}

// A best score is saved as it's reached, so it isn't lost if the game is left unfinished.
fn note_score() { records.note_score(@round) }
