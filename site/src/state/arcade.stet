// The state of the main game, in which fruit keeps coming until a branch touches the floor.
import ../rules/crops { Crop }
import ../rules/game { Game }
import ../rules/round { Round }

pub type Phase = ready | playing | over

pub var round = Round(Game([], crops.floor), true)
var has_started = false

pub live phase: Phase = if not @has_started {
  :ready
} else if @round.game.ending() is not none {
  :over
} else {
  :playing
}

pub fn start() {
  @round = Round(Game(Crop.mixed.numbers(Random.below(1_000_000_000)), crops.floor), true)
  @has_started = true
  Window.focus("rotate")
}

pub fn press() {
  if @phase == :playing { _ = @round.press() }
}

pub fn roll_on() {
  if @phase == :playing { @round.roll_on() }
}

pub fn pass_time(seconds: F64) {
  if @phase == :playing { @round.pass_time(seconds) }
}
