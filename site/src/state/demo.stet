// The game that plays itself on the first screen, over and over.
import ../rules/crops { Crop }
import ../rules/demo { play, round_of }
import ./seed

var crop = Crop.mixed
pub var round = round_of(Crop.mixed.numbers(seed.fresh()))
pub var round_number = 0

pub fn begin(shown: Crop) {
  @crop = shown
  @round = round_of(shown.numbers(seed.fresh()))
  @round_number += 1
}

pub fn pass_time(seconds: F64) {
  if Window.matches_media("(prefers-reduced-motion: reduce)") { return }
  play(edit @round, seconds)
  if @round.game.ending() is not none { begin(@crop) }
}
