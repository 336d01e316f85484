// The box that a number is typed in, to be added in the middle of practice.
import ../rules/entry { Entry }
import ./arcade

pub var text = ""

// The game in which that text was refused, by its round number, so a new one has no message.
var refused_in: Int? = none

// This follows the game, so it's still true when the fruit that it speaks of attaches.
pub live message: Text? = if @refused_in == arcade.round_number {
  Entry(@text, arcade.round.game).refusal()
} else {
  none
}

pub fn set_text(typed: Str) {
  @text = typed
  @refused_in = none
}

pub fn submit() {
  if Entry(@text, arcade.round.game) is :good(number) {
    if arcade.add(number) { set_text("") }
  } else {
    @refused_in = arcade.round_number
  }
}
