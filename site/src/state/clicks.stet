// A button in a card or a dialog can take that card away, or scroll the board into its place. The
// second half of a double click then lands on the picture, where it mustn't count as a press.
import browser

const double_click_ms = 400.0
const card_buttons = ".notice button, .tile button, dialog button"

var last_card_click: F64? = none

// This hears each click before its button does, while the card is still there.
task listen {
  document.on_click(click => {
    is_on_card = click.target?.as<Element>()?.closest(card_buttons) is not none

    // A key that presses a button sends a click too, but with a count of 0.
    if is_on_card and click.detail > 0 { @last_card_click = window.performance.now() }
  }, capture: true)
}

pub fn is_too_soon(time_stamp: F64) -> Bool {
  @last_card_click is some(clicked) and time_stamp - clicked < double_click_ms
}
