// A button in a card or a dialog can take that card away, or scroll the board into its place. The
// second half of a double click then lands on the picture or a control, where it mustn't count.
import browser

const double_click_ms = 400.0
const double_click_pixels = 30.0
const card_buttons = ".notice button, .tile button, dialog button"

data Click { time: F64, x: F64, y: F64 }

var last_card_click: Click? = none

// This hears each click before its button does, while the card is still there.
task listen {
  document.on_click(click => {
    heard = Click { time: window.performance.now(), x: click.client_x, y: click.client_y }
    is_on_control = click.target?.as<Element>()?.closest(".controls button") is not none
    if is_on_control and is_second_half(heard) { click.stop_propagation() }

    is_on_card = click.target?.as<Element>()?.closest(card_buttons) is not none

    // A key that presses a button sends a click too, but with a count of 0.
    if is_on_card and click.detail > 0 { @last_card_click = heard }
  }, capture: true)
}

pub fn is_too_soon(time_stamp: F64) -> Bool {
  @last_card_click is some(clicked) and time_stamp - clicked.time < double_click_ms
}

// A control works at once for a pointer that has moved to it.
fn is_second_half(second: Click) -> Bool {
  first = @last_card_click else return false
  is_too_soon(second.time) and (second.x - first.x).hypot(second.y - first.y) < double_click_pixels
}
