// A click, a tap or an Enter can change what's under the pointer or the focus. The second half of a
// double press would then work something that the player never aimed at, so it's dropped.
import browser
import ./focus

const double_press_ms = 400.0
const double_click_pixels = 30.0
const card_buttons = ".notice button, .tile button, dialog button"

data Click { time: F64, x: F64, y: F64 }

var last_card_click: Click? = none

// A button in a card or a dialog can take that card away, or scroll the board into its place, and
// the second click then lands on the picture or a control. This hears each click before its button
// does, while the card is still there.
task drop_second_click {
  document.on_click(click => {
    heard = Click { time: window.performance.now(), x: click.client_x, y: click.client_y }
    is_on_control = click.target?.as<Element>()?.closest(".controls button") is not none
    if is_on_control and is_second_half(heard) { click.stop_propagation() }

    is_on_card = click.target?.as<Element>()?.closest(card_buttons) is not none

    // A key that presses a button sends a click too, but with a count of 0.
    if is_on_card and click.detail > 0 { @last_card_click = heard }
  }, capture: true)
}

// Whether a pointer that lands now may be the second half of a click on a card.
pub fn is_too_soon(time_stamp: F64) -> Bool {
  @last_card_click is some(clicked) and time_stamp - clicked.time < double_press_ms
}

// A control works at once for a pointer that has moved to it.
fn is_second_half(second: Click) -> Bool {
  first = @last_card_click else return false
  is_too_soon(second.time) and (second.x - first.x).hypot(second.y - first.y) < double_click_pixels
}

var is_enter_down = false

// When an Enter brought the focus to the button that has it, if one did.
var focus_entered_at: F64? = none

// A quick second Enter mustn't press a button that the first moved the focus to. This listens on
// the document, since a key that's pressed in a dialog never reaches `keys.hear`.
task drop_second_enter {
  document.on_keydown(key => {
    @is_enter_down = key.key == "Enter"
    if not @is_enter_down { return }
    if @focus_entered_at is some(time) and window.performance.now() - time < double_press_ms {
      key.prevent_default()
      key.stop_propagation()
    }
  }, capture: true)

  document.on_keyup(key => if key.key == "Enter" { @is_enter_down = false }, capture: true)
  document.on_focusin(_ => {
    @focus_entered_at = if @is_enter_down and focus.is_on_button() {
      window.performance.now()
    } else {
      none
    }
  })
}
