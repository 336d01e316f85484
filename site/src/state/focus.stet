// Where the focus goes, and what's scrolled into view with it.
import browser

// Readies the board for the player's next move.
pub fn to_board() {
  Window.focus("rotate")
  show_board()
}

pub fn show_board() { Window.scroll_into_view("board") }

pub fn to_start() { Window.focus("start") }

pub fn to_your_numbers() { Window.focus("numbers") }

pub fn is_on_button() -> Bool { document.query_selector("button:focus") is not none }
