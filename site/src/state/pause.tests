// What pauses a game, and what a pause stops.
import test_tabs { BrowserTab, becomes_true, css, wait }
import ../helpers/playing { make_moves }
import ../helpers/reading { drawn_levels, hanging, text_of }
import ../helpers/starting { started }

with test_tabs

test "a pause stops the clock and the presses, until the game is resumed" {
  tab = started(:mixed, :on_the_clock, moves: ". .. .")
  before = drawn_levels(tab)
  match each("key", "button", "hidden") {
    "key" => tab.press("p")
    "button" => tab.click("Pause")
    else => {
      tab.hide()
      tab.show()
    }
  }

  tab.click(css("#stage"))
  make_moves(tab, "...")
  wait(5s)
  expect tab.is_visible("Paused") and drawn_levels(tab) == before

  // The Space that resumes the game doesn't also rotate.
  make_moves(tab, "R")
  expect not tab.is_visible("Paused") and drawn_levels(tab) == before
  expect becomes_true(4s, () => hanging(tab).size == 3)
}

// From the page's last control, the Tab key takes the focus out of the window. The page stays in
// view, and hears only a blur.
fn tab_out_of_the_window(tab: BrowserTab, last_control: Str) {
  tab.focus(last_control)
  expect not tab.is_visible("Paused")
  tab.press("tab")
}

test "a timed game pauses each time its window loses the focus, though it's still in view" {
  tab = started(:climbing, :on_the_clock)
  for moves in [". ..", "..."] {
    make_moves(tab, moves)
    before = (hanging(tab), text_of(tab, "#event"))
    tab_out_of_the_window(tab, "Pause")
    wait(3s)
    expect tab.is_visible("Paused") and (hanging(tab), text_of(tab, "#event")) == before
    tab.click("Resume")
  }
}

test "practice has no clock to stop, so it doesn't pause when its player looks away" {
  tab = started(:climbing, :in_practice)
  tab_out_of_the_window(tab, "Add")
  tab.hide()
  tab.show()
  wait(1s)
  expect not tab.is_visible("Paused") and tab.is_enabled("Rotate")
}
