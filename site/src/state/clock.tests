// The clock's rate, and the speed that's shown.
import test_tabs { css, wait }
import ../helpers/playing { make_moves, roll_to_the_end }
import ../helpers/reading { hanging, text_of }
import ../helpers/starting { Pace, started }

with test_tabs

test "the second fruit has 1.21 seconds at its fork, and the rim counts them down" {
  tab = started(:mixed, :on_the_clock)
  tab.set_frame_rate(60)
  make_moves(tab, ". .")
  wait(500ms)
  rim = tab.attribute(css(".timer"), "stroke-dasharray") else ""
  expect rim.cut(' ').0.to_float() is some(remaining) and 0.15 < remaining < 0.3
  wait(400ms)
  expect hanging(tab).size == 2
}

test "a stalled browser takes only a tenth of a second from the player for each frame" {
  tab = started(:mixed, :on_the_clock)
  tab.set_frame_rate(1)

  // The first fruit has 0.75 seconds above the tree, which is now eight frames.
  wait(6s)
  expect hanging(tab).is_empty()
  wait(3s)
  expect hanging(tab).size == 1
}

test "the speed shows on the clock and not in practice, whatever is chosen for the next game" {
  set_time_limit(120s)
  (pace, speed) = each((Pace.on_the_clock, "1.3×"), (Pace.in_practice, ""))
  tab = started(:climbing, pace)
  expect tab.is_visible("Speed") == (pace == :on_the_clock)
  make_moves(tab, ". .. ... .R")
  roll_to_the_end(tab)
  tab.click("Practice with no clock")
  expect text_of(tab, "#score") == "7" and text_of(tab, "#speed") == speed
}
