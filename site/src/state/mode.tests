// Going between Play and Puzzles.
import test_tabs { wait }
import ../helpers/playing { make_moves }
import ../helpers/reading { drawn_levels, hanging, text_of }
import ../helpers/starting { started }

with test_tabs

test "a game waits, untouched, while its player visits the puzzles" {
  tab = started(:mixed, :on_the_clock, moves: ". .. .")
  before = (hanging(tab), drawn_levels(tab))
  tab.click("Puzzles")
  wait(3s)
  make_moves(tab, "R.")
  expect text_of(tab, "#rotations") == "1"
  tab.click("Play")
  wait(1s)
  expect tab.is_visible("Paused") and (hanging(tab), drawn_levels(tab)) == before
}

test "the keys work the screen that's showing, and each screen keeps its own moves" {
  set_time_limit(120s)
  tab = started(:typed("10, 20, 30"), :in_practice, moves: ". .. .R")
  expect drawn_levels(tab) == [2, 1]

  tab.click("Puzzles")
  wait(1.5s)
  expect text_of(tab, "#event") == "80 is more than 20, so it goes right."
  make_moves(tab, "R")
  expect drawn_levels(tab) == [2, 1, 2]
  make_moves(tab, "UU")
  expect drawn_levels(tab) == [1, 2, 3] and text_of(tab, "#rotations") == "0"
  tab.press("p")
  make_moves(tab, ".")
  expect text_of(tab, "#event") == "80 is more than 40, so it goes right."

  tab.click("Play")
  expect tab.is_visible("Paused") and drawn_levels(tab) == [2, 1]
  tab.click("Resume")
  make_moves(tab, "U")
  expect drawn_levels(tab) == [1, 2]
  expect text_of(tab, "#event") == "30 is more than 10, so it goes right."

  tab.click("Puzzles")
  expect text_of(tab, "#event") == "80 is more than 40, so it goes right."
  expect tab.is_enabled("Undo")
}
