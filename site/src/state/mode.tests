// Going between Play and Puzzles.
import test_tabs { wait }
import ../helpers/playing { make_moves }
import ../helpers/reading { drawn_levels, hanging, text_of }
import ../helpers/starting { started }

with test_tabs

test "a game waits, untouched, while its player visits the puzzles" {
  tab = started(:mixed, :on_the_clock, moves: ". .. .")
  before = (hanging(tab), drawn_levels(tab))
  tab.click("Puzzles")
  wait(3s)
  make_moves(tab, "R.")
  expect text_of(tab, "#rotations") == "1"
  tab.click("Play")
  wait(1s)
  expect tab.is_visible("Paused") and (hanging(tab), drawn_levels(tab)) == before
}
