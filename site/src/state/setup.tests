// Choosing the numbers of the next game.
import test_tabs { wait }
import ../helpers/playing { finish, roll_to_the_end }
import ../helpers/reading { drawn_levels, hanging }
import ../helpers/starting { started }

with test_tabs

test "new numbers are different ones, of the same crop" {
  set_time_limit(120s)
  tab = started(:zigzag, :on_the_clock)
  finish(tab)
  first = hanging(tab)
  tab.click("New numbers")
  roll_to_the_end(tab)
  wait(1s)
  expect hanging(tab) != first and drawn_levels(tab) == [1, 3, 5, 7, 6, 4, 2]
}
