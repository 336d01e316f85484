// Choosing the numbers of the next game.
import test_tabs { css, wait }
import ../helpers/playing { finish, roll_to_the_end }
import ../helpers/reading { drawn_levels, hanging, text_of }
import ../helpers/starting { opened, started }

with test_tabs

test "new numbers are different ones, of the same crop" {
  set_time_limit(120s)
  tab = started(:zigzag, :on_the_clock)
  finish(tab)
  first = hanging(tab)
  tab.click("New numbers")
  roll_to_the_end(tab)
  wait(1s)
  expect hanging(tab) != first and drawn_levels(tab) == [1, 3, 5, 7, 6, 4, 2]
}

test "the Start card says what's ready to fall, or what has to be done first" {
  tab = opened("/?numbers=1,2,3,4,5,6,7")
  expect text_of(tab, ".notice p") == "Your 7 numbers are ready to fall."
  expect text_of(tab, "#list-status") == "These 7 numbers will fall in this order."
  tab.type(css("#numbers"), "1,1")
  expect text_of(tab, ".notice p") == "Put a good list in Your numbers first."
  tab.click(css("#mixed"))
  expect text_of(tab, ".notice p") == "Press as a fruit passes a fork, to rotate it."
}
