// The waiting fruit that the board shows beside "Next".
import test_tabs { css }
import ../helpers/playing { add_number, make_moves }
import ../helpers/reading { text_of, waiting }
import ../helpers/starting { opened }

with test_tabs

test "Next shows three of the waiting fruit, or all of them when there are five or fewer" {
  tab = opened("/?numbers=1,2,3,4,5,6,7")
  tab.click("Start")
  expect tab.name_of(css("#stage")) == "An empty tree" and waiting(tab) == [2, 3, 4]
  make_moves(tab, ". .")
  expect text_of(tab, "#event") == "2 is more than 1, so it goes right."
  expect waiting(tab) == [3, 4, 5, 6, 7]
  add_number(tab, "9")
  expect waiting(tab) == [9, 3, 4]
  tab.click("Undo")
  expect waiting(tab) == [3, 4, 5, 6, 7]
}
