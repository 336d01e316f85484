// The branches, as the page draws them.
import test_tabs { css }
import ../helpers/playing { make_moves }
import ../helpers/reading { drawn_parents, hanging }
import ../helpers/starting { opened, start_puzzle }

with test_tabs

test "each branch runs from a fruit's parent down to that fruit" {
  tab = opened()
  start_puzzle(tab, 3)
  fruit = tab.bounding_boxes(css(".hanging .skin"))
  branches = tab.bounding_boxes(css(".branch"))

  // 30 hangs from 70, and 50 hangs from 30. A branch's box may include its thickness.
  for (child, parent) in [(0, 2), (1, 0)] {
    (from, to, branch) = (fruit[parent], fruit[child], branches[child])
    expect (branch.x + branch.width / 2.0 - (from.x + to.x + to.width) / 2.0).abs() < 4.0
    expect (branch.y + branch.height / 2.0 - (from.y + to.y + to.height) / 2.0).abs() < 4.0
  }
}

test "the branches change hands in a rotation low in the tree, and a new one grows" {
  tab = opened()
  start_puzzle(tab, 7)
  expect hanging(tab) == [15, 25, 31, 45, 51, 55, 69, 87]
  expect drawn_parents(tab) == [31, 15, 45, none, 55, 45, 87, 55]

  // 59 rotates 55, which takes 69 from 87. Then it passes 55 and 69, and attaches.
  make_moves(tab, ".R")
  expect drawn_parents(tab) == [31, 15, 45, none, 55, 87, 55, 45]
  make_moves(tab, "...")
  expect hanging(tab) == [15, 25, 31, 45, 51, 55, 59, 69, 87]
  expect drawn_parents(tab) == [31, 15, 45, none, 55, 87, 69, 55, 45]
}
