import test_tabs { css, wait }
import ../helpers/playing { make_moves, puzzle_8_solution }
import ../helpers/reading { drawn_levels, drawn_parents, hanging, marked, text_of }
import ../helpers/starting { opened, start_puzzle }

with test_tabs

test "the kink is straightened by one fruit and lifted by the next" {
  tab = opened()
  start_puzzle(tab, 3)
  expect hanging(tab) == [30, 50, 70] and drawn_levels(tab) == [2, 3, 1]
  expect marked(tab, ".spotlight") == [70] and marked(tab, ".ring.elbow") == [30]
  expect tab.count(css(".route.doomed .trail")) == 4

  make_moves(tab, ".R")
  expect drawn_levels(tab) == [3, 2, 1] and marked(tab, ".spotlight") == [50]
  expect marked(tab, ".ring") == [70] and tab.count(css(".route.doomed")) == 0
  expect text_of(tab, "#event") == "60 is more than 50, so it goes right."

  make_moves(tab, ". .")
  expect text_of(tab, "#advice") == "Rotate 70 to save this fruit!"
    and text_of(tab, ".depth") == "2↑|0"
  make_moves(tab, "R..")
  expect hanging(tab) == [10, 30, 50, 60, 70] and drawn_levels(tab) == [3, 2, 1, 3, 2]
  expect tab.is_visible("Solved in par! ★") and text_of(tab, "#puzzle-3 .record") == "★ Par"
  tab.click("Next puzzle")
  expect text_of(tab, "#puzzle, #rotations, #par") == "4|0|3"
}

test "an even fork stays as it is" {
  tab = opened()
  start_puzzle(tab, 2)
  make_moves(tab, "R")
  expect drawn_levels(tab) == [3, 2, 1, 2, 3] and text_of(tab, "#rotations") == "0"
}

test "35 loses the ring that would have saved 5, once 5 has passed it" {
  set_time_limit(120s)
  tab = opened()
  start_puzzle(tab, 2)
  for fork in [50, 35] {
    expect marked(tab, ".spotlight") == [fork] and marked(tab, ".ring") == [35]
    make_moves(tab, ".")
  }

  expect marked(tab, ".spotlight") == [20] and tab.count(css(".ring")) == 0
}

test "a fork that has been passed keeps a ring only if a rotation would shorten its branch" {
  set_time_limit(120s)
  tab = opened()
  start_puzzle(tab, 1)
  for fork in [20, 40] {
    expect marked(tab, ".spotlight") == [fork] and marked(tab, ".ring") == [20, 40]
    make_moves(tab, ".")
  }

  expect marked(tab, ".spotlight") == [60] and marked(tab, ".ring") == [20]
}

test "Roll on lights each fork of the marked route in turn, and rotates none" {
  tab = opened()
  start_puzzle(tab, 7)

  // A trail runs along the branch to each of these four forks, and one more goes to the bud.
  expect tab.count(css(".trail")) == 5
  for fork in [45, 55, 87, 69] {
    expect marked(tab, ".spotlight") == [fork]
    tab.click("Roll on")
    wait(400ms)
  }

  expect text_of(tab, "#event") == "59 touched the floor." and text_of(tab, "#rotations") == "0"
}

test "Start over puts back the puzzle that's open" {
  tab = opened()
  start_puzzle(tab, 3)
  make_moves(tab, ".R.")
  expect hanging(tab) == [30, 50, 60, 70]
  tab.click("Start over")
  expect hanging(tab) == [30, 50, 70] and drawn_levels(tab) == [2, 3, 1]
  expect text_of(tab, "#puzzle, #rotations") == "3|0"
}

test "the last puzzle ends in a full tree, and leads back to the first" {
  set_time_limit(120s)
  tab = opened()
  start_puzzle(tab, 8)
  make_moves(tab, puzzle_8_solution)
  expect drawn_levels(tab) == [4, 3, 4, 2, 4, 3, 4, 1, 4, 3, 4, 2, 4, 3, 4]
  expect tab.is_visible("Solved in par! ★")
  tab.click("Back to the first")
  expect text_of(tab, "#puzzle") == "1"
}

test "each branch runs from a fruit's parent down to that fruit" {
  tab = opened()
  start_puzzle(tab, 3)
  fruit = tab.bounding_boxes(css(".hanging .skin"))
  branches = tab.bounding_boxes(css(".branch"))

  // 30 hangs from 70, and 50 hangs from 30. A branch's box may include its thickness.
  for (child, parent) in [(0, 2), (1, 0)] {
    (from, to, branch) = (fruit[parent], fruit[child], branches[child])
    expect (branch.x + branch.width / 2.0 - (from.x + to.x + to.width) / 2.0).abs() < 4.0
    expect (branch.y + branch.height / 2.0 - (from.y + to.y + to.height) / 2.0).abs() < 4.0
  }
}

test "the branches change hands in a rotation low in the tree, and a new one grows" {
  tab = opened()
  start_puzzle(tab, 7)
  expect hanging(tab) == [15, 25, 31, 45, 51, 55, 69, 87]
  expect drawn_parents(tab) == [31, 15, 45, none, 55, 45, 87, 55]

  // 59 rotates 55, which takes 69 from 87. Then it passes 55 and 69, and attaches.
  make_moves(tab, ".R")
  expect drawn_parents(tab) == [31, 15, 45, none, 55, 87, 55, 45]
  make_moves(tab, "...")
  expect hanging(tab) == [15, 25, 31, 45, 51, 55, 59, 69, 87]
  expect drawn_parents(tab) == [31, 15, 45, none, 55, 87, 69, 55, 45]
}
