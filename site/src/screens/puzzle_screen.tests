// Playing the puzzles.
import test_tabs { css }
import ../helpers/playing { make_moves, puzzle_8_solution }
import ../helpers/reading { drawn_levels, hanging, marked, text_of }
import ../helpers/starting { opened, start_puzzle }

with test_tabs

test "the kink is straightened by one fruit and lifted by the next" {
  tab = opened()
  start_puzzle(tab, 3)
  expect hanging(tab) == [30, 50, 70] and drawn_levels(tab) == [2, 3, 1]
  expect marked(tab, ".spotlight") == [70] and marked(tab, ".ring.elbow") == [30]
  expect tab.count(css(".route.doomed .trail")) == 4

  make_moves(tab, ".R")
  expect drawn_levels(tab) == [3, 2, 1] and marked(tab, ".spotlight") == [50]
  expect marked(tab, ".ring") == [70] and tab.count(css(".route.doomed")) == 0
  expect text_of(tab, "#event") == "60 is more than 50, so it goes right."

  make_moves(tab, ". .")
  expect text_of(tab, "#advice") == "Rotate 70 to save this fruit!"
    and text_of(tab, ".depth") == "2↑|0"
  make_moves(tab, "R..")
  expect hanging(tab) == [10, 30, 50, 60, 70] and drawn_levels(tab) == [3, 2, 1, 3, 2]
  expect tab.is_visible("Solved in par! ★") and text_of(tab, "#puzzle-3 .record") == "★ Par"
  tab.click("Next puzzle")
  expect text_of(tab, "#puzzle, #rotations, #par") == "4|0|3"
}

test "an even fork stays as it is" {
  tab = opened()
  start_puzzle(tab, 2)
  make_moves(tab, "R")
  expect drawn_levels(tab) == [3, 2, 1, 2, 3] and text_of(tab, "#rotations") == "0"
}

test "Start over puts back the puzzle that's open" {
  tab = opened()
  start_puzzle(tab, 3)
  make_moves(tab, ".R.")
  expect hanging(tab) == [30, 50, 60, 70]
  tab.click("Start over")
  expect hanging(tab) == [30, 50, 70] and drawn_levels(tab) == [2, 3, 1]
  expect text_of(tab, "#puzzle, #rotations") == "3|0"
}

test "the last puzzle ends in a full tree, and leads back to the first" {
  set_time_limit(120s)
  tab = opened()
  start_puzzle(tab, 8)
  make_moves(tab, puzzle_8_solution)
  expect drawn_levels(tab) == [4, 3, 4, 2, 4, 3, 4, 1, 4, 3, 4, 2, 4, 3, 4]
  expect tab.is_visible("Solved in par! ★")
  tab.click("Back to the first")
  expect text_of(tab, "#puzzle") == "1"
}
