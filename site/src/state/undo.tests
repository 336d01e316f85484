// Undo, in practice and in puzzles.
import test_tabs { css, wait }
import ../helpers/playing { finish, make_moves, roll_to_the_end, wait_for_results }
import ../helpers/reading { drawn_levels, falling, hanging, marked, text_of }
import ../helpers/starting { opened, start_puzzle, started }

with test_tabs

test "Undo takes back the move that ended a game, and the next ending has fresh results" {
  set_time_limit(120s)
  tab = started(:typed("10, 20, 30"), :in_practice)
  wait(2s)
  expect text_of(tab, "#event") == "20 is more than 10, so it goes right."
  expect tab.is_disabled("Undo")
  tab.click("Rotate")
  expect tab.is_disabled("Undo")
  make_moves(tab, ". .R.")
  wait_for_results()
  make_moves(tab, "U")
  expect text_of(tab, "#score, .results h2") == "3|You grew the very same tree!"

  tab.click("Close")
  for (fork, levels) in [(20, [2, 1]), (10, [1, 2])] {
    tab.click("Undo")
    wait(2s)
    expect text_of(tab, "#event") == "30 is more than {fork}, so it goes right."
    expect drawn_levels(tab) == levels
    expect text_of(tab, "#score, #rival .working") == "2|20 needed no rotation."
  }

  make_moves(tab, "..")
  wait_for_results()
  expect text_of(tab, ".results h2") == "All hung, but the rival is shallower"
  expect text_of(tab, "#yours .detail") == "3 deep, after 0 rotations"

  tab.click("Same numbers again")
  make_moves(tab, "U")
  expect tab.is_disabled("Undo") and text_of(tab, "#score") == "0"
}

test "a game begun on the clock has no Undo, even once practice is turned on" {
  set_time_limit(120s)
  tab = started(:climbing, :on_the_clock)
  finish(tab)
  tab.click("Close")
  tab.click("Practice with no clock")
  make_moves(tab, "U")
  expect not tab.is_visible("Undo") and text_of(tab, "#depth") == "Floor!"
}

test "Undo before the results open keeps them shut, and the fruit waits at its last fork" {
  set_time_limit(120s)
  tab = started(:climbing, :in_practice)
  roll_to_the_end(tab)
  wait(1s)
  [_, _, _, _, _, sixth, seventh] = hanging(tab) else panic("seven fruit are hanging")
  if each(true, false) { tab.press("u") } else { tab.click("Undo") }
  wait(3s)
  expect tab.count(css(".results, .notice")) == 0 and tab.is_visible("Undo")
  expect drawn_levels(tab) == [1, 2, 3, 4, 5, 6] and falling(tab) == seventh
  expect text_of(tab, "#depth, #event")
    == "6 of 6|{seventh} is more than {sixth}, so it goes right."
}

test "U does nothing behind a dialog, even after a click beside it" {
  set_time_limit(120s)
  tab = started(:climbing, :in_practice)
  roll_to_the_end(tab)
  if each(true, false) {
    tab.click("How to play")
  } else {
    wait_for_results()
    tab.point_at(css(".results"), -5.0, 50.0)
    tab.pointer_down()
    tab.pointer_up()
  }

  make_moves(tab, "U")
  expect tab.count(css("dialog")) == 1 and text_of(tab, "#depth") == "Floor!"
}

test "Undo waits out a pause, and the keys still work once it has disabled itself" {
  set_time_limit(120s)
  tab = started(:typed("10, 20, 30"), :in_practice, moves: ". ..")
  tab.press("p")
  make_moves(tab, "U")
  expect tab.is_disabled("Undo") and hanging(tab) == [10, 20]
  tab.press("p")
  tab.click("Undo")
  wait(400ms)
  expect tab.is_disabled("Undo") and hanging(tab) == [10]
  make_moves(tab, ".")
  expect drawn_levels(tab) == [1, 2]
}

test "Undo takes back a loss, a rotation and a solution, but not the star" {
  set_time_limit(120s)
  tab = opened()
  start_puzzle(tab, 1)
  make_moves(tab, "...")
  expect text_of(tab, "#event") == "80 touched the floor."
  tab.click("Undo")
  wait(400ms)
  expect marked(tab, ".spotlight") == [60] and marked(tab, ".ring") == [20]
  make_moves(tab, "UU")
  expect marked(tab, ".spotlight") == [20] and tab.is_disabled("Undo")
  make_moves(tab, "RU")
  expect text_of(tab, "#rotations") == "0" and marked(tab, ".ring") == [20, 40]

  make_moves(tab, "R..")
  tab.click("How to play")
  make_moves(tab, "U")
  tab.click("Got it")
  expect tab.is_visible("Solved in par! ★")
  make_moves(tab, "U")
  expect not tab.is_visible("Solved in par! ★") and text_of(tab, "#puzzle-1 .record") == "★ Par"
  expect tab.is_enabled("Undo")
  tab.click("Start over")
  expect tab.is_disabled("Undo")
}
