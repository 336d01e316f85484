// The best scores and the solutions that are saved.
import test_tabs { BrowserTab, css, open_tab, wait }
import ../helpers/playing { add_number, finish, make_moves }
import ../helpers/reading { hanging, text_of, waiting }
import ../helpers/starting { opened, start_puzzle, started }

with test_tabs

test "each crop keeps its best score, through a worse game and a reload" {
  set_time_limit(120s)
  tab = started(:zigzag, :on_the_clock)
  finish(tab)
  tab.click("New numbers")
  make_moves(tab, ". ..")
  tab.click("Pause")
  tab.click("Quit")
  tab.reload()
  expect text_of(tab, "#zigzag .record") == "Best 6" and tab.count(css(".record")) == 1
}

test "a score that the clock alone reaches is saved too" {
  tab = started(:climbing, :on_the_clock)
  wait(3.5s)
  expect text_of(tab, "#score") == "2"
  tab.reload()
  expect text_of(tab, "#climbing .record") == "Best 2"
}

test "two tabs that play at once both keep their scores" {
  (first, second) = (started(:climbing, :on_the_clock), started(:zigzag, :on_the_clock))
  make_moves(first, ". ..")
  make_moves(second, ". .. ...")
  expect text_of(open_tab("/"), ".record") == "Best 2|Best 3"
}

// Finishes the practice game, and then plays the same numbers on the clock.
fn replay_on_the_clock(tab: BrowserTab) {
  finish(tab)
  tab.click("Close")
  tab.click("Practice with no clock")
  tab.click("Compare")
  tab.click("Same numbers again")
  expect tab.is_visible("Speed")
  finish(tab)
}

test "no replay of a game with added numbers sets a best score, but a new crop does" {
  set_time_limit(120s)
  tab = started(:climbing, :in_practice, moves: ". .")
  for number in ["400", "600", "500"] { add_number(tab, number) }
  replay_on_the_clock(tab)
  expect text_of(tab, "#score") == "7" and tab.count(css(".record")) == 0
  tab.click("Same numbers again")
  finish(tab)
  expect text_of(tab, "#score") == "7" and tab.count(css(".record")) == 0

  tab.click("New numbers")
  finish(tab)
  expect text_of(tab, "#climbing .record") == "Best 6"
  tab.reload()
  expect text_of(tab, "#climbing .record") == "Best 6"
}

test "a replay sets a best score if its Add was undone" {
  set_time_limit(120s)
  tab = started(:climbing, :in_practice, moves: ". .")
  add_number(tab, "400")
  tab.click("Undo")
  replay_on_the_clock(tab)
  expect text_of(tab, "#climbing .record") == "Best 6"
}

test "a replay sets no best score after an Add of the number that was next anyway" {
  set_time_limit(120s)
  tab = started(:climbing, :in_practice, moves: ". .")
  before = waiting(tab)
  add_number(tab, "{before[0]}")
  expect waiting(tab) == before and tab.is_enabled("Undo")
  replay_on_the_clock(tab)
  expect text_of(tab, "#score") == "6" and tab.count(css(".record")) == 0
}

test "a failed puzzle isn't recorded, and the best solution is the one that's kept" {
  set_time_limit(120s)
  tab = opened()
  start_puzzle(tab, 1)
  make_moves(tab, "...")
  expect text_of(tab, "#event") == "80 touched the floor." and tab.count(css(".record")) == 0
  tab.click("Try again")
  expect hanging(tab) == [20, 40, 60]

  for (moves, title, record) in [
    (". RR.R. .R..", "Solved, 2 over par", "Solved"),
    (". .R. .R..", "Solved in par! ★", "★ Par"),
    (". RR.R. .R..", "Solved, 2 over par", "★ Par"),
  ] {
    tab.click(css("#puzzle-3"))
    make_moves(tab, moves)
    expect tab.is_visible(title) and text_of(tab, ".record") == record
  }
}
