import test_tabs { BrowserTab, css }
import ../helpers/playing { add_number, finish }
import ../helpers/reading { text_of }
import ../helpers/starting { started }

with test_tabs

// Finishes the practice game, and then plays the same numbers on the clock.
fn replay_on_the_clock(tab: BrowserTab) {
  finish(tab)
  tab.click("Close")
  tab.click("Practice with no clock")
  tab.click("Compare")
  tab.click("Same numbers again")
  expect tab.is_visible("Speed")
  finish(tab)
}

test "no replay of a game with added numbers sets a best score, but a new crop does" {
  set_time_limit(120s)
  tab = started(:climbing, :in_practice, moves: ". .")
  for number in ["400", "600", "500"] { add_number(tab, number) }
  replay_on_the_clock(tab)
  expect text_of(tab, "#score") == "7" and tab.count(css(".record")) == 0
  tab.click("Same numbers again")
  finish(tab)
  expect text_of(tab, "#score") == "7" and tab.count(css(".record")) == 0

  tab.click("New numbers")
  finish(tab)
  expect text_of(tab, "#climbing .record") == "Best 6"
  tab.reload()
  expect text_of(tab, "#climbing .record") == "Best 6"
}

test "a replay sets a best score if its Add was undone" {
  set_time_limit(120s)
  tab = started(:climbing, :in_practice, moves: ". .")
  add_number(tab, "400")
  tab.click("Undo")
  replay_on_the_clock(tab)
  expect text_of(tab, "#climbing .record") == "Best 6"
}
