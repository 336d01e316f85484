// When the results open, and when they stay shut.
import test_tabs { css, wait }
import ../helpers/playing { roll_to_the_end, wait_for_results }
import ../helpers/reading { falling, hanging, text_of, waiting }
import ../helpers/starting { started }

with test_tabs

test "late presses don't dismiss the results, and the same numbers can be played again" {
  set_time_limit(120s)
  tab = started(:mixed, :on_the_clock)
  first = [falling(tab)] + waiting(tab)
  roll_to_the_end(tab)
  tab.press("space")
  expect tab.count(css(".results")) == 0
  wait_for_results()
  tab.press("space")
  expect text_of(tab, ".results h2") == "Just as nature would have had it"
  tab.press("escape")
  tab.click("Compare")
  tab.click("Same numbers again")
  expect [falling(tab)] + waiting(tab) == first
  expect text_of(tab, "#score") == "0" and hanging(tab).is_empty()
  expect tab.count(css(".results")) == 0 and tab.is_focused("Rotate")
}

test "help that's opened as a game ends isn't covered by the results, which come after it" {
  set_time_limit(120s)
  tab = started(:mixed, :on_the_clock)
  roll_to_the_end(tab)
  tab.click("How to play")
  wait_for_results()
  expect tab.count(css(".results")) == 0
  tab.click("Got it")
  expect tab.is_focused(css(".results h2"))
  tab.click("New numbers")
  expect tab.count(css("dialog")) == 0 and tab.is_focused("Rotate")
}

test "the results wait for a player who has gone to the puzzles" {
  set_time_limit(120s)
  tab = started(:climbing, :on_the_clock)
  roll_to_the_end(tab)
  tab.click("Puzzles")
  wait_for_results()
  expect tab.count(css(".results")) == 0
  tab.click("Play")
  expect tab.count(css(".results")) == 1
}

test "choosing another crop as a game ends brings up no results" {
  set_time_limit(120s)
  tab = started(:climbing, :on_the_clock)
  roll_to_the_end(tab)
  tab.click(css("#mixed"))
  wait(3s)
  expect tab.count(css(".results")) == 0 and tab.is_visible("Start")
}
