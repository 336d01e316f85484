// The numbers on the ground.
import test_tabs { css, wait }
import ../helpers/playing { climb, finish }
import ../helpers/reading { expect_clear_numbers, hanging }
import ../helpers/starting { counting, started }

with test_tabs

test "the longest list of the widest numbers stands clear on a phone, and has all its working" {
  set_time_limit(10m)
  tab = started(counting(936, 999), :in_practice)
  climb(tab, 0, 63)
  tab.resize(360, 800)
  wait(1s)
  expect hanging(tab).size == 63
  expect_clear_numbers(tab)
  finish(tab)
  expect tab.count(css(".results li")) == 57
  expect 0.0 <= tab.bounding_box(css(".results h2")).y < 100.0
  expect not tab.overflows_horizontally(css("html, .results"))
}
