// The numbers on the ground.
import test_tabs { BrowserTab, css, wait }
import ../helpers/playing { add_number, climb, finish }
import ../helpers/reading { expect_clear_numbers, hanging, text_of }
import ../helpers/starting { counting, opened, started }

with test_tabs

test "the longest list of the widest numbers stands clear on a phone, and has all its working" {
  set_time_limit(10m)
  tab = started(counting(936, 999), :in_practice)
  climb(tab, 0, 63)
  tab.resize(360, 800)
  wait(1s)
  expect hanging(tab).size == 63
  expect_clear_numbers(tab)
  finish(tab)
  expect tab.count(css(".results li")) == 57
  expect 0.0 <= tab.bounding_box(css(".results h2")).y < 100.0
  expect not tab.overflows_horizontally(css("html, .results"))
}

// Rolls on until that fruit is passing 50, and counts the rows of numbers on the ground.
fn rows_with_fruit_at_50(tab: BrowserTab, fruit: Int) -> Int {
  while not tab.has_text(css("#event"), "{fruit} is more than 50") { tab.press("down") }
  rows(tab)
}

fn rows(tab: BrowserTab) -> Int {
  wait(400ms)
  Set.of(tab.bounding_boxes(css(".number-line text")).map(box => box.y.to_fixed(0))).size
}

test "an added number gets room on the ground as it falls, but from the start in a replay" {
  set_time_limit(120s)
  tab = opened("/?numbers=50,30,70,20,40,60,80,10,90")
  tab.resize(360, 800)
  tab.click("Start")
  expect rows_with_fruit_at_50(tab, 90) == 1
  add_number(tab, "999")
  expect rows(tab) == 1
  expect rows_with_fruit_at_50(tab, 999) == 2
  tab.click("Undo")
  expect text_of(tab, "#event") == "90 is more than 80, so it goes right." and rows(tab) == 1
  finish(tab)
  tab.click("Same numbers again")
  expect rows_with_fruit_at_50(tab, 90) == 2
}
