// Typing a list in Your numbers.
import test_tabs { css }
import ../helpers/playing { finish, make_moves }
import ../helpers/reading { falling, hanging, text_of, waiting }
import ../helpers/starting { Pace, set_up, started }

with test_tabs

test "typed numbers fall in order, with the same results on the clock, and set no best score" {
  set_time_limit(120s)
  pace = each(Pace.all)
  tab = set_up(:typed(""), pace)
  tab.type(css("#numbers"), " 300,100\n200 , 00 999,")

  // The demo goes on with numbers of its own.
  expect hanging(tab).size == 12 and hanging(tab).all(number => number < 100)
  tab.click("Start")
  expect tab.is_visible("Speed") == (pace == :on_the_clock)
  expect [falling(tab)] + waiting(tab) == [300, 100, 200, 0, 999]
  finish(tab)
  expect text_of(tab, ".results h2") == "As shallow as the rival!"
  expect text_of(tab, ".results li") == "200 unbalanced 300: rotated 100 left, then 300 right."
  expect tab.count(css(".record")) == 0 and tab.stored_keys(:local).is_empty()
}

test "a bad list says why and disables Start, but another crop can still be played" {
  set_time_limit(120s)
  (typed, message) = each(
    ("10 20 010 x", `"010" repeats 10.`),
    ("10 2.5 10", `"2.5" isn't a whole number from 0 to 999.`),
    ("5 -3", `"-3" isn't a whole number from 0 to 999.`),
    ("1000 5", `"1000" isn't a whole number from 0 to 999.`),
    ("7", "This list has 1 number, and needs 2 to 64."),
    (List.filled_by(65, n => "{n}").join(" "), "This list has 65 numbers, and needs 2 to 64."),
  )

  tab = set_up(:typed(typed), :in_practice)
  expect text_of(tab, "#list-status") == message
  expect tab.is_disabled("Start") and tab.is_disabled("Copy link")
  tab.click(css("#mixed"))
  tab.click("Start")
  expect text_of(tab, "#score") == "0"
}

test "Change numbers leads to the box, still filled, and the next game has the new list" {
  set_time_limit(120s)
  tab = set_up(:typed("07, 8"), :in_practice)
  tab.resize(390, 800)
  tab.click("Start")
  finish(tab)
  expect text_of(tab, ".results button") == "Close|Same numbers again|Change numbers"
  tab.click("Change numbers")
  box = css("#numbers")
  expect tab.is_focused(box) and tab.value(box) == "07, 8"
  expect 0.0 <= tab.bounding_box(box).y < 760.0
  tab.type(box, "3 1 2")
  tab.click("Start")
  expect [falling(tab)] + waiting(tab) == [3, 1, 2]
}

test "typing after a game works nothing, and a list that it spoils can't be played again" {
  set_time_limit(120s)
  tab = started(:typed("1 2"), :in_practice)
  finish(tab)
  tab.click("Close")
  expect tab.is_enabled("Play again")
  for key in ["space", "u", "p", "enter", "down"] { tab.press_in(css("#numbers"), key) }
  expect text_of(tab, "#list-status") == `"up" isn't a whole number from 0 to 999.`
  expect text_of(tab, "#score") == "2" and tab.is_disabled("Play again")

  tab.click("Compare")
  tab.click("Same numbers again")
  make_moves(tab, ". ..")
  expect hanging(tab) == [1, 2]
}

test "a long item in a message doesn't widen a phone's page" {
  tab = set_up(:typed("9".repeat(300)), :in_practice)
  tab.resize(360, 800)
  expect not tab.overflows_horizontally(css("html, .tile"))
}
