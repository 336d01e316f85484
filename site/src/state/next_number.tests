// Adding a number in the middle of practice.
import test_tabs { BrowserTab, css, wait }
import ../helpers/playing { add_number, climb, finish, make_moves }
import ../helpers/reading { drawn_levels, falling, hanging, numbers_in, text_of, waiting }
import ../helpers/starting { counting, set_up, started }

with test_tabs

test "an added number falls next on all three trees, and is replayed, but isn't in the list" {
  set_time_limit(120s)
  tab = started(:typed("10, 20, 30"), :in_practice, moves: ". .")
  add_number(tab, "15")
  expect waiting(tab) == [15, 30] and tab.value("Next number") == "" and tab.is_focused("Rotate")
  expect text_of(tab, "#event") == "20 is more than 10, so it goes right."
  finish(tab)
  expect drawn_levels(tab) == [1, 3, 2, 3] and numbers_in(tab, ".results strong") == [4, 4, 4]
  expect drawn_levels(tab, picture: "#untouched") == [1, 3, 2, 3]
  expect text_of(tab, ".results h2") == "As shallow as the rival!"
  expect text_of(tab, ".results li") == "15 unbalanced 10: rotated 20 right, then 10 left."

  tab.click("Same numbers again")
  expect [falling(tab)] + waiting(tab) == [10, 20, 15, 30]
  finish(tab)
  tab.click("Change numbers")
  expect tab.value(css("#numbers")) == "10, 20, 30"
  tab.click("Copy link")
  expect tab.copied() is some(link) and link.ends_with("?numbers=10,20,30")
}

test "the last number to be added is the first to fall" {
  set_time_limit(120s)
  tab = started(:typed("50, 30, 70"), :in_practice, moves: ". .")
  add_number(tab, " 020 ")
  tab.type("Next number", "80")
  tab.click("Add")
  expect waiting(tab) == [80, 20, 70] and tab.is_focused("Rotate")
  finish(tab)
  expect drawn_levels(tab) == [3, 2, 1, 3, 2]
  expect text_of(tab, ".results h2") == "You grew the very same tree!"
}

test "a number that's added behind the last fruit keeps the game going, until it's undone" {
  set_time_limit(120s)
  tab = started(:typed("10, 20, 30"), :in_practice, moves: ". .")
  make_moves(tab, ". .R")
  add_number(tab, "5")
  make_moves(tab, "..")
  wait(2s)
  expect text_of(tab, "#event") == "5 is less than 20, so it goes left."
  make_moves(tab, "U")
  expect text_of(tab, "#event") == "30 is more than 20, so it goes right." and waiting(tab) == [5]
  make_moves(tab, "U")
  expect waiting(tab).is_empty() and drawn_levels(tab) == [2, 1]
  finish(tab)
  expect numbers_in(tab, ".results strong") == [3, 3, 3]
}

test "an added fruit can touch the floor, and then no more can be added" {
  set_time_limit(120s)
  tab = started(:typed("1, 2, 3, 4, 5, 6"), :in_practice, moves: ". .")
  make_moves(tab, ". ... .... ..... .")
  expect text_of(tab, "#event") == "6 is more than 1, so it goes right."
  add_number(tab, "999")
  finish(tab)
  expect text_of(tab, "#event") == "999 touched the floor."
  expect numbers_in(tab, ".results strong") == [6, 7, 6]
  expect text_of(tab, ".results h2") == "Just as nature would have had it"
  expect text_of(tab, ".results li:last-child") == "999 unbalanced 5: rotated 5 left."
  tab.click("Close")
  expect tab.is_disabled("Next number") and tab.is_disabled("Add")
  tab.click("Undo")
  expect tab.is_enabled("Next number") and tab.is_enabled("Add")
}

test "an empty box does nothing, other text is refused whole, and typing works nothing" {
  set_time_limit(120s)
  tab = started(:typed("10, 20, 30"), :in_practice, moves: ". .")
  for typed in ["", "x", "1000", "-3", "2.5", "4 5", "  "] {
    add_number(tab, typed)
    words = if typed.is_blank() { "" } else { "\"{typed}\" isn't a whole number from 0 to 999." }
    expect text_of(tab, "#next-status") == words and tab.value("Next number") == typed
    expect waiting(tab) == [30] and tab.is_disabled("Undo") and tab.is_focused("Next number")
  }

  tab.click("Roll on")
  wait(2s)
  for key in ["space", "u", "p", "down"] { tab.press_in("Next number", key) }
  wait(400ms)
  expect text_of(tab, "#event") == "30 is more than 10, so it goes right."
  expect drawn_levels(tab) == [1, 2] and not tab.is_visible("Paused")
}

test "editing the box or starting a game clears the message" {
  set_time_limit(120s)
  tab = started(:typed("10, 20, 30"), :in_practice, moves: ". .")
  add_number(tab, "x")
  expect tab.attribute("Next number", "aria-invalid") == "true"
  if each(true, false) {
    tab.type("Next number", "xy")
  } else {
    tab.focus("Rotate")
    finish(tab)
    tab.click("Same numbers again")
  }

  expect text_of(tab, "#next-status") == ""
  expect tab.attribute("Next number", "aria-invalid") == "false"
}

test "a number that's hanging or falling is refused, and one that's waiting is brought forward" {
  set_time_limit(120s)
  tab = started(:typed("10, 20, 30, 40, 50"), :in_practice, moves: ". .")
  for (typed, words) in [("010", "is already on the tree."), ("20", "is already falling.")] {
    add_number(tab, typed)
    expect text_of(tab, "#next-status") == "\"{typed}\" {words}"
    expect tab.value("Next number") == typed and tab.is_disabled("Undo")
  }

  tab.click("Roll on")
  expect text_of(tab, "#next-status") == `"20" is already on the tree.`
  add_number(tab, "50")
  expect waiting(tab) == [50, 40]
  make_moves(tab, "U")
  expect waiting(tab) == [40, 50]
  add_number(tab, "50")
  finish(tab)
  expect hanging(tab) == [10, 20, 30, 40, 50] and drawn_levels(tab) == [1, 2, 3, 5, 4]
}

test "a message about a repeat goes when Undo puts that number back among the waiting" {
  set_time_limit(120s)
  tab = started(:typed("10, 20, 30"), :in_practice, moves: ". .")
  make_moves(tab, ".")
  add_number(tab, "30")
  expect text_of(tab, "#next-status") == `"30" is already falling.`
  tab.click("Undo")
  expect text_of(tab, "#next-status") == "" and tab.value("Next number") == "30"
}

test "a grown crop takes a number too, except in a pause, and the box fits a phone" {
  set_time_limit(120s)
  tab = started(:climbing, :in_practice, moves: ". .")
  third = waiting(tab)[0]
  add_number(tab, "0")
  make_moves(tab, ". ..")
  expect drawn_levels(tab) == [2, 1, 2] and falling(tab) == third
  expect text_of(tab, "#rival .working") == "0 needed no rotation."
  add_number(tab, "9".repeat(300))
  tab.click("Pause")
  expect tab.is_disabled("Next number") and tab.is_disabled("Add")

  tab.resize(360, 800)
  [board, rival, box] =
    tab.bounding_boxes(css("#board, #rival, #adder")) else panic("all three are on the page")

  expect 0.0 < rival.y - (board.y + board.height) < 20.0
  expect 0.0 < box.y - (rival.y + rival.height) < 20.0
  expect not tab.overflows_horizontally(css("html, #board, .tile, #adder button"))
}

test "on a laptop, the box and its message are in view beside the board" {
  set_time_limit(120s)
  tab = started(:typed("10, 20, 30"), :in_practice, moves: ". .")
  tab.resize(1280, 600)
  add_number(tab, "x")
  status = tab.bounding_box(css("#next-status"))
  expect tab.bounding_box(css("#board")).y >= 0.0 and status.y + status.height <= 600.0
}

test "there's no box on the first screen, in a puzzle, or in a game begun on the clock" {
  set_time_limit(120s)
  tab = set_up(:typed("1 2"), :in_practice)
  expect not tab.is_visible("Next number")
  tab.click("Start")
  expect tab.is_visible("Next number")
  tab.click("Puzzles")
  expect not tab.is_visible("Next number")
  tab.click("Play")
  tab.click("Quit")
  expect not tab.is_visible("Next number")

  tab.click("Practice with no clock")
  tab.click("Start")
  expect not tab.is_visible("Next number")
  finish(tab)
  tab.click("Close")
  tab.click("Practice with no clock")
  expect not tab.is_visible("Next number")
}

test "adding the first number with three digits moves nothing on the tree" {
  set_time_limit(120s)
  tab = set_up(counting(0, 19), :in_practice)
  tab.resize(360, 800)
  tab.click("Start")
  climb(tab, 0, 8)
  wait(2s)
  before = places(tab)
  add_number(tab, "999")
  wait(2s)
  expect waiting(tab)[0] == 999 and places(tab) == before

  // Ten columns have room for two digits in one row, but need a second row once 999 falls.
  expect tab.count(css(".number-line.crowded")) == 0
  while text_of(tab, "#score") == "8" { tab.press("down") }
  wait(400ms)
  expect falling(tab) == 999 and tab.count(css(".number-line.crowded")) == 1
}

fn places(tab: BrowserTab) -> List<(F64, F64)> {
  stage = tab.bounding_box(css("#stage"))
  tab.bounding_boxes(css(".hanging .skin")).map(box => (box.x - stage.x, box.y - stage.y))
}
