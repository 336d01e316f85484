import test_tabs { BrowserTab, css, open_tab, wait }
import ../reading {
  add_number, drawn_levels, hanging, make_moves, roll_to_the_floor, text_of, waiting, with_list,
}

with test_tabs

fn enter_twice(tab: BrowserTab) {
  tab.press("enter")
  wait(120ms)
  tab.press("enter")
}

// Practice, with 30 at 10.
fn started() -> BrowserTab {
  tab = with_list("10, 20, 30, 40")
  tab.click("Start")
  make_moves(tab, ". .. .")
  tab
}

test "a second Enter after Add or Resume rotates nothing, while those on Rotate all count" {
  set_time_limit(120s)
  tab = started()
  tab.type("Next number", "7")
  enter_twice(tab)
  wait(500ms)
  expect waiting(tab) == [7, 40] and drawn_levels(tab) == [1, 2]

  tab.click("Pause")
  enter_twice(tab)
  wait(500ms)
  expect not tab.is_visible("Paused") and drawn_levels(tab) == [1, 2]

  tab.press("enter")
  expect tab.name_of(css("#stage")) == "A tree with 10 at level 2, 20 at level 1"
  wait(120ms)
  tab.press("enter")
  wait(400ms)
  expect drawn_levels(tab) == [1, 2]

  add_number(tab, "8")
  make_moves(tab, "R")
  expect waiting(tab) == [8, 7, 40] and drawn_levels(tab) == [2, 1]
}

test "a second Enter after the results' Close doesn't throw the exercise away" {
  set_time_limit(120s)
  tab = with_list("10, 20, 30")
  tab.click("Start")
  roll_to_the_floor(tab)
  wait(2s)
  tab.focus("Close")
  enter_twice(tab)
  expect hanging(tab) == [10, 20, 30] and tab.is_focused("Play again")
  tab.press("u")
  expect text_of(tab, "#event") == "30 is more than 20, so it goes right."
}
