import test_tabs { BrowserTab, css, open_tab, wait }
import ../helpers/playing { make_moves, roll_to_the_end, wait_for_results, with_list }
import ../helpers/reading { drawn_levels, falling, hanging, text_of }

with test_tabs

test "Undo takes back the move that ended a game, and the next ending has fresh results" {
  set_time_limit(120s)
  tab = with_list("10, 20, 30")
  tab.click("Start")
  wait(2s)
  expect text_of(tab, "#event") == "20 is more than 10, so it goes right."
  expect tab.is_disabled("Undo")
  tab.click("Rotate")
  expect tab.is_disabled("Undo")
  make_moves(tab, ". .R.")
  wait_for_results()
  make_moves(tab, "U")
  expect text_of(tab, "#score, .results h2") == "3|You grew the very same tree!"

  tab.click("Close")
  for (fork, levels) in [(20, [2, 1]), (10, [1, 2])] {
    tab.click("Undo")
    wait(2s)
    expect text_of(tab, "#event") == "30 is more than {fork}, so it goes right."
    expect drawn_levels(tab) == levels
    expect text_of(tab, "#score, #rival .working") == "2|20 needed no rotation."
  }

  make_moves(tab, "..")
  wait_for_results()
  expect text_of(tab, ".results h2") == "All hung, but the rival is shallower"
  expect text_of(tab, "#yours .detail") == "3 deep, after 0 rotations"

  tab.click("Same numbers again")
  make_moves(tab, "U")
  expect tab.is_disabled("Undo") and text_of(tab, "#score") == "0"
}

fn just_lost(on_the_clock: Bool) -> BrowserTab {
  tab = open_tab("/")
  tab.set_frame_rate(10)
  tab.click(css("#climbing"))
  if not on_the_clock { tab.click("Practice with no clock") }
  tab.click("Start")
  roll_to_the_end(tab)
  tab
}

test "a game begun on the clock has no Undo, even once practice is turned on" {
  set_time_limit(120s)
  tab = just_lost(true)
  wait_for_results()
  tab.click("Close")
  tab.click("Practice with no clock")
  make_moves(tab, "U")
  expect not tab.is_visible("Undo") and text_of(tab, "#depth") == "Floor!"
}

test "Undo before the results open keeps them shut, and the fruit waits at its last fork" {
  set_time_limit(120s)
  tab = just_lost(false)
  wait(1s)
  [_, _, _, _, _, sixth, seventh] = hanging(tab) else panic("seven fruit are hanging")
  if each(true, false) { tab.press("u") } else { tab.click("Undo") }
  wait(3s)
  expect tab.count(css(".results, .notice")) == 0 and tab.is_visible("Undo")
  expect drawn_levels(tab) == [1, 2, 3, 4, 5, 6] and falling(tab) == seventh
  expect text_of(tab, "#depth, #event")
    == "6 of 6|{seventh} is more than {sixth}, so it goes right."
}

test "U does nothing behind a dialog, even after a click beside it" {
  set_time_limit(120s)
  tab = just_lost(false)
  if each(true, false) {
    tab.click("How to play")
  } else {
    wait_for_results()
    tab.point_at(css(".results"), -5.0, 50.0)
    tab.pointer_down()
    tab.pointer_up()
  }

  make_moves(tab, "U")
  expect tab.count(css("dialog")) == 1 and text_of(tab, "#depth") == "Floor!"
}

test "Undo waits out a pause, and the keys still work once it has disabled itself" {
  set_time_limit(120s)
  tab = with_list("10, 20, 30")
  tab.click("Start")
  make_moves(tab, ". ..")
  tab.press("p")
  make_moves(tab, "U")
  expect tab.is_disabled("Undo") and hanging(tab) == [10, 20]
  tab.press("p")
  tab.click("Undo")
  wait(400ms)
  expect tab.is_disabled("Undo") and hanging(tab) == [10]
  make_moves(tab, ".")
  expect drawn_levels(tab) == [1, 2]
}
