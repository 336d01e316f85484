// What the help says, and that the game waits for it.
import test_tabs { css, open_tab, wait }
import ../helpers/playing { make_moves, roll_to_the_end, wait_for_results }
import ../helpers/reading { drawn_levels, numbers_in, text_of }
import ../helpers/starting { Scene, go_to, set_up, started }

with test_tabs

test "the help pauses the game, and keeps its keys from it" {
  tab = started(:mixed, :on_the_clock)
  tab.click("How to play")
  expect drawn_levels(tab, picture: "figure:nth-child(1)") == [2, 3, 1]
  expect drawn_levels(tab, picture: "figure:nth-child(2)") == [3, 2, 1]
  expect drawn_levels(tab, picture: "figure:nth-child(3)") == [2, 1, 2]
  make_moves(tab, "R..")
  wait(3s)
  tab.click("Got it")
  expect tab.is_visible("Paused") and text_of(tab, "#score") == "0"
}

test "whenever the help is opened, it's the only dialog, and the game waits for it" {
  set_time_limit(120s)
  tab = set_up(:climbing, :on_the_clock)

  // A dialog covers the help's button.
  go_to(tab, each(Scene.all.filter(scene => scene is not :help | :results)))
  tab.click("How to play")
  before = text_of(tab, "#score, #rotations")
  wait(3s)
  expect tab.count(css("dialog")) == 1 and tab.is_visible("Got it")
  expect text_of(tab, "#score, #rotations") == before
}

test "the help covers your numbers, links, the rival's working, Next number and Undo" {
  tab = open_tab("/")
  tab.click("How to play")
  for words in [
    "2 to 64",
    "Copy link",
    "hang them all",
    "lifts its right side",
    "in Next number, and press Enter or Add",
    "rotation, roll or Add",
    "Undo, in practice",
  ] {
    expect tab.has_text(css(".help"), words)
  }
}

test "the help and the results each say what puts the rival out" {
  set_time_limit(120s)
  rule = "fruit on the floor puts the rival out before it can balance."
  tab = started(:climbing, :in_practice)
  roll_to_the_end(tab)
  tab.click("How to play")
  expect tab.has_text(css(".help"), rule)
  tab.click("Got it")
  wait_for_results()
  expect tab.has_text(css(".results"), rule)
  expect numbers_in(tab, ".results strong") == [6, 32, 6]
  expect not tab.has_text(css(".results"), "below the floor")
}
