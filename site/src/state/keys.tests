// What each key does, and when it's left to the button that has the focus.
import test_tabs { becomes_true, css, open_tab, wait }
import ../helpers/reading { drawn_levels, hanging }
import ../helpers/starting { started }

with test_tabs

test "a held key rotates just once" {
  tab = started(:mixed, :on_the_clock, moves: ". .. .")
  before = drawn_levels(tab)
  tab.key_down("space")
  tab.key_repeat("space")
  tab.key_up("space")
  wait(400ms)
  expect before.size == 2 and drawn_levels(tab) == before.reversed()
}

test "P resumes the game that it paused" {
  tab = started(:mixed, :on_the_clock)
  tab.press("p")
  expect tab.is_visible("Paused")
  tab.press("p")
  expect not tab.is_visible("Paused")
  expect becomes_true(2s, () => hanging(tab).size == 1)
}

test "Space on Quit quits the paused game" {
  tab = started(:mixed, :on_the_clock)
  tab.press("p")
  tab.press("tab")
  expect tab.is_focused("Quit")
  tab.press("space")
  expect tab.is_visible("Start")
}

test "while the game is paused, Space does what Enter does on each button" {
  set_time_limit(120s)
  steps_back = each(0..6)
  var outcomes = List<(List<Text>, Text?)>()
  for key in ["enter", "space"] {
    tab = open_tab("/", browser: key)
    tab.set_frame_rate(4)
    tab.click("Start")
    tab.press("p")

    // Quit is the last of the buttons, and these steps reach all the others.
    tab.focus("Quit")
    expect tab.count(css("button:enabled:not([tabindex='-1'])")) == 5
    for _ in 0..steps_back { tab.press("shift+tab") }
    if tab.count(css("button:focus")) == 0 { return }
    tab.press(key)
    outcomes.push((tab.texts(css("h2")), tab.attribute(css("header .end"), "aria-pressed")))
  }

  expect outcomes[0] == outcomes[1]
}
