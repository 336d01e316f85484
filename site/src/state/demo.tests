// The game that plays itself on the first screen.
import test_tabs { open_blank_tab, wait }
import ../helpers/reading { hanging, text_of }
import ../helpers/starting { opened, set_up }

with test_tabs

test "the first screen plays itself, sets no record, and starts a game at a press of Space" {
  tab = opened()
  expect hanging(tab).size == 12
  wait(6s)
  expect hanging(tab).size > 12 and tab.stored_keys(:local).is_empty()
  tab.press("space")
  expect hanging(tab).is_empty() and text_of(tab, "#score") == "0"
}

test "the first screen starts again when its tree touches the floor" {
  set_time_limit(120s)
  tab = set_up(:zigzag, :on_the_clock)
  var most = 0
  for _ in 0..40 {
    if hanging(tab).size < most { break }
    most = hanging(tab).size
    wait(5s)
  }

  expect hanging(tab).size < most and tab.is_visible("Start")
}

test "for someone who asks for less motion, the first screen is still, but a game can be played" {
  tab = open_blank_tab()
  tab.set_reduced_motion(true)
  tab.visit("/")
  tab.set_frame_rate(10)
  wait(6s)
  expect hanging(tab).size == 12
  tab.click("Start")
  wait(1s)
  expect hanging(tab).size == 1
}
