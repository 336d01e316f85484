import test_tabs { css, wait }
import ./helpers/reading { drawn_levels, falling, hanging, numbers_in, text_of, waiting }
import ./helpers/starting { opened, set_up, started }

with test_tabs

test "left alone, the promised numbers fall and hang in order until one touches the floor" {
  set_time_limit(120s)
  tab = started(:mixed, :on_the_clock)
  var coming = [falling(tab)] + waiting(tab)
  while tab.is_enabled("Rotate") {
    count = hanging(tab).size + 1
    expect falling(tab) == coming[count - 1]
    while hanging(tab).size < count { wait(1s) }
    expect hanging(tab) == coming[..count].sorted()
    expect numbers_in(tab, ".number-line text") == hanging(tab)
    if waiting(tab) is [_, _, third] { coming.push(third) }
  }

  wait(500ms)
  expect drawn_levels(tab).max() == 7
  expect text_of(tab, "#score") == "{hanging(tab).size - 1}"
  expect tab.is_disabled("Rotate") and tab.is_disabled("Roll on")
}

test "the Start card covers no fruit when the demo is 6 deep, in a window of any shape" {
  set_time_limit(120s)
  tab = set_up(:zigzag, :on_the_clock)
  while not tab.name_of(css("#stage")).contains("level 6") { wait(2s) }

  // At this rate the demo hardly moves while it's measured.
  tab.set_frame_rate(1)
  for (width, height) in [(390, 800), (360, 640), (320, 568), (568, 280), (667, 320), (1280, 800)] {
    tab.resize(width, height)
    wait(2s)
    tab.hover("Start")
    card = tab.bounding_box(css(".notice"))
    expect drawn_levels(tab).max() == 6
    expect not tab.bounding_boxes(css("#stage, .hanging .skin")).any(box => box.overlaps(card))
    expect not tab.overflows_horizontally(css("html, #board, .notice"))
  }
}

test "random use never breaks the page" {
  set_time_limit(120s)
  tab = opened()
  tab.run_random_steps(60)
}
