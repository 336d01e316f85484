import test_tabs { becomes_true, css, open_blank_tab, open_tab, wait }
import ./helpers/playing { make_moves, roll_to_the_end, wait_for_results }
import ./helpers/reading { drawn_levels, falling, hanging, numbers_in, text_of, waiting }
import ./helpers/starting { Scene, go_to, opened, set_up, started }

with test_tabs

test "left alone, the promised numbers fall and hang in order until one touches the floor" {
  set_time_limit(120s)
  tab = started(:mixed, :on_the_clock)
  var coming = [falling(tab)] + waiting(tab)
  while tab.is_enabled("Rotate") {
    count = hanging(tab).size + 1
    expect falling(tab) == coming[count - 1]
    while hanging(tab).size < count { wait(1s) }
    expect hanging(tab) == coming[..count].sorted()
    expect numbers_in(tab, ".number-line text") == hanging(tab)
    if waiting(tab) is [_, _, third] { coming.push(third) }
  }

  wait(500ms)
  expect drawn_levels(tab).max() == 7
  expect text_of(tab, "#score") == "{hanging(tab).size - 1}"
  expect tab.is_disabled("Rotate") and tab.is_disabled("Roll on")
}

test "late presses don't dismiss the results, and the same numbers can be played again" {
  set_time_limit(120s)
  tab = started(:mixed, :on_the_clock)
  first = [falling(tab)] + waiting(tab)
  roll_to_the_end(tab)
  tab.press("space")
  expect tab.count(css(".results")) == 0
  wait_for_results()
  tab.press("space")
  expect text_of(tab, ".results h2") == "Just as nature would have had it"
  tab.press("escape")
  tab.click("Compare")
  tab.click("Same numbers again")
  expect [falling(tab)] + waiting(tab) == first
  expect text_of(tab, "#score") == "0" and hanging(tab).is_empty()
  expect tab.count(css(".results")) == 0 and tab.is_focused("Rotate")
}

test "a pause stops the clock and the presses, until the game is resumed" {
  tab = started(:mixed, :on_the_clock, moves: ". .. .")
  before = drawn_levels(tab)
  match each("key", "button", "hidden") {
    "key" => tab.press("p")
    "button" => tab.click("Pause")
    else => {
      tab.hide()
      tab.show()
    }
  }

  tab.click(css("#stage"))
  make_moves(tab, "...")
  wait(5s)
  expect tab.is_visible("Paused") and drawn_levels(tab) == before

  // The Space that resumes the game doesn't also rotate.
  make_moves(tab, "R")
  expect not tab.is_visible("Paused") and drawn_levels(tab) == before
  expect becomes_true(4s, () => hanging(tab).size == 3)
}

test "a stalled browser takes only a tenth of a second from the player for each frame" {
  tab = started(:mixed, :on_the_clock)
  tab.set_frame_rate(1)

  // The first fruit has 0.75 seconds above the tree, which is now eight frames.
  wait(6s)
  expect hanging(tab).is_empty()
  wait(3s)
  expect hanging(tab).size == 1
}

test "the first screen plays itself, sets no record, and starts a game at a press of Space" {
  tab = opened()
  expect hanging(tab).size == 12
  wait(6s)
  expect hanging(tab).size > 12 and tab.stored_keys(:local).is_empty()
  tab.press("space")
  expect hanging(tab).is_empty() and text_of(tab, "#score") == "0"
}

test "the first screen starts again when its tree touches the floor" {
  set_time_limit(120s)
  tab = set_up(:zigzag, :on_the_clock)
  var most = 0
  for _ in 0..40 {
    if hanging(tab).size < most { break }
    most = hanging(tab).size
    wait(5s)
  }

  expect hanging(tab).size < most and tab.is_visible("Start")
}

test "the Start card covers no fruit when the demo is 6 deep, in a window of any shape" {
  set_time_limit(120s)
  tab = set_up(:zigzag, :on_the_clock)
  while not tab.name_of(css("#stage")).contains("level 6") { wait(2s) }

  // At this rate the demo hardly moves while it's measured.
  tab.set_frame_rate(1)
  for (width, height) in [(390, 800), (360, 640), (320, 568), (568, 280), (667, 320), (1280, 800)] {
    tab.resize(width, height)
    wait(2s)
    tab.hover("Start")
    card = tab.bounding_box(css(".notice"))
    expect drawn_levels(tab).max() == 6
    expect not tab.bounding_boxes(css("#stage, .hanging .skin")).any(box => box.overlaps(card))
    expect not tab.overflows_horizontally(css("html, #board, .notice"))
  }
}

test "for someone who asks for less motion, the first screen is still, but a game can be played" {
  tab = open_blank_tab()
  tab.set_reduced_motion(true)
  tab.visit("/")
  tab.set_frame_rate(10)
  wait(6s)
  expect hanging(tab).size == 12
  tab.click("Start")
  wait(1s)
  expect hanging(tab).size == 1
}

test "muting is remembered" {
  tab = open_tab("/")
  expect tab.attribute("Mute", "aria-pressed") == "false"
  tab.click("Mute")
  tab.reload()
  expect tab.attribute("Mute", "aria-pressed") == "true"
}

test "the help pauses the game, and keeps its keys from it" {
  tab = started(:mixed, :on_the_clock)
  tab.click("How to play")
  expect drawn_levels(tab, picture: "figure:nth-child(1)") == [2, 3, 1]
  expect drawn_levels(tab, picture: "figure:nth-child(2)") == [3, 2, 1]
  expect drawn_levels(tab, picture: "figure:nth-child(3)") == [2, 1, 2]
  make_moves(tab, "R..")
  wait(3s)
  tab.click("Got it")
  expect tab.is_visible("Paused") and text_of(tab, "#score") == "0"
}

test "the help covers your numbers, links, the rival's working, Next number and Undo" {
  tab = open_tab("/")
  tab.click("How to play")
  for words in [
    "2 to 64",
    "Copy link",
    "hang them all",
    "lifts its right side",
    "in Next number, and press Enter or Add",
    "rotation, roll or Add",
    "Undo, in practice",
  ] {
    expect tab.has_text(css(".help"), words)
  }
}

test "help that's opened as a game ends isn't covered by the results, which come after it" {
  set_time_limit(120s)
  tab = started(:mixed, :on_the_clock)
  roll_to_the_end(tab)
  tab.click("How to play")
  wait_for_results()
  expect tab.count(css(".results")) == 0
  tab.click("Got it")
  expect tab.is_focused(css(".results h2"))
  tab.click("New numbers")
  expect tab.count(css("dialog")) == 0 and tab.is_focused("Rotate")
}

test "whenever the help is opened, it's the only dialog, and the game waits for it" {
  set_time_limit(120s)
  tab = set_up(:climbing, :on_the_clock)

  // A dialog covers the help's button.
  go_to(tab, each(Scene.all.filter(scene => scene is not :help | :results)))
  tab.click("How to play")
  before = text_of(tab, "#score, #rotations")
  wait(3s)
  expect tab.count(css("dialog")) == 1 and tab.is_visible("Got it")
  expect text_of(tab, "#score, #rotations") == before
}

test "the results wait for a player who has gone to the puzzles" {
  set_time_limit(120s)
  tab = started(:climbing, :on_the_clock)
  roll_to_the_end(tab)
  tab.click("Puzzles")
  wait_for_results()
  expect tab.count(css(".results")) == 0
  tab.click("Play")
  expect tab.count(css(".results")) == 1
}

test "random use never breaks the page" {
  set_time_limit(120s)
  tab = opened()
  tab.run_random_steps(60)
}

test "the second fruit has 1.21 seconds at its fork, and the rim counts them down" {
  tab = started(:mixed, :on_the_clock)
  tab.set_frame_rate(60)
  make_moves(tab, ". .")
  wait(500ms)
  rim = tab.attribute(css(".timer"), "stroke-dasharray") else ""
  expect rim.cut(' ').0.to_float() is some(remaining) and 0.15 < remaining < 0.3
  wait(400ms)
  expect hanging(tab).size == 2
}
