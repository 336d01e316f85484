import test_tabs { BrowserTab, css, open_blank_tab, wait }
import ../helpers/playing { add_number, finish, make_moves }
import ../helpers/reading { drawn_levels, hanging, text_of, waiting }
import ../helpers/starting { Scene, go_to, started }

with test_tabs

fn enter_twice(tab: BrowserTab) {
  tab.press("enter")
  wait(120ms)
  tab.press("enter")
}

test "a second Enter after Add or Resume rotates nothing, while those on Rotate all count" {
  set_time_limit(120s)
  tab = started(:typed("10, 20, 30, 40"), :in_practice, moves: ". .. .")
  tab.type("Next number", "7")
  enter_twice(tab)
  wait(500ms)
  expect waiting(tab) == [7, 40] and drawn_levels(tab) == [1, 2]

  tab.click("Pause")
  enter_twice(tab)
  wait(500ms)
  expect not tab.is_visible("Paused") and drawn_levels(tab) == [1, 2]

  tab.press("enter")
  expect tab.name_of(css("#stage")) == "A tree with 10 at level 2, 20 at level 1"
  wait(120ms)
  tab.press("enter")
  wait(400ms)
  expect drawn_levels(tab) == [1, 2]

  add_number(tab, "8")
  make_moves(tab, "R")
  expect waiting(tab) == [8, 7, 40] and drawn_levels(tab) == [2, 1]
}

test "a second Enter after the results' Close doesn't throw the exercise away" {
  set_time_limit(120s)
  tab = started(:typed("10, 20, 30"), :in_practice)
  finish(tab)
  tab.focus("Close")
  enter_twice(tab)
  expect hanging(tab) == [10, 20, 30] and tab.is_focused("Play again")
  tab.press("u")
  expect text_of(tab, "#event") == "30 is more than 20, so it goes right."
}

// The name of the button that has the focus.
fn focused_button(tab: BrowserTab) -> Text? {
  if tab.count(css("button:focus")) == 0 { return none }
  tab.name_of(css("button:focus"))
}

// This leaves out a button's tooltip, which a key puts away without pressing anything.
fn shown(tab: BrowserTab) -> (Text, Text?) {
  (text_of(tab, "main, dialog"), tab.attribute(css("#stage"), "aria-label"))
}

test "whichever control an Enter moves the focus from, a quick second one changes nothing" {
  set_time_limit(10m)
  tab = open_blank_tab()

  // Just after a game has ended, no Enter moves the focus to a button.
  scene = each(Scene.all.filter(other => other != :just_ended))
  var tried = List<Text>(), moved = 0

  // Each turn starts afresh and goes one Tab further, until it's been to every control.
  for steps in 0..30 {
    tab.visit("/?numbers=10,20,30")
    tab.set_frame_rate(4)
    go_to(tab, scene)
    if scene == :playing { tab.type("Next number", "7") }
    for _ in 0..steps { tab.press("tab") }
    if tab.count(css("button:focus, input:focus")) == 0 { continue }
    first = tab.name_of(css(":focus"))
    if tried.has(first) { break }
    tried.push(first)
    tab.press("enter")
    wait(390ms)
    second = focused_button(tab) else continue
    if second == first { continue }
    before = shown(tab)
    tab.press("enter")
    expect shown(tab) == before and focused_button(tab) == second
    moved += 1
  }

  expect moved > 0
}

test "Enter works again 0.4 seconds after the first, however many have been dropped" {
  tab = started(:typed("10, 20, 30, 40"), :in_practice, moves: ". .. .")
  tab.press("p")
  enter_twice(tab)
  wait(120ms)
  tab.press("enter")
  expect tab.has_text(css("#event"), "30 is more than 10")
  wait(170ms)
  tab.press("enter")
  expect tab.has_text(css("#event"), "30 is more than 20")
}

test "Enter works at once on a button that another key or a click brought the focus to" {
  set_time_limit(120s)
  tab = started(:typed("10, 20, 30, 40"), :in_practice, moves: ". .. .")
  match each("tab", "space", "click") {
    "tab" => {
      add_number(tab, "7")
      tab.press("tab")
      tab.press("shift+tab")
    }
    "space" => {
      tab.press_in("Pause", "enter")
      tab.press("space")
    }
    else => {
      tab.press_in("Pause", "enter")
      tab.click("Resume")
    }
  }

  tab.press("enter")
  expect tab.has_text(css("#event"), "30 is more than 20")
}
