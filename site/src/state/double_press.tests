// The second half of a double click, a double tap or a double Enter.
import test_tabs { BoundingBox, BrowserTab, css, open_blank_tab, wait }
import ../helpers/playing { add_number, finish, make_moves, press_keys }
import ../helpers/reading { drawn_levels, hanging, text_of, waiting }
import ../helpers/starting { Pace, Scene, go_to, started }

with test_tabs

type Device = mouse | finger

// Presses one point of the window twice, whatever has come to be there by the second time.
fn press_twice(tab: BrowserTab, device: Device, x: F64, y: F64) {
  for _ in 0..2 {
    page = tab.bounding_box(css(".app"))
    if device == :mouse {
      tab.point_at(css(".app"), x - page.x, y - page.y)
      tab.pointer_down()
      tab.pointer_up()
    } else {
      tab.finger_down(css(".app"), x - page.x, y - page.y)
      tab.finger_up()
    }

    wait(150ms)
  }
}

test "a double click or tap on Resume resumes the game, and rotates nothing" {
  set_time_limit(120s)
  tab = started(:climbing, :on_the_clock, moves: ". .. .")
  tab.press("p")
  resume = tab.bounding_box("Resume")
  press_twice(tab, each(Device.all), resume.x + 20.0, resume.y + 20.0)
  expect not tab.is_visible("Paused") and drawn_levels(tab) == [1, 2]
}

test "a double click or tap rotates nothing when the board scrolls Rotate under it" {
  set_time_limit(120s)
  tab = started(:climbing, :on_the_clock, moves: ". .. .")
  tab.press("p")
  tab.resize(520, 380)
  tab.hover(css("h1"))
  resume = tab.bounding_box("Resume")
  (x, y) = (resume.x + 1.0, resume.y + 23.0)
  press_twice(tab, each(Device.all), x, y)
  expect tab.bounding_box("Rotate").overlaps(BoundingBox { x, y, width: 0.1, height: 0.1 })

  // A click at Rotate's very edge can miss it, which would prove nothing.
  expect tab.bounding_box("Rotate").overlaps(BoundingBox { x: x + 4.0, y, width: 0.1, height: 0.1 })
  expect not tab.is_visible("Paused") and drawn_levels(tab) == [1, 2]
}

fn press_with(tab: BrowserTab, device: Device, target: Str) {
  if device == :mouse { tab.click(target) } else { tab.tap(target) }
}

fn picture_rotates(tab: BrowserTab, device: Device) -> Bool {
  before = tab.name_of(css("#stage"))
  press_with(tab, device, css("#stage"))
  tab.name_of(css("#stage")) != before
}

type Place = card_on_the_clock | card_in_practice | card_beside_the_board | help | results

// Presses a button there, and brings a fruit to an uneven fork before any time has passed.
fn just_pressed(place: Place, device: Device) -> BrowserTab {
  pace: Pace = if place == :card_in_practice { :in_practice } else { :on_the_clock }
  tab = started(:climbing, pace, moves: ". .. .")
  tab.press("p")
  match place {
    :card_on_the_clock | :card_in_practice => press_with(tab, device, "Resume")
    :card_beside_the_board => {
      tab.click("Puzzles")
      press_with(tab, device, css("#puzzle-3 span"))
      press_keys(tab, ".")
    }
    :help => {
      tab.click("Puzzles")
      wait(1s)
      tab.click("How to play")
      press_with(tab, device, "Got it")
    }
    :results => {
      tab.press("p")
      finish(tab)
      press_with(tab, device, "New numbers")
      press_keys(tab, ". .. .")
    }
  }

  tab
}

test "the picture does nothing for 0.4 seconds after a button in any card or dialog" {
  set_time_limit(120s)
  device = each(Device.all)
  tab = just_pressed(each(Place.all), device)
  wait(350ms)
  expect not picture_rotates(tab, device)
  wait(100ms)
  expect picture_rotates(tab, device)
}

test "with no clock, a second tap rotates nothing even if it lifts after the 0.4 seconds" {
  set_time_limit(120s)
  tab = just_pressed(:card_in_practice, :finger)
  wait(300ms)
  tab.finger_down(css(".window"), 150.0, 150.0)
  wait(200ms)
  tab.finger_up()
  wait(400ms)
  expect drawn_levels(tab) == [1, 2]
}

test "Space and Rotate work at once after a click on Resume" {
  set_time_limit(120s)
  tab = just_pressed(:card_on_the_clock, :mouse)
  if each(true, false) { tab.press("space") } else { tab.click("Rotate") }
  wait(400ms)
  expect drawn_levels(tab) == [2, 1]
}

test "the picture works at once after a key on Resume, or a click on Rotate" {
  set_time_limit(120s)
  tab = started(:climbing, :on_the_clock, moves: ". .. .")
  tab.press("p")
  tab.press_in("Resume", "enter")
  expect picture_rotates(tab, :mouse)
  tab.click("Rotate")
  expect picture_rotates(tab, :mouse)
}

test "a double click or tap on Add brings the board into view, and does nothing there" {
  set_time_limit(120s)
  tab = started(:climbing, :in_practice, moves: ". .. .")
  tab.resize(390, 700)
  tab.type("Next number", "0")
  tab.hover("Add")
  add = tab.bounding_box("Add")
  (x, y) = (add.x + 10.0, add.y + 10.0)
  press_twice(tab, each(Device.all), x, y)
  board = tab.bounding_box(css("#board"))
  expect board.y > -1.0 and board.overlaps(BoundingBox { x, y, width: 0.1, height: 0.1 })
  expect waiting(tab)[0] == 0 and drawn_levels(tab) == [1, 2] and not tab.is_visible("Paused")
}

fn enter_twice(tab: BrowserTab) {
  tab.press("enter")
  wait(120ms)
  tab.press("enter")
}

test "a second Enter after Add or Resume rotates nothing, while those on Rotate all count" {
  set_time_limit(120s)
  tab = started(:typed("10, 20, 30, 40"), :in_practice, moves: ". .. .")
  tab.type("Next number", "7")
  enter_twice(tab)
  wait(500ms)
  expect waiting(tab) == [7, 40] and drawn_levels(tab) == [1, 2]

  tab.click("Pause")
  enter_twice(tab)
  wait(500ms)
  expect not tab.is_visible("Paused") and drawn_levels(tab) == [1, 2]

  tab.press("enter")
  expect tab.name_of(css("#stage")) == "A tree with 10 at level 2, 20 at level 1"
  wait(120ms)
  tab.press("enter")
  wait(400ms)
  expect drawn_levels(tab) == [1, 2]

  add_number(tab, "8")
  make_moves(tab, "R")
  expect waiting(tab) == [8, 7, 40] and drawn_levels(tab) == [2, 1]
}

test "a second Enter after the results' Close doesn't throw the exercise away" {
  set_time_limit(120s)
  tab = started(:typed("10, 20, 30"), :in_practice)
  finish(tab)
  tab.focus("Close")
  enter_twice(tab)
  expect hanging(tab) == [10, 20, 30] and tab.is_focused("Play again")
  tab.press("u")
  expect text_of(tab, "#event") == "30 is more than 20, so it goes right."
}

// The name of the button that has the focus.
fn focused_button(tab: BrowserTab) -> Text? {
  if tab.count(css("button:focus")) == 0 { return none }
  tab.name_of(css("button:focus"))
}

// This leaves out a button's tooltip, which a key puts away without pressing anything.
fn shown(tab: BrowserTab) -> (Text, Text?) {
  (text_of(tab, "main, dialog"), tab.attribute(css("#stage"), "aria-label"))
}

test "whichever control an Enter moves the focus from, a quick second one changes nothing" {
  set_time_limit(10m)
  tab = open_blank_tab()

  // Just after a game has ended, no Enter moves the focus to a button.
  scene = each(Scene.all.filter(other => other != :just_ended))
  var tried = List<Text>(), moved = 0

  // Each turn starts afresh and goes one Tab further, until it's been to every control.
  for steps in 0..30 {
    tab.visit("/?numbers=10,20,30")
    tab.set_frame_rate(4)
    go_to(tab, scene)
    if scene == :playing { tab.type("Next number", "7") }
    for _ in 0..steps { tab.press("tab") }
    if tab.count(css("button:focus, input:focus")) == 0 { continue }
    first = tab.name_of(css(":focus"))
    if tried.has(first) { break }
    tried.push(first)
    tab.press("enter")
    wait(390ms)
    second = focused_button(tab) else continue
    if second == first { continue }
    before = shown(tab)
    tab.press("enter")
    expect shown(tab) == before and focused_button(tab) == second
    moved += 1
  }

  expect moved > 0
}

test "Enter works again 0.4 seconds after the first, however many have been dropped" {
  tab = started(:typed("10, 20, 30, 40"), :in_practice, moves: ". .. .")
  tab.press("p")
  enter_twice(tab)
  wait(120ms)
  tab.press("enter")
  expect tab.has_text(css("#event"), "30 is more than 10")
  wait(170ms)
  tab.press("enter")
  expect tab.has_text(css("#event"), "30 is more than 20")
}

test "Enter works at once on a button that another key or a click brought the focus to" {
  set_time_limit(120s)
  tab = started(:typed("10, 20, 30, 40"), :in_practice, moves: ". .. .")
  match each("tab", "space", "click") {
    "tab" => {
      add_number(tab, "7")
      tab.press("tab")
      tab.press("shift+tab")
    }
    "space" => {
      tab.press_in("Pause", "enter")
      tab.press("space")
    }
    else => {
      tab.press_in("Pause", "enter")
      tab.click("Resume")
    }
  }

  tab.press("enter")
  expect tab.has_text(css("#event"), "30 is more than 20")
}

test "an Enter that's held in the box doesn't go on to press Rotate" {
  set_time_limit(120s)
  tab = started(:typed("10, 20, 30"), :in_practice, moves: ". .")
  make_moves(tab, ". .")
  tab.type("Next number", "5")
  tab.key_down("enter")
  wait(600ms)
  tab.key_repeat("enter")
  tab.key_up("enter")
  wait(400ms)
  expect waiting(tab) == [5] and drawn_levels(tab) == [1, 2]
  tab.press("enter")
  wait(400ms)
  expect drawn_levels(tab) == [2, 1]
}

test "after a click on Resume, Enter works at once, but the picture has to wait" {
  set_time_limit(120s)
  tab = started(:typed("10, 20, 30, 40"), :in_practice, moves: ". .. .")
  tab.press("p")
  tab.click("Resume")
  tab.press("enter")
  expect tab.name_of(css("#stage")) == "A tree with 10 at level 2, 20 at level 1"
  wait(100ms)
  expect not picture_rotates(tab, :mouse)
  wait(400ms)
  expect picture_rotates(tab, :mouse)
  wait(400ms)
  expect drawn_levels(tab) == [1, 2]
}
