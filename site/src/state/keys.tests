import test_tabs { BrowserTab, css, open_tab, wait }
import ../reading {
  add_number, drawn_levels, hanging, make_moves, press_keys, roll_to_the_floor, text_of, waiting,
  with_list,
}

with test_tabs

fn enter_twice(tab: BrowserTab) {
  tab.press("enter")
  wait(120ms)
  tab.press("enter")
}

// Practice, with 30 at 10.
fn started() -> BrowserTab {
  tab = with_list("10, 20, 30, 40")
  tab.click("Start")
  make_moves(tab, ". .. .")
  tab
}

test "a second Enter after Add or Resume rotates nothing, while those on Rotate all count" {
  set_time_limit(120s)
  tab = started()
  tab.type("Next number", "7")
  enter_twice(tab)
  wait(500ms)
  expect waiting(tab) == [7, 40] and drawn_levels(tab) == [1, 2]

  tab.click("Pause")
  enter_twice(tab)
  wait(500ms)
  expect not tab.is_visible("Paused") and drawn_levels(tab) == [1, 2]

  tab.press("enter")
  expect tab.name_of(css("#stage")) == "A tree with 10 at level 2, 20 at level 1"
  wait(120ms)
  tab.press("enter")
  wait(400ms)
  expect drawn_levels(tab) == [1, 2]

  add_number(tab, "8")
  make_moves(tab, "R")
  expect waiting(tab) == [8, 7, 40] and drawn_levels(tab) == [2, 1]
}

test "a second Enter after the results' Close doesn't throw the exercise away" {
  set_time_limit(120s)
  tab = with_list("10, 20, 30")
  tab.click("Start")
  roll_to_the_floor(tab)
  wait(2s)
  tab.focus("Close")
  enter_twice(tab)
  expect hanging(tab) == [10, 20, 30] and tab.is_focused("Play again")
  tab.press("u")
  expect text_of(tab, "#event") == "30 is more than 20, so it goes right."
}

type Scene = first_screen | practice | paused | help | results | game_over | puzzle | puzzle_over

// A Rotate would move something in each of these, and a Roll on would end the puzzle.
fn opened_at(scene: Scene, browser: Str) -> BrowserTab {
  tab = open_tab("/?numbers=10,20,30", browser: browser)
  tab.set_frame_rate(4)
  if scene == :first_screen { return tab }
  if scene is :puzzle | :puzzle_over {
    tab.click("Puzzles")
    press_keys(tab, if scene == :puzzle { "..." } else { "...." })
    return tab
  }

  tab.click("Start")
  press_keys(tab, ". .. .")
  match scene {
    :practice => tab.type("Next number", "7")
    :paused => tab.press("p")
    :help => tab.click("How to play")
    else => {
      roll_to_the_floor(tab)
      wait(2s)
      if scene == :game_over { tab.click("Close") }
    }
  }

  tab
}

// The name of the button that has the focus.
fn focused_button(tab: BrowserTab) -> Text? {
  if tab.count(css("button:focus")) == 0 { return none }
  tab.name_of(css("button:focus"))
}

test "whichever control an Enter moves the focus from, a quick second one changes nothing" {
  set_time_limit(10m)
  scene = each(Scene.all)
  var tried = List<Text>(), moved = 0

  // Each turn goes one Tab further, in a fresh browser, until it's been to every control.
  for steps in 0..30 {
    tab = opened_at(scene, "browser {steps}")
    for _ in 0..steps { tab.press("tab") }
    if tab.count(css("button:focus, input:focus")) > 0 {
      first = tab.name_of(css(":focus"))
      if tried.has(first) { break }
      tried.push(first)
      tab.press("enter")
      wait(390ms)
      if focused_button(tab) is some(second) and second != first {
        before = tab.screen()
        tab.press("enter")
        expect tab.screen() == before and focused_button(tab) == second
        moved += 1
      }
    }

    tab.close()
  }

  expect moved > 0
}
