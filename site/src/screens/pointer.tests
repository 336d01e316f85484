// Which clicks, taps and gestures rotate a fork.
import test_tabs { BrowserTab, css, wait }
import ../helpers/playing { make_moves }
import ../helpers/reading { drawn_levels, text_of }
import ../helpers/starting { opened, start_puzzle, started }

with test_tabs

test "the key, the button and the picture each rotate the fork once" {
  tab = started(:mixed, :on_the_clock, moves: ". .. .")
  before = drawn_levels(tab)
  match each("key", "button", "picture", "finger") {
    "key" => tab.press("space")
    "button" => tab.click("Rotate")
    "picture" => tab.click(css("#stage"))
    else => tab.tap(css("#stage"))
  }

  wait(400ms)
  expect before.size == 2 and drawn_levels(tab) == before.reversed()
}

test "a right click rotates nothing" {
  tab = started(:mixed, :on_the_clock, moves: ". .. .")
  before = drawn_levels(tab)
  tab.right_click(css("#stage"))
  wait(300ms)
  expect drawn_levels(tab) == before
}

type Gesture = click | tap | swipe_up | swipe_down | swipe_across | pinch | interrupted

fn make_gesture(tab: BrowserTab, gesture: Gesture) {
  picture = css(".window")
  if gesture == :click { return tab.click(picture) }
  tab.finger_down(picture, 150.0, 150.0)
  match gesture {
    :click | :tap => {}
    :swipe_up => tab.finger_move(picture, 150.0, 20.0)
    :swipe_down => tab.finger_move(picture, 150.0, 280.0)
    :swipe_across => tab.finger_move(picture, 20.0, 150.0)
    :pinch => {
      tab.finger_down(picture, 200.0, 200.0, finger: 2)
      tab.finger_move(picture, 300.0, 300.0, finger: 2)
      tab.finger_up(finger: 2)
    }
    :interrupted => return tab.cancel_touch()
  }

  tab.finger_up()
}

test "with no clock, a click or a tap on the picture rotates once, and no other gesture does" {
  set_time_limit(120s)
  tab = started(:climbing, :in_practice)
  tab.resize(390, 700)
  make_moves(tab, ". .. .")
  gesture = each(Gesture.all)
  make_gesture(tab, gesture)
  wait(400ms)
  expect drawn_levels(tab) == if gesture is :click | :tap { [2, 1] } else { [1, 2] }
}

test "on the clock, a finger rotates as soon as it lands, and can't scroll the board away" {
  tab = started(:climbing, :on_the_clock)
  tab.resize(390, 700)
  make_moves(tab, ". .. .")
  before = tab.bounding_box(css("#board"))
  tab.finger_down(css(".window"), 150.0, 150.0)
  wait(400ms)
  expect drawn_levels(tab) == [2, 1]
  tab.finger_move(css(".window"), 150.0, 20.0)
  tab.finger_up()
  expect tab.bounding_box(css("#board")) == before
}

test "on a phone, a swipe toward the list of puzzles costs no rotation" {
  tab = opened()
  start_puzzle(tab, 1)
  tab.resize(390, 700)
  wait(400ms)
  tab.finger_down(css(".window"), 100.0, 300.0)
  tab.finger_move(css(".window"), 100.0, 30.0)
  tab.finger_up()
  expect text_of(tab, "#rotations") == "0"
  expect tab.bounding_box(css("#puzzle-1")).y < 700.0
}
