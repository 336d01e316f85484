import test_tabs { BrowserTab, becomes_true, css, open_tab, wait }
import ./reading { drawn_levels, falling, hanging, make_moves, numbers_in, text_of }

with test_tabs

fn started() -> BrowserTab {
  tab = open_tab("/")
  tab.set_frame_rate(10)
  tab.click("Start")
  tab
}

test "left alone, the promised numbers fall and hang in order until one touches the floor" {
  set_time_limit(120s)
  tab = started()
  var coming = [falling(tab)] + numbers_in(tab, ".waiting .fruit")
  while not tab.is_visible("A branch touched the floor") {
    count = hanging(tab).size + 1
    expect falling(tab) == coming[count - 1]
    while hanging(tab).size < count { wait(1s) }
    expect hanging(tab) == coming[..count].sorted()
    expect numbers_in(tab, ".number-line text") == hanging(tab)
    if numbers_in(tab, ".waiting .fruit") is [_, _, third] { coming.push(third) }
  }

  wait(500ms)
  expect drawn_levels(tab).max() == 7
  expect text_of(tab, "#score") == "{hanging(tab).size - 1}"
  expect tab.is_disabled("Rotate") and tab.is_disabled("Roll on")
}

test "the key, the button and the picture each rotate the fork once" {
  tab = started()
  make_moves(tab, ". .. .")
  before = drawn_levels(tab)
  match each("key", "button", "picture", "finger") {
    "key" => tab.press("space")
    "button" => tab.click("Rotate")
    "picture" => tab.click(css("#stage"))
    else => tab.tap(css("#stage"))
  }

  wait(400ms)
  expect before.size == 2 and drawn_levels(tab) == before.reversed()
}

test "a held key rotates just once" {
  tab = started()
  make_moves(tab, ". .. .")
  before = drawn_levels(tab)
  tab.key_down("space")
  tab.key_repeat("space")
  tab.key_up("space")
  wait(400ms)
  expect before.size == 2 and drawn_levels(tab) == before.reversed()
}
