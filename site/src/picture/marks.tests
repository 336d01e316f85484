// The rings, the route and the depth badges, as the page draws them.
import test_tabs { BrowserTab, css, wait }
import ../helpers/playing { climb, make_moves }
import ../helpers/reading { marked, text_of }
import ../helpers/starting { counting, opened, set_up, start_puzzle }

with test_tabs

// The two badges are side by side in the picture, and touch no fruit or number on the ground.
fn expect_clear_badges(tab: BrowserTab) {
  [left, right] = tab.bounding_boxes(css(".depth rect")) else panic("a fork has two sides")
  stage = tab.bounding_box(css("#stage"))
  expect stage.x <= left.x and left.x + left.width < right.x
  expect right.x + right.width <= stage.x + stage.width and left.y >= stage.y
  for box in tab.bounding_boxes(css("#stage .skin, .number-line text")) {
    expect not left.overlaps(box) and not right.overlaps(box)
  }

  // They're drawn over the leaves, and under any fruit that glides by.
  expect tab.count(css(".near-leaves ~ .depth ~ .depth ~ .hanging ~ .falling")) == 1
}

test "the depths hide neither 30 nor 70 below 50, on a short phone or a laptop" {
  set_time_limit(120s)
  (width, height) = each((375, 553), (375, 460), (320, 568), (667, 300), (1280, 800))
  tab = opened("/?numbers=50,30,70,20")
  tab.resize(width, height)
  tab.click("Start")
  wait(2s)
  for (fruit, depths) in [("70 is more", "1↑|0"), ("20 is less", "1|1")] {
    tab.click("Roll on")
    wait(2s)
    expect tab.has_text(css("#event"), "{fruit} than 50") and text_of(tab, ".depth") == depths
    expect_clear_badges(tab)
  }
}

test "on a short phone, the depths hide no fruit at any stop of puzzle 7" {
  set_time_limit(120s)
  tab = opened()
  tab.resize(375, 553)
  start_puzzle(tab, 7)
  expect text_of(tab, "#event, .depth") == "3|3|59 is more than 45, so it goes right."

  // Each word leads to the next stop. Two rolls bring a new fruit down to the top fork.
  for moves in ". . R .. . R . .. . . .. . R . R .".words() {
    expect_clear_badges(tab)
    make_moves(tab, moves)
  }

  expect tab.is_visible("Solved in par! ★")
}

test "in a crowded tree, badges that have had to rise are tied to their own fork" {
  set_time_limit(5m)
  tab = set_up(counting(1, 32), :in_practice)
  tab.resize(320, 460)
  tab.click("Start")
  climb(tab, 0, 31)
  make_moves(tab, ".")
  expect tab.count(css(".tether")) == 0
  make_moves(tab, "...")
  expect text_of(tab, "#event") == "32 is more than 30, so it goes right."
  expect_clear_badges(tab)

  // The line runs from the foot of one badge down to 30, and up to the other.
  [left, right] = tab.bounding_boxes(css(".depth rect")) else panic("a fork has two sides")
  (tether, fork) = (tab.bounding_box(css(".tether")), tab.bounding_boxes(css(".hanging .skin"))[29])
  expect (tether.y - (left.y + left.height)).abs() < 4.0
  expect fork.y < tether.y + tether.height < fork.y + fork.height
  expect left.x < tether.x < fork.x < tether.x + tether.width < right.x + right.width
}

test "35 loses the ring that would have saved 5, once 5 has passed it" {
  set_time_limit(120s)
  tab = opened()
  start_puzzle(tab, 2)
  for fork in [50, 35] {
    expect marked(tab, ".spotlight") == [fork] and marked(tab, ".ring") == [35]
    make_moves(tab, ".")
  }

  expect marked(tab, ".spotlight") == [20] and tab.count(css(".ring")) == 0
}

test "a fork that has been passed keeps a ring only if a rotation would shorten its branch" {
  set_time_limit(120s)
  tab = opened()
  start_puzzle(tab, 1)
  for fork in [20, 40] {
    expect marked(tab, ".spotlight") == [fork] and marked(tab, ".ring") == [20, 40]
    make_moves(tab, ".")
  }

  expect marked(tab, ".spotlight") == [60] and marked(tab, ".ring") == [20]
}

test "Roll on lights each fork of the marked route in turn, and rotates none" {
  tab = opened()
  start_puzzle(tab, 7)

  // A trail runs along the branch to each of these four forks, and one more goes to the bud.
  expect tab.count(css(".trail")) == 5
  for fork in [45, 55, 87, 69] {
    expect marked(tab, ".spotlight") == [fork]
    tab.click("Roll on")
    wait(400ms)
  }

  expect text_of(tab, "#event") == "59 touched the floor." and text_of(tab, "#rotations") == "0"
}
