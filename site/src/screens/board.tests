// The board's layout, in windows of many shapes.
import test_tabs { BrowserTab, css, open_tab, wait }
import ../helpers/playing { make_moves }
import ../helpers/reading { text_of }
import ../helpers/starting { Pace, opened, set_up, start_puzzle }

with test_tabs

// Each part of the board is whole, inside the window and clear of the others.
fn expect_board_in_view(tab: BrowserTab, width: Int, height: Int) {
  board = tab.bounding_box(css("#board"))
  expect board.x >= 0.0 and board.x + board.width <= F64(width)
  expect board.y > -1.0 and board.y + board.height < F64(height + 1)
  parts = tab.bounding_boxes(css(".figures > div, .hint, #stage, .caption span, .controls button"))
  for i, part in parts {
    expect part.y >= board.y and part.y + part.height <= board.y + board.height
    expect not parts[..i].any(other => other.overlaps(part))
  }

  expect tab.bounding_box(css("#stage")).height >= 240.0
  expect not tab.overflows_horizontally(
    css("html, .figures, .controls, .controls button, .caption span")
  )
}

test "the whole board is in view on phones and laptops, upright or sideways" {
  set_time_limit(120s)
  (width, height) = each((320, 640), (568, 280), (667, 320), (844, 340), (1024, 440), (1280, 600))
  tab = open_tab("/")
  tab.set_frame_rate(4)
  tab.resize(width, height)
  tab.click("Start")
  make_moves(tab, ". .. .")
  expect_board_in_view(tab, width, height)

  // The third puzzle has the longest hint and caption, and the last has the most numbers waiting.
  tab.click("Puzzles")
  for number in [3, 8] {
    tab.click(css("#puzzle-{number}"))
    make_moves(tab, ".")
    expect_board_in_view(tab, width, height)
  }
}

test "it's in view with three digits in the captions and five fruit waiting, too" {
  set_time_limit(5m)
  (width, height) = each((320, 640), (568, 280), (700, 800), (830, 800), (960, 600), (1150, 600))

  // This brings 888 to the top of a kink, which has the longest advice.
  tab = set_up(:typed("300 700 500 888 1 2 3 4 5"), each(Pace.all))
  tab.resize(width, height)
  tab.click("Start")
  make_moves(tab, ". .. ... .")
  expect_board_in_view(tab, width, height)
}

test "on a phone that's held sideways, the top fork is in view" {
  tab = opened()
  tab.resize(667, 320)
  tab.click("Start")
  make_moves(tab, ". .")
  expect tab.bounding_box(css(".hanging .skin")).y >= 0.0
}

test "on a small phone, a chosen puzzle comes into view with all of its numbers" {
  tab = opened()
  start_puzzle(tab, 1)
  tab.resize(320, 640)
  tab.click(css("#puzzle-8"))
  wait(1s)
  expect tab.bounding_box(css("#board")).y > -1.0
  expect text_of(tab, ".waiting .fruit") == "31|91|35|43|95"
  expect not tab.overflows_horizontally(css("html, .figures, .controls, .caption span"))
}
