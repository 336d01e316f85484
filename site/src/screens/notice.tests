// The board's cards, which start a game and end a game or a puzzle.
import test_tabs { BrowserTab, css, wait }
import ../helpers/playing { finish, make_moves, puzzle_8_solution }
import ../helpers/reading { drawn_levels, hanging }
import ../helpers/starting { opened, set_up, start_puzzle }

with test_tabs

const phones: List<(Int, Int)> = [(360, 640), (375, 553), (667, 300)]

// The card that ends a game or a puzzle is in the window with the whole picture and any Undo, and
// covers no fruit, nor any of the board's words or controls.
fn expect_clear_ending(tab: BrowserTab, width: Int, height: Int) {
  card = tab.bounding_box(css(".notice"))
  for box in tab.bounding_boxes(
    css(".notice, .notice h2, .notice button, #stage, .controls button")
  ) {
    expect box.x >= 0.0 and box.x + box.width <= F64(width)
    expect box.y > -1.0 and box.y + box.height < F64(height + 1)
  }

  shown = "#stage .skin, .number-line text, .figures > div, .hint, #event, .controls button"
  expect not tab.bounding_boxes(css(shown)).any(box => box.overlaps(card))
  expect not tab.overflows_horizontally(css("html, .notice, .notice h2, .notice button"))
}

test "on a phone, all of a solved puzzle can be seen beside its card" {
  set_time_limit(120s)
  (width, height) = each(phones)
  tab = opened()
  tab.resize(width, height)
  start_puzzle(tab, 8)
  make_moves(tab, puzzle_8_solution)
  expect hanging(tab).size == 15 and tab.is_visible("Solved in par! ★")
  expect tab.is_focused("Back to the first") and tab.is_enabled("Undo")
  expect_clear_ending(tab, width, height)
}

test "so can a lost one, though the board hadn't been scrolled to" {
  set_time_limit(120s)
  (width, height) = each(phones)
  tab = opened()
  tab.resize(width, height)
  tab.click("Puzzles")
  tab.focus("Mute")
  make_moves(tab, "....")
  expect hanging(tab).size == 4 and tab.is_visible("A branch touched the floor")
  expect tab.is_focused("Try again") and tab.is_enabled("Undo")
  expect_clear_ending(tab, width, height)
}

test "so can a game in which every fruit was hung" {
  set_time_limit(120s)
  (width, height) = each(phones)
  tab = opened("/?numbers=10,20,30")
  tab.resize(width, height)
  tab.click("Start")
  finish(tab)
  tab.click("Close")
  wait(400ms)
  expect hanging(tab) == [10, 20, 30] and tab.is_visible("You hung them all")
  expect tab.is_focused("Play again") and tab.is_enabled("Undo")
  expect_clear_ending(tab, width, height)
}

// The smallest window of each of the board's layouts, and some roomy ones.
const windows: List<(Int, Int)> = [
  (320, 460), (390, 844), (560, 260), (700, 460), (830, 460), (960, 460), (1024, 440), (1280, 800),
]

type Ending = in_par | over_par | puzzle_lost | all_hung | lost_in_practice | lost_on_the_clock

fn ended(ending: Ending) -> BrowserTab {
  tab = opened(if ending == :all_hung { "/?numbers=500,300,700" } else { "/" })
  tab.resize(1280, 800)
  puzzle = match ending {
    :in_par => some((8, puzzle_8_solution))
    :over_par => some((3, "RR.R. .R.."))
    :puzzle_lost => some((1, "..."))
    :all_hung | :lost_in_practice | :lost_on_the_clock => none
  }

  if puzzle is some((number, moves)) {
    start_puzzle(tab, number)
    make_moves(tab, moves)
    return tab
  }

  if ending == :lost_in_practice { tab.click("Practice with no clock") }
  tab.click("Start")
  finish(tab)
  tab.click("Close")
  tab
}

test "in any window, and wherever it's scrolled to, each ending's card is in view and hides nothing" {
  set_time_limit(5m)
  tab = ended(each(Ending.all))
  for (width, height) in windows {
    tab.resize(width, height)
    wait(500ms)

    // This takes the card away and brings it back, as if the game had ended in this window.
    if tab.is_visible("Compare") {
      tab.click("Compare")
      tab.click("Close")
    } else {
      tab.press("u")
      tab.focus(css("#puzzle-8"))
      tab.press("down")
    }

    wait(500ms)
    expect_clear_ending(tab, width, height)
  }
}

test "the Start card covers no fruit when the demo is 6 deep, in a window of any shape" {
  set_time_limit(120s)
  tab = set_up(:zigzag, :on_the_clock)
  while not tab.name_of(css("#stage")).contains("level 6") { wait(2s) }

  // At this rate the demo hardly moves while it's measured.
  tab.set_frame_rate(1)
  for (width, height) in [(390, 800), (360, 640), (320, 568), (568, 280), (667, 320), (1280, 800)] {
    tab.resize(width, height)
    wait(2s)
    tab.hover("Start")
    card = tab.bounding_box(css(".notice"))
    expect drawn_levels(tab).max() == 6
    expect not tab.bounding_boxes(css("#stage, .hanging .skin")).any(box => box.overlaps(card))
    expect not tab.overflows_horizontally(css("html, #board, .notice"))
  }
}
