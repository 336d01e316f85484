// Helpers for page tests, which read the game back from what's drawn.
import test_tabs { BrowserTab, css, wait }

pub fn text_of(tab: BrowserTab, selector: Str) -> Text { tab.texts(css(selector)).join("|") }

pub fn numbers_in(tab: BrowserTab, selector: Str) -> List<Int> {
  tab.texts(css(selector)).map(text => text.to_int() else panic("that isn't a number"))
}

pub fn hanging(tab: BrowserTab) -> List<Int> { numbers_in(tab, ".hanging .fruit") }

pub fn falling(tab: BrowserTab) -> Int { numbers_in(tab, ".falling .fruit")[0] }

// The level of each fruit from left to right, going by where it is on the screen.
pub fn drawn_levels(tab: BrowserTab, picture: Str = ".hanging") -> List<Int> {
  boxes = tab.bounding_boxes(css("{picture} .skin"))
  for i in 1..boxes.size { expect boxes[i - 1].x < boxes[i].x }
  var rows = List<F64>()
  for box in boxes {
    if not rows.any(y => (y - box.y).abs() < 4.0) { rows.push(box.y) }
  }

  boxes.map(box => rows.count(y => y < box.y + 4.0))
}

// Rolls every fruit on until the game is over.
pub fn roll_to_the_floor(tab: BrowserTab) {
  while tab.is_enabled("Roll on") { tab.press("down") }
}

// Presses Space for each "R" and the down arrow for each ".", and then lets the picture settle.
pub fn make_moves(tab: BrowserTab, moves: Str) {
  for move in moves.chars {
    if move == 'R' { tab.press("space") }
    if move == '.' { tab.press("down") }
  }

  wait(400ms)
}
