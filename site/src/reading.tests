// Helpers for page tests, which read the game back from what's drawn.
import test_tabs { BrowserTab, css, open_tab, wait }

pub fn text_of(tab: BrowserTab, selector: Str) -> Text { tab.texts(css(selector)).join("|") }

pub fn numbers_in(tab: BrowserTab, selector: Str) -> List<Int> {
  tab.texts(css(selector)).map(text => text.to_int() else panic("that isn't a number"))
}

pub fn hanging(tab: BrowserTab) -> List<Int> { numbers_in(tab, ".hanging .fruit") }

pub fn falling(tab: BrowserTab) -> Int { numbers_in(tab, ".falling .fruit")[0] }

// The level of each fruit from left to right, going by where it is on the screen.
pub fn drawn_levels(tab: BrowserTab, picture: Str = ".hanging") -> List<Int> {
  boxes = tab.bounding_boxes(css("{picture} .skin"))
  for i in 1..boxes.size { expect boxes[i - 1].x < boxes[i].x }
  var rows = List<F64>()
  for box in boxes {
    if not rows.any(y => (y - box.y).abs() < 4.0) { rows.push(box.y) }
  }

  boxes.map(box => rows.count(y => y < box.y + 4.0))
}

// What each fruit hangs from, from left to right, going by where its branch is on the screen. A
// branch's box may include its thickness, so this looks for the fruit that it's halfway to.
pub fn drawn_parents(tab: BrowserTab, picture: Str = "#stage") -> List<Int?> {
  selector = "{picture} :not(.falling) > .fruit"
  (numbers, fruit) = (numbers_in(tab, selector), middles(tab, "{selector} .skin"))
  var parents = List<Int?>()
  for child, (x, y) in middles(tab, "{picture} .branch") {
    (far_x, far_y) = (2.0 * x - fruit[child].0, 2.0 * y - fruit[child].1)
    parent = fruit.find_where(at => (at.0 - far_x).hypot(at.1 - far_y) < 4.0)
    parents.push(parent.map(column => numbers[column]))
  }

  parents
}

fn middles(tab: BrowserTab, selector: Str) -> List<(F64, F64)> {
  tab.bounding_boxes(css(selector)).map(box => (box.x + box.width / 2.0, box.y + box.height / 2.0))
}

// The first screen, with this list in the box for your numbers.
pub fn with_list(list: Str, is_practice: Bool = true) -> BrowserTab {
  tab = open_tab("/")
  tab.set_frame_rate(10)
  tab.click(css("#own"))
  tab.paste(css("#numbers"), list)
  if is_practice { tab.click("Practice with no clock") }
  tab
}

pub fn waiting(tab: BrowserTab) -> List<Int> { numbers_in(tab, ".waiting .fruit") }

// Types this in Next number, and presses Enter.
pub fn add_number(tab: BrowserTab, typed: Str) {
  tab.type("Next number", typed)
  tab.press("enter")
}

// Rolls every fruit on until the game is over.
pub fn roll_to_the_floor(tab: BrowserTab) {
  while tab.is_enabled("Roll on") { tab.press("down") }
}

// Presses Space for each "R", the down arrow for each "." and U for each "U", and then lets the
// picture settle.
pub fn make_moves(tab: BrowserTab, moves: Str) {
  press_keys(tab, moves)
  wait(400ms)
}

pub fn press_keys(tab: BrowserTab, moves: Str) {
  for move in moves.chars {
    if move == 'R' { tab.press("space") }
    if move == '.' { tab.press("down") }
    if move == 'U' { tab.press("u") }
  }
}

// The moves that hang 63 climbing fruit, with a word for each fruit.
const perfect_climb = """
  . .. .R. ... ..R. .R.. ..R. .... .R.R. .R.R.. .R.R. .... ...R. ..R.. ...R. ..... ..R.R. ..R.R..
  .R..R. .R.R... ....R. ...R.. .R..R. ..... ..R.R. ..R.R.. ..R.R. ..... ....R. ...R.. ....R.
  ...... ...R.R. ...R.R.. ..R..R. ..R.R... .....R. ....R.. .R...R. .R.R.... ...R.R. ...R.R..
  ...R.R. ...... .....R. ....R.. .R...R. ...... ...R.R. ...R.R.. ..R..R. ..R.R... .....R. ....R..
  ..R..R. ...... ...R.R. ...R.R.. ...R.R. ...... .....R. ....R.. .....R.
  """

// Goes on with that game from `from` fruit hanging, until `to` are. The moves start above the tree,
// where a fruit doesn't stay for long, so let no time pass before this.
pub fn climb(tab: BrowserTab, from: Int, to: Int) {
  press_keys(tab, perfect_climb.words().list()[from..to].join(""))
}
