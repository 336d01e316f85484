// Helpers for page tests, which read the game back from what's drawn.
import test_tabs { BoundingBox, BrowserTab, css }

pub fn text_of(tab: BrowserTab, selector: Str) -> Text { tab.texts(css(selector)).join("|") }

pub fn numbers_in(tab: BrowserTab, selector: Str) -> List<Int> {
  tab.texts(css(selector)).map(text => text.to_int() else panic("that isn't a number"))
}

pub fn hanging(tab: BrowserTab) -> List<Int> { numbers_in(tab, ".hanging .fruit") }

pub fn falling(tab: BrowserTab) -> Int { numbers_in(tab, ".falling .fruit")[0] }

pub fn waiting(tab: BrowserTab) -> List<Int> { numbers_in(tab, ".waiting .fruit") }

// The level of each fruit from left to right, going by where it is on the screen.
pub fn drawn_levels(tab: BrowserTab, picture: Str = ".hanging") -> List<Int> {
  boxes = tab.bounding_boxes(css("{picture} .skin"))
  for i in 1..boxes.size { expect boxes[i - 1].x < boxes[i].x }
  var rows = List<F64>()
  for box in boxes {
    if not rows.any(y => (y - box.y).abs() < 4.0) { rows.push(box.y) }
  }

  boxes.map(box => rows.count(y => y < box.y + 4.0))
}

// What each fruit hangs from, from left to right, going by where its branch is on the screen. A
// branch's box may include its thickness, so this looks for the fruit that it's halfway to.
pub fn drawn_parents(tab: BrowserTab, picture: Str = "#stage") -> List<Int?> {
  selector = "{picture} :not(.falling) > .fruit"
  (numbers, fruit) = (numbers_in(tab, selector), middles(tab, "{selector} .skin"))
  var parents = List<Int?>()
  for child, (x, y) in middles(tab, "{picture} .branch") {
    (far_x, far_y) = (2.0 * x - fruit[child].0, 2.0 * y - fruit[child].1)
    parent = fruit.find_where(at => (at.0 - far_x).hypot(at.1 - far_y) < 4.0)
    parents.push(parent.map(column => numbers[column]))
  }

  parents
}

fn middles(tab: BrowserTab, selector: Str) -> List<(F64, F64)> {
  tab.bounding_boxes(css(selector)).map(box => (box.x + box.width / 2.0, box.y + box.height / 2.0))
}

// The numbers of the hanging fruit that have this mark centered on them.
pub fn marked(tab: BrowserTab, mark: Str) -> List<Int> {
  if tab.count(css(mark)) == 0 { return [] }
  (marks, numbers) = (tab.bounding_boxes(css(mark)), hanging(tab))
  var found = List<Int>()
  for i, fruit in tab.bounding_boxes(css(".hanging .skin")) {
    middle = fruit.x + fruit.width / 2.0
    if marks.any(box => box.overlaps(fruit) and (box.x + box.width / 2.0 - middle).abs() < 2.0) {
      found.push(numbers[i])
    }
  }

  found
}

// All the numbers are on the ground and in order, with a space between any two in a row.
pub fn expect_clear_numbers(tab: BrowserTab) {
  expect numbers_in(tab, ".number-line text") == hanging(tab)
  ground = tab.bounding_box(css(".ground"))
  boxes = tab.bounding_boxes(css(".number-line text"))
  for i, box in boxes {
    expect box.y >= ground.y and box.y + box.height <= ground.y + ground.height
    expect box.x >= ground.x and box.x + box.width <= ground.x + ground.width
    padded = BoundingBox { ..box, x: box.x - 2.0, width: box.width + 4.0 }
    for other in boxes[..i] { expect other.x < box.x and not other.overlaps(padded) }

    // That's the height of a line of type at 11 pixels.
    expect box.height >= 12.0
  }

  expect not tab.overflows_horizontally(css("html, #board"))
}
