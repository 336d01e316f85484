import test_tabs { BoundingBox, BrowserTab, css, wait }
import ../helpers/playing { climb, finish, make_moves, roll_to_the_end, wait_for_results }
import ../helpers/reading { drawn_levels, falling, hanging, numbers_in, text_of }
import ../helpers/starting { counting, started }
import ../rules/model { stages }

with test_tabs

test "a short climbing game, read back from the board, the rival and the results" {
  set_time_limit(120s)
  tab = started(:climbing, :in_practice, moves: ". .. ... .")
  wait(5s)
  expect drawn_levels(tab) == [1, 2, 3]
  expect text_of(tab, ".depth") == "0|2↑" and text_of(tab, "#depth") == "3 of 6"
  expect drawn_levels(tab, picture: "#rival") == [2, 1, 2]
  expect tab.has_text(css("#rival"), "It's 2 deep.")

  make_moves(tab, "R")
  expect drawn_levels(tab) == [2, 1, 2]
  expect text_of(tab, ".depth") == "1|1" and text_of(tab, "#depth") == "2 of 6"

  // The fork is even now, so this press does nothing and isn't counted.
  make_moves(tab, "R")
  finish(tab)
  expect text_of(tab, "#score") == "7"
  expect text_of(tab, ".results .score") == "Lasts for 7 fruit|Lasts for 32 fruit|Lasts for 6 fruit"
  expect text_of(tab, "#yours .detail") == "7 deep, after 1 rotation"
  expect text_of(tab, "#balanced .detail") == "4 deep, after 4 rotations"
  expect text_of(tab, "#untouched .detail") == "8 deep, after 0 rotations"
  expect text_of(tab, "#untouched .buried") == "1 more below the floor"
  expect drawn_levels(tab, picture: "#yours") == [2, 1, 2, 3, 4, 5, 6, 7]
  expect drawn_levels(tab, picture: "#balanced") == [3, 2, 3, 1, 3, 2, 3, 4]
  expect numbers_in(tab, "#balanced .fruit") == hanging(tab)

  // Practice sets no record.
  expect tab.count(css(".record")) == 0
}

test "a zigzag's results show the rival's double rotations, and how long it lasts" {
  set_time_limit(120s)
  tab = started(:zigzag, :in_practice)
  finish(tab)
  expect text_of(tab, ".results .score") == "Lasts for 6 fruit|Lasts for 23 fruit|Lasts for 6 fruit"
  expect text_of(tab, "#balanced .detail") == "4 deep, after 5 rotations"
  expect not tab.has_text(css(".results"), "below the floor")
  expect drawn_levels(tab, picture: "#balanced") == [3, 2, 1, 4, 3, 2, 3]
  expect drawn_levels(tab, picture: "#untouched") == [1, 3, 5, 7, 6, 4, 2]
}

test "the rival's card gives its working for the last fruit, and the results give each rotation" {
  set_time_limit(120s)
  tab = started(:climbing, :in_practice)
  expect tab.count(css("#rival .working")) == 0
  make_moves(tab, ". .. ...")
  [a, _, c] = hanging(tab) else panic("three fruit are hanging")
  expect text_of(tab, "#rival .working") == "{c} unbalanced {a}: rotated {a} left."
  make_moves(tab, "....")
  expect text_of(tab, "#rival .working") == "{hanging(tab)[3]} needed no rotation."

  finish(tab)
  [_, b, _, _, e, f, g] = hanging(tab) else panic("seven fruit are hanging")
  expect text_of(tab, "#rival .working") == "{g} unbalanced {e}: rotated {e} left."
  expect tab.texts(css(".results li")) == [
    "{c} unbalanced {a}: rotated {a} left.",
    "{e} unbalanced {c}: rotated {c} left.",
    "{f} unbalanced {b}: rotated {b} left.",
    "{g} unbalanced {e}: rotated {e} left.",
  ]
}

test "on a phone, the rival's card comes straight after the board" {
  set_time_limit(120s)
  tab = started(:climbing, :in_practice)
  tab.resize(390, 800)
  if each(false, true) { roll_to_the_end(tab) }
  board = tab.bounding_box(css("#board"))
  expect 0.0 < tab.bounding_box(css("#rival")).y - (board.y + board.height) < 20.0
}

// All the numbers are on the ground and in order, with a space between any two in a row.
fn expect_clear_numbers(tab: BrowserTab) {
  expect numbers_in(tab, ".number-line text") == hanging(tab)
  ground = tab.bounding_box(css(".ground"))
  boxes = tab.bounding_boxes(css(".number-line text"))
  for i, box in boxes {
    expect box.y >= ground.y and box.y + box.height <= ground.y + ground.height
    expect box.x >= ground.x and box.x + box.width <= ground.x + ground.width
    padded = BoundingBox { ..box, x: box.x - 2.0, width: box.width + 4.0 }
    for other in boxes[..i] { expect other.x < box.x and not other.overlaps(padded) }

    // That's the height of a line of type at 11 pixels.
    expect box.height >= 12.0
  }

  expect not tab.overflows_horizontally(css("html, #board"))
}

test "a perfect climbing game puts the rival out at its 33rd fruit, and goes on to beat it" {
  set_time_limit(10m)
  tab = started(:climbing, :in_practice)
  climb(tab, 0, 32)
  expect text_of(tab, "#score") == "32" and tab.count(css("#rival .out")) == 0
  climb(tab, 32, 33)
  expect text_of(tab, "#score, #rival .out") == "33|It's out! It lasted for 32 fruit."
  climb(tab, 33, 63)
  expect text_of(tab, "#score, #rival .out") == "63|It's out! It lasted for 32 fruit."
  expect numbers_in(tab, "#rival .fruit") == hanging(tab)
  expect tab.has_text(css("#rival"), "It's 6 deep.")
  for width in [390, 360] {
    tab.resize(width, 800)
    wait(1s)
    expect_clear_numbers(tab)
  }

  finish(tab)
  expect text_of(tab, ".results h2") == "You beat the self-balancing tree!"
  expect numbers_in(tab, ".results strong") == [63, 32, 6]
  expect text_of(tab, "#balanced .detail") == "7 deep, after 57 rotations"
  expect text_of(tab, ".buried") == "57 more below the floor"
}

test "the rival gives its working once it's out, and Undo brings it back in" {
  set_time_limit(10m)
  tab = started(counting(1, 40), :in_practice)
  climb(tab, 0, 33)
  expect text_of(tab, "#score, #rival .out, #rival .working")
    == "33|It's out! It lasted for 32 fruit.|33 unbalanced 31: rotated 31 left."
  tab.click("Undo")
  expect text_of(tab, "#score") == "32" and tab.count(css("#rival .out")) == 0
  tab.press("down")
  climb(tab, 33, 40)
  wait_for_results()
  expect text_of(tab, ".results h2") == "You beat the self-balancing tree!"
  expect numbers_in(tab, ".results strong") == [40, 32, 6]
}

test "the longest list of the widest numbers stands clear on a phone, and has all its working" {
  set_time_limit(10m)
  tab = started(counting(936, 999), :in_practice)
  climb(tab, 0, 63)
  tab.resize(360, 800)
  wait(1s)
  expect hanging(tab).size == 63
  expect_clear_numbers(tab)
  finish(tab)
  expect tab.count(css(".results li")) == 57
  expect 0.0 <= tab.bounding_box(css(".results h2")).y < 100.0
  expect not tab.overflows_horizontally(css("html, .results"))
}

test "on a phone, the results open at the verdict, and their numbers can be read" {
  set_time_limit(5m)
  tab = started(:climbing, :in_practice)
  tab.resize(390, 800)
  (tended, last_moves, count) = each((27, "..R", 29), (29, "", 31))

  // Once it's left alone, the tree takes two more fruit to reach the floor.
  climb(tab, 0, tended)
  make_moves(tab, last_moves)
  finish(tab)
  expect 0.0 <= tab.bounding_box(css(".results h2")).y < 100.0
  expect not tab.overflows_horizontally(css("html, .results, .results article"))

  // A fruit that's 40 pixels across has type of 19.
  fruit = tab.bounding_boxes(css(".results .skin"))
  expect fruit.size == 3 * count and fruit.all(box => box.width * 19.0 / 40.0 >= 8.0)
  expect tab.bounding_boxes(css(".results .fruit text")).all(box => box.height >= 9.0)

  tab.scroll_by(css(".results"), 0.0, 2000.0)
  for button in ["Close", "Same numbers again", "New numbers"] {
    box = tab.bounding_box(button)
    expect box.y >= 0.0 and box.y + box.height <= 800.0
  }
}

test "the other trees get a mixed crop's numbers in the order that they fell" {
  set_time_limit(120s)
  tab = started(:mixed, :in_practice)
  var fallen = List<Int>()
  while tab.is_enabled("Roll on") {
    if not fallen.is_empty() {
      expect drawn_levels(tab, picture: "#rival") == stages(fallen, true)[fallen.size].levels
    }

    fallen.push(falling(tab))
    while text_of(tab, "#score") != "{fallen.size}" and tab.is_enabled("Roll on") {
      tab.press("down")
    }

    wait(200ms)
  }

  wait_for_results()
  for (card, is_balanced) in [("#balanced", true), ("#untouched", false)] {
    expected = stages(fallen, is_balanced)[fallen.size]
    expect numbers_in(tab, "{card} .fruit") == expected.numbers
    expect drawn_levels(tab, picture: card) == expected.levels
    expect text_of(tab, "{card} .detail")
      == "{expected.depth()} deep, after {expected.rotations} rotations"
  }
}
