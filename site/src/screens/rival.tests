// The rival's card, beside the board.
import test_tabs { css, wait }
import ../helpers/playing { climb, finish, make_moves, roll_to_the_end, wait_for_results }
import ../helpers/reading {
  drawn_levels, expect_clear_numbers, falling, hanging, numbers_in, text_of,
}
import ../helpers/starting { counting, started }
import ../rules/model { stages }

with test_tabs

test "the rival's card gives its working for the last fruit, and the results give each rotation" {
  set_time_limit(120s)
  tab = started(:climbing, :in_practice)
  expect tab.count(css("#rival .working")) == 0
  make_moves(tab, ". .. ...")
  [a, _, c] = hanging(tab) else panic("three fruit are hanging")
  expect text_of(tab, "#rival .working") == "{c} unbalanced {a}: rotated {a} left."
  make_moves(tab, "....")
  expect text_of(tab, "#rival .working") == "{hanging(tab)[3]} needed no rotation."

  finish(tab)
  [_, b, _, _, e, f, g] = hanging(tab) else panic("seven fruit are hanging")
  expect text_of(tab, "#rival .working") == "{g} unbalanced {e}: rotated {e} left."
  expect tab.texts(css(".results li")) == [
    "{c} unbalanced {a}: rotated {a} left.",
    "{e} unbalanced {c}: rotated {c} left.",
    "{f} unbalanced {b}: rotated {b} left.",
    "{g} unbalanced {e}: rotated {e} left.",
  ]
}

test "the rival gives its working once it's out, and Undo brings it back in" {
  set_time_limit(10m)
  tab = started(counting(1, 40), :in_practice)
  climb(tab, 0, 33)
  expect text_of(tab, "#score, #rival .out, #rival .working")
    == "33|It's out! It lasted for 32 fruit.|33 unbalanced 31: rotated 31 left."
  tab.click("Undo")
  expect text_of(tab, "#score") == "32" and tab.count(css("#rival .out")) == 0
  tab.press("down")
  climb(tab, 33, 40)
  wait_for_results()
  expect text_of(tab, ".results h2") == "You beat the self-balancing tree!"
  expect numbers_in(tab, ".results strong") == [40, 32, 6]
}

test "a perfect climbing game puts the rival out at its 33rd fruit, and goes on to beat it" {
  set_time_limit(10m)
  tab = started(:climbing, :in_practice)
  climb(tab, 0, 32)
  expect text_of(tab, "#score") == "32" and tab.count(css("#rival .out")) == 0
  climb(tab, 32, 33)
  expect text_of(tab, "#score, #rival .out") == "33|It's out! It lasted for 32 fruit."
  climb(tab, 33, 63)
  expect text_of(tab, "#score, #rival .out") == "63|It's out! It lasted for 32 fruit."
  expect numbers_in(tab, "#rival .fruit") == hanging(tab)
  expect tab.has_text(css("#rival"), "It's 6 deep.")
  for width in [390, 360] {
    tab.resize(width, 800)
    wait(1s)
    expect_clear_numbers(tab)
  }

  finish(tab)
  expect text_of(tab, ".results h2") == "You beat the self-balancing tree!"
  expect numbers_in(tab, ".results strong") == [63, 32, 6]
  expect text_of(tab, "#balanced .detail") == "7 deep, after 57 rotations"
  expect text_of(tab, ".buried") == "57 more below the floor"
}

test "the other trees get a mixed crop's numbers in the order that they fell" {
  set_time_limit(120s)
  tab = started(:mixed, :in_practice)
  var fallen = List<Int>()
  while tab.is_enabled("Roll on") {
    if not fallen.is_empty() {
      expect drawn_levels(tab, picture: "#rival") == stages(fallen, true)[fallen.size].levels
    }

    fallen.push(falling(tab))
    while text_of(tab, "#score") != "{fallen.size}" and tab.is_enabled("Roll on") {
      tab.press("down")
    }

    wait(200ms)
  }

  wait_for_results()
  for (card, is_balanced) in [("#balanced", true), ("#untouched", false)] {
    expected = stages(fallen, is_balanced)[fallen.size]
    expect numbers_in(tab, "{card} .fruit") == expected.numbers
    expect drawn_levels(tab, picture: card) == expected.levels
    expect text_of(tab, "{card} .detail")
      == "{expected.depth()} deep, after {expected.rotations} rotations"
  }
}

test "on a phone, the rival's card comes straight after the board" {
  set_time_limit(120s)
  tab = started(:climbing, :in_practice)
  tab.resize(390, 800)
  if each(false, true) { roll_to_the_end(tab) }
  board = tab.bounding_box(css("#board"))
  expect 0.0 < tab.bounding_box(css("#rival")).y - (board.y + board.height) < 20.0
}
