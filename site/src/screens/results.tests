// What the results say and show.
import test_tabs { css }
import ../helpers/playing { climb, finish, make_moves, wait_for_results }
import ../helpers/reading { drawn_levels, numbers_in, text_of }
import ../helpers/starting { counting, started }

with test_tabs

test "when every number hangs, nothing says that the player touched the floor" {
  set_time_limit(120s)
  tab = started(:typed("40, 20, 10, 60, 50, 70, 30"), :in_practice)
  finish(tab)
  expect text_of(tab, ".results h2") == "Shallower than the rival!"
  expect numbers_in(tab, ".results strong") == [7, 7, 7]
  expect text_of(tab, ".results .detail")
    == "3 deep, after 0 rotations|4 deep, after 4 rotations|3 deep, after 0 rotations"
  expect not tab.has_text(css(".results"), "touch") and tab.count(css(".touched")) == 0
  tab.click("Close")
  expect text_of(tab, "#depth, .notice h2, #event")
    == "3 of 6|You hung them all|Every fruit is off the floor."
}

test "a last number that attaches on the floor has touched it" {
  set_time_limit(120s)
  tab = started(:typed("1, 2, 3, 4, 5, 6, 7"), :in_practice)
  finish(tab)
  expect text_of(tab, ".results h2") == "Just as nature would have had it"
  expect numbers_in(tab, ".results strong") == [6, 7, 6]
  expect tab.has_text(css(".results"), "touch") and tab.count(css(".touched")) == 3
  tab.click("Close")
  expect text_of(tab, "#depth, .notice h2, #event")
    == "Floor!|A branch touched the floor|7 touched the floor."
}

test "two of the four verdicts explain that the rival can't always be matched" {
  set_time_limit(120s)
  (list, moves, verdict, explains) = each(
    ("10 20 30", ". .. .R", "You grew the very same tree!", false),
    ("40 20 10 60 50 70 30", "", "Shallower than the rival!", false),
    ("300 100 200 0 999", "", "As shallow as the rival!", true),
    ("10 20 30", "", "All hung, but the rival is shallower", true),
  )

  tab = started(:typed(list), :in_practice, moves: moves)
  finish(tab)
  expect text_of(tab, ".results h2") == verdict
  expect tab.has_text(css(".results"), "The rival rotates after a fruit attaches") == explains
}

test "on a phone, three digits fit their fruit in the results, in type of at least 8 pixels" {
  set_time_limit(5m)
  tab = started(counting(880, 910), :in_practice)
  climb(tab, 0, 31)
  tab.resize(390, 800)
  wait_for_results()

  // A fruit that's 40 pixels across has type of 19.
  fruit = tab.bounding_boxes(css(".results .skin"))
  expect fruit.size == 93 and fruit.all(box => box.width * 19.0 / 40.0 >= 8.0)
  for i, digits in tab.bounding_boxes(css(".results .fruit text")) {
    expect digits.height >= 9.0 and digits.width.hypot(digits.height) < fruit[i].width
  }

  expect not tab.overflows_horizontally(css("html, .results, .results article"))

  // The colors run from plum to lime.
  expect tab.attribute(css(".hanging > :first-child .skin"), "fill") == "oklch(0.68 0.17 295)"
  expect tab.attribute(css(".hanging > :last-child .skin"), "fill") == "oklch(0.68 0.17 133)"
}

test "a zigzag's results show the rival's double rotations, and how long it lasts" {
  set_time_limit(120s)
  tab = started(:zigzag, :in_practice)
  finish(tab)
  expect text_of(tab, ".results .score") == "Lasts for 6 fruit|Lasts for 23 fruit|Lasts for 6 fruit"
  expect text_of(tab, "#balanced .detail") == "4 deep, after 5 rotations"
  expect not tab.has_text(css(".results"), "below the floor")
  expect drawn_levels(tab, picture: "#balanced") == [3, 2, 1, 4, 3, 2, 3]
  expect drawn_levels(tab, picture: "#untouched") == [1, 3, 5, 7, 6, 4, 2]
}

test "on a phone, the results open at the verdict, and their numbers can be read" {
  set_time_limit(5m)
  tab = started(:climbing, :in_practice)
  tab.resize(390, 800)
  (tended, last_moves, count) = each((27, "..R", 29), (29, "", 31))

  // Once it's left alone, the tree takes two more fruit to reach the floor.
  climb(tab, 0, tended)
  make_moves(tab, last_moves)
  finish(tab)
  expect 0.0 <= tab.bounding_box(css(".results h2")).y < 100.0
  expect not tab.overflows_horizontally(css("html, .results, .results article"))

  // A fruit that's 40 pixels across has type of 19.
  fruit = tab.bounding_boxes(css(".results .skin"))
  expect fruit.size == 3 * count and fruit.all(box => box.width * 19.0 / 40.0 >= 8.0)
  expect tab.bounding_boxes(css(".results .fruit text")).all(box => box.height >= 9.0)

  tab.scroll_by(css(".results"), 0.0, 2000.0)
  for button in ["Close", "Same numbers again", "New numbers"] {
    box = tab.bounding_box(button)
    expect box.y >= 0.0 and box.y + box.height <= 800.0
  }
}

test "the results say when the player lasted for every number, and the rival never rotated" {
  set_time_limit(120s)
  tab = started(:typed("50, 30, 70"), :in_practice)
  finish(tab)
  expect text_of(tab, ".results h2") == "You grew the very same tree!"
  expect tab.has_text(
    css(".results"),
    "These trees hold the same 3 numbers. Yours lasted for them all.",
  )
  expect text_of(tab, ".results .working p") == "It needed no rotations."
}
