// The page from end to end. Each of its rules has its own tests, in a file named for the subject.
import test_tabs { css, wait }
import ./helpers/playing { finish, make_moves, wait_for_results }
import ./helpers/reading { drawn_levels, falling, hanging, numbers_in, text_of, waiting }
import ./helpers/starting { opened, started }

with test_tabs

test "the first game in README.md goes as it says" {
  set_time_limit(120s)
  tab = opened("/?numbers=10,20,30")
  tab.click("Start")
  wait(2s)
  expect hanging(tab) == [10] and text_of(tab, "#event") == "20 is more than 10, so it goes right."
  tab.press("down")
  wait(2s)
  expect text_of(tab, "#event") == "30 is more than 10, so it goes right."
  make_moves(tab, "R")
  expect drawn_levels(tab) == [2, 1]
  tab.press("down")
  wait_for_results()
  expect text_of(tab, ".results h2") == "You grew the very same tree!"
  expect text_of(tab, ".results li") == "30 unbalanced 10: rotated 10 left."
}

test "left alone, the promised numbers fall and hang in order until one touches the floor" {
  set_time_limit(120s)
  tab = started(:mixed, :on_the_clock)
  var coming = [falling(tab)] + waiting(tab)
  while tab.is_enabled("Rotate") {
    count = hanging(tab).size + 1
    expect falling(tab) == coming[count - 1]
    while hanging(tab).size < count { wait(1s) }
    expect hanging(tab) == coming[..count].sorted()
    expect numbers_in(tab, ".number-line text") == hanging(tab)
    if waiting(tab) is [_, _, third] { coming.push(third) }
  }

  wait(500ms)
  expect drawn_levels(tab).max() == 7
  expect text_of(tab, "#score") == "{hanging(tab).size - 1}"
  expect tab.is_disabled("Rotate") and tab.is_disabled("Roll on")
}

test "a short climbing game, read back from the board, the rival and the results" {
  set_time_limit(120s)
  tab = started(:climbing, :in_practice, moves: ". .. ... .")
  wait(5s)
  expect drawn_levels(tab) == [1, 2, 3]
  expect text_of(tab, ".depth") == "0|2↑" and text_of(tab, "#depth") == "3 of 6"
  expect drawn_levels(tab, picture: "#rival") == [2, 1, 2]
  expect tab.has_text(css("#rival"), "It's 2 deep.")

  make_moves(tab, "R")
  expect drawn_levels(tab) == [2, 1, 2]
  expect text_of(tab, ".depth") == "1|1" and text_of(tab, "#depth") == "2 of 6"

  // The fork is even now, so this press does nothing and isn't counted.
  make_moves(tab, "R")
  finish(tab)
  expect text_of(tab, "#score") == "7"
  expect text_of(tab, ".results .score") == "Lasts for 7 fruit|Lasts for 32 fruit|Lasts for 6 fruit"
  expect text_of(tab, "#yours .detail") == "7 deep, after 1 rotation"
  expect text_of(tab, "#balanced .detail") == "4 deep, after 4 rotations"
  expect text_of(tab, "#untouched .detail") == "8 deep, after 0 rotations"
  expect text_of(tab, "#untouched .buried") == "1 more below the floor"
  expect drawn_levels(tab, picture: "#yours") == [2, 1, 2, 3, 4, 5, 6, 7]
  expect drawn_levels(tab, picture: "#balanced") == [3, 2, 3, 1, 3, 2, 3, 4]
  expect numbers_in(tab, "#balanced .fruit") == hanging(tab)

  // Practice sets no record.
  expect tab.count(css(".record")) == 0
}

test "random use never breaks the page" {
  set_time_limit(120s)
  tab = opened()
  tab.run_random_steps(60)
}
