// Copying a link to a list of numbers, and opening one.
import test_tabs { css, open_tab, wait }
import ../helpers/playing { finish, make_moves }
import ../helpers/reading { drawn_levels, numbers_in, text_of }
import ../helpers/starting { opened, set_up }
import ./copier { Copier }

with test_tabs

test "Copy link copies the page's address with just the list, and says so until that's edited" {
  set_time_limit(120s)
  tab = open_tab("/?numbers=1,2&from=class#top")
  tab.type(css("#numbers"), " 300,100\n200 , 00 999,")
  tab.click("Copy link")
  expect tab.copied() is some(link)
    and link.split('/').list() is ["http:" | "https:", "", _, "?numbers=300,100,200,0,999"]
  expect text_of(tab, "#copy-notice") == "Link copied."
  tab.type(css("#numbers"), "1 2")
  expect text_of(tab, "#copy-notice") == ""
}

type LockedClipboard {}

LockedClipboard is Copier {
  fn write(self, _text: Str) -> Copier.write { :refused }
}

test "Copy link says when the browser refuses" with Copier = LockedClipboard {} {
  tab = set_up(:typed("1 2"), :in_practice)
  tab.click("Copy link")
  expect text_of(tab, "#copy-notice") == "The link couldn't be copied."
}

test "a linked exercise waits for Start, and can be worked through to the rival's very tree" {
  set_time_limit(120s)
  tab = opened("/?numbers=10,20,30,40,50,25")
  wait(2s)
  expect tab.attribute(css("#own"), "aria-pressed") == "true"
  expect tab.value(css("#numbers")) == "10,20,30,40,50,25"
  expect tab.is_checked("Practice with no clock") and tab.is_focused("Start")
  tab.click("Start")
  make_moves(tab, ". .. ...")
  expect text_of(tab, "#rival .working") == "30 unbalanced 10: rotated 10 left."
  make_moves(tab, "....")
  expect text_of(tab, "#rival .working") == "40 needed no rotation."
  finish(tab)
  expect text_of(tab, ".results h2") == "All hung, but the rival is shallower"
  expect numbers_in(tab, ".results strong") == [6, 6, 6]
  expect text_of(tab, "#yours .detail") == "5 deep, after 0 rotations"
  expect text_of(tab, "#balanced .detail") == "3 deep, after 4 rotations"
  expect tab.texts(css(".results li")) == [
    "30 unbalanced 10: rotated 10 left.",
    "50 unbalanced 30: rotated 30 left.",
    "25 unbalanced 20: rotated 40 right, then 20 left.",
  ]

  tab.click("Same numbers again")
  make_moves(tab, ". .. ... .... ..... .RR")
  finish(tab)
  expect drawn_levels(tab) == [3, 2, 3, 1, 2, 3]
  expect text_of(tab, ".results h2") == "You grew the very same tree!"
}

test "a bad list in a link is shown and refused" {
  set_time_limit(120s)
  (query, shown, message) = each(
    ("10,x,30", "10,x,30", `"x" isn't a whole number from 0 to 999.`),
    ("1%2C2%201", "1,2 1", `"1" repeats 1.`),
    ("1,2,3%", "1,2,3%", `"3%" isn't a whole number from 0 to 999.`),
    ("", "", "This list has 0 numbers, and needs 2 to 64."),
  )

  tab = open_tab("/?numbers={query}")
  expect tab.value(css("#numbers")) == shown and tab.is_focused(css("#numbers"))
  expect text_of(tab, "#list-status") == message
  expect tab.is_disabled("Start") and tab.is_disabled("Copy link")
  tab.click(css("#mixed"))
  tab.click("Start")
  expect text_of(tab, "#score") == "0"
}
