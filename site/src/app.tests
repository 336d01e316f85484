import test_tabs { css, open_tab }

test "the tree and the ground show the numbers in order" with test_tabs {
  tab = open_tab("/")
  expect tab.texts(css(".hanging .fruit")) == ["10", "30", "40", "50", "70", "90"]
  expect tab.texts(css(".number-line text")) == ["10", "30", "40", "50", "70", "90"]
}
