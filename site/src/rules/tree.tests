import ./sketch { sketch }

test "fruit goes left at larger numbers and right at smaller ones" {
  tree = grown_from([50, 30, 70, 40])
  expect sketch(tree) == "((. 30 40) 50 70)"
  expect tree.route(35) == [50, 30, 40]
  expect tree.route(99) == [50, 70]
  expect sketch(tree.with_fruit(35)) == "((. 30 (35 40 .)) 50 70)"
}

test "the depth is that of the longest branch" {
  expect Tree.bare.depth() == 0
  expect grown_from([2, 1, 3]).depth() == 2
  expect grown_from([2, 1, 3, 4, 5]).depth() == 4
}

test "a number that's already there isn't doubled" {
  expect sketch(grown_from([2, 1, 2, 1])) == "(1 2 .)"
}
