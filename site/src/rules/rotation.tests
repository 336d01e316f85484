import ./sketch { sketch }
import ./tree { grown_from }

test "the deeper side is lifted, whichever it is" {
  expect sketch(rotated(grown_from([3, 2, 1]))) == "(1 2 3)"
  expect sketch(rotated(grown_from([1, 2, 3]))) == "(1 2 3)"
}

test "the middle branch changes hands" {
  expect sketch(rotated(grown_from([5, 3, 6, 2, 4, 1]))) == "((1 2 .) 3 (4 5 6))"
}

test "it's depth that counts, and not how much fruit a side holds" {
  even = grown_from([4, 2, 1, 3, 5, 6])
  expect rotated(even) == even

  bushy_and_long = grown_from([8, 4, 2, 6, 1, 3, 5, 7, 9, 10, 11, 12])
  expect rotated(bushy_and_long) is :fork(_, 9, _)
}

test "a kink only swings across until its lower fork has been rotated" {
  kink = grown_from([30, 10, 20])
  expect sketch(rotated(kink)) == "(. 10 (20 30 .))"
  expect rotated(rotated(kink)) == kink
  expect sketch(rotated(rotated_on_route(kink, 5, 1))) == "(10 20 30)"
}

test "nothing rotates past the end of a route" {
  branch = grown_from([30, 10, 20])
  expect rotated_on_route(branch, 40, 1) == branch
  expect rotated_on_route(branch, 40, 9) == branch
}
