import ./sketch { sketch }

test "a straight branch costs one rotation" {
  balanced = Balanced(each([1, 2, 3], [3, 2, 1]))
  expect sketch(balanced.tree) == "(1 2 3)" and balanced.rotations == 1
}

test "a kink costs two" {
  balanced = Balanced(each([3, 1, 2], [1, 3, 2]))
  expect sketch(balanced.tree) == "(1 2 3)" and balanced.rotations == 2
}

test "a lean of one level is left alone" {
  balanced = Balanced([2, 1, 3, 4])
  expect sketch(balanced.tree) == "(1 2 (. 3 4))" and balanced.rotations == 0
}

test "63 climbing numbers fill six levels exactly" {
  expect Balanced(List.filled_by(63, i => i)).tree.depth() == 6
}
