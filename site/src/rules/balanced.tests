import ./crops { Crop }
import ./model { stages }
import ./sketch { seen, sketch }

test "a straight branch costs one rotation" {
  balanced = Balanced(each([1, 2, 3], [3, 2, 1]))
  expect sketch(balanced.tree) == "(1 2 3)" and balanced.rotations == 1
}

test "a kink costs two" {
  balanced = Balanced(each([3, 1, 2], [1, 3, 2]))
  expect sketch(balanced.tree) == "(1 2 3)" and balanced.rotations == 2
}

test "a lean of one level is left alone" {
  balanced = Balanced([2, 1, 3, 4])
  expect sketch(balanced.tree) == "(1 2 (. 3 4))" and balanced.rotations == 0
}

test "63 climbing numbers fill six levels exactly" {
  expect Balanced(List.filled_by(63, i => i)).tree.depth() == 6
}

test "a number that's already there changes nothing" {
  expect Balanced([1, 2, 3, 3, 2, 1]) == Balanced([1, 2, 3])
}

test "it agrees with the model after every fruit of a whole crop" (crop: Crop, seed: Int) {
  numbers = crop.numbers(seed)
  expected = stages(numbers, true)
  var balanced = Balanced([])
  for i, number in numbers {
    _ = balanced.add(number)
    expect seen(balanced.tree, balanced.rotations) == expected[i + 1]
  }
}
