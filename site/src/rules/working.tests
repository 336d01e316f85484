import ./crops { Crop }
import ./model { Model }

fn lines(numbers: [Int]) -> List<Text> { steps(numbers).map(step => step.line()) }

expect lines([]).is_empty()
expect lines([3, 2, 1])[2] == "1 unbalanced 3: rotated 3 right."
expect lines([300, 100, 200])[2] == "200 unbalanced 300: rotated 100 left, then 300 right."

test "each rotation of an exercise is named, and 50 unbalances the lower of two forks" {
  expect lines([10, 20, 30, 40, 50, 25]) == [
    "10 needed no rotation.",
    "20 needed no rotation.",
    "30 unbalanced 10: rotated 10 left.",
    "40 needed no rotation.",
    "50 unbalanced 30: rotated 30 left.",
    "25 unbalanced 20: rotated 40 right, then 20 left.",
  ]
}

test "every line for a whole crop is the model's" (crop: Crop, seed: Int) {
  numbers = crop.numbers(seed)
  found = lines(numbers)
  var model = Model {}
  for i, fruit in numbers {
    model.attach(fruit)
    words = model.balance()
    expect found[i] == "{fruit} {words}."
  }
}
