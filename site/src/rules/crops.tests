test "a crop has more different numbers than fit above the floor" (crop: Crop, seed: Int) {
  numbers = crop.numbers(seed)
  expect numbers.size == 2.pow(floor - 1) and Set.of(numbers).size == numbers.size
  expect numbers.all(number => 1 <= number <= 99)
}

test "a climbing crop climbs, and a zigzag closes in from both ends" (seed: Int) {
  climbing = Crop.climbing.numbers(seed)
  expect climbing == climbing.sorted()
  expect Crop.zigzag.numbers(seed)[..4] == [climbing[0], climbing[63], climbing[1], climbing[62]]
}

expect Crop.mixed.numbers(1) != Crop.mixed.numbers(2)
