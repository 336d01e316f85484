import random

fn all_ripeness(numbers: [Int]) -> List<Int> { numbers.map(number => ripeness(number, numbers)) }

expect all_ripeness([99, 0, 40]) == [99, 0, 40]
expect all_ripeness([100, 1, 3, 2]) == [99, 0, 66, 33]

test "in any list, a larger number is riper, and all are from 0 to 99" (seed: Int) {
  var picker = random.new(seed)
  count = 2 + picker.below(63)
  numbers = picker.sample(List.filled_by(each(101, 1000), n => n), count)
  found = numbers.sorted().map(number => ripeness(number, numbers))
  for i in 1..count { expect 0 <= found[i - 1] < found[i] <= 99 }
}
