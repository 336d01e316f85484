import ./rotation { rotated_on_route }
import ./tree { grown_from }

fn shapes_in_order(numbers: [Int]) -> List<Shape> {
  found = shapes(grown_from(numbers))
  numbers.sorted().filter_map(number => found.get(number))
}

expect shapes_in_order([2, 1, 3]) == [:even, :even, :even]
expect shapes_in_order([1, 2, 3]) == [:leaning, :tilted, :even]
expect shapes_in_order([3, 1, 2]) == [:elbow, :even, :kinked]
expect shapes_in_order([1, 3, 2]) == [:kinked, :even, :elbow]

// A bend isn't a kink if the other side nearly balances it.
expect shapes_in_order([3, 1, 2, 4]) == [:tilted, :even, :tilted, :even]

test "rotating an elbow always straightens its kink" (numbers: List<u8>) {
  branch = grown_from(numbers.map(number => Int(number)))
  side = kinked_side(branch) else return
  outermost = if side == :left { -1 } else { 256 }
  expect kinked_side(rotated_on_route(branch, outermost, 1)) is none
    or rotated_on_route(branch, outermost, 1).depth() < branch.depth()
}
