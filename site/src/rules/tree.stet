// A search tree that hangs from its root. Each number in it is a fork, whose two sides may be bare.
import ./textbook { plain_of, with_leaf }

pub type Tree = bare | fork(left: Tree, number: Int, right: Tree)

// The numbers as they're read from left to right.
pub spec fn reading(tree: Tree) -> [Int] {
  match tree {
    :bare => []
    :fork(left, number, right) => reading(left) + [number] + reading(right)
  }
}

// Each number is larger than all those before it, so none appears twice.
pub spec fn is_ascending(numbers: [Int]) -> Bool {
  every later in 0..numbers.size {
    every earlier in 0..later { numbers[earlier] < numbers[later] }
  }
}

// How many levels the longest branch hangs down.
pub spec fn depth_of(tree: Tree) -> Int {
  claim result >= 0

  match tree {
    :bare => 0
    :fork(left, _, right) => 1 + max(depth_of(left), depth_of(right))
  }
}

// The forks that a fruit hangs from, from the top down to its parent, so its level is one more than
// their count. This finds the fruit by looking for it, and doesn't rely on the numbers' order.
pub spec fn forks_above(tree: Tree, fruit: Int) -> [Int] {
  match tree {
    :fork(left, number, _) if reading(left).has(fruit) => [number] + forks_above(left, fruit)
    :fork(_, number, right) if reading(right).has(fruit) => [number] + forks_above(right, fruit)
    else => []
  }
}

pub fn Tree.depth(self) -> Int {
  claim result == depth_of(self)

  match self {
    :bare => 0
    :fork(left, _, right) => 1 + max(left.depth(), right.depth())
  }
}

// The rule for one step of a fall, to which all the code that follows a fruit is held. The fruit
// goes left at a larger number, and right at a smaller one.
pub spec fn side_taken(branch: Tree, fruit: Int) -> Tree {
  :fork(left, number, right) = branch else return :bare
  if number > fruit { left } else { right }
}

// The branch that `fruit` has come to after this many steps.
pub spec fn reached(tree: Tree, fruit: Int, steps: Int) -> Tree {
  if steps <= 0 or tree is :bare { return tree }
  reached(side_taken(tree, fruit), fruit, steps - 1)
}

pub proof fn one_step_further(tree: Tree, fruit: Int, steps: Int) {
  require steps >= 0
  claim reached(tree, fruit, steps + 1) == side_taken(reached(tree, fruit, steps), fruit)

  if steps > 0 { one_step_further(side_taken(tree, fruit), fruit, steps - 1) }
}

// The forks that `fruit` passes as it falls, from the top. They're all those that it reaches.
pub spec fn route_of(tree: Tree, fruit: Int) -> [Int] {
  decreases depth_of(tree)
  claim every steps in 0..result.size {
    reached(tree, fruit, steps) is :fork(_, number, _) and number == result[steps]
  }

  claim reached(tree, fruit, result.size) is :bare
  claim result.size <= depth_of(tree)

  :fork(_, top, _) = tree else return []
  [top] + route_of(side_taken(tree, fruit), fruit)
}

pub proof fn route_ends_where_bare(tree: Tree, fruit: Int, steps: Int) {
  require steps >= 0
  claim (reached(tree, fruit, steps) is :bare) == (steps >= route_of(tree, fruit).size)

  if steps > 0 {
    route_ends_where_bare(side_taken(tree, fruit), fruit, steps - 1)
  }
}

pub proof fn route_has_different_forks(tree: Tree, fruit: Int) {
  require is_ascending(reading(tree))

  spec route = route_of(tree, fruit)
  claim every fork in route { reading(tree).has(fork) }
  claim every later in 0..route.size {
    every earlier in 0..later { route[earlier] != route[later] }
  }

  if tree is :fork(left, _, right) {
    route_has_different_forks(left, fruit)
    route_has_different_forks(right, fruit)
  }
}

pub fn Tree.route(self, fruit: Int) -> List<Int> {
  claim result == route_of(self, fruit)

  match self {
    :bare => []
    :fork(left, number, _) if fruit < number => [number] + left.route(fruit)
    :fork(_, number, right) => [number] + right.route(fruit)
  }
}

// Whether `fruit` would attach at this level or lower.
pub fn Tree.would_reach(self, fruit: Int, level: Int) -> Bool {
  claim result == (route_of(self, fruit).size + 1 >= level)

  @route(fruit).size + 1 >= level
}

// The fruit hangs just below the last fork of its route, and every other hangs where it did. A
// number that's already there changes nothing.
pub spec fn is_attachment(before: Tree, fruit: Int, after: Tree) -> Bool {
  if reading(before).has(fruit) { return after == before }
  route = route_of(before, fruit)
  forks_above(after, fruit) == route
    and depth_of(after) == max(depth_of(before), route.size + 1)
    and every n: Int {
      n == fruit or forks_above(after, n) == forks_above(before, n)
    }
}

// The tree once `fruit` has fallen through it and attached.
pub fn Tree.with_fruit(take self, fruit: Int) -> Tree {
  claim result == with_leaf(self, fruit)
  claim if is_ascending(reading(self)) { is_ascending(reading(result)) }
  claim if is_ascending(reading(self)) { is_attachment(self, fruit, result) }
  claim every n: Int {
    reading(result).has(n) == (n == fruit or reading(self).has(n))
  }

  claim if not reading(self).has(fruit) { reading(result).size == reading(self).size + 1 }

  match take self {
    :bare => :fork(:bare, fruit, :bare)
    :fork(left, number, right) if fruit < number => :fork(left.with_fruit(fruit), number, right)
    :fork(left, number, right) if fruit > number => :fork(left, number, right.with_fruit(fruit))
    :fork(left, number, right) => :fork(left, number, right)
  }
}

// The tree that these numbers make if nobody rotates it.
pub fn grown_from(numbers: [Int]) -> Tree {
  claim result == plain_of(numbers)

  var tree = Tree.bare
  for number in numbers { tree = tree.with_fruit(number) }
  tree
}
