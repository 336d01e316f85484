// The tree that balances itself. It's an AVL tree, and it uses the same rotation as the player.
import ./rotation { Side, deeper_side, is_even, rotated }
import ./textbook { avl_of, inserted, rebalanced }
import ./tree { Tree, depth_of, is_ascending, reading }

pub type Balanced { pub readonly tree: Tree = :bare, pub readonly rotations: Int = 0 }
  claim is_ascending(reading(@tree))
  claim is_balanced(@tree)

// At every fork, the two sides differ in depth by one level at most.
spec fn is_balanced(branch: Tree) -> Bool {
  match branch {
    :bare => true
    :fork(left, _, right) =>
      -1 <= depth_of(left) - depth_of(right) <= 1 and is_balanced(left) and is_balanced(right)
  }
}

pub fn Balanced.new(numbers: [Int]) -> Balanced {
  claim every n: Int { reading(result.tree).has(n) == numbers.has(n) }
  claim result.tree == avl_of(numbers).tree and result.rotations == avl_of(numbers).rotations

  var balanced = Balanced {}
  for number in numbers { balanced.add(number) }
  balanced
}

pub fn Balanced.add(edit self, fruit: Int) {
  claim every n: Int {
    reading(@tree).has(n) == (n == fruit or reading(old @tree).has(n))
  }

  claim @tree == inserted(old @tree, fruit).tree
  claim @rotations == old @rotations + inserted(old @tree, fruit).rotations

  // No fruit costs more than the two rotations that mend one kink.
  claim 0 <= @rotations - old @rotations <= 2

  @tree = with_fruit(@tree, fruit, edit @rotations)
}

// Attaches the fruit, and then mends each fork on the way back up.
fn with_fruit(take branch: Tree, fruit: Int, edit rotations: Int) -> Tree {
  proved require is_balanced(branch)
  claim is_balanced(result) and 0 <= depth_of(result) - depth_of(branch) <= 1
  claim if is_ascending(reading(branch)) { is_ascending(reading(result)) }
  claim every n: Int {
    reading(result).has(n) == (n == fruit or reading(branch).has(n))
  }

  claim result == inserted(branch, fruit).tree
  claim rotations == old rotations + inserted(branch, fruit).rotations
  claim 0 <= rotations - old rotations <= 2
  claim if rotations > old rotations { depth_of(result) == depth_of(branch) }
  claim if depth_of(result) > depth_of(branch) > 0 { not is_even(result) }

  match take branch {
    :bare => :fork(:bare, fruit, :bare)
    :fork(left, number, right) if fruit < number =>
      mended(with_fruit(left, fruit, edit rotations), number, right, edit rotations)
    :fork(left, number, right) if fruit > number =>
      mended(left, number, with_fruit(right, fruit, edit rotations), edit rotations)
    :fork(left, number, right) => :fork(left, number, right)
  }
}

// Joins two balanced sides into a fork, and rotates it if one of them is two levels deeper.
fn mended(take left: Tree, number: Int, take right: Tree, edit rotations: Int) -> Tree {
  spec lean = depth_of(old right) - depth_of(old left)
  spec deepest = max(depth_of(old left), depth_of(old right))
  proved require is_balanced(left) and is_balanced(right)
  proved require -2 <= depth_of(right) - depth_of(left) <= 2
  claim is_balanced(result)
  claim deepest <= depth_of(result) <= deepest + 1
  claim if -1 <= lean <= 1 { depth_of(result) == deepest + 1 }
  claim reading(result) == reading(left) + [number] + reading(right)
  claim result == rebalanced(left, number, right).tree
  claim rotations == old rotations + rebalanced(left, number, right).rotations

  if (left.depth() - right.depth()).abs() <= 1 { return :fork(left, number, right) }
  rotations += 1
  if left.depth() > right.depth() {
    rotated(:fork(straightened(left, :right, edit rotations), number, right))
  } else {
    rotated(:fork(left, number, straightened(right, :left, edit rotations)))
  }
}

// A branch that leans inward makes a kink, and needs a rotation of its own first.
fn straightened(take branch: Tree, inward: Side, edit rotations: Int) -> Tree {
  if deeper_side(branch) != inward { return branch }
  rotations += 1
  rotated(branch)
}
