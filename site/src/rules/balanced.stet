// The tree that balances itself. It's an AVL tree, and it uses the same rotation as the player.
import ./rotation { Side, deeper_side, is_even, rotated }
import ./textbook { avl_of, inserted, rebalanced, with_leaf }
import ./tree { Tree, depth_of, is_ascending, reading }
import ./turns { Turn, after_turns, lowest_unbalanced, turns_keep_to_their_side }

pub type Balanced { pub readonly tree: Tree = :bare, pub readonly rotations: Int = 0 }
  claim is_ascending(reading(@tree))
  claim is_balanced(@tree)

// At every fork, the two sides differ in depth by one level at most.
spec fn is_balanced(branch: Tree) -> Bool {
  claim if result { lowest_unbalanced(branch) is none }

  match branch {
    :bare => true
    :fork(left, _, right) =>
      -1 <= depth_of(left) - depth_of(right) <= 1 and is_balanced(left) and is_balanced(right)
  }
}

pub fn Balanced.new(numbers: [Int]) -> Balanced {
  claim every n: Int { reading(result.tree).has(n) == numbers.has(n) }
  claim result.tree == avl_of(numbers).tree and result.rotations == avl_of(numbers).rotations

  var balanced = Balanced {}
  for number in numbers { _ = balanced.add(number) }
  balanced
}

// Returns the rotations that the fruit called for, in order.
pub fn Balanced.add(edit self, fruit: Int) -> List<Turn> {
  claim every n: Int {
    reading(@tree).has(n) == (n == fruit or reading(old @tree).has(n))
  }

  claim @tree == inserted(old @tree, fruit).tree
  claim @rotations == old @rotations + inserted(old @tree, fruit).rotations

  // No fruit costs more than the two rotations that mend one kink.
  claim 0 <= @rotations - old @rotations <= 2

  claim @tree == after_turns(with_leaf(old @tree, fruit), result)
  claim @rotations == old @rotations + result.size
  claim result.last()?.fork == lowest_unbalanced(with_leaf(old @tree, fruit))

  var made = List<Turn>()
  @tree = with_fruit(@tree, fruit, edit made)
  @rotations += made.size
  made
}

// Attaches the fruit, and then mends each fork on the way back up.
fn with_fruit(take branch: Tree, fruit: Int, edit made: List<Turn>) -> Tree {
  proved require is_balanced(branch) and made.is_empty()
  claim is_balanced(result) and 0 <= depth_of(result) - depth_of(branch) <= 1
  claim if is_ascending(reading(branch)) { is_ascending(reading(result)) }
  claim every n: Int {
    reading(result).has(n) == (n == fruit or reading(branch).has(n))
  }

  claim result == inserted(branch, fruit).tree
  claim made.size == inserted(branch, fruit).rotations
  claim made.size <= 2
  claim if made.size > 0 { depth_of(result) == depth_of(branch) }
  claim if depth_of(result) > depth_of(branch) > 0 { not is_even(result) }
  claim if is_ascending(reading(branch)) { result == after_turns(with_leaf(branch, fruit), made) }
  claim if made.is_empty() { result == with_leaf(branch, fruit) }
  claim every turn in made { reading(result).has(turn.fork) }
  claim made.last()?.fork == lowest_unbalanced(with_leaf(branch, fruit))

  match take branch {
    :bare => :fork(:bare, fruit, :bare)
    :fork(left, number, right) if fruit < number => {
      spec hung = with_leaf(left, fruit)
      lower = with_fruit(left, fruit, edit made)
      proof turns_keep_to_their_side(hung, number, right, made)
      mended(lower, number, right, edit made)
    }
    :fork(left, number, right) if fruit > number => {
      spec hung = with_leaf(right, fruit)
      lower = with_fruit(right, fruit, edit made)
      proof turns_keep_to_their_side(left, number, hung, made)
      mended(left, number, lower, edit made)
    }
    :fork(left, number, right) => :fork(left, number, right)
  }
}

// Joins two balanced sides into a fork, and rotates it if one of them is two levels deeper.
fn mended(take left: Tree, number: Int, take right: Tree, edit made: List<Turn>) -> Tree {
  spec lean = depth_of(old right) - depth_of(old left)
  spec deepest = max(depth_of(old left), depth_of(old right))
  proved require is_balanced(left) and is_balanced(right)
  proved require -2 <= depth_of(right) - depth_of(left) <= 2
  claim is_balanced(result)
  claim deepest <= depth_of(result) <= deepest + 1
  claim if -1 <= lean <= 1 { depth_of(result) == deepest + 1 }
  claim reading(result) == reading(left) + [number] + reading(right)
  claim result == rebalanced(left, number, right).tree
  claim made.size == (old made).size + rebalanced(left, number, right).rotations
  claim if -1 <= lean <= 1 { made == old made } else { made.last()?.fork == number }
  claim every turn in made { (old made).has(turn) or reading(result).has(turn.fork) }
  claim if is_ascending(reading(result)) {
    every start: Tree {
      after_turns(start, old made) != :fork(left, number, right)
        or after_turns(start, made) == result
    }
  }

  if (left.depth() - right.depth()).abs() <= 1 { return :fork(left, number, right) }
  if left.depth() > right.depth() {
    lower = straightened(left, :right, edit made)
    turned(:fork(lower, number, right), edit made)
  } else {
    lower = straightened(right, :left, edit made)
    turned(:fork(left, number, lower), edit made)
  }
}

// A branch that leans inward makes a kink, and needs a rotation of its own first.
fn straightened(take branch: Tree, inward: Side, edit made: List<Turn>) -> Tree {
  if deeper_side(branch) == inward { turned(branch, edit made) } else { branch }
}

// Rotates an uneven fork, and notes which way it went.
fn turned(take branch: Tree, edit made: List<Turn>) -> Tree {
  :fork(_, fork, _) = branch else panic("only a fork can be uneven")
  made.push(Turn {
    fork,
    direction: if deeper_side(branch) == Side.right { :left } else { :right },
  })

  rotated(branch)
}
