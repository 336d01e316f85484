// A plain search tree and an AVL tree, as a textbook gives them. The two trees in the comparison
// are proved to match these, so nothing here may use their code or the player's rotation.
import ./tree { Tree, depth_of }

pub spec fn plain_of(numbers: [Int]) -> Tree {
  last = numbers.last() else return :bare
  with_leaf(plain_of(numbers[..numbers.size - 1]), last)
}

pub spec fn with_leaf(branch: Tree, leaf: Int) -> Tree {
  :fork(left, number, right) = branch else return :fork(:bare, leaf, :bare)
  :fork(
    if number > leaf { with_leaf(left, leaf) } else { left },
    number,
    if number < leaf { with_leaf(right, leaf) } else { right },
  )
}

// A tree, and how many rotations went into it. A double rotation counts as two.
pub spec data Outcome { tree: Tree, rotations: Int }

pub spec fn avl_of(numbers: [Int]) -> Outcome {
  last = numbers.last() else return Outcome { tree: :bare, rotations: 0 }
  before = avl_of(numbers[..numbers.size - 1])
  after = inserted(before.tree, last)
  Outcome { tree: after.tree, rotations: before.rotations + after.rotations }
}

pub spec fn inserted(branch: Tree, fruit: Int) -> Outcome {
  match branch {
    :bare => Outcome { tree: :fork(:bare, fruit, :bare), rotations: 0 }
    :fork(left, number, right) if fruit < number => {
      below = inserted(left, fruit)
      here = rebalanced(below.tree, number, right)
      Outcome { tree: here.tree, rotations: below.rotations + here.rotations }
    }
    :fork(left, number, right) if fruit > number => {
      below = inserted(right, fruit)
      here = rebalanced(left, number, below.tree)
      Outcome { tree: here.tree, rotations: below.rotations + here.rotations }
    }
    :fork(_, _, _) => Outcome { tree: branch, rotations: 0 }
  }
}

// From left to right, a to d are the branches that are hung up again.
pub spec fn rebalanced(left: Tree, top: Int, right: Tree) -> Outcome {
  lean = depth_of(right) - depth_of(left)
  match (left, right) {
    (:fork(a, child, b), c) if lean < -1 and depth_of(a) >= depth_of(b) => Outcome {
      tree: :fork(a, child, :fork(b, top, c)),
      rotations: 1,
    }
    (:fork(a, child, :fork(b, grandchild, c)), d) if lean < -1 => Outcome {
      tree: :fork(:fork(a, child, b), grandchild, :fork(c, top, d)),
      rotations: 2,
    }
    (a, :fork(b, child, c)) if lean > 1 and depth_of(c) >= depth_of(b) => Outcome {
      tree: :fork(:fork(a, top, b), child, c),
      rotations: 1,
    }
    (a, :fork(:fork(b, grandchild, c), child, d)) if lean > 1 => Outcome {
      tree: :fork(:fork(a, top, b), grandchild, :fork(c, child, d)),
      rotations: 2,
    }
    else => Outcome { tree: :fork(left, top, right), rotations: 0 }
  }
}
