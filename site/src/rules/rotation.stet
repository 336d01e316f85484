// What a press does to a fork.
import ./tree { Tree, depth_of, forks_above, reached, reading }

pub type Side = left | right

// The side of the top fork that hangs lower, or none if the two are equally deep.
pub fn deeper_side(branch: Tree) -> Side? {
  claim (result is none) == is_even(branch)

  :fork(left, _, right) = branch else return none
  if left.depth() == right.depth() { return none }
  if left.depth() > right.depth() { Side.left } else { Side.right }
}

// Rotates the top fork.
pub fn rotated(take branch: Tree) -> Tree {
  claim is_rotation(branch, result)

  // No press can disturb the numbers, or push a branch any nearer to the floor.
  claim reading(result) == reading(branch)
  claim depth_of(result) <= depth_of(branch)

  side = deeper_side(branch)
  match take branch {
    :fork(:fork(outer, lifted, middle), number, right) if side == :left =>
      :fork(outer, lifted, :fork(middle, number, right))
    :fork(left, number, :fork(middle, lifted, outer)) if side == :right =>
      :fork(:fork(left, number, middle), lifted, outer)
    even => even
  }
}

// Rotates the fork that `fruit` comes to after it has passed `passed` others.
pub fn rotated_on_route(take branch: Tree, fruit: Int, passed: Size) -> Tree {
  claim is_rotation(reached(branch, fruit, passed), reached(result, fruit, passed))
  claim if is_even(reached(branch, fruit, passed)) { result == branch }
  claim moves_only(reached(branch, fruit, passed), branch, result)
  claim reading(result) == reading(branch)
  claim depth_of(result) <= depth_of(branch)

  if passed == 0 { return rotated(branch) }
  match take branch {
    :bare => :bare
    :fork(left, number, right) if fruit < number =>
      :fork(rotated_on_route(left, fruit, passed - 1), number, right)
    :fork(left, number, right) => :fork(left, number, rotated_on_route(right, fruit, passed - 1))
  }
}

// All that hangs from the fork that `fruit` comes to after it has passed `passed` others.
pub fn branch_on_route(branch: Tree, fruit: Int, passed: Size) -> Tree {
  claim result == reached(branch, fruit, passed)

  if passed == 0 { return branch }
  match branch {
    :bare => :bare
    :fork(left, number, _) if fruit < number => branch_on_route(left, fruit, passed - 1)
    :fork(_, _, right) => branch_on_route(right, fruit, passed - 1)
  }
}

pub spec fn is_even(branch: Tree) -> Bool {
  if branch is :fork(left, _, right) { depth_of(left) == depth_of(right) } else { true }
}

// The rule, in terms of what a player sees move. The top of the deeper side rises one level, with
// everything beyond it. The fork sinks one level, with its shallower side. What lies between those
// two changes hands, and stays at its level.
pub spec fn is_rotation(before: Tree, after: Tree) -> Bool {
  match before {
    :fork(left, _, right) if depth_of(left) > depth_of(right) => left is :fork(outer, _, middle)
      and levels(after, 1) == levels(outer, 2) + [1] + levels(middle, 3) + [2] + levels(right, 3)
    :fork(left, _, right) if depth_of(left) < depth_of(right) => right is :fork(middle, _, outer)
      and levels(after, 1) == levels(left, 3) + [2] + levels(middle, 3) + [1] + levels(outer, 2)
    else => after == before
  }
}

// Every fruit outside `part` hangs from the same forks as before, and so at the same level.
pub spec fn moves_only(part: Tree, before: Tree, after: Tree) -> Bool {
  every n: Int {
    reading(part).has(n) or forks_above(after, n) == forks_above(before, n)
  }
}

// The level of each number from left to right, in a branch whose top fork is at level `top`.
pub spec fn levels(branch: Tree, top: Int) -> [Int] {
  match branch {
    :bare => []
    :fork(left, _, right) => levels(left, top + 1) + [top] + levels(right, top + 1)
  }
}
