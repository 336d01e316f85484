// Rotations as a student names them, by a fork's number and a direction. The spec functions say
// what such a name means, and use neither the rival's code nor the player's rotation.
import ./rotation { Side }
import ./tree { Tree, depth_of }

pub data Turn { fork: Int, direction: Side }

// Rotating a fork left lifts its right side, and rotating it right lifts its left.
pub spec fn after_turn(branch: Tree, turn: Turn) -> Tree {
  :fork(left, top, right) = branch else return :bare
  if turn.fork < top { return :fork(after_turn(left, turn), top, right) }
  if turn.fork > top { return :fork(left, top, after_turn(right, turn)) }
  match (turn.direction, left, right) {
    (:left, a, :fork(b, lifted, c)) => :fork(:fork(a, top, b), lifted, c)
    (:right, :fork(a, lifted, b), c) => :fork(a, lifted, :fork(b, top, c))
    else => branch
  }
}

pub spec fn after_turns(branch: Tree, turns: [Turn]) -> Tree {
  last = turns.last() else return branch
  after_turn(after_turns(branch, turns[..turns.size - 1]), last)
}

// Rotations within one side of a fork leave the rest of it alone.
pub proof fn turns_keep_to_their_side(left: Tree, top: Int, right: Tree, turns: [Turn]) {
  spec whole = after_turns(:fork(left, top, right), turns)
  claim if turns.all(turn => turn.fork < top) {
    whole == :fork(after_turns(left, turns), top, right)
  }

  claim if turns.all(turn => turn.fork > top) {
    whole == :fork(left, top, after_turns(right, turns))
  }

  if not turns.is_empty() {
    turns_keep_to_their_side(left, top, right, turns[..turns.size - 1])
  }
}

// A fork whose sides differ by two levels, and that has no other such fork below it.
pub spec fn lowest_unbalanced(branch: Tree) -> Int? {
  :fork(left, top, right) = branch else return none
  if lowest_unbalanced(left) is some(lower) { return lower }
  if lowest_unbalanced(right) is some(lower) { return lower }
  if depth_of(left) - depth_of(right) is -2 | 2 { top } else { none }
}
