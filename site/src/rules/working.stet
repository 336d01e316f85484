// The rival's working: what it did with each fruit, in the words of an exercise.
import ./balanced { Balanced }
import ./textbook { avl_of, with_leaf }
import ./turns { Turn, after_turns, lowest_unbalanced }

pub data Step { key fruit: Int, turns: List<Turn> }

// A kink's lower fork is rotated first, so the one that was unbalanced always comes last.
fn Step.unbalanced(self) -> Int? { @turns.last()?.fork }

// A student who has the rival's tree for the first `done` numbers, hangs the next and makes the
// step's rotations, has the rival's next tree and its count.
spec fn can_be_followed(step: Step, numbers: [Int], done: Int) -> Bool {
  require 0 <= done < numbers.size

  (before, after) = (avl_of(numbers[..done]), avl_of(numbers[..done + 1]))
  hung = with_leaf(before.tree, numbers[done])
  step.fruit == numbers[done]
    and step.unbalanced() == lowest_unbalanced(hung)
    and after_turns(hung, step.turns) == after.tree
    and before.rotations + step.turns.size == after.rotations
}

// One step for each of these numbers.
pub fn steps(numbers: [Int]) -> List<Step> {
  claim result.size == numbers.size
  claim every done, step in result { can_be_followed(step, numbers, done) }

  var rival = Balanced([]), found = List<Step>()
  for count, fruit in numbers {
    invariant found.size == count
    invariant rival.tree == avl_of(numbers[..count]).tree

    step = Step { fruit, turns: rival.add(fruit) }
    found.push(step)
  }

  found
}

pub fn Step.line(self) -> Text {
  fork = @unbalanced() else return "{@fruit} needed no rotation."
  named = @turns.map(turn => "{turn.fork} {turn.direction.name}")
  "{@fruit} unbalanced {fork}: rotated {named.join(", then ")}."
}
