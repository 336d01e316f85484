// How the player's tree compares with two others that are given the same numbers.
import ./balanced { Balanced }
import ./game { Game }
import ./textbook { avl_of, plain_of }
import ./tree { Tree, depth_of, grown_from, route_of }

// `tree` and `rotations` are as of the player's last fruit. `score` is how many fruit attach before
// the first to attach on the floor, if the rest of the numbers go on falling.
pub data Result { tree: Tree, rotations: Int, score: Int }

// When the player and the rival have both hung every fruit, their trees' shapes decide the verdict.
pub table Finish | verdict: Str {
  same_tree      | "You grew the very same tree!"
  shallower      | "Shallower than the rival!"
  as_shallow     | "As shallow as the rival!"
  deeper         | "All hung, but the rival is shallower"
}

pub data Comparison { yours: Result, balanced: Result, untouched: Result, finish: Finish? = none }

// The two trees that the player's is compared with. Only the balanced one is called the rival.
type OtherTree = balanced | untouched

// This many fruit attach above the floor, and the next attaches on it, if there is one.
spec fn lasts_for(count: Int, other: OtherTree, numbers: [Int], floor: Int) -> Bool {
  0 <= count <= numbers.size
    and (count == numbers.size or landing_level(other, numbers[..count], numbers[count]) >= floor)
    and every i in 0..count { landing_level(other, numbers[..i], numbers[i]) < floor }
}

// The level at which a fruit attaches, before any balancing that it sets off.
spec fn landing_level(other: OtherTree, earlier: [Int], fruit: Int) -> Int {
  match other {
    :balanced => route_of(avl_of(earlier).tree, fruit).size + 1
    :untouched => route_of(plain_of(earlier), fruit).size + 1
  }
}

pub fn Comparison.new(game: Game) -> Comparison {
  spec hung = game.numbers[..game.attached]
  claim result.yours == Result { tree: game.tree, rotations: game.rotations, score: game.score() }
  claim result.balanced.tree == avl_of(hung).tree
  claim result.balanced.rotations == avl_of(hung).rotations
  claim result.untouched.tree == plain_of(hung) and result.untouched.rotations == 0
  claim lasts_for(result.balanced.score, :balanced, game.numbers, game.floor)
  claim lasts_for(result.untouched.score, :untouched, game.numbers, game.floor)
  claim (result.finish is not none)
    == (game.score() == game.numbers.size and result.balanced.score == game.numbers.size)

  spec rival = avl_of(game.numbers).tree
  claim match result.finish {
    some(:same_tree) => game.tree == rival
    some(:shallower) => depth_of(game.tree) < depth_of(rival)
    some(:as_shallow) => depth_of(game.tree) == depth_of(rival) and game.tree != rival
    some(:deeper) => depth_of(game.tree) > depth_of(rival)
    none => true
  }

  fallen = game.fallen()
  balanced = Balanced(fallen)
  lasted = rival_score(game.numbers, game.floor)
  both_hung_all = game.ending() == some(:basket_empty) and lasted == game.numbers.size
  Comparison {
    yours: Result { tree: game.tree, rotations: game.rotations, score: game.score() },
    balanced: Result { tree: balanced.tree, rotations: balanced.rotations, score: lasted },
    untouched: Result {
      tree: grown_from(fallen),
      rotations: 0,
      score: score(game.numbers, game.floor, grown_from),
    },
    finish: if both_hung_all { finish_of(game.tree, balanced.tree) } else { none },
  }
}

fn finish_of(yours: Tree, rival: Tree) -> Finish {
  if yours == rival { return :same_tree }
  if yours.depth() < rival.depth() { return :shallower }
  if yours.depth() == rival.depth() { :as_shallow } else { :deeper }
}

// How many of these fruit the self-balancing tree lasts for. It's out if that isn't all of them.
pub fn rival_score(numbers: [Int], floor: Int) -> Int {
  claim lasts_for(result, :balanced, numbers, floor)

  score(numbers, floor, earlier => Balanced(earlier).tree)
}

fn score(numbers: [Int], floor: Int, grow: fn([Int]) -> Tree) -> Int {
  for count, fruit in numbers {
    if grow(numbers[..count]).would_reach(fruit, floor) { return count }
  }

  numbers.size
}

pub fn Comparison.verdict(self) -> Str {
  if @finish is some(finish) { return finish.verdict }
  gained = @yours.score - @untouched.score
  if gained < 0 { return "It would have done better left alone" }
  if gained == 0 { return "Just as nature would have had it" }
  if @yours.score > @balanced.score { return "You beat the self-balancing tree!" }
  if @yours.score == @balanced.score { return "You matched the self-balancing tree!" }
  if gained * 2 >= @balanced.score - @untouched.score {
    "A fine harvest"
  } else {
    "A promising start"
  }
}
