// How the player's tree compares with two others that are given the same numbers.
import ./balanced { Balanced }
import ./game { Game }
import ./textbook { avl_of, plain_of }
import ./tree { Tree, depth_of, grown_from }

// `tree` and `rotations` are as of the player's last fruit. `score` is how many fruit it keeps off
// the floor if the rest of the crop goes on falling.
pub data Result { tree: Tree, rotations: Int, score: Int }

pub data Comparison { yours: Result, balanced: Result, untouched: Result }

type Rival = balanced | untouched

// The rival stays off the floor for this many fruit, and touches it with the next, if there is one.
spec fn lasts_for(count: Int, rival: Rival, game: Game) -> Bool {
  0 <= count <= game.numbers.size
    and (count == game.numbers.size or depth_with(rival, game.numbers[..count + 1]) >= game.floor)
    and every held in 1..=count { depth_with(rival, game.numbers[..held]) < game.floor }
}

spec fn depth_with(rival: Rival, numbers: [Int]) -> Int {
  match rival {
    :balanced => depth_of(avl_of(numbers).tree)
    :untouched => depth_of(plain_of(numbers))
  }
}

pub fn Comparison.new(game: Game) -> Comparison {
  spec hung = game.numbers[..game.attached]
  claim result.yours == Result { tree: game.tree, rotations: game.rotations, score: game.score() }
  claim result.balanced.tree == avl_of(hung).tree
  claim result.balanced.rotations == avl_of(hung).rotations
  claim result.untouched.tree == plain_of(hung) and result.untouched.rotations == 0
  claim lasts_for(result.balanced.score, :balanced, game)
  claim lasts_for(result.untouched.score, :untouched, game)

  fallen = game.numbers[..game.attached]
  balanced = Balanced(fallen)
  Comparison {
    yours: Result { tree: game.tree, rotations: game.rotations, score: game.score() },
    balanced: Result {
      tree: balanced.tree,
      rotations: balanced.rotations,
      score: score(game, numbers => Balanced(numbers).tree),
    },
    untouched: Result { tree: grown_from(fallen), rotations: 0, score: score(game, grown_from) },
  }
}

fn score(game: Game, grow: fn([Int]) -> Tree) -> Int {
  for count in 1..=game.numbers.size {
    if grow(game.numbers[..count]).depth() >= game.floor { return count - 1 }
  }

  game.numbers.size
}

pub fn Comparison.verdict(self) -> Str {
  gained = @yours.score - @untouched.score
  if @yours.score > @balanced.score { return "You beat the self-balancing tree!" }
  if @yours.score == @balanced.score { return "You matched the self-balancing tree!" }
  if gained < 0 { return "It would have done better left alone" }
  if gained == 0 { return "Just as nature would have had it" }
  if gained * 2 >= @balanced.score - @untouched.score {
    "A fine harvest"
  } else {
    "A promising start"
  }
}
