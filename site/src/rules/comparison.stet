// How the player's tree compares with two others that are given the same numbers.
import ./balanced { Balanced }
import ./game { Game }
import ./tree { Tree, grown_from }

// `tree` and `rotations` are as of the player's last fruit. `score` is how many fruit it keeps off
// the floor if the rest of the crop goes on falling.
pub data Result { tree: Tree, rotations: Int, score: Int }

pub data Comparison { yours: Result, balanced: Result, untouched: Result }

pub fn Comparison.new(game: Game) -> Comparison {
  fallen = game.numbers[..game.attached]
  balanced = Balanced(fallen)
  Comparison {
    yours: Result { tree: game.tree, rotations: game.rotations, score: game.score() },
    balanced: Result {
      tree: balanced.tree,
      rotations: balanced.rotations,
      score: score(game, numbers => Balanced(numbers).tree),
    },
    untouched: Result { tree: grown_from(fallen), rotations: 0, score: score(game, grown_from) },
  }
}

fn score(game: Game, grow: fn([Int]) -> Tree) -> Int {
  for count in 1..=game.numbers.size {
    if grow(game.numbers[..count]).depth() >= game.floor { return count - 1 }
  }

  game.numbers.size
}

pub fn Comparison.verdict(self) -> Str {
  gained = @yours.score - @untouched.score
  if @yours.score > @balanced.score { return "You beat the self-balancing tree!" }
  if @yours.score == @balanced.score { return "You matched the self-balancing tree!" }
  if gained < 0 { return "It would have done better left alone" }
  if gained == 0 { return "Just as nature would have had it" }
  if gained * 2 >= @balanced.score - @untouched.score {
    "A fine harvest"
  } else {
    "A promising start"
  }
}
