import ./sketch { sketch }

// Plays to the end, with a press at the top fork for each of these fruit.
fn played(numbers: [Int], pressed: [Int]) -> Comparison {
  var game = Game(numbers, 4)
  while game.falling() is some(fruit) {
    if game.level == 1 and pressed.has(fruit) { _ = game.press() }
    game.advance()
  }

  Comparison(game)
}

const climbing = [1, 2, 3, 4, 5, 6, 7, 8]

test "the three trees hold the same fruit, and each has its own score" {
  Comparison { yours, balanced, untouched } = played(climbing, [4])
  expect sketch(yours.tree) == "(1 2 (. 3 (. 4 5)))"
  expect sketch(balanced.tree) == "(1 2 (3 4 5))"
  expect untouched.tree.depth() == 5
  expect (yours.score, balanced.score, untouched.score) == (4, 7, 3)
  expect (yours.rotations, balanced.rotations, untouched.rotations) == (1, 2, 0)
}

fn verdict_for(score: Int) -> Text {
  Comparison { yours: scored(score), balanced: scored(40), untouched: scored(10) }.verdict()
}

fn scored(score: Int) -> Result { Result { tree: :bare, rotations: 0, score } }

expect verdict_for(9) == "It would have done better left alone"
expect verdict_for(10) == "Just as nature would have had it"
expect verdict_for(24) == "A promising start"
expect verdict_for(25) == "A fine harvest"
expect verdict_for(40) == "You matched the self-balancing tree!"
expect verdict_for(41) == "You beat the self-balancing tree!"
