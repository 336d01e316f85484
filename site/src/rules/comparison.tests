import ./crops { Crop }
import ./model { lasting, stages }
import ./sketch { seen, sketch }

// Plays to the end, with a press at the top fork for each of these fruit.
fn played(numbers: [Int], pressed: [Int], floor: Int = 4) -> Comparison {
  var game = Game(numbers, floor)
  while game.falling() is some(fruit) {
    if game.level == 1 and pressed.has(fruit) { _ = game.press() }
    game.advance()
  }

  Comparison(game)
}

const climbing = [1, 2, 3, 4, 5, 6, 7, 8]

test "the three trees hold the same fruit, and each has its own score" {
  Comparison { yours, balanced, untouched, finish: _ } = played(climbing, [4])
  expect sketch(yours.tree) == "(1 2 (. 3 (. 4 5)))"
  expect sketch(balanced.tree) == "(1 2 (3 4 5))"
  expect untouched.tree.depth() == 5
  expect (yours.score, balanced.score, untouched.score) == (4, 4, 3)
  expect (yours.rotations, balanced.rotations, untouched.rotations) == (1, 2, 0)
}

test "a tree that never touches the floor lasts for the whole crop" {
  Comparison { yours, balanced, untouched, finish: _ } = played([4, 2, 6, 1, 3, 5, 7], [])
  expect (yours.score, balanced.score, untouched.score) == (7, 7, 7)
}

fn outcome(compared: Comparison) -> (Int, Int, Int, Text) {
  (compared.yours.score, compared.balanced.score, compared.untouched.score, compared.verdict())
}

test "a fruit on the floor puts the rival out, though balancing would have lifted it" {
  expect outcome(played([10, 20, 30, 40], [], floor: 3))
    == (2, 2, 2, "Just as nature would have had it")
  expect outcome(played([10, 20, 30, 40], [30], floor: 3))
    == (3, 2, 2, "You beat the self-balancing tree!")
  expect played([20, 10, 30, 40], [], floor: 3).balanced.score == 3
}

test "if the player and the rival both hang every fruit, the trees' shapes give the verdict" {
  expect outcome(played([10, 20, 30], [30])) == (3, 3, 3, "You grew the very same tree!")
  expect outcome(played([10, 20], [])) == (2, 2, 2, "You grew the very same tree!")
  expect outcome(played([10, 20, 30], [])) == (3, 3, 3, "All hung, but the rival is shallower")
  expect outcome(played([300, 100, 200, 0, 999], [])) == (5, 5, 5, "As shallow as the rival!")
  expect outcome(played([40, 20, 10, 60, 50, 70, 30], [], floor: 7))
    == (7, 7, 7, "Shallower than the rival!")
  expect outcome(played([10, 20, 30, 40], [30])) == (4, 4, 3, "You grew the very same tree!")
}

test "if only one of them hangs every fruit, the scores give the verdict" {
  expect outcome(played(climbing[..7], [], floor: 7))
    == (6, 7, 6, "Just as nature would have had it")
  expect outcome(played([10, 20, 30], [30], floor: 3))
    == (3, 2, 2, "You beat the self-balancing tree!")
  expect outcome(played([40, 20, 10, 60, 50, 70, 30], []))
    == (7, 4, 7, "Just as nature would have had it")
}

expect rival_score([], 7) == 0

const whole_mixed_crop = [
  70, 53, 58, 41, 71, 19, 13, 43, 87, 59, 93, 96, 94, 5, 65, 90, 23, 3, 22, 25, 57, 60, 1, 50, 55,
  4, 20, 89, 82, 98, 31, 91, 61, 6, 77, 51, 52, 28, 62, 68, 45, 8, 14, 79, 33, 69, 73, 74, 97, 17,
  26, 29, 95, 30, 2, 66, 86, 56, 80, 32, 85, 88, 35, 54,
]

// How long the rival and the untouched tree last, and the rival's rotations over the whole crop.
fn figures(numbers: [Int]) -> (Int, Int, Int) {
  compared = Comparison(Game(numbers, crops.floor))
  (compared.balanced.score, compared.untouched.score, Balanced(numbers).rotations)
}

// These figures came from a separate AVL program. Only a mixed crop's depend on its numbers.
expect figures(whole_mixed_crop) == (34, 17, 48)
expect figures(Crop.zigzag.numbers(each(1, 2))) == (23, 6, 92)
expect figures(Crop.climbing.numbers(each(1, 2))) == (32, 6, 57)

test "both other trees agree with the model on a whole crop" (crop: Crop, seed: Int) {
  game = Game(crop.numbers(seed), 7, planted: 64)
  compared = Comparison(game)
  for (found, is_balanced) in [(compared.balanced, true), (compared.untouched, false)] {
    expected = stages(game.numbers, is_balanced)
    expect seen(found.tree, found.rotations) == expected[game.attached]
    expect found.score == lasting(game.numbers, is_balanced, 7)
  }

  expect compared.yours == compared.untouched
}

fn verdict_for(score: Int, rival: Int = 40) -> Text {
  Comparison { yours: scored(score), balanced: scored(rival), untouched: scored(10) }.verdict()
}

fn scored(score: Int) -> Result { Result { tree: :bare, rotations: 0, score } }

expect verdict_for(9) == "It would have done better left alone"
expect verdict_for(10) == "Just as nature would have had it"
expect verdict_for(24) == "A promising start"
expect verdict_for(25) == "A fine harvest"
expect verdict_for(40) == "You matched the self-balancing tree!"
expect verdict_for(41) == "You beat the self-balancing tree!"

// Matching or beating the rival earns nothing if the never-rotated tree did as well.
expect verdict_for(9, rival: each(8, 9)) == "It would have done better left alone"
expect verdict_for(10, rival: each(9, 10)) == "Just as nature would have had it"
expect verdict_for(11, rival: each(9, 10)) == "You beat the self-balancing tree!"
