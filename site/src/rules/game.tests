import random
import ./comparison { Comparison }
import ./crops { Crop }
import ./model { Model, lasting, stages }
import ./sketch { seen, sketch }

// Lets one fruit fall all the way, with a press at each of these levels.
fn drop(edit game: Game, presses: [Int]) {
  attached = game.attached
  while game.attached == attached {
    if presses.has(game.level) { _ = game.press() }
    game.advance()
  }
}

test "a fruit passes each fork on its route, and then attaches" {
  var game = Game([50, 30, 70, 40, 10], 7, planted: 3)
  expect game.falling() == 40 and game.waiting() == [10]
  expect game.passing() == :bare
  game.advance()
  expect sketch(game.passing()) == "(30 50 70)"
  game.advance()
  expect sketch(game.passing()) == "30"
  game.advance()
  expect sketch(game.tree) == "((. 30 40) 50 70)"
  expect game.falling() == 10 and game.score() == 4
}

test "a press does nothing above the tree, or at an even fork" {
  var game = Game([50, 30, 40], 7, planted: 2)
  drop(edit game, [0, 2])
  expect sketch(game.tree) == "((. 30 40) 50 .)" and game.rotations == 0
}

test "after a rotation, the fruit is steered by the number that was lifted" {
  var game = Game([50, 30, 10, 40], 7, planted: 3)
  drop(edit game, [1])
  expect sketch(game.tree) == "(10 30 (40 50 .))" and game.rotations == 1
}

test "a kink takes two rotations on successive drops" {
  var game = Game([70, 30, 50, 60, 80], 4, planted: 3)
  drop(edit game, [2])
  expect sketch(game.tree) == "((30 50 60) 70 .)"
  drop(edit game, [1])
  expect sketch(game.tree) == "(30 50 (60 70 80))"
  expect game.ending() == Ending.basket_empty and game.score() == 5
}

test "the game ends when a branch touches the floor, and that fruit doesn't count" {
  var game = Game([1, 2, 3, 4], 3, planted: 2)
  expect game.ending() is none
  drop(edit game, [])
  expect game.ending() == Ending.touched_floor and game.score() == 2
  expect game.falling() is none and game.waiting().is_empty()
  expect not game.press()
}

test "a whole game of random presses agrees with the model at every move" (crop: Crop, seed: Int) {
  numbers = crop.numbers(seed)

  // The lower floor lets the whole crop fall, so that large trees are rotated too.
  floor = each(7, 65)
  var game = Game(numbers, floor), model = Model {}, level = 0, player = random.new(seed)
  while model.depth() < floor and numbers.get(model.numbers.size) is some(fruit) {
    fork = model.fork_above(fruit, level)
    lit = if game.passing() is :fork(_, number, _) { some(number) } else { none }
    expect game.falling() == fruit and lit == fork.map(column => model.numbers[column])
    if player.below(3) == 0 {
      did_move = fork is some(column) and model.rotate(column)
      expect game.press() == did_move
    } else {
      game.advance()
      level += 1
      if model.fork_above(fruit, level) is none {
        model.attach(fruit)
        level = 0
      }
    }

    expect seen(game.tree, game.rotations) == model
  }

  expect game.ending() == if floor == 7 { Ending.touched_floor } else { Ending.basket_empty }
  expect game.score() == model.levels.count(hung => hung < floor)
}

test "a game knows which numbers have fallen, and which of them is where" {
  game = Game([50, 30, 70, 40], 7, planted: 2)
  expect game.fallen() == [50, 30]
  expect game.whereabouts(30) == Whereabouts.hanging and game.whereabouts(70) == Whereabouts.falling
  expect game.whereabouts(each(40, 99)) is none
}

test "an added number is the next to fall, and one that was waiting isn't doubled" {
  (number, waiting) =
    each((20, [20, 70, 40, 10]), (70, [70, 40, 10]), (40, [40, 70, 10]), (10, [10, 70, 40]))

  var game = Game([50, 30, 70, 40, 10], 7, planted: 1)
  game.advance()
  expect game.add(number) and game.waiting() == waiting
  expect game.falling() == 30 and sketch(game.passing()) == "50"
}

test "a number that's hanging or falling can't be added, and nor can any once the game is over" {
  (floor, planted, number) = each((7, 1, 50), (7, 1, 30), (7, 3, 20), (2, 2, 20))
  before = Game([50, 30, 70], floor, planted: planted)
  var game = copy before
  expect not game.add(number) and game == before
}

test "with random adds, all three trees get the numbers as they fell" (crop: Crop, seed: Int) {
  var game = Game(crop.numbers(seed), 7), player = random.new(seed)
  var fallen = List<Int>(), to_come = crop.numbers(seed), model = Model {}
  while model.depth() < 7 {
    for _ in 0..player.below(3) {
      number = player.below(120)
      is_new = not fallen.has(number) and number != to_come[0]
      expect game.add(number) == is_new
      if not is_new { continue }
      if to_come.find(number) is some(place) { _ = to_come.remove(place) }
      to_come.insert(1, number)
    }

    expect game.falling() == to_come[0] and game.waiting() == to_come[1..]
    drop(edit game, [])
    model.attach(to_come[0])
    fallen.push(to_come.remove(0))
    expect seen(game.tree) == model
  }

  compared = Comparison(game)
  expect compared.yours.score == fallen.size - 1 and seen(compared.untouched.tree) == model
  expect seen(compared.balanced.tree, compared.balanced.rotations) == stages(fallen, true).last()
  expect compared.balanced.score == lasting(fallen + to_come, true, 7)
}

expect are_different([]) and are_different([5, 3, 8])
expect not are_different([5, 5]) and not are_different([5, 3, 8, 5])
