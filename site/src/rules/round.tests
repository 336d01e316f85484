import random
import ./crops { Crop }

test "every fruit is faster than the last" {
  attached = each(0..64)
  expect 0.25 < seconds_per_fork(attached + 1) < seconds_per_fork(attached)
}

test "the clock moves the fruit on when its time is up, and a press buys no time" {
  var round = Round(Game([1, 2, 3], 7, planted: 2), true)
  round.roll_on()
  round.pass_time(1.1)
  expect round.press() and round.game.level == 1
  round.pass_time(0.1)
  expect round.game.attached == 3
}

test "a long frame moves the fruit by just one fork" {
  var round = Round(Game([1, 2, 3], 7, planted: 2), true)
  round.pass_time(60.0)
  expect round.game.level == 1 and round.progress == 0.0
}

test "without a clock, the fruit comes to the top fork and waits" {
  var round = Round(Game([1, 2, 3], 7, planted: 2), false)
  for _ in 0..10 { round.pass_time(60.0) }
  expect round.game.level == 1 and round.game.attached == 2
}

test "neither coming down from above the tree nor a press that moves nothing is a move" {
  var round = Round(Game([10, 20, 30], 7), false)
  round.roll_on()
  round.pass_time(60.0)
  expect round.game.falling() == 20 and round.game.level == 1
  expect not round.press() and not round.can_undo()
}

test "on the clock, nothing can be taken back" {
  var round = Round(Game([1, 2, 3], 7, planted: 2), true)
  round.roll_on()
  expect round.press()
  round.roll_on()
  round.undo()
  expect round.game.attached == 3 and round.game.rotations == 1
}

test "on the clock, nothing can be added" {
  var round = Round(Game([10, 20, 30], 7), true)
  expect not round.add(15) and round.game.waiting() == [20, 30]
}

test "Undo takes back an Add from above the tree, whether the number was new, waiting or next" {
  before = Game([10, 20, 30], 7)
  var round = Round(before, false)
  expect not round.add(10) and not round.can_undo()
  expect round.add(each(15, 30, 20))
  round.pass_time(60.0)
  expect round.game.attached == 1
  round.undo()
  expect round.game == before and not round.can_undo()
}

test "Undo retraces a whole game of random moves, waits and undos" (crop: Crop, seed: Int) {
  var round = Round(Game(crop.numbers(seed), 7), false), player = random.new(seed)
  var trail = List<Game>()
  while round.game.ending() is none {
    before = copy round.game
    match player.below(7) {
      0 => {
        round.undo()
        expect round.game == (trail.pop() else before)
        continue
      }
      1 => _ = round.press()
      2 => round.pass_time(0.5)
      3 => {
        if round.add(player.below(120)) { trail.push(before) }
        continue
      }
      else => round.roll_on()
    }

    if before.passing() != :bare and round.game != before { trail.push(before) }
  }

  for earlier in reverse trail {
    expect round.can_undo()
    round.undo()
    expect round.game == earlier and round.progress == 0.0
  }

  expect not round.can_undo()
}

test "a round's first numbers leave out an Add, which a replay then begins with" {
  var round = Round(Game([10, 20, 30], 7), false)
  expect round.add(15) and round.first_numbers == [10, 20, 30]
  expect round.replay(false).first_numbers == [10, 15, 20, 30]
}

type Step = roll | press | undo | add_new | add_waiting | add_next | replay(Bool)

test "a round scores for its crop exactly if it's timed and no Add has stood" (
  crop: Crop,
  steps: List<Step>,
) {
  var round = Round.of_crop(crop, 1, false)

  // For each move that Undo can take back, whether it was an Add.
  var moves = List<Bool>(), was_changed = false
  for i, step in steps {
    match step {
      :roll => {
        if round.game.level > 0 and not round.is_timed { moves.push(false) }
        round.roll_on()
      }
      :press => if round.press() and not round.is_timed { moves.push(false) }
      :undo => {
        round.undo()
        _ = moves.pop()
      }
      :add_new => if round.add(100 + i) { moves.push(true) }
      :add_waiting => if round.add(round.game.waiting().last() else continue) { moves.push(true) }
      :add_next => if round.add(round.game.waiting().first() else continue) { moves.push(true) }
      :replay(is_timed) => {
        round = round.replay(is_timed)
        was_changed = was_changed or moves.has(true)
        moves.clear()
      }
    }

    expect round.scoring_crop()
      == if round.is_timed and not was_changed { some(crop) } else { none }
  }
}
