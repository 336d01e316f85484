test "every fruit is faster than the last" {
  attached = each(0..64)
  expect 0.25 < seconds_per_fork(attached + 1) < seconds_per_fork(attached)
}

test "the clock moves the fruit on when its time is up, and a press buys no time" {
  var round = Round(Game([1, 2, 3], 7, planted: 2), true)
  round.roll_on()
  round.pass_time(1.1)
  expect round.press() and round.game.level == 1
  round.pass_time(0.1)
  expect round.game.attached == 3
}

test "a long frame moves the fruit by just one fork" {
  var round = Round(Game([1, 2, 3], 7, planted: 2), true)
  round.pass_time(60.0)
  expect round.game.level == 1 and round.progress == 0.0
}

test "without a clock, the fruit comes to the top fork and waits" {
  var round = Round(Game([1, 2, 3], 7, planted: 2), false)
  for _ in 0..10 { round.pass_time(60.0) }
  expect round.game.level == 1 and round.game.attached == 2
}
