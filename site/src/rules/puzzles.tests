// Tries every way of playing that uses no more than this many rotations.
fn is_solvable(take game: Game, rotations: Int) -> Bool {
  while game.ending() is none {
    var pressed = copy game
    if rotations > 0 and pressed.press() and is_solvable(pressed, rotations - 1) { return true }
    game.advance()
  }

  game.ending() == some(:basket_empty)
}

test "each puzzle can be solved in par, and in no fewer" {
  set_time_limit(120s)
  puzzle = all[each(0..all.size)]
  expect puzzle.game().falling() == puzzle.falling[0]
  expect Set.of(puzzle.game().numbers).size == puzzle.game().numbers.size
  expect is_solvable(puzzle.game(), puzzle.par)
  expect not is_solvable(puzzle.game(), puzzle.par - 1)
}
