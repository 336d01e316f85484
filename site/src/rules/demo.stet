// The round that plays itself on the first screen, by pressing at every ring.
import ./advice { shapes }
import ./crops
import ./game { Game }
import ./round { Round }

const head_start = 12

// A round that's already under way, so that there's a tree to look at.
pub fn round_of(numbers: [Int]) -> Round {
  var round = Round(Game(numbers, crops.floor), true)
  while round.game.attached < head_start and round.game.ending() is none { play(edit round, 0.2) }
  round
}

// The press comes halfway through the fruit's time at a fork, where it's easiest to follow.
pub fn play(edit round: Round, seconds: F64) {
  was_early = round.progress < 0.5
  round.pass_time(seconds)
  if was_early and round.progress >= 0.5 and is_at_ring(round.game) { _ = round.press() }
}

fn is_at_ring(game: Game) -> Bool {
  :fork(_, number, _) = game.passing() else return false
  shapes(game).get(number) is some(shape) and shape.has_ring()
}
