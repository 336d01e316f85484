// A game with a clock, which moves the fruit on from each fork when its time there is up.
import ./crops { Crop }
import ./game { Game, is_under_way }

pub type Round {
  pub readonly game: Game,
  // Without a clock, the fruit waits at each fork until it's sent on.
  pub readonly is_timed: Bool,
  // How much of its time at this fork the fruit has used, from 0 to 1.
  pub readonly progress: F64 = 0.0,
  // The crop that it began as. Your numbers, puzzles, the demo and replays of an Add have none.
  crop: Crop? = none,
  // The game as it was before each move that can be taken back, oldest first.
  history: List<Game> = [],
}
  claim if @is_timed { @history.is_empty() }
  claim if @is_timed and @crop is some(crop) { has_numbers_of(@game, crop) }
  // With no clock, only an Add takes a game away from its crop's numbers, and Undo can bring it
  // back.
  claim if @crop is some(crop) {
    (@game.has_add or has_numbers_of(@game, crop))
      and every earlier in @history { earlier.has_add or has_numbers_of(earlier, crop) }
  }
  // Undo leads only to a falling fruit, and never to another game's numbers.
  claim every earlier in @history { leads_to(earlier, @game) }
  claim every later in 0..@history.size {
    every earlier in 0..later { leads_to(@history[earlier], @history[later]) }
  }

// The later game has all the earlier one's numbers, and has changed only what was still waiting.
spec fn leads_to(earlier: Game, later: Game) -> Bool {
  is_under_way(earlier)
    and earlier.attached <= later.attached
    and earlier.attached < later.numbers.size
    and later.numbers[..earlier.attached + 1] == earlier.numbers[..earlier.attached + 1]
    and every n in earlier.numbers { later.numbers.has(n) }
}

// The game has just the numbers that this crop can grow, in their order.
spec fn has_numbers_of(game: Game, crop: Crop) -> Bool {
  any seed: Int { game.numbers == crop.numbers(seed) }
}

pub fn Round.new(take game: Game, is_timed: Bool) -> Round {
  claim not result.can_undo() and result.scoring_crop() is none

  Round { game, is_timed }
}

pub fn Round.of_crop(crop: Crop, seed: Int, is_timed: Bool) -> Round {
  claim not result.can_undo()
  claim result.scoring_crop() == if is_timed { some(crop) } else { none }

  Round { game: Game(crop.numbers(seed), crops.floor), is_timed, crop }
}

// The same numbers from the start, with any that were added.
pub fn Round.replay(self, is_timed: Bool) -> Round {
  claim not result.can_undo() and result.game.numbers == @game.numbers

  // An Add that wasn't undone costs this replay its crop, and so all the later ones too.
  claim result.crop == if @game.has_add { none } else { @crop }
  claim result.scoring_crop() == if is_timed { result.crop } else { none }

  crop = if @game.has_add { none } else { @crop }
  Round { game: Game(@game.numbers, @game.floor), is_timed, crop }
}

// The crop whose best score this round can set.
pub fn Round.scoring_crop(self) -> Crop? {
  // A crop's best score comes only from that crop's own numbers, played on the clock.
  claim if result is some(crop) { @is_timed and has_numbers_of(@game, crop) }

  if @is_timed { @crop } else { none }
}

// A round's game goes forward only by these three moves, so all that's proved of them holds for it
// too.
spec fn after_advance(game: Game) -> Game {
  var next = copy game
  next.advance()
  next
}

spec fn after_press(game: Game) -> Game {
  var next = copy game
  _ = next.press()
  next
}

spec fn after_add(game: Game, number: Int) -> Game {
  var next = copy game
  _ = next.add(number)
  next
}

// Each fruit spends less time at a fork than the one before it did.
pub fn seconds_per_fork(attached: Int) -> F64 { 0.25 + 0.96.pow(F64(attached)) }

// How many times faster this fruit falls than the first one.
pub fn Round.speed(self) -> F64 { seconds_per_fork(0) / seconds_per_fork(@game.attached) }

pub fn Round.pass_time(edit self, seconds: F64) {
  // However long a frame is, the clock skips no fork. Without a clock, a fruit never leaves one.
  claim Game.advance.calls.size <= 1 and Game.press never called
  claim if not old @is_timed and old @game.level > 0 { identical(self, old self) }
  claim @is_timed == old @is_timed and @crop == old @crop
  claim identical(@history, old @history)
  claim @game == old @game or (@game == after_advance(old @game) and @progress == 0.0)

  if @game.ending() is not none or (@game.level > 0 and not @is_timed) { return }

  // There's nothing to decide above the tree, so the fruit doesn't stay there as long.
  share = if @game.level == 0 { 0.6 } else { 1.0 }
  @progress += seconds / (share * seconds_per_fork(@game.attached))

  // Any time that's left over is dropped, so that a slow frame can't skip a fork.
  if @progress >= 1.0 { @roll_on() }
}

pub fn Round.roll_on(edit self) {
  claim Game.advance.calls.size == 1 and Game.press never called
  claim @game == after_advance(old @game)
  claim @progress == 0.0 and @is_timed == old @is_timed and @crop == old @crop

  // Coming down from above the tree isn't a move.
  claim identical(
    @history,
    if old @game.level == 0 or @is_timed { old @history } else { old @history + [old @game] },
  )

  if not @is_timed and @game.level > 0 { @history.push(@game) }
  @game.advance()
  @progress = 0.0
}

pub fn Round.press(edit self) -> Bool {
  // A press buys no time, and costs none.
  claim identical(self, Round { ..old self, game: @game, history: @history })
  claim Game.press.calls.size == 1 and Game.advance never called
  claim @game == after_press(old @game)

  // A press that moves nothing isn't a move.
  claim result == (@game != old @game)
  claim identical(
    @history,
    if not result or @is_timed { old @history } else { old @history + [old @game] },
  )

  before = copy @game
  did_move = @game.press()
  if did_move and not @is_timed { @history.push(before) }
  did_move
}

// Makes `number` the next to fall, and returns whether it could. That's never so on the clock.
pub fn Round.add(edit self, number: Int) -> Bool {
  claim identical(self, Round { ..old self, game: @game, history: @history })
  claim result
    == (not @is_timed
      and is_under_way(old @game)
      and not (old @game).numbers[..(old @game).attached + 1].has(number))

  // This is a move even if that number was next anyway, so that Undo never takes back more than it.
  claim if result {
    @game == after_add(old @game, number) and identical(@history, old @history + [old @game])
  } else {
    identical(self, old self)
  }

  before = copy @game
  if @is_timed or not @game.add(number) { return false }
  @history.push(before)
  true
}

// The numbers that the round began with, before any were added.
pub fn Round.first_numbers(self) -> List<Int> {
  if @history.first() is some(earliest) { earliest.numbers } else { @game.numbers }
}

pub fn Round.can_undo(self) -> Bool { not @history.is_empty() }

pub fn Round.undo(edit self) {
  claim if (old self).can_undo() {
    identical(@history + [@game], old @history)
  } else {
    identical(self, old self)
  }

  claim @is_timed == old @is_timed and @crop == old @crop

  @game = @history.pop() else return
  @progress = 0.0
}

// Undo restores the game exactly, with all its earlier moves, even if time has passed since.
pub proof fn undo_takes_back_a_move(round: Round, is_press: Bool, seconds: F64) {
  require not round.is_timed and round.game.level > 0
  claim identical(moved_and_undone(round, is_press, seconds).game, round.game)
  claim identical(moved_and_undone(round, is_press, seconds).history, round.history)
}

fn moved_and_undone(round: Round, is_press: Bool, seconds: F64) -> Round {
  var next = copy round
  if is_press {
    did_move = next.press()
    if not did_move { return next }
  } else {
    next.roll_on()
  }

  next.pass_time(seconds)
  next.undo()
  next
}

// So it does after an Add, even one made while the fruit was above the tree and has since attached.
pub proof fn undo_takes_back_an_add(round: Round, number: Int, seconds: F64) {
  claim identical(added_and_undone(round, number, seconds).game, round.game)
  claim identical(added_and_undone(round, number, seconds).history, round.history)
}

fn added_and_undone(round: Round, number: Int, seconds: F64) -> Round {
  var next = copy round
  did_add = next.add(number)
  if not did_add { return next }
  next.pass_time(seconds)
  next.undo()
  next
}
