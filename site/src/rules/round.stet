// A game as it's played. On the clock, time moves the fruit on, and a crop can set a best score.
// With no clock, the player can add numbers and take moves back.
import ./crops { Crop }
import ./game { Game, is_under_way }

pub type Round {
  pub readonly game: Game,
  // Without a clock, the fruit waits at each fork until it's sent on.
  pub readonly is_timed: Bool,
  // How much of its time at this fork the fruit has used, from 0 to 1.
  pub readonly progress: F64 = 0.0,
  // The numbers that the round began with, before any were added.
  pub readonly first_numbers: List<Int>,
  // The crop that chose all the game's numbers, and so the only one that it could score for. Your
  // numbers, puzzles and the demo have none. An Add takes it away, and a replay inherits it.
  crop: Crop? = none,
  // How things stood before each move that can be taken back, oldest first.
  history: List<Snapshot> = [],
}
  claim if @is_timed { @history.is_empty() }
  // A round has a crop only while it has that crop's numbers, and Undo brings both back together.
  claim if @crop is some(crop) { has_numbers_of(@game, crop) }
  claim every earlier in @history {
    if earlier.crop is some(crop) { has_numbers_of(earlier.game, crop) }
  }
  // Undo leads only to a falling fruit, and never to another game's numbers.
  claim every earlier in @history { leads_to(earlier.game, @game) }
  claim every later in 0..@history.size {
    every earlier in 0..later { leads_to(@history[earlier].game, @history[later].game) }
  }

// What a move can change, and Undo puts back.
data Snapshot { game: Game, crop: Crop? }

fn Round.snapshot(self) -> Snapshot { Snapshot { game: @game, crop: @crop } }

// The later game has all the earlier one's numbers, and has changed only what was still waiting.
spec fn leads_to(earlier: Game, later: Game) -> Bool {
  is_under_way(earlier)
    and earlier.attached <= later.attached
    and earlier.attached < later.numbers.size
    and later.numbers[..earlier.attached + 1] == earlier.numbers[..earlier.attached + 1]
    and every n in earlier.numbers { later.numbers.has(n) }
}

// The game has just the numbers that this crop can grow, in their order.
spec fn has_numbers_of(game: Game, crop: Crop) -> Bool {
  any seed: Int { game.numbers == crop.numbers(seed) }
}

pub fn Round.new(take game: Game, is_timed: Bool) -> Round {
  claim not result.can_undo() and result.scoring_crop() is none

  Round { first_numbers: game.numbers, game, is_timed }
}

pub fn Round.of_crop(crop: Crop, seed: Int, is_timed: Bool) -> Round {
  claim not result.can_undo()
  claim result.scoring_crop() == if is_timed { some(crop) } else { none }

  Round { ..Round(Game(crop.numbers(seed), crops.floor), is_timed), crop }
}

// The same numbers from the start, with any that were added.
pub fn Round.replay(self, is_timed: Bool) -> Round {
  claim not result.can_undo() and result.game.numbers == @game.numbers
  claim result.crop == @crop
  claim result.scoring_crop() == if is_timed { result.crop } else { none }

  Round { ..Round(Game(@game.numbers, @game.floor), is_timed), crop: @crop }
}

// The crop whose best score this round can set.
pub fn Round.scoring_crop(self) -> Crop? {
  // A crop's best score comes only from that crop's own numbers, played on the clock.
  claim if result is some(crop) { @is_timed and has_numbers_of(@game, crop) }

  if @is_timed { @crop } else { none }
}

// A round's game goes forward only by these three moves, so all that's proved of them holds for it
// too.
spec fn after_advance(game: Game) -> Game {
  var next = copy game
  next.advance()
  next
}

spec fn after_press(game: Game) -> Game {
  var next = copy game
  _ = next.press()
  next
}

spec fn after_add(game: Game, number: Int) -> Game {
  var next = copy game
  _ = next.add(number)
  next
}

// Each fruit spends less time at a fork than the one before it did.
pub fn seconds_per_fork(attached: Int) -> F64 { 0.25 + 0.96.pow(F64(attached)) }

// How many times faster this fruit falls than the first one.
pub fn Round.speed(self) -> F64 { seconds_per_fork(0) / seconds_per_fork(@game.attached) }

pub fn Round.pass_time(edit self, seconds: F64) {
  // However long a frame is, the clock skips no fork. Without a clock, a fruit never leaves one.
  claim Game.advance.calls.size <= 1 and Game.press never called
  claim if not old @is_timed and old @game.level > 0 { identical(self, old self) }
  claim identical(self, Round { ..old self, game: @game, progress: @progress })
  claim @game == old @game or (@game == after_advance(old @game) and @progress == 0.0)

  if @game.ending() is not none or (@game.level > 0 and not @is_timed) { return }

  // There's nothing to decide above the tree, so the fruit doesn't stay there as long.
  share = if @game.level == 0 { 0.6 } else { 1.0 }
  @progress += seconds / (share * seconds_per_fork(@game.attached))

  // Any time that's left over is dropped, so that a slow frame can't skip a fork.
  if @progress >= 1.0 { @roll_on() }
}

pub fn Round.roll_on(edit self) {
  claim Game.advance.calls.size == 1 and Game.press never called
  claim @game == after_advance(old @game)
  claim identical(self, Round { ..old self, game: @game, progress: 0.0, history: @history })

  // Coming down from above the tree isn't a move.
  claim identical(
    @history,
    if old @game.level == 0 or @is_timed { old @history } else { old @history + [old @snapshot()] },
  )

  if not @is_timed and @game.level > 0 { @history.push(@snapshot()) }
  @game.advance()
  @progress = 0.0
}

pub fn Round.press(edit self) -> Bool {
  // A press buys no time, and costs none.
  claim identical(self, Round { ..old self, game: @game, history: @history })
  claim Game.press.calls.size == 1 and Game.advance never called
  claim @game == after_press(old @game)

  // A press that moves nothing isn't a move.
  claim result == (@game != old @game)
  claim identical(
    @history,
    if not result or @is_timed { old @history } else { old @history + [old @snapshot()] },
  )

  before = @snapshot()
  did_move = @game.press()
  if did_move and not @is_timed { @history.push(before) }
  did_move
}

// Makes `number` the next to fall, and returns whether it could. That's never so on the clock.
pub fn Round.add(edit self, number: Int) -> Bool {
  claim identical(self, Round { ..old self, game: @game, crop: @crop, history: @history })
  claim result
    == (not @is_timed
      and is_under_way(old @game)
      and not (old @game).numbers[..(old @game).attached + 1].has(number))

  // Any Add costs the round its crop, even of the number that was next anyway. That one is a move
  // too, so that Undo never takes back more than it.
  claim if result {
    @game == after_add(old @game, number)
      and @crop is none
      and identical(@history, old @history + [old @snapshot()])
  } else {
    identical(self, old self)
  }

  before = @snapshot()
  if @is_timed or not @game.add(number) { return false }
  @crop = none
  @history.push(before)
  true
}

pub fn Round.can_undo(self) -> Bool { not @history.is_empty() }

pub fn Round.undo(edit self) {
  claim if (old self).can_undo() {
    identical(@history + [@snapshot()], old @history)
  } else {
    identical(self, old self)
  }

  claim @is_timed == old @is_timed and @first_numbers == old @first_numbers

  Snapshot { game, crop } = @history.pop() else return
  (@game, @crop, @progress) = (game, crop, 0.0)
}

// The controls that every board has, in a game or a puzzle.
pub type Control = rotate | roll_on | undo

pub fn Round.apply(edit self, control: Control) {
  match control {
    :rotate => _ = @press()
    :roll_on => @roll_on()
    :undo => @undo()
  }
}

// Undo restores the game and its crop exactly, with all the earlier moves, even if time has passed.
pub proof fn undo_takes_back_a_move(round: Round, is_press: Bool, seconds: F64) {
  require not round.is_timed and round.game.level > 0
  claim identical(moved_and_undone(round, is_press, seconds).snapshot(), round.snapshot())
  claim identical(moved_and_undone(round, is_press, seconds).history, round.history)
}

fn moved_and_undone(round: Round, is_press: Bool, seconds: F64) -> Round {
  var next = copy round
  if is_press {
    did_move = next.press()
    if not did_move { return next }
  } else {
    next.roll_on()
  }

  next.pass_time(seconds)
  next.undo()
  next
}

// So it does after an Add, even one made while the fruit was above the tree and has since attached.
pub proof fn undo_takes_back_an_add(round: Round, number: Int, seconds: F64) {
  claim identical(added_and_undone(round, number, seconds).snapshot(), round.snapshot())
  claim identical(added_and_undone(round, number, seconds).history, round.history)
}

fn added_and_undone(round: Round, number: Int, seconds: F64) -> Round {
  var next = copy round
  did_add = next.add(number)
  if not did_add { return next }
  next.pass_time(seconds)
  next.undo()
  next
}
