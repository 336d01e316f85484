// The state of the main game, in which fruit keeps coming until a branch touches the floor.
import ../rules/crops { Crop }
import ../rules/game { Game }
import ../rules/round { Round }

pub type Phase = ready | playing | paused | over
pub type Reveal = unseen | open | closed

pub var round = Round(Game([], crops.floor), true)
var has_started = false
var is_paused = false
pub var results = Reveal.unseen

pub live phase: Phase = if not @has_started {
  :ready
} else if @round.game.ending() is not none {
  :over
} else if @is_paused {
  :paused
} else {
  :playing
}

pub fn start() { begin(Crop.mixed.numbers(Random.below(1_000_000_000))) }

pub fn replay() { begin(@round.game.numbers) }

fn begin(take numbers: List<Int>) {
  @round = Round(Game(numbers, crops.floor), true)
  @results = :unseen
  @has_started = true
  resume()
}

pub fn pause() {
  if @phase != :playing { return }
  @is_paused = true
  Window.focus("resume")
}

pub fn resume() {
  @is_paused = false
  Window.focus("rotate")
}

pub fn quit() {
  @round = Round(Game([], crops.floor), true)
  @has_started = false
  Window.focus("start")
}

task pause_when_away {
  loop {
    await Window.wait_for(["blur", "visibilitychange"])
    if @round.is_timed { pause() }
  }
}

pub fn press() {
  if @phase == :playing { _ = @round.press() }
}

pub fn roll_on() {
  if @phase == :playing { @round.roll_on() }
}

pub fn pass_time(seconds: F64) {
  if @phase == :playing { @round.pass_time(seconds) }
}

// The player gets a moment to see which branch touched the floor.
task reveal_results {
  run while @phase == :over

  await sleep(1.5s)
  @results = :open
}

pub fn open_results() { @results = :open }

pub fn close_results() { @results = :closed }
