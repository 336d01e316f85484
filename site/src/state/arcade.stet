// The state of the main game, in which fruit comes until it runs out or touches the floor.
import router
import ../rules/crops { Crop }
import ../rules/demo
import ../rules/game { Game }
import ../rules/round { Control, Round }
import ./focus
import ./own_numbers
import ./records

pub type Phase = demo | playing | paused | over
pub type Reveal = unseen | open | closed
pub type Choice = grown(Crop) | own

pub var choice = Choice.grown(:mixed)
pub var is_practice = false
pub var round = demo.round_of(Crop.mixed.numbers(fresh_seed()))
pub var round_number = 0
var has_started = false
var is_paused = false
pub var results = Reveal.unseen

pub live phase: Phase = if not @has_started {
  :demo
} else if @round.game.ending() is not none {
  :over
} else if @is_paused {
  :paused
} else {
  :playing
}

pub live is_on_floor = @round.game.ending() == some(:touched_floor)
pub live can_undo = @round.can_undo() and @phase != :paused and @results != :open
pub live can_start = @choice != :own or own_numbers.list is :good(_)

fn fresh_seed() -> Int { Random.below(1_000_000_000) }

pub fn start() {
  is_timed = not @is_practice
  match @choice {
    :grown(crop) => begin(Round.of_crop(crop, fresh_seed(), is_timed))
    :own => if own_numbers.list is :good(numbers) {
      begin(Round(Game(numbers, crops.floor), is_timed))
    }
  }
}

pub fn replay() { begin(@round.replay(not @is_practice)) }

fn begin(take fresh: Round) {
  @round = fresh
  @round_number += 1
  @results = :unseen
  @has_started = true
  resume()
}

pub fn pause() {
  if @phase == :playing { @is_paused = true }
}

pub fn resume() {
  @is_paused = false
  focus.to_board()
}

pub fn quit() {
  begin_demo()
  focus_first_screen()
}

// A link sets up its numbers for practice, and leaves Start to the player.
pub fn arrive() {
  if router.query("numbers") is some(linked) {
    own_numbers.set_text(linked)
    (@choice, @is_practice) = (:own, true)
  }

  focus_first_screen()
}

fn focus_first_screen() {
  if @can_start { focus.to_start() } else { focus.to_your_numbers() }
}

pub fn change_numbers() {
  begin_demo()
  focus.to_your_numbers()
}

pub fn choose(chosen: Choice) {
  @choice = chosen
  begin_demo()
}

pub fn set_practice(is_on: Bool) { @is_practice = is_on }

fn begin_demo() {
  shown = if @choice is :grown(crop) { crop } else { Crop.mixed }
  @round = demo.round_of(shown.numbers(fresh_seed()))
  @round_number += 1
  @has_started = false
  @results = :unseen
}

task pause_when_away {
  loop {
    await Window.wait_for(["blur", "visibilitychange"])
    if @round.is_timed { pause() }
  }
}

pub fn apply(control: Control) {
  is_allowed = if control == :undo { @can_undo } else { @phase == :playing }
  if not is_allowed { return }
  @round.apply(control)
  note_score()

  // Undo may have taken back an ending, and the next one gets fresh results.
  if control == :undo { @results = :unseen }
}

// Returns whether the number was taken.
pub fn add(number: Int) -> Bool {
  if @phase != :playing or not @round.add(number) { return false }
  focus.to_board()
  true
}

pub fn pass_time(seconds: F64) {
  if @phase == :demo { play_demo(seconds) }
  if @phase != :playing { return }
  @round.pass_time(seconds)
  note_score()
}

fn play_demo(seconds: F64) {
  if Window.matches_media("(prefers-reduced-motion: reduce)") { return }
  demo.play(edit @round, seconds)
  if @round.game.ending() is not none { begin_demo() }
}

// A best score is saved as it's reached, so it isn't lost if the game is left unfinished.
fn note_score() { records.note_score(@round) }

// The player gets a moment to see how the game ended.
task reveal_results {
  run while @phase == :over

  await sleep(1.5s)
  @results = :open
}

pub fn open_results() { @results = :open }

pub fn close_results() { @results = :closed }
