// What's chosen for the next game, and the ways into that game and back to the first screen.
import ../rules/crops { Crop }
import ../rules/game { Game }
import ../rules/round { Round }
import ./arcade
import ./demo
import ./focus
import ./links
import ./own_numbers
import ./seed

pub type Choice = grown(Crop) | own

pub var choice = Choice.grown(:mixed)
pub var is_practice = false

pub live can_start = @choice != :own or own_numbers.list is :good(_)

// A link sets up its numbers for practice, and leaves Start to the player.
pub fn arrive() {
  if links.numbers_in_address() is some(linked) {
    own_numbers.set_text(linked)
    (@choice, @is_practice) = (:own, true)
  }

  focus_first_screen()
}

pub fn choose(chosen: Choice) {
  @choice = chosen
  show_first_screen()
}

pub fn set_practice(is_on: Bool) { @is_practice = is_on }

pub fn start() {
  is_timed = not @is_practice
  match @choice {
    :grown(crop) => arcade.begin(Round.of_crop(crop, seed.fresh(), is_timed))
    :own => if own_numbers.list is :good(numbers) {
      arcade.begin(Round(Game(numbers, crops.floor), is_timed))
    }
  }
}

pub fn replay() { arcade.begin(arcade.round.replay(not @is_practice)) }

pub fn quit() {
  show_first_screen()
  focus_first_screen()
}

pub fn change_numbers() {
  show_first_screen()
  focus.to_your_numbers()
}

fn show_first_screen() {
  arcade.leave()
  demo.begin(if @choice is :grown(crop) { crop } else { Crop.mixed })
}

fn focus_first_screen() {
  if @can_start { focus.to_start() } else { focus.to_your_numbers() }
}
