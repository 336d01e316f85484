// Helpers for page tests, which open the page and begin a game or a puzzle.
import test_tabs { BrowserTab, css, open_tab, wait }
import ./playing { finish, make_moves, press_keys, roll_to_the_end }

// A climbing or zigzag crop grows the same shapes whatever its numbers are.
pub type Numbers = mixed | climbing | zigzag | typed(list: Text)
pub type Pace = on_the_clock | in_practice

// Every frame has to be run, so the tests have as few as will keep the game's clock at full speed.
pub fn opened(address: Str = "/") -> BrowserTab {
  tab = open_tab(address)
  tab.set_frame_rate(10)
  tab
}

// The first screen, with only Start left to press.
pub fn set_up(numbers: Numbers, pace: Pace) -> BrowserTab {
  tab = opened()
  match numbers {
    :mixed => tab.click(css("#mixed"))
    :climbing => tab.click(css("#climbing"))
    :zigzag => tab.click(css("#zigzag"))
    :typed(list) => {
      tab.click(css("#own"))
      tab.paste(css("#numbers"), list)
    }
  }

  if pace == :in_practice { tab.click("Practice with no clock") }
  tab
}

// A new game, after any moves for `make_moves`. With none, no time has passed since Start.
pub fn started(numbers: Numbers, pace: Pace, moves: Str = "") -> BrowserTab {
  tab = set_up(numbers, pace)
  tab.click("Start")
  if not moves.is_empty() { make_moves(tab, moves) }
  tab
}

// The numbers from `first` to `last`, in order, as they're typed in Your numbers.
pub fn counting(first: Int, last: Int) -> Numbers {
  :typed(List.filled_by(last - first + 1, i => "{first + i}").join(","))
}

// Opens a puzzle, and waits until its first fruit has come down to the top fork.
pub fn start_puzzle(tab: BrowserTab, number: Int) {
  tab.click("Puzzles")
  tab.click(css("#puzzle-{number}"))
  wait(1.5s)
}

// The places where a player can be, for tests of what has to hold in all of them.
pub type Scene =
  | first_screen
  | playing
  | paused
  | help
  | just_ended  // The results have yet to open.
  | results
  | game_over  // The results have been closed.
  | puzzle
  | puzzle_over

// Goes there from the first screen. In a game the third fruit is at the top fork, which Rotate
// would turn. In the puzzle, Roll on would end it.
pub fn go_to(tab: BrowserTab, scene: Scene) {
  if scene == :first_screen { return }
  tab.click("Start")
  press_keys(tab, ". .. .")
  match scene {
    :first_screen | :playing => {}
    :paused => tab.click("Pause")
    :help => tab.click("How to play")
    :just_ended => roll_to_the_end(tab)
    :results => finish(tab)
    :game_over => {
      finish(tab)
      tab.click("Close")
    }
    :puzzle | :puzzle_over => {
      tab.click("Puzzles")
      press_keys(tab, if scene == :puzzle { "..." } else { "...." })
    }
  }
}
