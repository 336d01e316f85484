// Helpers for page tests, which play a game that has begun.
import test_tabs { BrowserTab, wait }

// Types this in Next number, and presses Enter.
pub fn add_number(tab: BrowserTab, typed: Str) {
  tab.type("Next number", typed)
  tab.press("enter")
}

// Rolls every fruit on, until one touches the floor or they've all been hung.
pub fn roll_to_the_end(tab: BrowserTab) {
  while tab.is_enabled("Roll on") { tab.press("down") }
}

// The results open a second and a half after a game ends.
pub fn wait_for_results() { wait(2s) }

// Plays the rest of the game with no rotation, and leaves its results open.
pub fn finish(tab: BrowserTab) {
  roll_to_the_end(tab)
  wait_for_results()
}

// Presses Space for each "R", the down arrow for each "." and U for each "U", and then lets the
// picture settle.
pub fn make_moves(tab: BrowserTab, moves: Str) {
  press_keys(tab, moves)
  wait(400ms)
}

pub fn press_keys(tab: BrowserTab, moves: Str) {
  for move in moves.chars {
    if move == 'R' { tab.press("space") }
    if move == '.' { tab.press("down") }
    if move == 'U' { tab.press("u") }
  }
}

// The moves that solve the last puzzle in par, once its first fruit is at the top fork.
pub const puzzle_8_solution = "..R. ..R.R. ..R.. ..R.. .... ...R."

// The moves that hang 63 climbing fruit, with a word for each fruit.
const perfect_climb = """
  . .. .R. ... ..R. .R.. ..R. .... .R.R. .R.R.. .R.R. .... ...R. ..R.. ...R. ..... ..R.R. ..R.R..
  .R..R. .R.R... ....R. ...R.. .R..R. ..... ..R.R. ..R.R.. ..R.R. ..... ....R. ...R.. ....R.
  ...... ...R.R. ...R.R.. ..R..R. ..R.R... .....R. ....R.. .R...R. .R.R.... ...R.R. ...R.R..
  ...R.R. ...... .....R. ....R.. .R...R. ...... ...R.R. ...R.R.. ..R..R. ..R.R... .....R. ....R..
  ..R..R. ...... ...R.R. ...R.R.. ...R.R. ...... .....R. ....R.. .....R.
  """

// Goes on with that game from `from` fruit hanging, until `to` are. The moves start above the tree,
// where a fruit doesn't stay for long, so let no time pass before this.
pub fn climb(tab: BrowserTab, from: Int, to: Int) {
  press_keys(tab, perfect_climb.words().list()[from..to].join(""))
}
