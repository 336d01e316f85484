// The notes that a game plays, and Mute.
import test_tabs { css, open_tab, wait }
import ../helpers/playing { make_moves, roll_to_the_end, wait_for_results }
import ../helpers/starting { opened, start_puzzle, started }

with test_tabs, Speaker = FakeSpeaker {}

type FakeSpeaker {}

FakeSpeaker is Speaker {
  fn start_note(self, _frequency: F64, _seconds_from_now: F64) {}
  fn silence(self) {}
}

test "solving a puzzle starts notes, unless it's muted" {
  set_time_limit(120s)
  is_muted = each(true, false)
  tab = opened()
  if is_muted { tab.click("Mute") }
  start_puzzle(tab, 1)
  make_moves(tab, "R..")
  expect tab.is_visible("Solved in par! ★")

  // There's one for each of two forks, three for the rotation and four for the ending.
  expect Speaker.start_note.calls.size == if is_muted { 0 } else { 9 }
}

test "Mute silences a game that's under way, to its end, and the sound can be turned back on" {
  set_time_limit(120s)
  tab = started(:climbing, :on_the_clock, moves: ".")
  expect Speaker.start_note.calls.size == 2

  tab.click("Mute")
  make_moves(tab, ".. .R")
  roll_to_the_end(tab)
  tab.click("Mute")
  wait_for_results()
  expect Speaker.start_note.calls.size == 2

  tab.click("New numbers")
  make_moves(tab, ".")
  expect Speaker.start_note.calls.size == 4
}

test "Mute cuts off the rest of a tune, whether it's pressed in this tab or another" {
  set_time_limit(120s)
  tab = opened()
  is_elsewhere = each(false, true)
  muter = if is_elsewhere { opened() } else { tab }
  start_puzzle(tab, 1)
  roll_to_the_end(tab)
  expect Speaker.start_note.calls.any(call => call.args.seconds_from_now > 0.4)
  expect Speaker.silence.calls.size == 0
  muter.click("Mute")
  wait(10ms)

  // Each tab silences its own notes.
  expect Speaker.silence.calls.size == if is_elsewhere { 2 } else { 1 }
}

test "large numbers have notes in the usual range, and hanging them all ends on a rising tune" {
  set_time_limit(120s)
  tab = started(:typed("999 500 0"), :in_practice)
  roll_to_the_end(tab)
  notes = Speaker.start_note.calls.map(call => call.args.frequency)
  expect notes.all(frequency => 98.0 <= frequency <= 1046.5)
  expect notes[notes.size - 4..] == [523.3, 659.3, 784.0, 1046.5]
}

test "Undo starts no note" {
  set_time_limit(120s)
  tab = started(:typed("10 20 30 40"), :in_practice, moves: ". .. ... .R..")
  heard = Speaker.start_note.calls.size
  while tab.is_enabled("Undo") { tab.press("u") }
  expect tab.has_text(css("#event"), "20 is more than 10")
  expect Speaker.start_note.calls.size == heard
}

test "muting is remembered" {
  tab = open_tab("/")
  expect tab.attribute("Mute", "aria-pressed") == "false"
  tab.click("Mute")
  tab.reload()
  expect tab.attribute("Mute", "aria-pressed") == "true"
}
