// The sounds of a game. Larger numbers have higher notes, so a fruit's route plays a tune.
import ../rules/game { Game }
import ../rules/ripeness { ripeness }
import ./records
import ./speaker { Speaker }

const pentatonic = [0, 2, 4, 7, 9]

// Plays whatever happened between two moments of one game.
pub fn play_change(before: Game, after: Game) {
  if records.is_muted { return }

  // Undo puts a fruit back at a lower fork, which mustn't sound like a roll.
  if after.attached < before.attached { return }
  fruit = before.falling() else return
  match after.ending() {
    some(:touched_floor) => play([196.0, 155.6, 130.8, 98.0], 0.14)
    some(:basket_empty) => play([523.3, 659.3, 784.0, 1046.5], 0.1)
    none if after.attached > before.attached => {
      note = pitch(fruit, after.numbers)
      play([note, note / 2.0], 0.0)
    }
    none => if after.passing() is :fork(_, number, _) {
      note = pitch(number, after.numbers)
      if after.rotations > before.rotations { play([note, note * 1.5, note * 2.0], 0.05) }
      if after.level > before.level { play([note], 0.0) }
    }
  }
}

fn pitch(number: Int, all_numbers: [Int]) -> F64 {
  step = ripeness(number, all_numbers) / 8
  semitones = 12 * (step / 5) + pentatonic[step % 5]
  196.0 * 2.0.pow(F64(semitones) / 12.0)
}

fn play(frequencies: [F64], seconds_apart: F64) {
  for i, frequency in frequencies { Speaker.start_note(frequency, F64(i) * seconds_apart) }
}

// A tune's notes are handed over all at once, so some may still be to come.
task cut_off_when_muted {
  run while records.is_muted

  Speaker.silence()
}

// This draws nothing. The game is heard for as long as this is on the page.
pub view Soundtrack(game: Game) {
  var heard = game

  task listen {
    restart on game

    play_change(@heard, game)
    @heard = game
  }
}
