// When the results of the main game are open.
import ./arcade

type State = unseen | open | closed

var state = State.unseen

pub live is_open = @state == :open
pub live was_closed = @state == :closed

// The player gets a moment to see how the game ended.
task open_after_the_ending {
  run while arcade.phase == :over

  await sleep(1.5s)
  open()
}

pub fn open() { @state = :open }

pub fn close() { @state = :closed }

// Readies them for the next ending.
pub fn reset() { @state = :unseen }
