// The frame of the page, with its keys and its clock.
import widgets/shortcuts { Command }
import ./screens/play { Play }
import ./state/arcade

type Move = rotate | roll_on

const moves: List<Command<Move>> = [
  Command { id: Move.rotate, label: "Rotate the fork", keys: "space" },
  Command { id: Move.roll_on, label: "Roll on to the next fork", keys: "down" },
]

var listener = shortcuts.Listener()

fn hear_key(event: KeyEvent) {
  if arcade.phase != :playing { return }
  move = @listener.press(event, moves) else return

  // A held key would swing a fork back and forth, or rush the fruit to the floor.
  if event.repeat { return }
  match move {
    :rotate => arcade.press()
    :roll_on => arcade.roll_on()
  }
}

task keep_time {
  var last_frame = await Window.next_frame()
  loop {
    now = await Window.next_frame()

    // If the browser stalls, the player doesn't lose that time.
    arcade.pass_time(min(now - last_frame, 100.0) / 1000.0)
    last_frame = now
  }
}

view Page() {
  <div class="app dark" on.keydown={hear_key(event)} on.mount={Window.focus("start")}>
    <header><h1>"The " <em>"Leaning"</em> " Number Tree"</h1></header>
    <main><Play/></main>
  </div>
}
