// The frame of the page, with its clock.
import ./screens/play { Play }
import ./state/arcade
import ./state/keys

task keep_time {
  var last_frame = await Window.next_frame()
  loop {
    now = await Window.next_frame()

    // If the browser stalls, the player doesn't lose that time.
    arcade.pass_time(min(now - last_frame, 100.0) / 1000.0)
    last_frame = now
  }
}

view Page() {
  <div class="app dark" on.keydown={keys.hear(event)} on.mount={Window.focus("start")}>
    <header><h1>"The " <em>"Leaning"</em> " Number Tree"</h1></header>
    <main><Play/></main>
  </div>
}
