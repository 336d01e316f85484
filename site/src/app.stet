// The frame of the page, with its clock.
import icons { Icon }
import widgets/tabs
import widgets/tooltips { Tooltips }
import ./screens/help { Help }
import ./screens/play { Play }
import ./screens/puzzle_screen { Puzzles }
import ./screens/results { Results }
import ./state/arcade
import ./state/copier { Copier, WebClipboard }
import ./state/keys
import ./state/mode { Mode }
import ./state/records
import ./state/results_dialog
import ./state/setup
import ./state/speaker { Speaker, WebAudio }

with Speaker = WebAudio {}, Copier = WebClipboard {}

var shows_help = false

// No game goes on behind a dialog, where its player can't see it or reach it.
tested claim if arcade.phase == :playing { not @shows_help and not results_dialog.is_open }

fn open_help() {
  arcade.pause()
  @shows_help = true
}

task keep_time {
  var last_frame = await Window.next_frame()
  loop {
    now = await Window.next_frame()

    // If the browser stalls, the player doesn't lose that time.
    mode.pass_time(min(now - last_frame, 100.0) / 1000.0)
    last_frame = now
  }
}

view Page() {
  <div
    class="app dark"
    on.keydown={if not @shows_help { keys.hear(event) }}
    on.mount={setup.arrive()}
  >
    <header>
      <h1>"The " <em>"Leaning"</em> " Number Tree"</h1>
      <tabs.Tabs
        id="modes"
        aria-label="Modes"
        items={Mode.all}
        selected={mode.current}
        on.select={mode.choose(value)}
      >
        view label(item) { {item.title} }
      </tabs.Tabs>
      <button
        class="ghost icon end"
        aria-label="Mute"
        data-tip="Mute"
        aria-pressed={records.is_muted}
        on.click={records.toggle_sound()}
      >
        <Icon name={if records.is_muted { icons.volume_x } else { icons.volume_2 }}/>
      </button>
      <button
        class="ghost icon"
        aria-label="How to play"
        data-tip="How to play"
        on.click={open_help()}
      >
        <Icon name={icons.info}/>
      </button>
    </header>
    <main>
      <tabs.Panel id="modes" class="screen">
        match mode.current {
          :play => <Play/>
          :puzzles => <Puzzles/>
        }
      </tabs.Panel>
    </main>
    // There's one dialog at a time, so the results wait until the help has been read.
    if @shows_help {
      <Help on.close={@shows_help = false}/>
    } else if mode.current == :play and results_dialog.is_open {
      <Results/>
    }
    <Tooltips/>
  </div>
}
