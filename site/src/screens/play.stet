// The screen of the main game.
import icons { Icon }
import ../state/arcade
import ../state/demo
import ../state/own_numbers
import ../state/results_dialog
import ../state/setup
import ../state/sound { Soundtrack }
import ./board { Board, Figure }
import ./notice { Notice }
import ./panel { Legend, NextNumber, Rival, Setup }

pub view Play() {
  live round = if arcade.phase == :demo { demo.round } else { arcade.round }
  live game = @round.game

  // This goes up whenever the board has a new round, whether it's the demo's or the player's.
  live round_number = demo.round_number + arcade.round_number

  <Board
    round={@round}
    round_number={@round_number}
    is_active={arcade.phase == :playing}
    can_undo={arcade.can_undo}
  >
    view figures() {
      if arcade.phase == :demo {
        <Figure id="demo" label="Demo">"Playing by itself"</Figure>
        return
      }
      <Figure id="score" label="Fruit">"{@game.score()}"</Figure>
      <Figure id="depth" label="Depth">
        if arcade.is_on_floor { "Floor!" } else { "{@game.tree.depth()} of {@game.floor - 1}" }
      </Figure>
      if @round.is_timed {
        <Figure id="speed" label="Speed">"{@round.speed().to_fixed(1)}×"</Figure>
      }
    }
    view extra_button() {
      <button
        class="icon"
        aria-label="Pause"
        data-tip="Pause"
        disabled={arcade.phase != :playing}
        on.click={arcade.pause()}
      >
        <Icon name={icons.pause}/>
      </button>
    }
    view notice() { <PlayNotice/> }
  </Board>
  if arcade.phase != :demo { <Soundtrack key={arcade.round_number} game={@game}/> }
  <aside class.over={arcade.phase == :over} class.timed={@round.is_timed}>
    if arcade.phase != :demo {
      <div class="cards">
        <Rival/>
        if not @round.is_timed { <NextNumber/> }
      </div>
    }
    <section id="guide" class="tile">
      <h2>"Press as it passes"</h2>
      <p class="muted">
        "Tap the picture or press Space while a fruit passes a fork. The fork rotates, and its deeper side is lifted."
      </p>
      <Legend/>
    </section>
    if arcade.phase is :demo | :over { <Setup/> }
  </aside>
}

view PlayNotice() {
  // On a phone, the box is out of sight of Start.
  live invitation: Text = match (setup.choice, own_numbers.list) {
    (:grown(_), _) => "Press as a fruit passes a fork, to rotate it."
    (:own, :good(numbers)) => "Your {numbers.size} numbers are ready to fall."
    (:own, :refused(_)) => "Put a good list in Your numbers first."
  }

  match arcade.phase {
    :demo => <Notice kind={:start} title="Keep the branches off the floor" detail={@invitation}>
      <button id="start" class="primary" disabled={not setup.can_start} on.click={setup.start()}>
        <Icon name={icons.play}/>"Start"
      </button>
    </Notice>
    :paused => <Notice kind={:pause} title="Paused">
      <button class="primary" autofocus on.click={arcade.resume()}>"Resume"</button>
      <button on.click={setup.quit()}>"Quit"</button>
    </Notice>
    :over if results_dialog.was_closed => <Notice
      kind={:end}
      title={if arcade.is_on_floor { "A branch touched the floor" } else { "You hung them all" }}
    >
      <button on.click={results_dialog.open()}>"Compare"</button>
      <button class="primary" autofocus disabled={not setup.can_start} on.click={setup.start()}>
        "Play again"
      </button>
    </Notice>
    :playing | :over => {}
  }
}
