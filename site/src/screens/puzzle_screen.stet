// The screen of puzzles.
import icons { Icon }
import ../rules/puzzles
import ../state/records
import ../state/solving
import ../state/sound { Soundtrack }
import ./board { Board, Figure }
import ./notice { Notice }

pub view Puzzles() {
  <Board
    round={solving.round}
    round_number={solving.round_number}
    is_active={solving.is_active}
    hint={solving.puzzle.hint}
    can_undo={solving.round.can_undo()}
  >
    view figures() {
      <Figure id="puzzle" label="Puzzle">"{solving.index + 1}"</Figure>
      <Figure id="rotations" label="Rotations">"{solving.round.game.rotations}"</Figure>
      <Figure id="par" label="Par">"{solving.puzzle.par}"</Figure>
    }
    view extra_button() {
      <button
        class="icon"
        aria-label="Start over"
        data-tip="Start over"
        on.click={solving.try_again()}
      >
        <Icon name={icons.skip_back}/>
      </button>
    }
    view notice() { <Outcome/> }
  </Board>
  <Soundtrack key={solving.round_number} game={solving.round.game}/>
  <aside><PuzzleList/></aside>
}

view Outcome() {
  live game = solving.round.game
  live over_par = @game.rotations - solving.puzzle.par
  live next = (solving.index + 1) % puzzles.all.size

  match @game.ending() {
    none => {}
    some(:touched_floor) => <Notice kind={:end} title="A branch touched the floor">
      <button class="primary" autofocus on.click={solving.try_again()}>"Try again"</button>
    </Notice>
    some(:basket_empty) => <Notice
      kind={:end}
      title={if @over_par == 0 { "Solved in par! ★" } else { "Solved, {@over_par} over par" }}
    >
      <button class="primary" autofocus on.click={solving.open(@next)}>
        if @next == 0 { "Back to the first" } else { "Next puzzle" }
      </button>
    </Notice>
  }
}

view PuzzleList() {
  <section class="tile">
    <h2>"Hang every fruit"</h2>
    <p class="muted">
      "There's no clock here, so the fruit waits at each fork until you roll it on. Use the fewest rotations to earn a star."
    </p>
    for index, puzzle in puzzles.all {
      <button
        id="puzzle-{index + 1}"
        class="plain choice"
        aria-pressed={index == solving.index}
        on.click={solving.open(index)}
      >
        <span>"{index + 1}. {puzzle.title}"</span>
        if records.fewest_rotations(puzzle.title) is some(fewest) {
          <span class="record">
            if fewest <= puzzle.par { "★ Par" } else { "Solved" }
          </span>
        }
      </button>
    }
  </section>
}
