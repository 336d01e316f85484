// The comparison at the end of a game.
import widgets/dialog { AlertDialog }
import ../picture/layout { count_below }
import ../picture/portrait { Portrait }
import ../rules/comparison { Comparison, Result }
import ../rules/game { Game }
import ../rules/working
import ../state/arcade
import ../state/results_dialog
import ../state/setup

pub view Results() {
  live game = arcade.round.game
  live compared = Comparison(@game)

  <AlertDialog class="results" aria-label="Results" on.close={results_dialog.close()}>
    // The focus starts here, so that one last press of Space doesn't start another game.
    <h2 tabindex="-1" autofocus>{@compared.verdict()}</h2>
    if @compared.finish is some(:as_shallow | :deeper) {
      <p>
        "The rival rotates after a fruit attaches, and you can only rotate before, so it can't always be matched."
      </p>
    }
    <p class="muted">
      "These trees hold the same {@game.attached} numbers. "
      if arcade.is_on_floor {
        "Below each is how much of this crop that tree can take before it touches the floor. "
      } else {
        "Yours lasted for them all. "
      }
      "A fruit on the floor puts the rival out before it can balance."
    </p>
    <div class="trees">
      <Card id="yours" title="Your tree" result={@compared.yours} game={@game}/>
      <Card id="balanced" title="Self-balancing" result={@compared.balanced} game={@game}/>
      <Card id="untouched" title="Never rotated" result={@compared.untouched} game={@game}/>
    </div>
    <Working fallen={@game.fallen()}/>
    <footer class="row">
      <button class="ghost" on.click={results_dialog.close()}>"Close"</button>
      <button on.click={setup.replay()}>"Same numbers again"</button>
      if setup.choice == :own {
        <button class="primary" on.click={setup.change_numbers()}>"Change numbers"</button>
      } else {
        <button class="primary" on.click={setup.start()}>"New numbers"</button>
      }
    </footer>
  </AlertDialog>
}

view Card(id: HtmlName, title: Str, result: Result, game: Game) {
  live buried = count_below(result.tree, game.floor)

  <article id={id}>
    <h3>{title}</h3>
    <div class="portrait">
      <Portrait tree={result.tree} all_numbers={game.numbers} floor={game.floor}/>
      if @buried > 0 { <p class="buried">"{@buried} more below the floor"</p> }
    </div>
    <p class="detail muted">
      "{result.tree.depth()} deep, after {result.rotations.with_noun("rotation", "rotations")}"
    </p>
    <p class="score">"Lasts for "<strong>"{result.score}"</strong>" fruit"</p>
  </article>
}

view Working(fallen: List<Int>) {
  live rotating = working.steps(fallen).filter(step => not step.turns.is_empty())

  <section class="working">
    <h3>"The rival's working"</h3>
    if @rotating.is_empty() {
      <p class="muted">"It needed no rotations."</p>
    } else {
      <ol>
        for step in @rotating { <li>{step.line()}</li> }
      </ol>
    }
  </section>
}
