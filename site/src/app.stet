import ./picture/stage { Stage }
import ./rules/game { Game }
import ./rules/round { Round }

var round = Round(Game([50, 30, 70, 40, 90, 10, 35], 7, planted: 6), true)

view Page() {
  <div class="app dark">
    <header><h1>"The " <em>"Leaning"</em> " Number Tree"</h1></header>
    <main><section class="board"><div class="window"><Stage round={@round}/></div></section></main>
  </div>
}
