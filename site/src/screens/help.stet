// How to play, and what the game has to do with search trees.
import widgets/dialog { Dialog }
import widgets/shortcuts
import ../picture/portrait { Portrait }
import ../rules/tree { grown_from }
import ../state/keys

pub view Help(on.close) {
  <Dialog class="help" aria-label="Help" on.close={on.close()}>
    <h2 tabindex="-1" autofocus>"How to play"</h2>
    <p>
      "Each fruit goes left at larger numbers and right at smaller ones, until it attaches. Press while it passes a fork, and that fork rotates: its deeper side is lifted, and the other is lowered. A fork with equally deep sides stays as it is."
    </p>
    <h3>"A kink takes two drops"</h3>
    <div class="steps">
      <Step numbers={[70, 30, 50]}>"Rotating 70 would only swing it across, so rotate 30."</Step>
      <Step numbers={[70, 50, 30]}>"Now it's straight. Rotate 70 with the next fruit."</Step>
      <Step numbers={[50, 30, 70]}>"It's a level shorter, and still reads 30, 50, 70."</Step>
    </div>
    <p>
      "This is a binary search tree, and the deeper it is, the longer a search can take. Your rival is an AVL tree, which makes these same rotations wherever they're needed, as soon as each fruit has attached. It has the same floor as you, so a fruit on the floor puts the rival out before it can balance."
    </p>
    <shortcuts.Sheet commands={keys.playing_keys}/>
    <footer class="row"><button class="primary" on.click={on.close()}>"Got it"</button></footer>
  </Dialog>
}

view Step(numbers: List<Int>, children: view()) {
  <figure>
    <Portrait tree={grown_from(numbers)} crop={numbers} floor={4}/>
    <figcaption class="muted">children()</figcaption>
  </figure>
}
