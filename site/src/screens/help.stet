// How to play, and what the game has to do with search trees.
import widgets/dialog { Dialog }
import widgets/shortcuts
import ../picture/portrait { Portrait }
import ../rules/tree { grown_from }
import ../state/keys

pub view Help(on.close) {
  <Dialog class="help" aria-label="Help" on.close={on.close()}>
    <h2 tabindex="-1" autofocus>"How to play"</h2>
    <p>
      "Each fruit goes left at larger numbers and right at smaller ones, until it attaches. Press while it passes a fork, and that fork rotates: its deeper side is lifted, and the other is lowered. A fork with equally deep sides stays as it is."
    </p>
    <h3>"A kink takes two drops"</h3>
    <div class="steps">
      <Step numbers={[70, 30, 50]}>"Rotating 70 would only swing it across, so rotate 30."</Step>
      <Step numbers={[70, 50, 30]}>"Now it's straight. Rotate 70 with the next fruit."</Step>
      <Step numbers={[50, 30, 70]}>"It's a level shorter, and still reads 30, 50, 70."</Step>
    </div>
    <p>
      "This is a binary search tree, and the deeper it is, the longer a search can take. Your rival is an AVL tree, which makes these same rotations wherever they're needed, as soon as each fruit has attached. It has the same floor as you, so a fruit on the floor puts the rival out before it can balance."
    </p>
    <h3>"Working through an exercise"</h3>
    <p>
      "Choose Your numbers, and type 2 to 64 different whole numbers from 0 to 999, separated by commas, spaces or line breaks. They fall in that order, and set no best score. Copy link gives an address that opens them in practice. If you and the rival both hang them all, the verdict compares the shapes of your trees."
    </p>
    <p>
      "The rival's card says what it did with the last fruit, and the results list all its rotations. The unbalanced fork is the lowest whose sides differ by two. Rotating a fork left lifts its right side."
    </p>
    <p>
      "In practice, you can choose what falls next. Type a whole number from 0 to 999 in Next number, and press Enter or Add. If it's already waiting, it's brought forward, but one that's on the tree or falling can't be added. All three trees get it, and so does Same numbers again, while the list in Your numbers stays as you typed it."
    </p>
    <p>
      "In practice and in puzzles, Undo takes back your last rotation, roll or Add, even one that ended the game. Repeat it to go back to the start."
    </p>
    <shortcuts.Sheet commands={keys.all_keys}/>
    <footer class="row"><button class="primary" on.click={on.close()}>"Got it"</button></footer>
  </Dialog>
}

view Step(numbers: List<Int>, children: view()) {
  <figure>
    <Portrait tree={grown_from(numbers)} all_numbers={numbers} floor={4}/>
    <figcaption class="muted">children()</figcaption>
  </figure>
}
