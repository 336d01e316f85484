# The Leaning Number Tree

This is a game for students and puzzle fans, which shows how rotations keep a binary search tree
shallow. Numbered fruit tumbles down a hanging tree. If you press while a fruit passes a fork, the fork
rotates and lifts its deeper side. The fruit comes faster until a branch touches the floor. Your tree is
then set beside the *rival*, an AVL tree that balances itself, and a tree that was never rotated.

**Play** has three *crops* of numbers, or takes your own, on the clock or in practice with no clock.
**Puzzles** has eight small trees to mend in the fewest rotations.

## Running it

The game is a web page written in Stet, whose pages are experimental, and it has been tried only in
Chromium. It needs Node 22.15 or later, and its page tests need Chromium.

    stet run --watch      # serves the page at http://127.0.0.1:8080
    stet test --scripts   # runs the tests
    stet prove            # proves the claims
    stet release          # writes the site to site/dist

## A first game

1. Open http://127.0.0.1:8080/?numbers=10,20,30 and choose Start. 10 attaches, and 20 comes down to it
   and waits.
2. Press ↓. 20 attaches to the right of 10, and then 30 comes down to 10.
3. Press Space. The fork rotates, which lifts 20 to the top.
4. Press ↓. 30 attaches, and the results say "You grew the very same tree!" The rival got there too, and
   its working reads "30 unbalanced 10: rotated 10 left."

## What is proved, and what is only tested

The main rules are **proved** for every game. The numbers stay in order with none lost or doubled, a
rotation lifts the deeper side, and the rival is the textbook's AVL tree. Undo restores a game exactly,
and only a crop's own numbers count toward its best score. In the rules below, the lists headed "Proved"
say just what is, and the other rules rest on tests alone.

The page around the game is **only tested**. That includes starting the right game, passing on your
moves and showing the outcome, and all the words, layout, sound and saving. In case a claim is itself
wrong, whole games and crops are also compared with a model that shares no code with the game.

Indexes and sums are **checked at run time** wherever the compiler can't prove them safe. Nothing proves
that the page never panics or hangs, and no test hears what the browser's own audio plays.

## The rules

### The fall

- The floor is at the seventh level, or higher in a puzzle.
- No crop or puzzle has a number twice, which is also checked as each game is made.
- Each puzzle can be solved in par and no fewer, as a test finds by trying every way to play it.
- When the last number attaches above the floor, nothing says or sounds as if the player touched it.

Proved:

- Read from left to right, the tree's numbers are in order. Every number that has attached is there
  exactly once, and there are no others.
- A fruit starts at the top fork, goes left at a larger number and right at a smaller one, and stops at
  every fork on its way. It attaches as soon as it comes to a bare side, just below the last fork that it
  passed. Every other fruit keeps its level and its parent.
- The game is over exactly when a branch has reached the floor, or the numbers have run out. No branch
  goes through the floor. The score counts every fruit on the tree, except one that touches it.

### A press

- Every press counts, so a second one rotates whichever fork has just been lifted into the fruit's way.
- In a kink, the lowest fruit hangs in the middle, where no single rotation can raise it. A press there
  still lifts the top of the deeper side, and the kink swings across.

Proved:

- A press acts on the fork that the fruit is passing. If one side is deeper, that side's top fruit rises
  a level with its outer branch, and its inner branch keeps its level. The fork and its shallower side
  sink a level. That counts as one rotation, and every fruit outside the fork's branch keeps its level
  and its parent.
- At a fork with equally deep sides, or above the tree, a press changes nothing.
- A press never makes the tree deeper, ends the game or changes the time that's left, though it can
  change where the falling fruit will attach.

### The controls

| To | Do this |
|-|-|
| Rotate the lit fork | Press Space, tap the picture, or use Rotate. |
| Send the fruit on | Press ↓, or use Roll on. |
| Pause or resume | Press P. |
| Take back a move | Press U, or use Undo. |
| Choose what falls next | Type it in Next number, and press Enter or Add. |

- While a fruit is falling, Space always rotates, and Enter presses the button that has the focus. In a
  pause, Space presses that button too, or resumes the game if there's none. Typing in a box never works
  the game.
- On the clock, a finger rotates as it lands on the picture. With no clock, it rotates as it lifts, and a
  swipe scrolls the page.
- For 0.4 seconds after a click or tap on a button in any card or dialog, the picture takes no click or
  tap. Space and Rotate work at once, but no control of the board takes the second half of a double click.
- When Enter moves the focus to another button, a further Enter there does nothing for 0.4 seconds. Other
  keys and clicks work at once, and so does Enter on a button that they moved the focus to.

### The clock and pauses

- On the clock, each fruit is faster than the last, and a stalled browser costs little time. Practice
  shows no speed.
- The Pause button and the help pause a game, and no game goes on behind a dialog. A timed game also
  pauses when its tab is hidden or its window loses the focus.
- The first screen plays itself, with a mixed crop in place of your own numbers.

Proved:

- In one frame, time moves the fruit on by one fork at most, and does nothing else to the game. With no
  clock, it never moves a fruit off a fork.

### The rival and the results

- The rival's card says when the rival is out, and the game goes on. The rival's picture, depth and
  rotations are still those of all the player's fruit.
- That card always gives the rival's working for the last fruit to attach, even once it's out or the game
  has ended. It reads "40 needed no rotation", or "25 unbalanced 20: rotated 40 right, then 20 left".
  Rotating a fork left lifts its right side.
- The results open just after a game ends. They list each line of the working that has a rotation, in
  order, and say how many of the never-rotated tree's fruit are below the floor, if any are.
- If the player and the rival both hung every fruit, the verdict is the first of these that's true: "You
  grew the very same tree!", "Shallower than the rival!", "As shallow as the rival!" and "All hung, but the
  rival is shallower". Under the last two, the results explain that the rival rotates after a fruit
  attaches, so it can't always be matched.
- Otherwise, a player who did no better than the never-rotated tree is told so.

Proved:

- The rival is the very tree that a textbook's AVL insertion gives, with the same count of rotations. A
  kink takes two, and no fruit takes more. It holds just the numbers that it's given, in order, and each
  fork's sides differ by one level at most.
- In the results, the rival and the never-rotated tree hold the player's fruit, in the order that it fell.
  Giving the rival's card its numbers is only tested.
- All three trees "last for" the fruit that attach before one attaches on the floor, so such a fruit puts
  the rival out before it can balance. The other two trees' counts go on through the rest of the numbers,
  even past the end of the player's game.
- Hanging each fruit and making the rotations in the working gives exactly the rival's tree and its count
  of rotations. The working names the lowest fork whose sides differ by two, or no rotation if there's none.
- The trees' shapes are compared exactly when the player and the rival both last for the whole list, and
  the player's is rightly found to be the same, shallower, as shallow or deeper.

### Your numbers

- A list's items are separated by any run of commas, spaces or line breaks. A tab or a no-break space
  counts as a space.
- The numbers fall in the list's order, on the clock or in practice, with the usual floor.
- A refusal's message quotes the bad item, or else gives the count and the limits. Start, Play again and
  Copy link are then disabled.
- "Same numbers again" replays the game that has just ended, whatever is in the box. "Change numbers" leads
  from the results to the box, which is still filled.
- "Copy link" copies the page's address, ending like `?numbers=10,20,30`, and says whether it worked.
  Opening a link chooses Your numbers, fills the box, turns practice on and waits for Start. A bad list in
  a link is shown and refused like any other.

Proved:

- Once it's split into items, a list is taken exactly when they're 2 to 64 different whole numbers from 0
  to 999, and it gives just those numbers, in order. A number is digits alone, so "07" is 7 and "+7" is
  refused. A refusal names the first item that's no such number or is a repeat, or else the count.

### Next number

- Every practice game has this box, and puzzles, the demo and games on the clock don't. It works while a
  fruit is falling, even above the tree, and is disabled in a pause and once the game is over.
- It takes one number, with any spaces around it. The box then empties, the focus goes to Rotate, and the
  board comes into view. Nothing on the tree moves.
- A blank box does nothing. Refused text stays in the box and changes nothing, and its message quotes it
  whole. Editing the box or starting a game clears the message. One about a repeat says whether the number
  is on the tree or falling, and doesn't show while Undo has put it back among the waiting.
- An added fruit is like any other. It scores, it can touch the floor, all three trees get it, and "Same
  numbers again" includes it. It can take a game past 64 numbers. The list in Your numbers, and its link,
  stay as typed.

Proved:

- Text counts as a number only if it's digits for 0 to 999, and a refusal's reason is true.
- A number is added exactly when there's no clock, a fruit is falling, and that number isn't hanging or
  falling. It goes to the front of the waiting fruit, even if it was already waiting, and the others keep
  their order. None is lost or doubled, and nothing else in the game changes.

### Undo

- Undo can take back the move that ended a game, and the next ending gets fresh results. A saved solution
  stays saved.
- It does nothing behind a dialog or in a pause.

Proved:

- In practice and in puzzles, the moves are each rotation, each roll from a fork and each Add, even of the
  number that was next anyway. A press that moved nothing isn't a move, and neither is a fruit's coming
  down from above the tree.
- Undo restores exactly the game before the last move, and can be repeated back to the start. A new game,
  or one begun on the clock, has nothing to undo.

### Best scores

- Best scores and solutions are kept in the browser. Practice and your own numbers set no best score.

Proved:

- A game counts toward a crop's best score only if it's on the clock, and has just the numbers that the
  crop's generator gives for some seed. What the generator gives is only tested.
- A new crop on the clock counts. So does a crop's replay on the clock, unless a game that it replays had
  an Add that wasn't undone, even of the number that was next anyway.

### The picture

- The tree always fits the board, with no scrolling or zooming. The numbers on the ground take as many
  rows as they need to stand clear, and the ground rises to hold them.
- Three digits are narrowed to fit their fruit, in type of the usual size.
- Colors ripen in order. If any of a game's numbers is above 99, even an added one, the colors and notes
  are spread evenly over the usual range, from the smallest number to the largest.
- The two depth badges go just below the lit fork, one on each side. If a fruit is in the way there, they
  go beside the fork, or else as far above it as they must, where a line ties each to it. They stay inside
  the picture, clear of the falling fruit and the numbers on the ground. Gliding fruit passes in front.

Proved:

- The picture is drawn from a list of the tree's numbers in order, each with its true level and parent,
  even while they glide. The bud is where the falling fruit will attach. Turning that list into pixels and
  branches is only tested, and so is the order of gliding fruit on the screen.
- The search for the badges' place stops only where its test of overlap finds no hanging fruit or bud, at
  rest. That test itself, and that a place is always found, are only tested.
- From the lit fork down the fruit's route, a fork has a ring if one press there would save a fruit that's
  heading for the floor. It has none if that press would aim a safe fruit at the floor, or spoil a one-press
  rescue lower down. A fork that has been passed is ringed like one off the route, and never as a rescue.
  Which forks are ringed for a lean or a kink, and where rings are drawn, are only tested.

### The layout and the sound

- The whole board is in view in a window that's 460 pixels high, or 260 if it's at least 560 wide. In a
  smaller one it scrolls.
- The Start card is outside the picture, and the card that ends a game or a puzzle is above the tree, so
  neither covers a fruit. On a phone that's held sideways, a game's end card is beside the picture. An end
  card brings the board into view as it appears, with the tree and Undo.
- On a phone, the rival's card comes straight after the board. In practice, Next number follows that
  card, and on a laptop the guide goes below both, so that they're in view beside the board.
- The results open at the verdict, and scroll up and down. At 390 pixels wide, with up to 31 fruit, the
  numbers in their trees are in type of at least 8 pixels.
- Words can be read in the light and dark high-contrast themes, as Chromium emulates them. There, the
  chosen crop or puzzle has the same colors as the others, in a thick frame.
- No note starts while the game is muted, and Mute cuts off a tune that has begun. Undo makes no sound.

## The code

The program is in site/src, and app.stet is the page's frame.

- **rules/** has the game as plain functions, with their claims. A `Game` is the tree and its falling
  fruit, and a `Round` adds the clock, Undo and the right to a best score. textbook.stet and turns.stet
  define the trees and rotations that the rival is proved to match, and model.tests is the tests' model.
  Keep those three, and the spec functions, apart from the code that they check.
- **state/** has the vars. The keys and the board hand each `Control` to mode.stet, which passes it to
  arcade.stet for the main game, or to solving.stet for a puzzle. setup.stet chooses and starts the next
  game, and demo.stet plays until then. Each other file has the one job that it's named for.
- **picture/** has the layout and the SVG, and **screens/** has the HTML around it.

Each .tests file is named for its subject, such as state/undo.tests or screens/rival.tests, and app.tests
goes from end to end. The page tests share **helpers/**, where starting.tests begins a game, playing.tests
plays it and reading.tests reads it back. Page tests can't force colors, so test/forced_colors.mjs drives
Chromium itself.

The page uses Stet's look, icons, dialog, tabs, tooltips and shortcuts. It leaves out these parts:

- tree_view draws an outline of rows, where this needs a hanging binary tree.
- data_table has nothing to sort, since the comparison is three pictures.
- zoomable isn't needed, since the tree always fits, and a tap on it has to rotate.
- toasts would take the messages away from the tree or the box, where the player is looking.
