# The Leaning Number Tree

Numbered fruit tumbles down a hanging search tree. Press while a fruit passes a fork, and the fork
rotates, lifting its deeper side. The fruit comes faster until a branch touches the floor. Then your
tree is set beside one that balances itself (an AVL tree) and one that was never rotated.

| To | Do this |
|-|-|
| Rotate the lit fork | Press Space, tap the picture, or use Rotate |
| Send the fruit on | Press ↓, or use Roll on |
| Pause | Press P |
| Take back a move, with no clock | Press U, or use Undo |
| Choose what falls next, in practice | Type it in Next number, and press Enter or Add |

**Play** has three crops of numbers and a fourth for your own, and can be practiced with no clock.
**Puzzles** has eight small trees to mend in the fewest rotations. Best scores and solutions are kept
in the browser.

It's written in Stet, whose web pages are experimental, and has been tried only in Chromium. It needs
Node 22.15 or later, and its page tests need Chromium.

    stet run --watch    # serves the page
    stet test           # runs the tests, and with --scripts the one for high contrast too
    stet prove          # proves the claims
    stet release        # writes the site to site/dist

## How the brief was read

- In a kink, the lowest fruit hangs in the middle, where no single rotation can raise it. A press
  there still lifts the top of the deeper side, and the kink swings across.
- Every press counts, so a second one rotates whichever fork has just been lifted into the fruit's way.
- The floor is at the seventh level, or higher in a puzzle. The fruit that touches it doesn't score.
- All three trees are scored by one rule: each counts the fruit that attached before the first to
  attach on the floor. So such a fruit puts the rival out before it can balance.
- The rival's card says when it's out, and the game goes on. Its picture, depth and rotations are still
  those of all the player's fruit.
- A player who does no better than the never-rotated tree is told so, unless they and the rival both
  hung every fruit.
- The results say how many of the never-rotated tree's fruit are below the floor, if any are.
- Practice sets no best score, and shows no speed. A timed game pauses when its window loses the focus.
- A replay on the clock can set its crop's best score, unless that game or one that it replays had an Add
  that wasn't undone. Any Add counts, even of the number that was next anyway.
- While a fruit is falling, Space always rotates, and Enter presses the button that has the focus.
  In a pause, Space presses that button too, or resumes the game if there's none.
- When Enter moves the focus to another button, a further Enter there does nothing for 0.4 seconds. Other
  keys and clicks work at once, and so does Enter on a button that they moved the focus to.
- On the clock, a finger rotates as it lands on the picture. With no clock, it rotates as it lifts, and
  a swipe scrolls the page.
- For 0.4 seconds after a click or tap on a button in any card or dialog, a click or tap that lands on
  the picture does nothing, so a double click rotates no fork. Space and Rotate work at once, unless
  the board has scrolled Rotate under a double click. No control of the board takes its second half.
- The numbers on the ground take as many rows as they need to stand clear, and the ground rises to
  hold them. The tree always fits the board, with no scrolling or zooming.
- At 390 pixels wide, with up to 31 fruit, the numbers in the results' trees are in type of at least
  8 pixels. The results scroll up and down, and open at the verdict.
- The two depth badges go just below the lit fork, one on each side. If a fruit is in the way there, they
  go beside the fork, or else as far above it as they must, where a line ties each to it. A fruit that's
  gliding to its place passes in front of them.
- The Start card is outside the picture, where it covers no fruit.
- The card that ends a game or a puzzle covers none either. It's above the tree, or beside the picture for
  a game on a phone that's held sideways, and it brings the board into view as it appears.
- In a high-contrast theme, the chosen crop or puzzle has the same colors as the others, in a thick frame.
- No note starts while the game is muted, and Mute cuts off a tune that has begun.
- The board needs a window 460 pixels high, or 260 if it's at least 560 wide. In a smaller one it scrolls.

## Working through an exercise

**Your numbers**

- The box takes 2 to 64 different whole numbers from 0 to 999, separated by any run of commas, spaces
  or line breaks. A tab or a no-break space counts as a space. A number is digits alone: "07" is 7,
  and "+7" is refused.
- They fall in that order, on the clock or in practice, with the usual floor. They set no best score,
  and the demo plays a mixed crop in their place. Typing in the box never works the game.
- A list is taken whole or refused. The message quotes the first item that isn't such a number or is a
  repeat, or else gives the count and the limits. Start, Play again and Copy link are then disabled.
  "Same numbers again" replays the game that has just ended, whatever is in the box.
- Three digits are narrowed to fit their fruit, in type of the usual size. If a list goes above 99, its
  colors and notes are spread evenly over the usual range, from its smallest number to its largest.
- "Copy link" copies the page's address, ending like `?numbers=10,20,30`, and says whether it worked.
  Opening that chooses Your numbers, fills the box, turns practice on and waits for Start. A bad list in
  a link is shown and refused likewise.

**The rival's working**

- In every crop, the rival's card says what it did with the last fruit to attach, even once it's out:
  "40 needed no rotation", or "25 unbalanced 20: rotated 40 right, then 20 left". The unbalanced fork is
  the lowest whose sides differ by two. Rotating a fork left lifts its right side.
- The card stays when the game ends, so that the last fruit's line can be read. On a phone, it comes
  straight after the board.
- The results list every line that has a rotation, in order, for the player's fruit.

**Hanging them all**

- When the last number attaches above the floor, the game ends and the results open. Nothing says or
  sounds as if the player touched the floor.
- If the rival lasted for the whole list too, the verdict is the first of these that's true, whatever
  the never-rotated tree did: "You grew the very same tree!", "Shallower than the rival!", "As shallow as
  the rival!" and "All hung, but the rival is shallower". Under the last two, the results explain that
  the rival rotates after a fruit attaches, so it can't always be matched.
- For your numbers, the results offer "Change numbers", which leads to the box, still filled.

**Next number**

- In practice, in any crop, a box and an Add button come after the rival's card. They work while a fruit
  is falling, even above the tree, and are disabled in a pause and once the game is over. Puzzles, the
  demo and games on the clock don't have them. Typing in the box never works the game. On a laptop, the
  guide goes below them, so that they're in view beside the board.
- The box takes one whole number from 0 to 999, written as in Your numbers, with any spaces around it.
  That goes to the front of the waiting fruit, and the others keep their order. Nothing on the tree
  moves. The box empties, the focus goes to Rotate, and the board comes into view.
- No number is ever doubled. The ticket leaves repeats open, so one that's already waiting is brought to
  the front, and one that's on the tree or falling is refused, with a message that says which.
- A box that's empty, or has only spaces, does nothing. Refused text stays in the box and changes nothing,
  and its message quotes it whole. Editing the box or starting a game clears the message. One about
  a repeat follows the game, so it doesn't show while Undo has put that number back among the waiting.
- An added fruit is like any other. It scores, it can touch the floor, all three trees get it, and "Same
  numbers again" includes it. It can take a game past 64 numbers, and one above 99 spreads the colors and
  notes as in a list. The list in Your numbers, and its link, stay as typed.

**Undo**

- In practice and in puzzles, Undo takes back the last rotation, roll from a fork or Add, and can be
  repeated back to the start. A press that moved nothing isn't a move, and neither is a fruit's coming
  down from above the tree. Every Add that's taken is one, even of the number that was next anyway.
  The game is exactly as it was before that move. Undo makes no sound.
- It also takes back a move that ended the game, and the next ending gets fresh results. A saved
  solution stays saved.
- It does nothing behind a dialog or in a pause, and never reaches into an earlier game. A game begun
  on the clock has none.

## The rules that it keeps

These rules are **proved**. That the page passes on your moves and shows the outcome is only tested.

The fall:

- Read from left to right, the tree's numbers are in order. Every number that has attached is there
  exactly once, and there are no others.
- A fruit starts at the top fork, goes left at a larger number and right at a smaller one, and stops
  at every fork on its way.
- It attaches as soon as it comes to a bare side, just below the last fork that it passed. Every other
  fruit keeps its level and its parent.
- The game is over exactly when a branch has reached the floor, or the numbers have run out. No branch
  goes through the floor. The score counts every fruit on the tree, except one that touches it.

A press:

- It acts on the fork that the fruit is passing. If one side is deeper, that side's top fruit rises a
  level, with its outer branch, and its inner branch keeps its level. The fork and its shallower side
  sink a level. That counts as one rotation.
- Every fruit outside that fork's branch keeps its level and its parent.
- At a fork with equally deep sides, or above the tree, it changes nothing.
- It never makes the tree deeper, ends the game or changes the time that's left, though it can change
  where the falling fruit will attach.

The comparison:

- The rival is the very tree that a textbook's AVL insertion gives, with the same count of rotations.
  A kink takes two, and no fruit takes more.
- It holds just the numbers that it's given, in order, and each fork's sides differ by one level at most.
- In the results, the rival and the never-rotated tree hold the player's fruit, in the order that it fell.
- All three trees "last for" the fruit that attach before one attaches on the floor. The rival can't save
  that fruit by balancing. Its count, and the never-rotated tree's, go on through the rest of the crop,
  even past the end of the player's game.
- Hanging each fruit and making the rotations in the rival's working gives exactly the rival's tree and
  its count of rotations. The working names the lowest fork whose sides differ by two, or no rotation
  if there's none.
- The trees' shapes are compared exactly when the player and the rival both last for the whole list, and
  the player's is rightly found to be the same, shallower, as shallow or deeper.

For these, only a part is proved:

| | Proved | Only tested |
|-|-|-|
| The picture | It's drawn from a list of the tree's numbers in order, each with its true level and parent, even while they glide. The bud is where the falling fruit will attach. | Turning that list into pixels and branches, and that gliding fruit stays in order on the screen. |
| The badges | The search for their place stops only where its test of overlap finds no hanging fruit or bud, at rest. | That test itself. That a place is always found, inside the picture, on the proper sides, and clear of the falling fruit and the numbers on the ground. That they're drawn there, behind the fruit. |
| The rings | From the lit fork down the fruit's route, a fork has a ring if one press there would save a fruit that's heading for the floor. It has none if that press would aim a safe fruit at the floor, or spoil a one-press rescue lower down. A fork that has been passed is ringed like one off the route, and never as a rescue. | Which forks are ringed for a lean or a kink, and where the rings are drawn. |
| The clock | In one frame, time moves the fruit on by one fork at most, and does nothing else to the game. With no clock, it never moves a fruit off a fork. | That it runs at all, its rate and its speeding up, and that a stalled browser costs little time. |
| Your numbers | Once it's split into items, a list is taken exactly when they're 2 to 64 different numbers from 0 to 999, in digits. It gives just those numbers, in order. A refusal names the first bad item and its fault, or else the count. | Splitting the text into items, and links. |
| Next number | A number is added exactly when there's no clock, a fruit is falling, and that number isn't hanging or falling. It goes to the front of the waiting fruit, and the others keep their order. None is lost or doubled, and nothing else in the game changes, except that it's marked as having an Add. Text counts as a number only if it's digits for 0 to 999, and a refusal's reason is true. | Trimming the spaces, where the box shows and when it's disabled, the focus, that the picture keeps still, "Same numbers again", and that Your numbers stays as typed. |
| Best scores | A game counts toward a crop's best score only if it's on the clock, and has just the numbers that the crop's generator gives for some seed. A new crop on the clock counts. So does a replay of one, unless an Add stood in it or in a game that it replays. | What the generator gives, that the chosen crop is the one that's started, and saving and showing the score. |
| Undo | With no clock, the moves are each rotation, each roll from a fork and each Add. Undo restores exactly the game before the last move, and can be repeated. A new game, or one on the clock, has nothing to undo. | The fresh results, and that it does nothing behind a dialog or in a pause. |

These are **only tested** too:

- That a game starts with the right numbers, floor and clock, and that keys, taps, buttons and typed
  numbers reach it.
- That the page shows what was proved, also after Undo. That includes giving the rival beside the board
  its numbers, saying when it's out, and the count of fruit below the floor.
- The words of the captions, the messages and the rival's working.
- That a double click or tap on a button in a card or dialog rotates nothing, and that a quick second Enter
  doesn't press the button that the first moved the focus to.
- Pausing, whether by a key, a button, the help, a hidden tab or a window that loses the focus, and
  that no game goes on behind a dialog.
- That the whole board is in view, in windows of ten shapes, that the numbers on the ground stand clear,
  the size of those in the results, that three digits fit their fruit, that colors ripen in order, and
  that the Start card covers no fruit.
- That the card at the end covers no fruit, and is in view with the tree and Undo, in windows of eleven shapes.
- That words can be read in the light and dark high-contrast themes, as Chromium emulates them, and that the
  chosen button stands out (test/forced_colors.mjs).
- That Mute silences the game, that Undo is silent, and the tune for hanging every fruit. The tests
  listen through a fake speaker.
- What's saved, the verdict that a game is given, and the first screen's playing itself.
- That no crop or puzzle has a number twice. That's also checked as each game is made.
- That each puzzle can be solved in par and no fewer, by a search of every way to play it.

In case a claim is itself wrong, whole games and whole crops of each kind are compared with a model
that shares no code with the game (site/src/rules/model.tests).

Indexes and sums are **checked at run time** wherever the compiler can't prove them safe. Nothing
proves that the page never panics or hangs, and no test hears what the browser's own audio plays.

## The code

In site/src, `rules/` has the game as plain functions with their claims, `state/` has the vars and
the keys, `picture/` has the layout and the SVG, and `screens/` has the HTML around it.
rules/textbook.stet is never run: it defines the trees that the comparison is proved to match.
rules/turns.stet does the same for the rotations that the rival names.

It uses Stet's look, icons, dialog, tabs, tooltips and shortcuts. It leaves out:

- tree_view, which draws an outline of rows, where this needs a hanging binary tree;
- data_table, since the comparison is three pictures, with nothing to sort;
- zoomable, since the tree always fits, and a tap on it has to rotate;
- toasts, since the messages belong beside the tree or the box, where the player is looking.
