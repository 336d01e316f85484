# The Leaning Number Tree

Numbered fruit tumbles down a hanging search tree. Press while a fruit passes a fork, and the fork
rotates, lifting its deeper side. The fruit comes faster until a branch touches the floor. Then your
tree is set beside one that balances itself (an AVL tree) and one that was never rotated.

| To | Do this |
|-|-|
| Rotate the lit fork | Press Space, tap the picture, or use Rotate |
| Send the fruit on | Press ↓, or use Roll on |
| Pause | Press P |

**Play** has three crops of numbers, and can be practiced with no clock. **Puzzles** has eight small
trees to mend in the fewest rotations. Best scores and solutions are kept in the browser.

It's written in Stet, whose web pages are experimental, and has been tried only in Chromium. It needs
Node 22.15 or later, and its page tests need Chromium.

    stet run --watch    # serves the page
    stet test           # runs the tests
    stet prove          # proves the claims
    stet release        # writes the site to site/dist

## How the brief was read

- In a kink, the lowest fruit hangs in the middle, where no single rotation can raise it. A press
  there still lifts the top of the deeper side, and the kink swings across.
- Every press counts, so a second one rotates whichever fork has just been lifted into the fruit's way.
- The floor is at the seventh level, or higher in a puzzle. The fruit that touches it doesn't score.
- Practice sets no best score. A timed game pauses when its window loses the focus.

## The rules that it keeps

These are **proved**, for every call that returns:

- Read from left to right, the tree's numbers are in order. Every number that has attached is there
  exactly once, and there are no others.
- A press at an uneven fork raises the top of its deeper side by one level, with everything beyond
  that. It lowers the fork and its shallower side by one, and what lies between keeps its level.
- A press at a fork with equally deep sides changes nothing.
- A press never makes the tree deeper or ends the game, though it can change where the falling fruit
  will attach.
- The game is over exactly when a branch has reached the floor, or the numbers have run out.
- The self-balancing tree holds just the numbers that it's given, in order, and the sides of each of
  its forks differ by one level at most.
- The list that a picture is laid out from has the tree's numbers in order, each at its true level.

These are **only tested**:

- Which fork a fruit is passing, and that keys, taps and buttons reach that fork.
- The clock and its speeding up, pausing, scores, the figures in the comparison, and what's saved.
- The picture itself: where fruit and branches are drawn, and that they stay in order as they move.
- The rings and captions, including that no ring sends a safe fruit to the floor.
- That each puzzle can be solved in par and no fewer, by a search of every way to play it.

No test listens to the sounds.

## The code

In site/src, `rules/` has the game as plain functions with their claims, `state/` has the vars and
the keys, `picture/` has the layout and the SVG, and `screens/` has the HTML around it.

It uses Stet's look, icons, dialog, tabs, tooltips and shortcuts. It leaves out:

- tree_view, which draws an outline of rows, where this needs a hanging binary tree;
- data_table, since the comparison is three pictures, with nothing to sort;
- zoomable, since the tree always fits, and a tap on it has to rotate;
- toasts, since the messages belong beside the tree, where the player is looking.
