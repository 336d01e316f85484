# Reviews

## 2027-01-08, at fce046d

I played the built page in Chromium, with keys, a mouse and emulated touch, in windows from 320 to 1920
pixels wide. I found one bug.

### Bug: numbers picked by hand in practice can set a crop's best score

1. Choose Climbing, turn on "Practice with no clock", and Start.
2. With the second fruit at the first, add these, in this order: 975, 925, 875, 825, 700, 500, 300, 100,
   950, 850, 600, 200, 900, 400, 800. Roll on to the end, and never rotate.
3. Close the results, and turn practice off. Choose Compare, and then "Same numbers again".
4. That game is on the clock. Roll on to the end again, and reload.

**Right answer:** Climbing has no best score. README.md says that practice and a player's own numbers set
none. Every fruit here but the first two and the last was the player's choice, and they don't climb. With
no rotation, a real Climbing game always scores 6.

**What it did:** Climbing shows "Best 17", and that's saved. Adding just 400, 600 and 500 gave "Best 7" in
the same way. The page has no way to clear a best score.

### For the owner to decide

Each of these follows README.md or a ticket, but could hurt a user.

- **A thousands comma makes two numbers.** "250, 500, 1,000" is taken, and drops 250, 500, 1, 0, though
  "1000" is refused. The only hint is "These 4 numbers will fall in this order."
- **Enter twice in Next number rotates a fork,** since the first moves the focus to Rotate. With 30 at 10
  in 10, 20, 30, 40, type 7 and press Enter twice, 0.12 seconds apart: 20 goes to the top. Undo takes it
  back. A double tap on Add, or a held Enter, rotates nothing.
- **Adding a number that's waiting reorders the exercise, with no message.** With 20 at 10 in 10, 20, 30,
  40, 50, adding 50 leaves 50, 30, 40.
- **A reload loses a typed list and the game,** with no warning. Only a copied link keeps a list, and it
  leaves out what was added.
- **The tree fits the smallest window, but a full one can't be read there.** With 63 of the numbers 936 to
  999 at 560 by 260, each fruit is 3 pixels wide and all six levels share 30 pixels. At 360 by 640 a
  fruit is 9 pixels wide. The numbers on the ground can be read in both.

### Tried, and found right

- 28 random practice games, with 1,600 presses, rolls, Adds and Undos, against a model written apart from
  the code. After each move I compared the tree, the lit fork, Next, the score and the rival's card, and
  at each ending the results' scores, depths, rotations and working.
- 24 odd links, such as broken escapes, numbers past 2^64, long runs of zeros, markup and unusual spaces.
- The largest game: 998 Adds, 63 fruit hung, the results and a replay. A key took about 45 ms.
- Undo of an Add made above the tree, and Undo of an ending followed at once by a roll.
- Double clicks and taps on the results' buttons, Compare, Quit and Add, and a held Enter.
- Storage that's full, blocked or cut short, a star through Undo and in a second tab, and a timed game
  left alone.

I didn't try another browser, a real phone or a screen reader, and didn't listen to the sound.

## 2027-01-08, a second look, at 1f4285e

The code is as it was for the review above, so I looked where that didn't: the puzzles, the clock, the
demo, sound, what covers what in the picture, and the browser's own settings. I played the built page in
Chromium, and found two bugs. Both hide something, and neither changes a game or a score.

### Bug 1: on a short phone, the depth badges hide the fruit below the lit fork

1. In a window of 375 by 553, about what a small phone's browser leaves, open `?numbers=50,30,70,20`.
2. Start, and Roll on once, so that 70 is at 50. Then Roll on again, so that 20 is at 50.

**Right answer:** 30, and then 30 and 70, can be read under 50. They're what a press would lift and where
the fruit goes next. README.md says that the board needs only 460 pixels of height, and marks.stet says
that the badges don't hide a neighbor's number.

**What it did:** the white "1↑" badge covers all of 30 but a sliver. Next, both children are under a "1"
badge, so the tree seems to be 50 with 1 and 1 below it. They stay hidden while the fruit is at that fork,
on the clock too. Only the numbers on the ground say what they are.

It's the same at 375 wide and 460 to 580 high, and at 360 by 560, 320 by 568, 667 by 300 and 568 by 280.
At 375 by 553, a number was mostly hidden at 24 of the 54 stops of a 20-fruit game, and at 30 of the 85
moves that solve the puzzles, such as 31 as puzzle 7 opens. None was at 360 by 640 or 390 by 664.

### Bug 2: in a high-contrast theme, the chosen crop or puzzle has no name

Turn on forced colors, as Windows' contrast themes do (I used Chromium's emulation), and open Puzzles.

**Right answer:** "1. The lean" can be read, like the other seven.

**What it did:** that button is an empty gold frame. Its words are white on white in the light theme, and
black on black in the dark one. On the first screen, in the light theme, choosing Climbing hid its name too.

### For the owner to decide

- **On a phone, "Solved in par!" covers the tree that was just solved,** and can't be closed. At 360 by
  640 it covers 12 of puzzle 8's 15 fruit, and at 390 by 664 it covers 8. At 390 by 844 it covers none.
- **One slip throws away the moves, with no way back.** Start over is next to Undo, and Undo doesn't take
  it back. A finished practice game is also lost by Enter twice on the results' Close, since the focus
  goes to Play again, or by a click on the crop that's already chosen.
- **Two taps on "Change numbers" can turn practice off,** since that switch comes under the finger. At 390
  by 664, taps 0.35 seconds apart at the button's left end did so. Quicker ones didn't.
- **Larger type cuts off puzzle 8's last waiting fruit.** That's at 320 wide with the browser's font size
  at 20 or with a desktop's scroll bar, and at 390 wide with the size at 24.

### Tried, and found right

- Every puzzle's par, against a search written apart from the code. I played each solution by keys and by
  taps, and all eight stars survived a reload.
- The drawn fruit stayed in order in all of 3,180 frames, through 1,500 quick presses, rolls, Undos and
  resizes.
- The clock, in real time, at the 6th, 31st and 59th fruit. With a processor six times slower, a fork
  lasted at most 0.11 seconds longer. A timed game is paused after leaving the page and coming Back.
- Each crop's demo starts properly, and 53 minutes of Mixed, sped up, left the memory at about 4 MB.
- The notes that reach the browser's own audio in puzzle 1, with none for Undo.
- Space and ↓ with the focus on each control, capital U and P, and a held Enter on Start and Rotate.
- What comes under the pointer after the buttons of the cards and dialogs, in 18 windows, and that no
  caption is cut off in 20, at the usual font size.

I too didn't try another browser, a real phone or a screen reader, and didn't listen to the sound.
