# Reviews

## 2027-01-08, at fce046d

I played the built page in Chromium, with keys, a mouse and emulated touch, in windows from 320 to 1920
pixels wide. I found one bug.

### Bug: numbers picked by hand in practice can set a crop's best score

1. Choose Climbing, turn on "Practice with no clock", and Start.
2. With the second fruit at the first, add these, in this order: 975, 925, 875, 825, 700, 500, 300, 100,
   950, 850, 600, 200, 900, 400, 800. Roll on to the end, and never rotate.
3. Close the results, and turn practice off. Choose Compare, and then "Same numbers again".
4. That game is on the clock. Roll on to the end again, and reload.

**Right answer:** Climbing has no best score. README.md says that practice and a player's own numbers set
none. Every fruit here but the first two and the last was the player's choice, and they don't climb. With
no rotation, a real Climbing game always scores 6.

**What it did:** Climbing shows "Best 17", and that's saved. Adding just 400, 600 and 500 gave "Best 7" in
the same way. The page has no way to clear a best score.

### For the owner to decide

Each of these follows README.md or a ticket, but could hurt a user.

- **A thousands comma makes two numbers.** "250, 500, 1,000" is taken, and drops 250, 500, 1, 0, though
  "1000" is refused. The only hint is "These 4 numbers will fall in this order."
- **Enter twice in Next number rotates a fork,** since the first moves the focus to Rotate. With 30 at 10
  in 10, 20, 30, 40, type 7 and press Enter twice, 0.12 seconds apart: 20 goes to the top. Undo takes it
  back. A double tap on Add, or a held Enter, rotates nothing.
- **Adding a number that's waiting reorders the exercise, with no message.** With 20 at 10 in 10, 20, 30,
  40, 50, adding 50 leaves 50, 30, 40.
- **A reload loses a typed list and the game,** with no warning. Only a copied link keeps a list, and it
  leaves out what was added.
- **The tree fits the smallest window, but a full one can't be read there.** With 63 of the numbers 936 to
  999 at 560 by 260, each fruit is 3 pixels wide and all six levels share 30 pixels. At 360 by 640 a
  fruit is 9 pixels wide. The numbers on the ground can be read in both.

### Tried, and found right

- 28 random practice games, with 1,600 presses, rolls, Adds and Undos, against a model written apart from
  the code. After each move I compared the tree, the lit fork, Next, the score and the rival's card, and
  at each ending the results' scores, depths, rotations and working.
- 24 odd links, such as broken escapes, numbers past 2^64, long runs of zeros, markup and unusual spaces.
- The largest game: 998 Adds, 63 fruit hung, the results and a replay. A key took about 45 ms.
- Undo of an Add made above the tree, and Undo of an ending followed at once by a roll.
- Double clicks and taps on the results' buttons, Compare, Quit and Add, and a held Enter.
- Storage that's full, blocked or cut short, a star through Undo and in a second tab, and a timed game
  left alone.

I didn't try another browser, a real phone or a screen reader, and didn't listen to the sound.
