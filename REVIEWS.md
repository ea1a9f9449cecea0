# Reviews

## 2027-01-07, after the redo ticket (0f0312e)
No bug found.

### What was tried
All of it was typed into the built program on a terminal, at 80 by 24 unless it says otherwise.
- A separate model of the rules visited every position that can be reached in the twelve acts, about
  21 million. Every par is the fewest turns. It found 3,034 wordings, counted act by act, of a turn's
  news, a spectator's line or the warning banner. The program showed each of them in full, both when
  the moves were played and when they were redone by `a` and `y`.
- The ticket's eight cases. Redoing a fall, a win and a loss to the dog. `y` with a prop chosen or a
  move held back, after the rules page, and after changing acts. Enter twice after a win.
- All twelve acts won in a row, 60,000 random keys, and 5,000 turns played and redone (3 s each way).
- Esc together with another key, broken escape sequences, bad UTF-8, a paste, Ctrl-Z and `fg`,
  Ctrl-C, no terminal, and resizing to 1 by 1, 79 by 24 and 1,000 by 500 during an act.

### For the owner to decide
README.md or NOTES.md names each of these, so they aren't counted as bugs.
1. **One stray key still loses an attempt.** In act 1, press →, space seven times, `p` → → →, and then
   `b` `n` `y`. Eleven turns are gone, and "There's no turn to redo." The ticket asks for this, but
   `b` and `n` lie between `h`, `j` and the space bar, so it's the kind of slip that redo was meant
   to mend. Likewise `q`, beside `w` and `a`, quits without asking, and the stars aren't saved.
2. **The dog can run through a wall without costing any faith.** In act 2, press space ↓ ↓ `w` → space
   ↓ space. On the last turn the dog runs through the faded wall as Ben steps into view of it. The
   turn ends with the dog just past a solid wall that Ben still believes in, and the message is only
   "A believer can see wall 1 again." A player may take that for a wall that failed.
3. **Enter can play a fall before its warning is drawn.** In act 1, send → → Enter in one burst, as a
   slow connection might, and he's in the pond. `u` takes it back.
4. **`y` stops at a fall.** In act 1, press → → Enter `u` `y`. It says "You would fall!" and waits for
   Enter, though the ticket has `y` play the turn. This is the open question in NOTES.md.

## 2027-01-07, a second look: the picture, refusals and other terminals (69858ce)
One small bug, and none in the rules.

### Bug
1. **Backspace does nothing on a terminal whose Backspace key sends Ctrl-H.**
   - Input: run `stty erase ^H; TERM=vt100 tmp/main`, press space three times, and send the byte 0x08,
     which is that terminal's Backspace. It's the same with `TERM=xterm`.
   - Right answer: turn 2, since README.md says that "`u` or Backspace" takes back a turn, and asks only
     for a UTF-8 terminal of 80 by 24.
   - What it did: it stayed at turn 3, and said nothing. `u` works, and so does a Backspace that sends
     0x7F, as most do.

### What was tried
- A new model searched every position of the twelve acts for the ways that figures, props and ways
  back can share a square, for refused moves, and for the choices shown while a prop is aimed. About
  1,050 such positions were typed into the built program. The lighting of every square and the aiming
  arrows matched the model, and the refusals gave true reasons. Item 1 below is the only odd drawing.
- That search, which tries even useless props, found no win with a prop or a beckon left over. Cleo
  never sees a prop made in act 7, as its hint says. Act 1's hint wins from (10, 2), (10, 3) and (10, 4).
- Terminals with 256 colors, 16 and none, and `NO_COLOR`. In 16 colors only the commas on lit grass
  vanish, and the grass is still green.
- Keypad, function and modified keys, Caps Lock, and replies from the terminal. `--help` and bad
  arguments. `q`, Ctrl-C, SIGTERM, SIGHUP, SIGINT and SIGQUIT each put the terminal back, and closing
  the terminal ends the program.
- 40,000 turns in act 7. Keys get slower as turns pile up, but only to about 5 ms each, in 28 MB.

### For the owner to decide
1. **A hidden spectator's arrow shows on whoever hides her.** In act 12, press → `f` `s` ↓ ↓ ← ↓ →. Ada
   is on Ben's square and isn't drawn, and Ben is drawn as `(B)↑`, though he's in his seat and stays
   there. The arrow is hers. Likewise the mime is drawn as `(")↓` on a rope above Ben: in act 7, press
   space 22 times, ↑ → ↑ ↑ ↑ ←, space, `s` → → `r` ↓ ↓. NOTES.md doesn't say how two spectators on one
   square are drawn, and the arrow is the only sign that somebody is underneath.
2. **The spectators' lines assume a dark terminal.** The park sets its own background, but the lines
   below it don't. Ada's is bright yellow (color 226) and Cleo's is pale cyan (159), so on a white
   background they'd be very hard to read, and they say who believes what. This is from the colors
   that were sent, and wasn't seen on a white screen. `NO_COLOR=1` avoids it.
3. **Alt-← can lose an attempt.** Some terminals send it as Esc and `b`, which goes back an act. In
   act 1, play a few turns and send those two bytes. It's act 12, and after `n` `y` there's no turn to
   redo. This is another way into item 1 of the review above.
