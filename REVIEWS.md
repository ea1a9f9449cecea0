# Reviews

## 2027-01-07, after the redo ticket (0f0312e)
No bug found.

### What was tried
All of it was typed into the built program on a terminal, at 80 by 24 unless it says otherwise.
- A separate model of the rules visited every position that can be reached in the twelve acts, about
  21 million. Every par is the fewest turns. It found 3,034 wordings, counted act by act, of a turn's
  news, a spectator's line or the warning banner. The program showed each of them in full, both when
  the moves were played and when they were redone by `a` and `y`.
- The ticket's eight cases. Redoing a fall, a win and a loss to the dog. `y` with a prop chosen or a
  move held back, after the rules page, and after changing acts. Enter twice after a win.
- All twelve acts won in a row, 60,000 random keys, and 5,000 turns played and redone (3 s each way).
- Esc together with another key, broken escape sequences, bad UTF-8, a paste, Ctrl-Z and `fg`,
  Ctrl-C, no terminal, and resizing to 1 by 1, 79 by 24 and 1,000 by 500 during an act.

### For the owner to decide
README.md or NOTES.md names each of these, so they aren't counted as bugs.
1. **One stray key still loses an attempt.** In act 1, press →, space seven times, `p` → → →, and then
   `b` `n` `y`. Eleven turns are gone, and "There's no turn to redo." The ticket asks for this, but
   `b` and `n` lie between `h`, `j` and the space bar, so it's the kind of slip that redo was meant
   to mend. Likewise `q`, beside `w` and `a`, quits without asking, and the stars aren't saved.
2. **The dog can run through a wall without costing any faith.** In act 2, press space ↓ ↓ `w` → space
   ↓ space. On the last turn the dog runs through the faded wall as Ben steps into view of it. The
   turn ends with the dog just past a solid wall that Ben still believes in, and the message is only
   "A believer can see wall 1 again." A player may take that for a wall that failed.
3. **Enter can play a fall before its warning is drawn.** In act 1, send → → Enter in one burst, as a
   slow connection might, and he's in the pond. `u` takes it back.
4. **`y` stops at a fall.** In act 1, press → → Enter `u` `y`. It says "You would fall!" and waits for
   Enter, though the ticket has `y` play the turn. This is the open question in NOTES.md.
