# Notes

## Rules that must always hold
1. A prop is solid exactly when at least one spectator who believes in it can see it.
2. A spectator believes only in the props that she saw being made.
3. She loses faith in a prop exactly when a turn ends with her seeing somebody inside that prop, and
   never gets it back.
4. Nobody is ever inside a solid prop, and the mime never stands on nothing.
5. Every move that ends in a fall is held back with a warning, even when `y` redoes it, and only
   Enter plays it. No warning is a false alarm.
6. Every hat can be reached, and every par is the fewest turns.
7. A spectator leaves her path only for a beckon that she saw, and follows only while she can see
   the mime, for six turns at most per beckon.
8. She never moves more than a square a turn, and unless she's blocked or beckoned, she gets back to
   where she left her path.
9. Redo only ever plays turns that were taken back in this act, in their old order, and each comes
   out exactly as it did the first time.
10. Everything on the screen can be read on a light terminal as well as on a dark one.
11. An arrow on a figure is always that figure's own.
12. Whatever size the terminal reports, the game draws something and answers `q` promptly.

## Other rules

### A turn
- The mime acts, then everyone else moves at once, and then the spectators look. A refused move
  takes no turn.
- A spectator doesn't look during the step that brings her into view. So the dog can run right
  through a faded wall on that turn, and she goes on believing.
- Spectators see all around: Ben 3 squares, Ada 4 and Cleo 6. Sight passes between two trees that
  touch only at their corners.
- Reaching the hat wins before anyone else moves, and a step onto nothing is a fall just as soon.
  The hat can't be picked up from a rope above it.
- An act is lost by a fall, or if the dog reaches the mime or the hat. Only a fall is warned of.

### The mime and his props
- The mime walks a square at a time, but not out of the park, or into a tree or a solid wall. At
  ground level he can't walk into a terrace, a spectator or the dog.
- Solid stairs are the only way up or down, from any side. Stepping off a terrace or rope is a fall.
- Each act gives a fixed set of props. One that nobody saw made is still used up.
- A prop begins on the square beside the mime, and can't share a square with another that somebody
  still believes in.
- A plank covers the water in a straight line, for up to three squares. A wall or stairs take one
  square of grass, with nobody and no hat on it. All three are mimed from ground level.
- A rope is mimed from up high, and runs straight to the next terrace, over anything but a tree.
  People and the dog pass under it.

### The spectators and the dog
- Spectators go back and forth on fixed paths. They take a turn to turn round at a path's end, at a
  solid wall or stairs, and at water, unless they believe in a plank there. They wait while the mime
  is in their way. On their paths or off them, they pass each other and the dog freely.
- The dog runs two squares a turn on its own path, never uses a plank, and takes no notice of a
  beckon. It turns round where a spectator would, which takes one of those two moves, and stops at
  the mime or the hat.

### Beckoning
- Each act gives a fixed number of beckons, shown beside its props. A beckon takes a turn, from the
  ground or up high, and is used up even if nobody saw it. The message names those who did.
- Every spectator who sees the mime as he beckons follows him for six turns, counting that one,
  whatever she was doing. Turns that were left from an earlier beckon aren't added.
- A follower steps towards where the mime now is, along the axis on which he's farther away, or left
  or right on a tie. If that's barred she tries the other axis, provided that it brings her nearer,
  and otherwise stands still. She also stands still beneath him or beside him (not diagonally),
  however high he is.
- She walks on grass and on planks that she believes in, but never into a solid wall or solid stairs.
- If she can't see him when it's her move, she gives up, and that move is her first one back. If she
  is already where she left her path, she strolls on with that move.
- Going back, she retraces her steps to where she left her path, even those that ran along it, and
  then strolls on in her old direction. She waits while a solid wall, solid stairs or the mime at
  ground level blocks her.
- When she follows him onto a square of her way back, that way is cut short to there. If she's
  beckoned again, her new steps add to it.

### Keys
- Backspace works whether the terminal sends it as 0x7F or as Ctrl-H (0x08).
- A new turn forgets the turns that could be redone even if it's the same move. A move that's held
  back and never confirmed forgets nothing.
- `y` redoes a loss to the dog at once.
- `y` cancels a prop that was chosen, or another move that was held back, whether or not there's a
  turn to redo.
- With nothing to redo, `y` takes no turn and says "There's no turn to redo." If the act is over, its
  closing message stays instead.
- In a window under 80 by 24, no turns are played.

### The screen
- The warning banner is about staying put. It names the prop that will fade and who holds it up now,
  and the act's hint is hidden while it's up.
- A prop that nobody believes in is no longer drawn.
- Where figures share a square, only the one in front is drawn, and no part of the others. The mime
  is in front, then the dog, then Cleo, Ben and Ada, in that order. Any of them hides the hat. The
  edge of a prop there shows wherever that figure doesn't cover it.
- A spectator's line says "follows (N)" while N turns are left, and then "going back" until she has
  returned. Her way back is marked on the ground, and over any prop there. While she follows, she's
  drawn without an arrow, since her next step depends on his.
- A win earns ☆, or ★ in par, until the player quits.
- The spectators' lines and the stars have the dark background of unlit grass, and the lines are as
  wide as the park. Other text outside the park, apart from the banner, is in the terminal's colors.
