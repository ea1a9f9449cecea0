# Notes

## Open questions
- **How can a believer see anyone walk through a prop, when her looking makes it solid?** We keep
  the rule on solidity exact, for everyone. So somebody can only enter a prop while no believer is
  looking, and a believer loses faith if she comes into view while they're still inside it.
- **Does she lose faith in that prop, or in the whole act?** Only in that prop, and for good.
- **Does the mime count as a believer?** No, or everything near him would be solid. Nor does the dog.
- **Does she witness what happens during the step that brings her into view?** We say no: she looks
  when everyone has moved. So the dog can run right through a faded wall on that turn, and she goes
  on believing, though she'd doubt if it had stopped inside. To see it in act 2, press space, ↓, ↓,
  `w`, →, space, ↑ and space. The alternative is that she doubts whatever was passed through then.
- **Should Enter count if it's typed ahead of the warning?** It does. If a move and Enter arrive
  together, as over a slow link, he falls before "You would fall!" is drawn, and `u` takes it back.
  The alternative is to ignore Enter until the warning has been up for a moment.

## Rules that must always hold
1. A prop is solid exactly when at least one spectator who believes in it can see it.
2. A spectator believes only in the props that she saw being made.
3. She loses faith in a prop exactly when she sees somebody inside it, and never gets it back.
4. Nobody is ever inside a solid prop, and the mime never stands on nothing.
5. I never fall without a warning, unless I type Enter ahead of it, and it's never a false alarm.
6. Every hat can be reached.

## Other rules
- In a turn the mime acts, then everyone else moves at once, and then the spectators look. Reaching
  the hat wins before anyone else moves, and a step onto nothing is a fall just as soon. A refused
  move takes no turn.
- The mime walks a square at a time, but not out of the park, or into a tree or a solid wall. At
  ground level he can't walk into a terrace, a spectator or the dog.
- Spectators see all around: Ben 3 squares, Ada 4 and Cleo 6. Only trees block sight, and it
  passes between two that touch only at their corners.
- Each act gives a fixed set of props. One that nobody saw made is used up, and never solid.
- A prop begins on the square beside the mime. A plank covers the water in a straight line, for up
  to three squares. A wall or stairs take one square of grass, with nobody and no hat on it. All
  three are mimed from ground level.
- A rope is mimed from up high, and runs straight to the next terrace, over anything but a tree.
  People and the dog pass under it.
- A prop can't share a square with another that somebody still believes in. One that nobody believes
  in is no longer drawn.
- Only walls and stairs can have somebody inside them, so planks and ropes are never doubted.
- Solid stairs are the only way up or down, from any side. Stepping off a terrace or rope is a fall.
- Spectators go back and forth on fixed paths. They take a turn to turn round at a path's end, at a
  solid wall or stairs, and at water, unless they believe in a plank there. They wait while the mime
  is in their way, and pass each other and the dog freely.
- The dog runs two squares a turn on its own path, and never uses a plank. It turns round where a
  spectator would, which takes one of those two moves, and stops at the mime or the hat.
- An act is lost by a fall, or if the dog reaches the mime or the hat. Only a fall is warned of. The
  hat can't be picked up from a rope above it.
- Where figures share a square, the mime is drawn over the dog, and the dog over a spectator. Any of
  them hides the hat.
- The warning banner is about staying put. Any move that ends in a fall waits for Enter.
- Undo goes back as far as the start of the act. A win earns ☆, or ★ in par, until the player quits.
- In a window under 80 by 24, no turns are played.
