// The rules of one act. This module knows nothing about keys or the screen.
import ./audience { Spectator }
import ./park { Direction, Park, Square }

pub type Action = wait | walk(Direction)

// Why an action can't be taken. No time passes.
pub table Refusal | message: Str {
  act_is_over     | "The act is over."
  edge            | "That's the edge of the park."
  tree            | "There's a tree in the way, and it's a real one."
  occupied        | "Somebody is standing there."
}

pub type Outcome = playing | won | fell

pub type Game {
  pub readonly park: Frozen<Park>,
  pub readonly mime: Square,
  pub readonly spectators: List<Spectator>,
  pub readonly turns: Size = 0,
  pub readonly outcome: Outcome = :playing,
}

pub fn Game.new(take park: Park, take spectators: List<Spectator> = []) -> Game {
  Game { mime: park.start, park: Frozen.of(park), spectators }
}

// Returns the game as it will be one turn from now.
pub fn Game.after(self, action: Action) -> Game {
  if @outcome is not :playing { fail Refusal.act_is_over }

  var next = copy self
  next.turns += 1
  if action is :walk(direction) { next.mime = @destination(direction) }
  next.outcome = next.judge()
  if next.outcome is :playing {
    next.spectators = next.spectators.map(spectator => next.strolled(spectator))
  }

  next
}

fn Game.destination(self, direction: Direction) -> Square {
  square = @mime.neighbor(direction) else fail Refusal.edge
  if @park.ground_at(square) is :tree { fail Refusal.tree }
  if @has_stroller_at(square) { fail Refusal.occupied }
  square
}

fn Game.has_stroller_at(self, square: Square) -> Bool {
  @spectators.any(spectator => spectator.stroll.square() == square)
}

// A spectator waits politely while the mime is in her way, and turns round at water.
fn Game.strolled(self, spectator: Spectator) -> Spectator {
  if spectator.stroll.ahead() == some(@mime) { return spectator }
  Spectator {
    ..spectator,
    stroll: spectator.stroll.advanced(square => @park.ground_at(square) is :grass),
  }
}

fn Game.judge(self) -> Outcome {
  if @park.ground_at(@mime) is :water { return :fell }
  if @mime == @park.hat { :won } else { :playing }
}
