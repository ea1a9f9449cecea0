// The rules of one act. This module knows nothing about keys or the screen.
import ./park { Direction, Park, Square }

pub type Action = wait | walk(Direction)

// Why an action can't be taken. No time passes.
pub table Refusal | message: Str {
  act_is_over     | "The act is over."
  edge            | "That's the edge of the park."
  tree            | "There's a tree in the way, and it's a real one."
}

pub type Outcome = playing | won | fell

pub type Game {
  pub readonly park: Frozen<Park>,
  pub readonly mime: Square,
  pub readonly turns: Size = 0,
  pub readonly outcome: Outcome = :playing,
}

pub fn Game.new(take park: Park) -> Game { Game { mime: park.start, park: Frozen.of(park) } }

// Returns the game as it will be one turn from now.
pub fn Game.after(self, action: Action) -> Game {
  if @outcome is not :playing { fail Refusal.act_is_over }

  var next = copy self
  next.turns += 1
  if action is :walk(direction) { next.mime = @destination(direction) }
  next.outcome = next.judge()
  next
}

fn Game.destination(self, direction: Direction) -> Square {
  square = @mime.neighbor(direction) else fail Refusal.edge
  if @park.ground_at(square) is :tree { fail Refusal.tree }
  square
}

fn Game.judge(self) -> Outcome {
  if @park.ground_at(@mime) is :water { return :fell }
  if @mime == @park.hat { :won } else { :playing }
}
