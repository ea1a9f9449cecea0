// What the player is doing: the act in progress, its past turns, and the reply to the last key.
import ./acts
import ./game { Action, Game, Refusal }
import ./park { Direction }
import ./props { Kind }

pub type Prompt =
  | ready
  | refused(Refusal)
  | aiming(Kind)       // He has chosen a prop, and the next direction says where it goes.
  | held_back(Action)  // This would make him fall, so it waits to be confirmed.

pub type App {
  pub readonly game: Game,
  pub readonly prompt: Prompt = :ready,
  past: List<Game> = [],
}

pub fn App.new() -> App { App { game: acts.all()[0].start } }

pub fn App.choose(edit self, kind: Kind) {
  @prompt = if @game.repertoire.has(kind) { :aiming(kind) } else { :refused(:none_left(kind)) }
}

pub fn App.cancel(edit self) { @prompt = :ready }

pub fn App.point(edit self, direction: Direction) {
  @request(if @prompt is :aiming(kind) { :perform(kind, direction) } else { :walk(direction) })
}

// Plays a turn, unless it would end in a fall. Asking twice doesn't confirm, since keys repeat.
pub fn App.request(edit self, action: Action) {
  next = @game.after(action) catch refusal {
    @prompt = :refused(refusal)
    return
  }

  if next.outcome is :fell { @prompt = :held_back(action) } else { @advance(next) }
}

// Plays the turn that the player was warned about.
pub fn App.confirm(edit self) {
  :held_back(action) = @prompt else return
  @advance(@game.after(action) catch _ { panic("an action that was held back is still allowed") })
}

fn App.advance(edit self, take next: Game) {
  @past.push(replace(edit @game, next))
  @prompt = :ready
}

pub fn App.undo(edit self) {
  if @past.pop() is some(earlier) { @game = earlier }
  @prompt = :ready
}
