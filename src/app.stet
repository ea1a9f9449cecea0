// What the player is doing: the act in progress, and the reply to the last key.
import ./acts
import ./game { Action, Game, Refusal }
import ./park { Direction }
import ./props { Kind }

pub type Prompt =
  | ready
  | refused(Refusal)
  | aiming(Kind)  // He has chosen a prop, and the next direction says where it goes.

pub type App { pub readonly game: Game, pub readonly prompt: Prompt = :ready }

pub fn App.new() -> App { App { game: acts.first() } }

pub fn App.choose(edit self, kind: Kind) {
  @prompt = if @game.repertoire.has(kind) { :aiming(kind) } else { :refused(:none_left(kind)) }
}

pub fn App.cancel(edit self) { @prompt = :ready }

pub fn App.point(edit self, direction: Direction) {
  @request(if @prompt is :aiming(kind) { :perform(kind, direction) } else { :walk(direction) })
}

pub fn App.request(edit self, action: Action) {
  @prompt = :ready
  @game = @game.after(action) catch refusal {
    @prompt = :refused(refusal)
    return
  }
}
