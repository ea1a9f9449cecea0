// What the player is doing: the act in progress, and the reply to the last key.
import ./acts
import ./game { Action, Game, Refusal }

pub type App { pub readonly game: Game, pub readonly refusal: Refusal? = none }

pub fn App.new() -> App { App { game: acts.first() } }

pub fn App.request(edit self, action: Action) {
  @refusal = none
  @game = @game.after(action) catch refusal {
    @refusal = refusal
    return
  }
}
