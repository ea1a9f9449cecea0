// Puts what happens into words.
import ./app { App }
import ./game { Game, Refusal }

pub const warning = "WARNING: what you're standing on will fade next turn!"

fn refusal(reason: Refusal) -> Text {
  match reason {
    :act_is_over => "The act is over."
    :edge => "That's the edge of the park."
    :tree => "There's a tree in the way, and it's a real one."
    :wall => "Your palms meet the wall. Somebody who believes in it is looking."
    :on_hat => "Not on your hat!"
    :too_high => "The terrace is too high to climb without solid stairs."
    :wrong_height(:rope) => "You have to be up high to string a rope."
    :wrong_height(_) => "From up here you can only mime a rope."
    :occupied => "Somebody is standing there."
    :none_left(kind) => "You have no {kind.name} left to mime in this act."
    :no_fit(kind) => "Not there. {kind.rule}"
    :overlap => "You've already mimed something there."
  }
}

// Returns none while the act is still being played.
fn loss(current: Game) -> Str? {
  match current.outcome {
    :playing | :won => none
    :fell if current.scene.park.ground_at(current.scene.mime.square) is :water =>
      "Splash! You sink without a sound."
    :fell => "You hang in the air for a moment. Thud."
    :bowled_over => "The dog bowls you over."
    :hat_stolen => "The dog runs off with your hat."
  }
}

fn applause(state: App) -> Text {
  praise = if state.game.turns <= state.act().par { "A flawless performance!" } else { "Bravo!" }
  next = if state.best.size == state.acts.size {
    "That's every hat in the park. Take a bow, and press q, or Enter for an encore."
  } else {
    "Enter begins the next act."
  }

  "{praise} You reached your hat in {state.game.turns} turns.\n{next}"
}

// The two lines below the park.
pub fn message(state: App) -> Text {
  if state.game.outcome is :won { return applause(state) }
  if loss(state.game) is some(text) {
    return "{text}\nu takes that turn back, and a starts the act again."
  }

  match state.prompt {
    :ready => state.act().hint
    :refused(reason) => refusal(reason)
    :aiming(kind) => "Which way? Press an arrow, or Esc.\n{kind.rule}"
    :held_back(_) =>
      "You would fall!\nChoose another move, press u to go back, or press Enter to do it anyway."
  }
}
