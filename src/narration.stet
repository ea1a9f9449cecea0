// Puts what happens into words.
import ./game { Game, Refusal }

pub const warning = "WARNING: what you're standing on will fade next turn!"

pub fn refusal(reason: Refusal) -> Text {
  match reason {
    :act_is_over => "The act is over."
    :edge => "That's the edge of the park."
    :tree => "There's a tree in the way, and it's a real one."
    :wall => "Your palms meet the wall. Somebody who believes in it is looking."
    :on_hat => "Not on your hat!"
    :too_high => "The terrace is too high to climb without solid stairs."
    :wrong_height(:rope) => "You have to be up high to string a rope."
    :wrong_height(_) => "From up here you can only mime a rope."
    :occupied => "Somebody is standing there."
    :none_left(kind) => "You have no {kind.name} left to mime in this act."
    :no_fit(kind) => "Not there. {kind.rule}"
    :overlap => "You've already mimed something there."
  }
}

pub fn ending(current: Game) -> Text {
  match current.outcome {
    :playing => ""
    :won => "You have your hat!"
    :fell => if current.scene.park.ground_at(current.scene.mime.square) is :water {
      "Splash!"
    } else {
      "Thud."
    }
    :bowled_over => "The dog bowls you over."
    :hat_stolen => "The dog runs off with your hat."
  }
}
