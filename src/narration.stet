// Puts what happens into words.
import ./app { App }
import ./audience { Spectator }
import ./game { Game, Refusal }
import ./scene { Scene }

pub const rules = """
  Reach your hat. You take a turn, and then everyone else does.

  BELIEF   A spectator believes in a prop if she sees both you and the place as
           you mime it. The lit squares are the ones that somebody can see.
  SOLIDITY A prop is solid exactly while a believer can see some part of it.
           Otherwise it's drawn in dashes, and anyone can pass through.
  DOUBT    A believer who comes back to find somebody inside a wall or stairs
           loses faith in that prop for good.
  PEOPLE   They follow their dotted paths, turn round at anything solid, and
           wait if you're in the way. They cross planks that they believe in.
  BECKONS  Whoever sees you beckon follows you for six turns, or until she loses
           sight of you. Then she retraces her steps (○) and strolls on.
  THE DOG  It runs two squares a turn along its tracks, and believes in nothing.
  FALLING  A red banner means that your support goes next turn if you stay put.
           A move that ends in a fall isn't played until you press Enter.

  arrows or h j k l  walk            f      beckon               n  next act
  p, then an arrow   mime a plank    space  wait a turn          b  back an act
  w, then an arrow   mime a wall     u      take back a turn     q  quit
  s, then an arrow   mime stairs     y      redo a turn
  r, then an arrow   mime a rope     a      start the act again
                                     ?      go back to the park, as Esc does
  """

fn refusal(reason: Refusal) -> Text {
  match reason {
    :act_is_over => "The act is over."
    :edge => "That's the edge of the park."
    :tree => "There's a tree in the way, and it's a real one."
    :wall => "Your palms meet the wall. Somebody who believes in it is looking."
    :on_hat => "Not on your hat!"
    :too_high => "The terrace is too high to climb without solid stairs."
    :wrong_height(:rope) => "You have to be up high to string a rope."
    :wrong_height(_) => "From up here you can only mime a rope."
    :occupied => "Somebody is standing there."
    :none_left(kind) => "You have no {kind.name} left to mime in this act."
    :no_beckons => "You have no beckons left in this act."
    :no_fit(kind) => "Not there. {kind.rule}"
    :overlap => "You've already mimed something there."
  }
}

// Returns none while the act is still being played.
fn loss(current: Game) -> Str? {
  match current.outcome {
    :playing | :won => none
    :fell if current.scene.park.ground_at(current.scene.mime.square) is :water =>
      "Splash! You sink without a sound."
    :fell => "You hang in the air for a moment. Thud."
    :bowled_over => "The dog bowls you over."
    :hat_stolen => "The dog runs off with your hat."
  }
}

fn applause(state: App) -> Text {
  praise = if state.act().is_in_par(state.game.turns) {
    "A flawless performance!"
  } else {
    "Bravo!"
  }

  next = if state.best.size == state.acts.size {
    "That's every hat in the park. Take a bow! Press q, or Enter for an encore."
  } else {
    "Enter begins the next act."
  }

  "{praise} You reached your hat in {state.game.turns} turns.\n{next}"
}

fn prop_name(now: Scene, id: Size) -> Text { "{now.props[id].kind.name} {id + 1}" }

// Returns "Ada", "Ada and Ben" or "Ada, Ben and Cleo".
fn names_of(people: [Spectator]) -> Text {
  require not people.is_empty()

  names = people.map(spectator => "{spectator.person.title}")
  last = names.size - 1
  if last == 0 { names[0] } else { "{names[..last].join(", ")} and {names[last]}" }
}

// The banner for a mime who is about to fall.
pub fn warning(now: Scene) -> Text {
  id = now.prop_at(now.mime.square) else panic("only a prop can fade from under him")
  holders = now.spectators.filter(spectator => now.is_held_up_by(id, spectator))
  "WARNING: {prop_name(now, id)}, held up by {names_of(holders)}, will fade next turn!"
}

// Says what was learned, doubted, lost from sight or seen again in the last turn.
fn news(before: Scene, now: Scene) -> List<Text> {
  var doubts = List<Text>(), changes = List<Text>()
  for id in 0..before.props.size {
    name = prop_name(now, id)
    for index, spectator in now.spectators {
      if before.spectators[index].believes(id) and not spectator.believes(id) {
        doubts.push(
          "{spectator.person.title} sees {intruder(now, id)} inside {name}, and loses faith in it!"
        )
      }
    }

    if before.is_solid(id) and not now.is_solid(id) {
      changes.push("No believer can see {name} now.")
    }

    if now.is_solid(id) and not before.is_solid(id) {
      changes.push("A believer can see {name} again.")
    }
  }

  var lines = doubts + changes
  if now.props.size > before.props.size { lines.insert(0, reception(now, before.props.size)) }
  lines
}

fn reception(now: Scene, id: Size) -> Text {
  witnesses = now.spectators.filter(spectator => spectator.believes(id))
  if witnesses.is_empty() {
    return "Nobody saw that, so it will never be solid. Press u to take it back."
  }

  "{names_of(witnesses)} saw you make {prop_name(now, id)}."
}

// He stands still to beckon, so this is the scene before that turn.
fn answer_to_beckon(before: Scene) -> Text {
  witnesses = before.spectators.filter(spectator => spectator.sees(before.park, before.mime.square))
  if witnesses.is_empty() { return "Nobody saw you beckon. Press u to take it back." }
  "{names_of(witnesses)} saw you beckon."
}

fn intruder(now: Scene, id: Size) -> Str {
  square = now.props[id].squares[0]
  if now.mime.square == square {
    "you"
  } else if now.has_dog_at(square) {
    "the dog"
  } else {
    "somebody"
  }
}

// One line on whether a spectator can see the mime, whether she's following him or going back, and
// what she thinks of each prop that she knows.
pub fn state_of_mind(now: Scene, spectator: Spectator) -> Text {
  var held = List<Text>(), remembered = List<Text>(), doubted = List<Text>()
  for id, opinion in spectator.opinions {
    name = prop_name(now, id)
    match opinion {
      :unaware => {}
      :believes if now.is_held_up_by(id, spectator) => held.push(name)
      :believes => remembered.push(name)
      :doubts => doubted.push(name)
    }
  }

  var clauses = List<Text>()
  for (verb, names) in [("holds up", held), ("remembers", remembered), ("doubts", doubted)] {
    if not names.is_empty() { clauses.push("{verb} {names.join(", ")}") }
  }

  if clauses.is_empty() { clauses.push("has seen nothing made") }
  match spectator.place.activity() {
    :following(turns_left) => clauses.insert(0, "follows ({turns_left})")
    :going_back(_) => clauses.insert(0, "going back")
    :on_path => {}
  }

  attention = if spectator.sees(now.park, now.mime.square) { "sees you" } else { "" }
  "{spectator.person.title.pad_end(5)}{attention.pad_end(10)}{clauses.join("; ")}"
}

// What's said below the park. In an act with all three spectators, it has to fit in two rows.
pub fn message(state: App) -> Text {
  if state.game.outcome is :won { return applause(state) }
  if loss(state.game) is some(text) {
    return "{text}\nu takes that turn back, and a starts the act again."
  }

  match state.prompt {
    :ready | :reading_rules => {
      var lines = List<Text>()
      if state.previous() is some(before) {
        if state.last_move() is some(:beckon) { lines.push(answer_to_beckon(before.scene)) }
        lines.append(news(before.scene, state.game.scene))
      }

      is_quiet = lines.is_empty() and not state.game.is_about_to_fall()
      if is_quiet { state.act().hint } else { lines.join(" ") }
    }
    :refused(reason) => refusal(reason)
    :nothing_to_redo => "There's no turn to redo."
    :aiming(kind) => "Which way? Press an arrow, or Esc.\n{kind.rule}"
    :held_back(_) =>
      "You would fall!\nChoose another move, press u to go back, or press Enter to do it anyway."
  }
}
