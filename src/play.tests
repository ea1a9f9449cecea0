// Types random keys into each act, and after every key compares the game and the screen with plain
// accounts of what a player has been promised.
import random
import ./acts
import ./colors { check_colors }
import ./game { Game }
import ./helpers { keys_for, listed }
import ./plain_keys { Player }
import ./plain_picture { check_picture }
import ./scene { Scene }
import ./walkthroughs { solutions, walkthrough_of }
import ./window { Screen, Window, in_act }

// The real view in a window of some size, and the player that it's compared with.
type Trial { window: Window, player: Player }

fn Trial.new(size: (Int, Int)) -> Trial { Trial { window: in_act(1, size), player: Player(0) } }

// Types a key, checks what comes of it, and returns the screen.
fn Trial.press(edit self, key: Char) -> Screen {
  @player.press(key)
  @window.send_keys("{key}")
  screen = @window.render()
  expect @window.app.act_index == @player.act and screen.game == @player.game()
  check_prompt(@player, screen.text)
  check_warning(@player, screen.text, @window.app.act().hint)
  check_colors(screen.frame)
  if @player.mode is :ready | :held(_) | :no_redo and @player.game().outcome is :playing {
    check_picture(screen)
  }

  screen
}

fn check_prompt(player: Player, screen: Str) {
  expect screen.contains("You would fall!") == (player.mode is :held(_))
  expect screen.contains("Which way?") == (player.mode is :aiming(_))
  expect screen.contains("There's no turn to redo.")
    == (player.mode is :no_redo and player.game().outcome is :playing)
}

fn check_warning(player: Player, screen: Str, hint: Str) {
  is_due = player.mode is not :reading and would_fall_by_waiting(player.game())
  expect screen.contains("WARNING") == is_due
  expect screen.contains("(!)") == is_due
  if is_due {
    expect screen.contains(banner_for(player.game().scene))
    expect not screen.contains(hint.first_bytes(30))
  }
}

fn banner_for(now: Scene) -> Text {
  for id, prop in now.props {
    holders = now.spectators.filter(who => who.believes(id) and who.sees_prop(now.park, prop))
    if prop.squares.has(now.mime.square) and not holders.is_empty() {
      return "WARNING: {prop.kind.name} {id + 1}, held up by {listed(holders)}, will fade next turn!"
    }
  }

  panic("he isn't on a solid prop")
}

fn would_fall_by_waiting(current: Game) -> Bool {
  current.outcome is :playing and current.after(:wait).outcome is :fell
}

// Waiting is common, since that's how spectators get away. The keys that leave the act are rare.
fn random_key(edit rng: random.Rng) -> Char {
  keys = (if rng.below(50) == 0 {
    "anb?x"
  } else {
    "          hhjjkklllpwsrf\r\r\ruy\x7f\x1b"
  }).char_list()

  keys[rng.below(keys.size)]
}

test "under random keys, each act and its warnings are just what they should be" {
  set_time_limit(120s)
  act = each(0..acts.all().size)
  walkthrough = walkthrough_of(acts.all()[act])

  // The random keys follow on from every other point in the solution, or from a warning.
  solution = walkthrough.solution
  openings = List.filled_by(solution.size / 2 + 1, half => "{solution[..solution.size - 2 * half]}")
    + List.filled(16, walkthrough.into_danger())
  var rng = random.new(act), warnings = 0, falls = 0
  for round, opening in openings {
    var trial = Trial([(80, 24), (81, 25), (120, 40)][round % 3])
    for key in ("n".repeat(act) + keys_for(opening)).chars { _ = trial.press(key) }
    for _ in 0..60 {
      is_reckless = trial.player.mode is :held(_) and rng.below(4) == 0
      screen = trial.press(if is_reckless { '\r' } else { random_key(edit rng) })
      if trial.player.act != act { continue }
      if screen.text.contains("WARNING") { warnings += 1 }
      if trial.player.game().outcome is :fell { falls += 1 }
    }
  }

  expect if walkthrough.near_fall is none { warnings == 0 } else { warnings >= 10 and falls >= 10 }
}

// The test above seldom has more than a turn to redo, so here most keys go back or forth.
test "under random undoing and redoing, each turn comes out as it first did" {
  set_time_limit(120s)
  act = each(0..acts.all().size)
  walkthrough = walkthrough_of(acts.all()[act])
  keys = "uuuuuuuu\x7faayyyyyyyyyyyyyyyyyyyyyyyy\r\r\r\x1b\x1b?? lpf".char_list()

  // Each round begins at the end of an attempt: a win, or else a fall or a loss to the dog.
  attempts = [walkthrough.solution, walkthrough.into_danger() + ".".repeat(12) + "\r"]
  var rng = random.new(act), redone = 0, falls_held = 0
  for round in 0..8 {
    opening = attempts[round % 2]
    var trial = Trial((80, 24))
    for key in ("n".repeat(act) + keys_for(opening) + "uy").chars { _ = trial.press(key) }
    for _ in 0..60 {
      (key, turns) = (keys[rng.below(keys.size)], trial.player.game().turns)
      _ = trial.press(key)
      if key == 'y' and trial.player.game().turns > turns { redone += 1 }
      if key == 'y' and trial.player.mode is :held(_) { falls_held += 1 }
    }
  }

  expect redone >= 40 and (walkthrough.near_fall is none or falls_held > 0)
}

test "Enter doesn't confirm a fall while the window is too small to show the warning" {
  var trial = Trial((80, 24))
  for key in "lll".chars { _ = trial.press(key) }
  trial.window.session.resize((40, 10))
  trial.window.send_keys("\r")
  small = trial.window.render()
  expect small.text.contains("Enlarge the window") and small.game == trial.player.game()
  check_colors(small.frame)

  trial.window.session.resize((80, 24))
  restored = trial.window.render()
  expect restored.text.contains("You would fall!") and trial.press('\r').text.contains("Splash!")
  check_colors(restored.frame)
}

// Terminals differ in what a key sends, so this tries the bytes that the random keys leave out too.
test "every ASCII byte does just what it should, whatever the player is in the middle of" {
  set_time_limit(120s)

  // He has turns to undo and redo, is aiming, is warned, is reading, has fallen or has won.
  opening = each("...u", ">p", ">>", ">?", ">>\r", solutions[0])
  for byte in 0..128 {
    var trial = Trial((80, 24))
    for key in keys_for(opening).chars { _ = trial.press(key) }
    _ = trial.press(Char(u8(byte)))
  }
}
