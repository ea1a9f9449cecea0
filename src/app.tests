import ./audience { Spectator }
import ./helpers { actions, game_with, one_act_app }
import ./walkthroughs { solutions }

// Ben sees the plank made, and loses sight of it on the third turn.
fn app_after(script: Str) -> App {
  start = game_with(["@~"], [Spectator(:ben, [(2, 1), (9, 1)])])
  var app = one_act_app(start)
  for action in actions(script) { app.request(action) }
  app
}

// An App has no `==`, since `results` is only there for proofs. This compares all the rest.
fn App.is_like(self, other: App) -> Bool {
  App { acts, act_index, game, prompt, past, moves, results: _, best } = other
  (@acts, @act_index, @game, @prompt, @past, @moves, @best)
    == (acts, act_index, game, prompt, past, moves, best)
}

test "the warning comes on the turn before the support goes" {
  expect not app_after("p>").game.is_about_to_fall()
  expect app_after("p>>").game.is_about_to_fall()
  expect not app_after("p>><").game.is_about_to_fall()
}

test "a turn that ends in a fall is held back, however often it's asked for" {
  (script, turns) = each((">>>", 0), ("p>>...", 2), ("p>.>>", 2))
  var app = app_after(script)
  expect app.prompt is :held_back(_) and app.game.turns == turns and app.game.outcome is :playing

  app.confirm()
  expect app.game.outcome is :fell and app.game.turns == turns + 1
}

test "any other choice withdraws the turn that was held back" {
  var app = app_after("p>>.<")
  app.confirm()
  expect app.game.outcome is :playing and app.game.turns == 3
}

test "undo takes back a fall, a prop and what was seen of it, and stops at the start" {
  var app = app_after("p>>.")
  app.confirm()
  app.undo()
  moves = actions("p>>.")  // These stay, to be redone.
  expect app.is_like(App { ..app_after("p>>"), moves })

  for _ in 0..3 { app.undo() }
  expect app.is_like(App { ..app_after(""), moves })
}

test "acts go round at both ends, and undo never leaves an act" {
  var app = App(acts.all())
  app.request(:wait)
  app.begin_act(-1)
  app.undo()
  expect app.act_index == solutions.size - 1 and app.game == app.act().start

  app.begin_act(1)
  expect app.is_like(App(acts.all()))
}

test "a slower win doesn't replace a faster one" {
  var app = App(acts.all())
  for delay in [22, 0, 22] {
    app.start_again()
    for action in actions(".".repeat(delay) + solutions[0]) { app.request(action) }
    expect app.game.outcome is :won
  }

  expect app.best.entry_list().map(entry => (entry.key, entry.value)) == [(0, 14)]
}
