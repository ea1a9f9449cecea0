import ./audience { Spectator }
import ./helpers { actions, game_with }

// Ben sees the plank made, and loses sight of it on the third turn.
fn app_after(script: Str) -> App {
  var app = App { game: game_with(["@~"], [Spectator(:ben, [(2, 1), (9, 1)])]) }
  for action in actions(script) { app.request(action) }
  app
}

test "the warning comes on the turn before the support goes" {
  expect not app_after("p>").game.is_about_to_fall()
  expect app_after("p>>").game.is_about_to_fall()
  expect not app_after("p>><").game.is_about_to_fall()
}

test "a turn that ends in a fall is held back, however often it's asked for" {
  (script, turns) = each((">>>", 0), ("p>>...", 2), ("p>.>>", 2))
  var app = app_after(script)
  expect app.prompt is :held_back(_) and app.game.turns == turns and app.game.outcome is :playing

  app.confirm()
  expect app.game.outcome is :fell and app.game.turns == turns + 1
}

test "any other choice withdraws the turn that was held back" {
  var app = app_after("p>>.<")
  app.confirm()
  expect app.game.outcome is :playing and app.game.turns == 3
}

test "undo takes back a fall, a prop and what was seen of it, and stops at the start" {
  var app = app_after("p>>.")
  app.confirm()
  app.undo()
  expect app == app_after("p>>")

  for _ in 0..3 { app.undo() }
  expect app == app_after("")
}
