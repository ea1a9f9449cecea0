// Beckoning, following and going back, a case at a time.
import ./audience { Spectator }
import ./game { Game }
import ./helpers { actions, game_with, played, with_ben_and_cleo_seated }
import ./stroll { Stroll }

// Lists her square after each turn, as its column and then its row.
fn course(start: Game, script: Str, index: Size = 0) -> Text {
  var current = start, squares = List<Text>()
  for action in actions(script) {
    current = current.after(action)
    square = current.scene.spectators[index].place.square
    squares.push("{square.x},{square.y}")
  }

  squares.join(" ")
}

test "she follows for six turns, retraces her steps and strolls on" {
  start = game_with(["", "", "...@"], [Spectator(:ada, [(0, 4), (0, 0)])])
  expect course(start, "f..........") == "1,4 2,4 2,3 3,3 3,3 3,3 2,3 2,4 1,4 0,4 0,3"
}

test "only those who saw the beckon follow, and it's used up" {
  start = with_ben_and_cleo_seated()
  expect course(start, "f<<<", 0) == "0,0 0,0 0,0 0,0"
  expect course(start, "f<<<", 1) == "10,0 9,0 8,0 7,0"

  now = played(start, "f<<<").scene
  expect now.spectators[0].sees(now.park, now.mime.square)
  expect played(start, "f<<<f") fails :no_beckons
  expect played(game_with(["@"], beckons: 1), "ff") fails :no_beckons
}

test "only a believer follows him onto a plank" {
  river = ".....~~"
  start = game_with(
    [river, river, "....@~~", river, river, river, river, ".....~~...........h"],
    [Spectator(:ada, [(3, 1)]), Spectator(:ben, [(0, 2), (4, 2)])],
  )
  expect course(start, "p>>f>>>.", 0) == "3,1 3,1 4,1 4,2 5,2 6,2 7,2"
  expect course(start, "p>>f>>>.", 1) == "1,2 2,2 3,2 4,2 4,2 3,2 2,2"
  expect played(start, "p>>f>>>.").scene.spectators[1].place.way_back.is_empty()
}

test "once she has lost sight of him, she doesn't follow again" {
  start = game_with(["", "....#", ".....@"], [Spectator(:ada, [(1, 2)])])
  expect course(start, "f^v.") == "2,2 1,2 1,2 1,2"

  now = played(start, "f^v.").scene
  expect now.spectators[0].sees(now.park, now.mime.square)
}

test "the mime falls when his follower has gone back and strolled on" {
  river = ".....~~~"
  start = game_with(
    [river, river, "....@~~~", river, river, river, river, ".....~~~..........h"],
    [Spectator(:ben, [(2, 2), (0, 2)])],
  )
  expect course(start, "p>f>.......") == "1,2 2,2 3,2 4,2 4,2 4,2 4,2 3,2 2,2 1,2"
  expect played(start, "p>f>.......").outcome is :fell
}

fn with_ada_seated() -> Game { game_with(["", "", "....@"], [Spectator(:ada, [(0, 2)])]) }

test "a loop is left out of her way back" {
  expect course(with_ada_seated(), "f..^<<..") == "1,2 2,2 3,2 4,2 3,2 2,2 1,2 0,2"
}

test "a wall on her way back keeps her there, holding it up" {
  expect course(with_ada_seated(), "f.^^vvw<") == "1,2 2,2 3,2 3,1 3,1 4,1 3,1"

  walled = played(with_ada_seated(), "f.^^vvw<")
  expect played(walled, ".".repeat(30)).scene == walled.scene and walled.scene.is_solid(0)
}

test "after a second beckon, her new steps add to her way back" {
  expect course(with_ada_seated(), "f>>>...f" + ".".repeat(12))
    == "1,2 2,2 3,2 4,2 5,2 6,2 5,2 6,2 6,2 6,2 6,2 6,2 6,2 5,2 4,2 3,2 2,2 1,2 0,2 0,2"
}

test "a beckon while she follows gives her six turns, and no more" {
  expect played(with_ada_seated(), "f.f").scene.spectators[0].place.turns_to_follow == 5
}

test "she waits while the mime is on her way back, and then goes on" {
  expect course(with_ada_seated(), "f.^^vv<..v.") == "1,2 2,2 3,2 3,1 3,1 4,1 3,1 3,1 3,1 3,2 2,2"
}

test "if she gives up before she has left her path, she strolls on with that move" {
  start = game_with(["", "..~.@"], [Spectator(:ben, [(1, 1), (1, 5)])])
  expect course(start, "f>") == "1,1 1,2"
}

test "he can beckon from up high, and she stands still beneath him" {
  start = game_with(["@.^..^"], [Spectator(:ada, [(3, 0)])])
  expect course(start, "s>>>r>>f>>") == "3,0 3,0 3,0 3,0 3,0 3,0 3,0 4,0"
}

test "a solid wall or solid stairs bar a follower, who tries the other axis if that's nearer" {
  start = game_with(["", "...@"], [Spectator(:ada, [(1, 1)])])
  prop = each("w<", "s<")
  expect course(start, prop + "f.^") == "1,1 1,1 1,1 1,0"
}

test "the dog takes no notice of a beckon" {
  start = game_with(["@"], dog: Stroll([(1, 1), (9, 1)]))
  expect played(start, "f").scene == played(start, ".").scene
}
