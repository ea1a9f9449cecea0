import ./helpers { park_with, played }

test "walking and waiting each take a turn" {
  game = played(Game(park_with(["@"])), ">>.v<")
  expect game.mime == Square { x: 1, y: 1 } and game.turns == 5 and game.outcome is :playing
}

test "trees and the edge of the park stop the mime" {
  game = Game(park_with(["@#"]))
  expect played(game, ">") fails :tree
  expect played(game, each("^", "<")) fails :edge
}

test "the act ends at the hat, or in the pond" {
  game = Game(park_with(["~@h"]))
  expect played(game, ">").outcome is :won
  expect played(game, "<").outcome is :fell
  expect played(game, each(">.", "<.")) fails :act_is_over
}

test "a spectator strolls a square each turn, and turns round at water" {
  game = Game(park_with(["...~.", "@"]), [Spectator(:ada, [(0, 0), (4, 0)])])
  expect [".", "..", "...", "...."].map(script => played(game, script).spectators[0].stroll.at)
    == [1, 2, 2, 1]
}

test "a spectator and the mime don't walk into each other" {
  game = Game(park_with(["..@"]), [Spectator(:ada, [(0, 0), (4, 0)])])
  expect played(game, "....").spectators[0].stroll.at == 1
  expect played(game, ".<") fails :occupied
  expect played(game, "....v").spectators[0].stroll.at == 2
}
