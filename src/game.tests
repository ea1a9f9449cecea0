import ./helpers { park_with, played }

test "walking and waiting each take a turn" {
  game = played(Game(park_with(["@"])), ">>.v<")
  expect game.mime == Square { x: 1, y: 1 } and game.turns == 5 and game.outcome is :playing
}

test "trees and the edge of the park stop the mime" {
  game = Game(park_with(["@#"]))
  expect played(game, ">") fails :tree
  expect played(game, each("^", "<")) fails :edge
}

test "the act ends at the hat, or in the pond" {
  game = Game(park_with(["~@h"]))
  expect played(game, ">").outcome is :won
  expect played(game, "<").outcome is :fell
  expect played(game, each(">.", "<.")) fails :act_is_over
}
