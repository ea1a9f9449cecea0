import ./audience { Spectator }
import ./helpers { game_with, played }
import ./stroll { Stroll }

test "walking and waiting each take a turn" {
  game = played(game_with(["@"]), ">>.v<")
  expect game.scene.mime.square == Square { x: 1, y: 1 }
    and game.turns == 5
    and game.outcome is :playing
}

test "trees and the edge of the park stop the mime" {
  game = game_with(["@#"])
  expect played(game, ">") fails :tree
  expect played(game, each("^", "<")) fails :edge
}

test "the act ends at the hat, or in the pond" {
  game = game_with(["~@h"])
  expect played(game, ">").outcome is :won
  expect played(game, "<").outcome is :fell
  expect played(game, each(">.", "<.")) fails :act_is_over
}

test "a spectator strolls a square each turn, and turns round at water" {
  game = game_with(["...~.", "@"], [Spectator(:ada, [(0, 0), (4, 0)])])
  expect [".", "..", "...", "...."].map(
    script => played(game, script).scene.spectators[0].place.stroll.at
  ) == [1, 2, 2, 1]
}

test "a spectator and the mime don't walk into each other" {
  game = game_with(["..@"], [Spectator(:ada, [(0, 0), (4, 0)])])
  expect played(game, "....").scene.spectators[0].place.stroll.at == 1
  expect played(game, ".<") fails :occupied
  expect played(game, "....v").scene.spectators[0].place.stroll.at == 2
}

test "a plank bears the mime only if somebody saw it made" {
  expect played(game_with(["@~~h"], [Spectator(:ada, [(0, 1)])]), "p>>>>").outcome is :won
  expect played(game_with(["@~~h"]), "p>>").outcome is :fell
}

test "a plank is three squares long at most, and needs open water" {
  game = game_with(["@~~~~h"], [Spectator(:cleo, [(0, 1)])])
  expect played(game, "p>>>>>").outcome is :fell
  expect played(game, "p>>>>p>>>").outcome is :won
  expect played(game, "pv") fails :no_fit(:plank)
  expect played(game, "p>p>") fails :overlap
}

test "each prop in the repertoire can be mimed once" {
  game = Game(game_with(["~@~"]).scene, [:plank])
  expect played(game, "p>p<") fails :none_left(:plank)
}

test "somebody who arrives later doesn't believe" {
  game = played(game_with(["@~h"], [Spectator(:ben, [(6, 1), (1, 1)])]), "p>....")
  expect game.scene.spectators[0].sees_prop(game.scene.park, game.scene.props[0])
  expect not game.scene.is_solid(0)
}

test "a witness has to see both the mime and the place" {
  seat = each((5, 0), (0, 0))
  game = played(game_with([".......", "...#", "....@~"], [Spectator(:ben, [seat])]), "p>")
  expect game.scene.has_believer(0) == (seat == (5, 0))
  expect not played(game_with(["@~"], [Spectator(:ben, [(4, 0)])]), "p>").scene.has_believer(0)
  expect not played(game_with(["...@~"], [Spectator(:ben, [(0, 0)])]), "p>").scene.has_believer(0)
}

test "a plank fades as its witness leaves, and is solid again when she's back" {
  var game = played(game_with(["@~"], [Spectator(:ben, [(2, 1), (6, 1)])]), "p>"), history = ""
  for _ in 0..8 {
    history.add(if game.scene.is_solid(0) { "=" } else { "-" })
    game = game.after(:wait)
  }

  expect history == "==----=="
}

test "the mime falls when the last believer loses sight of his plank" {
  leaving = Spectator(:ben, [(2, 1), (9, 1)])
  expect played(game_with(["@~"], [leaving]), "p>>").outcome is :playing
  expect played(game_with(["@~"], [leaving]), "p>>.").outcome is :fell
  expect played(game_with(["@~"], [leaving, Spectator(:ada, [(0, 2)])]), "p>>.").outcome is :playing
}

test "a spectator crosses only a plank that she believes in herself" {
  seated = Spectator(:ada, [(6, 2)])
  map = ["......@", "......~"]
  near = played(game_with(map, [Spectator(:ben, [(4, 1), (9, 1)]), seated]), "pv......")
  far = played(game_with(map, [Spectator(:ben, [(1, 1), (9, 1)]), seated]), "pv....")
  expect near.scene.spectators[0].place.square.x > 6
  expect far.scene.is_solid(0) and far.scene.spectators[0].place.stroll.is_returning
}

test "a solid wall stops the mime, and an unseen one doesn't" {
  expect played(game_with(["@"], [Spectator(:ada, [(0, 2)])]), "w>>") fails :wall
  expect played(game_with(["@"]), "w>>>").scene.mime.square.x == 2
}

test "a wall needs grass with nobody and no hat on it" {
  game = game_with([".~", "h@"], [Spectator(:ada, [(2, 1)])])
  expect played(game, "w^") fails :no_fit(:wall)
  expect played(game, "w<") fails :on_hat
  expect played(game, "w>") fails :occupied
}

test "a solid wall turns back even a spectator who doesn't believe in it" {
  game = played(
    game_with(["@"], [Spectator(:ben, [(6, 0), (0, 0)]), Spectator(:ada, [(0, 2)])]),
    "w>.....",
  )
  expect game.scene.spectators[0].opinions == [:unaware]
  expect game.scene.spectators[0].place.square.x == 3
    and game.scene.spectators[0].place.stroll.is_returning
}

// Ben sees the wall made at (1, 0). He can't see it after turns 3 to 6, and can after turn 7.
fn with_ben_leaving(take others: List<Spectator> = []) -> Game {
  played(game_with(["@"], [Spectator(:ben, [(2, 1), (6, 1)])] + others), "w>..")
}

test "a believer who catches the mime inside a wall loses faith for good" {
  game = played(with_ben_leaving(), "...>")
  expect game.scene.spectators[0].opinions == [:doubts]
  expect not played(game, "<..").scene.is_solid(0)
}

test "walking through a wall behind a believer's back does no harm" {
  game = played(with_ben_leaving(), "..>>")
  expect game.scene.spectators[0].opinions == [:believes] and game.scene.is_solid(0)
}

test "a spectator who walks through a wall spoils it too" {
  game = played(with_ben_leaving([Spectator(:ada, [(1, 7), (1, 0)])]), "....")
  expect game.scene.spectators.map(spectator => spectator.opinions[0]) == [:doubts, :unaware]
}

test "only the believer who was looking loses faith, and only in that prop" {
  game = played(with_ben_leaving([Spectator(:ada, [(3, 2), (12, 2)])]), "...>")
  expect game.scene.spectators.map(spectator => spectator.opinions[0]) == [:doubts, :believes]

  two_walls = played(game_with(["@"], [Spectator(:ben, [(1, 1), (6, 1)])]), "w>wv.....>")
  expect two_walls.scene.spectators[0].opinions == [:doubts, :believes]
}

test "the dog runs two squares a turn, and never jumps over the mime" {
  expect played(game_with(["@"], dog: Stroll([(3, 1), (9, 1)])), ".").scene
    .has_dog_at(Square { x: 5, y: 1 })
  expect played(game_with([".@"], dog: Stroll([(2, 0), (0, 0)])), ".").outcome is :bowled_over
}

test "the dog bowls over a mime in its way, and steals a hat" {
  dog = Stroll([(3, 0), (0, 0)])
  expect played(game_with(["@"], dog: dog), "..").outcome is :bowled_over
  expect played(game_with(["h", "", "@"], dog: dog), "..").outcome is :hat_stolen
  expect played(game_with(["@"], dog: dog), ".>") fails :occupied
}

test "the mime wins a dead heat for the hat" {
  expect played(game_with(["h", "", "", "@"], dog: Stroll([(6, 0), (0, 0)])), "^^^").outcome is :won
}

test "a wall stops the dog only while a believer can see it" {
  dog = Stroll([(8, 0), (0, 0)])
  expect played(game_with(["@"], [Spectator(:ada, [(0, 2)])], dog), "w>...").outcome is :playing
  expect played(game_with(["@"], [Spectator(:ben, [(3, 1), (9, 1)])], dog), "w>...").outcome
    is :bowled_over
}

test "a dog that's seen inside a wall spoils it" {
  ben = Spectator(:ben, [(2, 1), (6, 1)])
  game = played(game_with(["@"], [ben], Stroll([(8, 7), (1, 7), (1, 0)])), "w>......")
  expect game.scene.spectators[0].opinions == [:doubts]
}

fn watched(corner: [Str]) -> Game { game_with(corner, [Spectator(:cleo, [(2, 3)])]) }

test "solid stairs are the only way up to a terrace" {
  expect played(watched(["@.H"]), "s>>>").outcome is :won
  expect played(watched(["@.H"]), ">>") fails :too_high
  expect played(game_with(["@.H"]), "s>>>") fails :too_high
}

test "the mime can walk down stairs, but falls off a terrace" {
  down = played(watched(["@.^"]), "s>>><<")
  expect down.outcome is :playing
    and down.scene.mime == Mime { square: Square { x: 0, y: 0 }, is_high: false }
  expect played(watched(["@.^"]), "s>>>v").outcome is :fell
}

test "stairs and ropes drop the mime when their believer leaves" {
  leaving = Spectator(:ada, [(0, 2), (12, 2)])
  stairs = played(game_with(["@"], [leaving]), "s>>...")
  rope = played(game_with(["@.^..^"], [leaving]), "s>>>r>>...")
  game = each(stairs, rope)
  expect game.outcome is :playing and game.after(:wait).outcome is :fell
}

test "a rope runs from up high to a terrace, and not through trees" {
  expect played(watched(["@.^.~~H"]), "s>>>r>>>>>").outcome is :won
  expect played(watched(["@..H"]), "s>>r>>>").outcome is :won
  expect played(watched(["@.H"]), "r>") fails :wrong_height(:rope)
  expect played(watched(["@.^~"]), "s>>>p>") fails :wrong_height(:plank)
  expect played(watched([each("@.^.#.H", "@.^H", "@.^")]), "s>>>r>") fails :no_fit(:rope)
}

test "the dog passes under a rope, and the mime passes over his hat" {
  game = game_with(["@.^.h^"], [Spectator(:cleo, [(2, 3)])], Stroll([(8, 5), (3, 5), (3, 0)]))
  over_dog = played(game, "s>>>r>>")
  expect over_dog.scene.has_dog_at(over_dog.scene.mime.square) and over_dog.outcome is :playing
  expect played(over_dog, ">").outcome is :playing and over_dog.scene.is_solid(1)
}

test "stairs turn the dog back, and are spoiled like a wall" {
  expect played(
    game_with(["@"], [Spectator(:ada, [(0, 2)])], Stroll([(4, 0), (0, 0)])),
    "s>>...",
  ).outcome is :playing
  game = played(game_with(["@"], [Spectator(:ben, [(2, 1), (6, 1)])]), "s>.....>")
  expect game.scene.spectators[0].opinions == [:doubts]
}

test "a dog that's out of a wall again as its believer comes into view doesn't spoil it" {
  (head_start, square, opinion) = each((0, (1, 1), Opinion.doubts), (1, (0, 1), Opinion.believes))
  dog = Stroll([(9, 7), (9, 1), (0, 1)], head_start)
  game = played(game_with([".@"], [Spectator(:ben, [(2, 2), (6, 2)])], dog), "wv......")
  expect game.scene.has_dog_at(Square { x: square.0, y: square.1 })
  expect game.scene.spectators[0].opinions == [opinion]
  expect game.scene.is_solid(0) == (opinion is :believes)
}
