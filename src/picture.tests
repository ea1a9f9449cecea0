import ./helpers { actions, game_with }
import ./plain_picture { check_picture }
import ./window { in_act, in_own_act }

test "a spectator is drawn with the way that she's heading" {
  expect in_act(1).render().text.contains("(A)↑")
  expect in_act(1).after_keys("  ").text.contains("(A)→")
}

test "her way back is marked, and her arrow points along it once she has stopped following" {
  start = game_with(["", "", "...@"], [Spectator(:ada, [(0, 4), (0, 0)])])
  expect in_own_act(start).after_script("f....").text.count("○") == 4
    and in_own_act(start).after_script("f....").text.contains("(A)\n")
  expect in_own_act(start).after_script("f.....").text.contains("○ (A)←")
  expect in_own_act(start).after_script("f......").text.count("○") == 3
    and in_own_act(start).after_script("f......").text.contains("(A)↓")
  expect in_own_act(start).after_script("f.........").text.count("○") == 0
}

test "the dog faces the way that it's running, and leaves tracks" {
  walled = in_act(2).after_script("vv>>>w<")
  expect walled.game.scene.has_dog_at(Square { x: 6, y: 4 })
  expect walled.square(6, 4) == (`\▄▄●`, " ╯╰→")

  turned = in_act(2).after_script("vv>>>w<>")
  expect turned.game.scene.has_dog_at(Square { x: 7, y: 4 })
  expect turned.square(7, 4) == ("●▄▄/", "←╯╰ ") and turned.square(6, 4).0.contains("∴")
}

test "while he aims, the park shows where the prop would go" {
  expect in_act(1).after_script(">p").text.contains(" → ╌╌╌╌╌╌╌╌╌")
  expect not in_act(1).after_script("p").text.contains("╌")
}

test "each place where the prop would fit has its own arrow, and a tree has none" {
  screen = in_act(3).after_script("s")
  expect screen.square(7, 0) == (" ← ╌", "┌╌┘ ") and screen.square(8, 1) == (" ↓ ╌", "┌╌┘ ")
  expect screen.square(9, 0) == ("▟██▙", "▝▜▛▘")
}

test "a faded prop is dashed, and a mime in danger is marked" {
  expect in_act(1).after_script(".......>p>.....").text.contains("1╌╌╌╌╌╌╌╌╌╌╌")
  expect in_act(1).after_script(".......>p>>...").text.contains("(!)")
}

const after_a_loss = "u takes that turn back, and a starts the act again."

test "a mime who has fallen or been bowled over is sprawled on his square" {
  (act, script, x) = each((1, ">>\r", 11), (8, "...", 9))
  screen = in_act(act).after_script(script)
  expect screen.square(x, 3) == (`\o/ `, "*** ") and screen.message().ends_with(after_a_loss)
}

test "once the dog has the hat, the mime weeps, and the dog shows no hat and no arrow" {
  screen = in_act(2).after_script(".".repeat(12))
  expect screen.square(6, 2) == ("(;) ", `/≡\ `) and screen.square(16, 2) == (`\▄▄●`, " ╯╰ ")
  expect screen.game.scene.has_dog_at(Square { x: 16, y: 2 })
  expect screen.message().ends_with(after_a_loss)
}

test "a spectator doesn't wear the arrow of one who is hidden behind" {
  expect in_act(12).after_script(">fsvv<v>").game.turns == 7
  expect in_act(12).after_script(">fsvv<v>" + each("", ".")).square(3, 6) == ("(B) ", `/█\ `)
  expect in_act(12).after_script(">fsvv<v>.").square(3, 5).0 == "(A)↑"
}

test "the mime doesn't wear the arrow of a spectator beneath him, and his rope still shows" {
  screen = in_act(7).after_script(".".repeat(22) + "^>^^^<.s>>rvv")
  expect screen.text.contains("turn 33,") and screen.square(2, 1) == (`(") `, "─≡─═")
}

test "the hat's brim doesn't show beside a spectator, nor the dog's head beside the mime" {
  on_hat = game_with(["@.h"], [Spectator(:ada, [(2, 0)])])
  beneath = game_with(["@.^.^"], [Spectator(:ada, [(1, 1)])], Stroll([(3, 0)]))
  expect (
    in_own_act(on_hat).render().square(2, 0),
    in_own_act(beneath).after_script("s>>>r>>").square(3, 0),
  ) == (("(A) ", `/█\ `), (`(") `, "─≡─═"))
}

// Every route but the last meets the others at (5, 3).
table Route | corners: List<(Int, Int)> {
  seat      | [(5, 3)]
  across    | [(4, 3), (6, 3)]
  down      | [(5, 2), (5, 4)]
  corner    | [(5, 4), (5, 3), (4, 3)]
  spur      | [(5, 1), (5, 3)]
  aside     | [(5, 5)]
}

type Below = hat | dog(Route) | grass

// Figures seldom share a square in the acts, so here they keep meeting, at first on the grass and
// then beneath the mime on a rope.
test "wherever figures meet, only the one in front is drawn" (routes: [Route; 3], below: Below) {
  start = game_with(
    ["", "", "", if below is :hat { ".@.^.h.^" } else { ".@.^...^" }],
    Person.all.map(person => Spectator(person, routes[Int(person)].corners)),
    if below is :dog(route) { Stroll(route.corners) } else { none },
  )
  var window = in_own_act(start)
  for action in actions("......s>>>r>>>......f......") {
    window.app.request(action)
    check_picture(window.render())
  }

  end = window.app.game
  expect end.scene.mime.square == Square { x: 5, y: 3 } and end.outcome is :playing
}
