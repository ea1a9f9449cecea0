import ./helpers { game_with }
import ./window { in_act, in_own_act }

test "a spectator is drawn with the way that she's heading" {
  expect in_act(1).render().text.contains("(A)↑")
  expect in_act(1).after_keys("  ").text.contains("(A)→")
}

test "her way back is marked, and her arrow points along it once she has stopped following" {
  start = game_with(["", "", "...@"], [Spectator(:ada, [(0, 4), (0, 0)])])
  expect in_own_act(start).after_script("f....").text.count("○") == 4
    and in_own_act(start).after_script("f....").text.contains("(A)\n")
  expect in_own_act(start).after_script("f.....").text.contains("○ (A)←")
  expect in_own_act(start).after_script("f......").text.count("○") == 3
    and in_own_act(start).after_script("f......").text.contains("(A)↓")
  expect in_own_act(start).after_script("f.........").text.count("○") == 0
}

test "while he aims, the park shows where the prop would go" {
  expect in_act(1).after_script(">p").text.contains(" → ╌╌╌╌╌╌╌╌╌")
  expect not in_act(1).after_script("p").text.contains("╌")
}

test "a faded prop is dashed, and a mime in danger is marked" {
  expect in_act(1).after_script(".......>p>.....").text.contains("1╌╌╌╌╌╌╌╌╌╌╌")
  expect in_act(1).after_script(".......>p>>...").text.contains("(!)")
}

test "a spectator doesn't wear the arrow of one who is hidden behind" {
  expect in_act(12).after_script(">fsvv<v>").game.turns == 7
  expect in_act(12).after_script(">fsvv<v>" + each("", ".")).square(3, 6) == ("(B) ", `/█\ `)
  expect in_act(12).after_script(">fsvv<v>.").square(3, 5).0 == "(A)↑"
}

test "the mime doesn't wear the arrow of a spectator beneath him, and his rope still shows" {
  screen = in_act(7).after_script(".".repeat(22) + "^>^^^<.s>>rvv")
  expect screen.text.contains("turn 33,") and screen.square(2, 1) == (`(") `, "─≡─═")
}

test "the hat's brim doesn't show beside a spectator, nor the dog's head beside the mime" {
  on_hat = game_with(["@.h"], [Spectator(:ada, [(2, 0)])])
  beneath = game_with(["@.^.^"], [Spectator(:ada, [(1, 1)])], Stroll([(3, 0)]))
  expect (
    in_own_act(on_hat).render().square(2, 0),
    in_own_act(beneath).after_script("s>>>r>>").square(3, 0),
  ) == (("(A) ", `/█\ `), (`(") `, "─≡─═"))
}
