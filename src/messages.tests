// The words below the park, a case at a time. narration.tests searches the acts for more.
import ./audience { Person, Spectator }
import ./game { Game }
import ./helpers { game_with, with_ben_and_cleo_seated }
import ./park { Square }
import ./props { Kind }
import ./walkthroughs { before_busy_turn, solutions }
import ./window { in_act, in_own_act, squeezed }

test "the screen says why a step was refused" {
  expect in_act(1).after_keys("kkkh").text.contains("There's a tree in the way")
}

test "a step that's refused takes no turn, and each barrier has its own words" {
  (act, script, turns, message) = each(
    (1, "<".repeat(10), 9, "That's the edge of the park."),
    (7, ">", 0, "The terrace is too high to climb without solid stairs."),
    (10, "v", 0, "Somebody is standing there."),
    (2, "vv>>>w<<", 6, "Your palms meet the wall. Somebody who believes in it is looking."),
  )
  screen = in_act(act).after_script(script)
  expect screen.game.turns == turns and screen.message() == message
}

test "the screen says why a prop was refused" {
  expect in_act(5).after_script("r>").text.contains("You have to be up high to string a rope.")
  expect in_act(4).after_script("s>>p>").text.contains("From up here you can only mime a rope.")
  expect in_act(6).after_script("....w<w<").text.contains("You've already mimed something there.")
}

test "he can't mime a prop that the act doesn't give, or a wall on his hat" {
  expect in_act(1).after_script("w").message() == "You have no wall left to mime in this act."
  expect in_own_act(game_with(["h@"])).after_script("w<").message() == "Not on your hat!"
}

test "a prop that doesn't fit takes no turn and isn't used up, and the next arrow walks" {
  refused = in_act(1).after_script("p>")
  expect refused.game.turns == 0
  expect refused.message()
    == "Not there. A plank goes over the water beside you, for up to three squares."

  walked = in_act(1).after_script("p>>").game
  expect walked.scene.mime.square == Square { x: 10, y: 3 } and walked.repertoire == [Kind.plank]
}

test "with no beckons left, f is refused and takes no turn" {
  screen = in_own_act(with_ben_and_cleo_seated()).after_script("f<<<f").text
  expect screen.contains("You have no beckons left") and screen.contains("turn 4,")

  for number in 1..=8 {
    expect in_act(number).after_script("f").text.contains("You have no beckons left")
    expect in_act(number).after_script("f").text.contains("turn 0,")
  }
}

test "the screen says who saw a prop made" {
  expect in_act(1).after_script(">p>").text.contains("Nobody saw that")
  expect in_act(7).after_script("....<s>>>r>").text.contains("Ada and Ben saw you make rope 2.")
}

test "the screen says who saw a beckon, and how many are left" {
  start = with_ben_and_cleo_seated()
  expect in_own_act(start).after_script("f").text.contains("  Cleo saw you beckon.")
  expect in_own_act(start).after_script("<f").text.contains("Nobody saw you beckon.")
  expect in_own_act(game_with(["@"], Person.all.map(person => Spectator(person, [(1, 1)]))))
    .after_script("f").text
    .contains("Ada, Ben and Cleo saw you beckon.")

  few_props = Game(start.scene, [:plank], beckons: 2)
  expect in_own_act(few_props).render().text.contains("[p] plank ×1   [f] beckon ×2")
  expect in_own_act(few_props).after_script("f").text.contains("[p] plank ×1   [f] beckon ×1")
  expect not in_own_act(few_props).after_script("ff").text.contains("[f]")
    and not in_act(1).render().text.contains("[f]")
}

test "the screen says when a prop fades, and when it's back" {
  expect in_act(1).after_script(".......>p>.....").text.contains("No believer can see plank 1 now.")
  expect in_act(1)
    .after_script(".......>p>" + ".".repeat(21)).text
    .contains("A believer can see plank 1 again.")
}

test "the screen says when it's the dog or a spectator who was caught inside" {
  expect in_act(8)
    .after_script(".w<.........<<<^............v").text
    .contains("Ben sees the dog inside wall 1")
  expect in_act(7)
    .after_script("...^>s^.<v<>...........^>^..v").text
    .contains("Ada sees somebody inside stairs 1")
}

fn after_busy_turn() -> Text {
  squeezed(in_act(6).after_script(before_busy_turn + "p>").text)
}

test "the news of a busy turn is shown to its end" {
  expect after_busy_turn().contains("A believer can see wall 1 again.")
}

test "a prop that nobody saw isn't taken for the wall that she saw him in" {
  expect after_busy_turn().contains("Press u to take it back. Cleo sees you inside wall 2")
}

test "the screen follows what a spectator thinks of a wall" {
  expect in_act(8).after_script(".w<").text.contains("Ben  sees you  holds up wall 1")
  expect in_act(8).after_script(".w<......").text.contains("Ben            remembers wall 1")

  caught = in_act(8).after_script(".w<............<").text
  expect caught.contains("Ben sees you inside wall 1, and loses faith in it!")
  expect caught.contains("doubts wall 1")
}

test "of two believers, only the one who can see the prop is said to hold it up" {
  lines = in_act(7).after_script("....<s>>>r>>>>>>>>>>>").text.lines().map(squeezed)
  expect lines.any(line => line.starts_with("Ada") and line.ends_with("remembers stairs 1, rope 2"))
  expect lines.any(line => line.starts_with("Ben") and line.contains("holds up rope 2"))
}

test "her line says that she follows, and then that she's going back" {
  start = game_with(["", "", "...@"], [Spectator(:ada, [(0, 4), (0, 0)])])
  turns = each(1..=11)
  state = if turns <= 5 {
    "follows ({6 - turns}); "
  } else if turns <= 9 {
    "going back; "
  } else {
    ""
  }

  expect squeezed(in_own_act(start).after_script("f" + ".".repeat(turns - 1)).line_of("Ada"))
    == "Ada sees you {state}has seen nothing made"
}

test "the screen says how an act was lost" {
  expect in_act(4).after_script("s>>.\r").text.contains("You hang in the air")
  expect in_act(2).after_script("..............").text.contains("The dog runs off with your hat.")
  expect in_act(8).after_script("....").text.contains("The dog bowls you over.")
}

test "a win over par gets a lesser star" {
  screen = in_act(1).after_script(".".repeat(22) + solutions[0]).text
  expect screen.contains("Bravo! You reached your hat in 36 turns.")
    and screen.contains("☆" + "·".repeat(solutions.size - 1))
}

test "a win in par improves on a lesser star, and undo doesn't take it away" {
  win = ">.......p>>>>>>"
  slow = ".".repeat(22) + win
  expect in_act(1).after_script(slow).heading().contains("☆")

  better = in_act(1).after_script(slow + "a" + win)
  expect better.message()
    == "A flawless performance! You reached your hat in 14 turns.\nEnter begins the next act."
  expect better.square(15, 3) == ("▄█▄ ", `\☺/ `) and better.heading().contains("★")

  undone = in_act(1).after_script(slow + "a" + win + "u")
  expect undone.game.turns == 13 and undone.heading().contains("★")
}

test "the last words of the game are shown to their end, whichever act is won last" {
  first = each(0..solutions.size)
  scripts = solutions[first..] + solutions[..first]
  screen = in_act(first + 1).after_script(scripts.join("\r")).text
  expect screen.contains("That's every hat in the park") and screen.contains("an encore.")
}
