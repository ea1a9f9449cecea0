// What each key does, and how the screen is laid out. What's on it is tested in messages.tests,
// warnings.tests, picture.tests and colors.tests, and going back and forth in undo.tests.
import ./acts
import ./park { Square }
import ./props { Prop }
import ./walkthroughs { solutions }
import ./window { in_act, squeezed }

test "the arrows, in both forms that terminals send, do the same as h, j, k and l" {
  (ending, letter) = each(("A", "k"), ("B", "j"), ("C", "l"), ("D", "h"))
  arrow = each("\x1b[", "\x1bO") + ending
  expect in_act(1).after_keys(arrow).text == in_act(1).after_keys(letter).text
  expect in_act(1).after_keys(arrow).text != in_act(1).render().text
}

test "a prop's key and then a direction mimes it, unless Esc comes between" {
  expect in_act(1).after_keys("p").text.contains("Which way?")
  expect in_act(1).after_keys("l        pl").text.contains("1▄▄▄▄▄▄▄▄▄▄▄")
  expect in_act(1).after_keys("p\x1bl").text == in_act(1).after_keys("l").text
}

test "another prop's key changes his choice, and a wait drops it" {
  expect in_act(4).after_script("ps").message()
    == "Which way? Press an arrow, or Esc.\nStairs go on the grass beside you."

  square = Square { x: 4, y: 3 }
  mimed = in_act(4).after_script("ps>").game
  expect mimed.scene.props == [Prop { kind: :stairs, squares: [square] }]
  expect mimed.repertoire == [Kind.plank]

  walked = in_act(4).after_script("ps.>").game
  expect walked.turns == 2 and walked.scene.mime.square == square
  expect walked.repertoire == [Kind.plank, :stairs]
}

test "no prop can be chosen once the act is over" {
  expect in_act(1).after_keys("ll\rp").text == in_act(1).after_keys("ll\r").text
}

test "n, b and a choose the act" {
  expect in_act(1).after_keys("nnb").text.contains("Act 2: The Invisible Wall")
  expect in_act(1).after_keys("njja").text == in_act(1).after_keys("n").text
}

test "the first act can be won as README.md says" {
  planked = in_act(1).after_script(">.......p>")
  expect planked.heading() == "Act 1: The Plank {"·".repeat(12)} turn 9, par 14"
  expect planked.line_of("Ada") == "Ada  sees you  holds up plank 1"
  expect planked.message() == "Ada saw you make plank 1."

  won = in_act(1).after_script(">.......p>>>>>>")
  expect won.text.contains("A flawless performance! You reached your hat in 14 turns.")
}

test "the whole game can be played from the keyboard" {
  screen = in_act(1).after_script(solutions.join("\r")).text
  expect screen.contains("That's every hat in the park")
    and screen.contains("★".repeat(solutions.size))
}

test "after the last act, Enter begins the first, and the star stays" {
  win = "v>vf>.^^w<>s^^>r>" + ">".repeat(10)
  won = in_act(12).after_script(win).game
  expect won.outcome is :won and won.turns == 24
  expect in_act(12).after_script(win + "\r").heading()
    == "Act 1: The Plank {"·".repeat(11)}★ turn 0, par 14"
}

test "the rules fit on the screen, and no turn is played behind them" {
  screen = in_act(1).after_keys("?").text
  expect narration.rules.lines().all(line => screen.contains(line))
  expect in_act(1).after_keys("?lll " + each("?", "\x1b")).text == in_act(1).render().text
}

test "y is listed in the bottom row, which fits, and on the rules page" {
  expect in_act(1).render().text.lines()[23].trim()
    == "arrows walk  space wait  u undo  y redo  a again  n/b acts  ? rules  q quit"
  expect in_act(1).after_keys("?").text.contains("y      redo a turn")
    and not in_act(1).after_keys("?").text.contains("…")
}

test "every hint fits on the screen" {
  for index, act in acts.all() {
    expect squeezed(in_act(index + 1).render().text).contains(act.hint)
  }
}

test "a small window says so, and plays no turns" {
  screen = in_act(1, size: each((79, 24), (80, 23))).after_keys("ll ")
  expect screen.text.contains("Enlarge the window") and screen.game.turns == 0
}

test "a screen of any size can be drawn" (columns: u8, rows: u8) {
  _ = in_act(1, size: (Int(columns), Int(rows))).after_keys("l")
}
