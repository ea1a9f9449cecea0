// Taking turns back with u, Backspace and a, and redoing them with y.
import ./game { Game }
import ./helpers { with_ben_and_cleo_seated }
import ./park { Square }
import ./props { Kind }
import ./walkthroughs { solutions }
import ./window { in_act, in_own_act, squeezed }

const no_redo = "There's no turn to redo."

test "undo puts a follower back in her seat, and gives the beckon back" {
  start = Game(with_ben_and_cleo_seated().scene, [], beckons: 1)
  expect in_own_act(start).after_script("f<<<fuuuu").text == in_own_act(start).render().text
  expect in_own_act(start).after_script("f<<<fuuuuf").text
    == in_own_act(start).after_script("f").text
}

test "Backspace takes back a turn whichever byte it sends, and h still walks" {
  for (keys, turns) in [("", 3), ("\x08", 2), ("\x08\x7f", 1), ("\x08\x7fyy", 3)] {
    expect in_act(1).after_script("..." + keys).game.turns == turns
  }

  walked = in_act(1).after_script("...\x08\x7fyyh").game
  expect walked.turns == 4 and walked.scene.mime.square == Square { x: 8, y: 3 }
}

test "Backspace cancels a prop that was chosen, and does nothing behind the rules" {
  backspace = each("\x7f", "\x08")
  expect in_act(1).after_script(">p{backspace}").game.turns == 0

  walked = in_act(1).after_script(">p{backspace}<").game
  expect walked.scene.mime.square == Square { x: 8, y: 3 } and walked.repertoire == [Kind.plank]
  expect in_act(1).after_script(">p{backspace}<?{backspace}\x1b").game.turns == 1
}

test "y redoes the turns that were taken back, one at a time, and then says that there are none" {
  (keys, turns, x, y) = each(("", 1, 1, 3), ("y", 2, 1, 2), ("yy", 3, 2, 2), ("yyy", 3, 2, 2))
  now = in_act(1).after_script("...uu" + keys).game
  expect now.turns == turns and now.scene.spectators[0].place.square == Square { x, y }
  expect in_act(1).after_script("...uu" + keys).text.contains(no_redo) == (keys == "yyy")
}

test "a redone turn can be taken back, and redone once more" {
  expect in_act(1).after_script(">^<uuyu").text == in_act(1).after_script(">").text
  expect in_act(1).after_script(">^<uuyuyy").text == in_act(1).after_script(">^<").text
}

test "a redone prop is used up again, and seen again" {
  undone = in_act(1).after_script(">.......p>u").game
  expect undone.scene.props.is_empty() and undone.repertoire == [Kind.plank]

  redone = in_act(1).after_script(">.......p>uy").game
  expect redone.turns == 9 and redone.scene.is_solid(0)
  screen = in_act(1).after_script(">.......p>uy").text
  expect screen.contains("You can mime: nothing more")
    and screen.contains("Ada saw you make plank 1.")
}

test "a redone beckon is used up again, and followed again" {
  now = in_act(9).after_script("f>>>uuuuyy").game
  expect now.turns == 2 and now.scene.mime.square == Square { x: 8, y: 3 } and now.beckons == 0
  expect now.scene.spectators[0].place.square == Square { x: 6, y: 4 }
  expect squeezed(in_act(9).after_script("f>>>uuuuyy").line_of("Ada")).contains("follows (4)")
}

test "a beckon is reported on its own turn, and on no other, however that turn is reached" {
  (script, is_reported) =
    each(("f>u", true), ("fuy", true), ("f>", false), ("fu", false), (">fu", false), ("fu>", false))
  expect in_act(9).after_script(script).message().contains("you beckon.") == is_reported
}

test "a loss to the dog is redone, and its message stays when there's no more to redo" {
  script = ".".repeat(12)
  undone = in_act(2).after_script(script + "u").game
  expect undone.turns == 11 and undone.scene.has_dog_at(Square { x: 16, y: 4 })
  expect in_act(2).after_script(script).text.contains("The dog runs off with your hat.")
  expect in_act(2).after_script(script + each("uy", "uyy")).text
    == in_act(2).after_script(script).text
}

test "y holds a fall back, however often it's pressed, and Enter plays it as before" {
  expect in_act(1).after_script(">>\ru" + each("y", "yyy", "uyy", "y\x1by", "yuyy")).text
    == in_act(1).after_script(">>").text
  expect in_act(1).after_script(">>").text.contains("You would fall!")
  expect in_act(1).after_script(">>\ruy\r" + each("", "y", "uy\r")).text
    == in_act(1).after_script(">>\r").text
}

test "after a, y goes through the whole attempt, and leaves the applause on the screen" {
  win = "f>>>p>>>>>>"
  expect in_act(9).after_script(win + "uuaa").text == in_act(9).after_script(win + "a").text
  expect in_act(9).after_script(win + "uuaa").game.turns == 0
  expect in_act(9).after_script(win + "uuaa" + "y".repeat(9)).game.outcome is :playing
  expect in_act(9).after_script(win).text.contains("You reached your hat in 10 turns.")
  expect in_act(9).after_script(win + "uuaa" + "y".repeat(each(10, 11))).text
    == in_act(9).after_script(win).text
}

test "a new turn forgets what was waiting to be redone, even if it's the same move" {
  now = in_act(1).after_script(">^<uu^y").game
  expect now.turns == 2 and now.scene.mime.square == Square { x: 10, y: 2 }
  expect in_act(1).after_script(">^<uu^y").text.contains(no_redo)
}

test "a new turn after a forgets the whole attempt" {
  expect in_act(1).after_script(">^<a>y").text.contains(no_redo)
    and in_act(1).after_script(">^<a>y").game.turns == 1
}

test "going to another act forgets what was waiting to be redone" {
  (script, title) = each((">uny", "Act 2:"), (">unyby", "Act 1:"), (solutions[0] + "\ry", "Act 2:"))
  screen = in_act(1).after_script(script).text
  expect screen.contains(title) and screen.contains("turn 0,") and screen.contains(no_redo)
}

test "a refused move, the rules and choosing a prop forget nothing, and y cancels the choice" {
  script = ">^uf?\x1bpy"
  redone = in_act(1).after_script(script).game
  expect redone.turns == 2 and redone.scene.mime.square == Square { x: 10, y: 2 }

  walked = in_act(1).after_script(script + "<").game
  expect walked.scene.mime.square == Square { x: 9, y: 2 } and walked.repertoire == [Kind.plank]
  expect in_act(1).after_script("py>").text == in_act(1).after_script(">").text
}

test "a move that's held back is never redone, and forgets nothing unless it's confirmed" {
  expect in_act(1).after_script(">^u>y" + each("", "\r")).text == in_act(1).after_script(">^").text
  expect in_act(1).after_script(">>y\r").text == in_act(1).after_script(">y").text
  expect in_act(1).after_script(">^u>\ruy").text == in_act(1).after_script(">>").text
}
