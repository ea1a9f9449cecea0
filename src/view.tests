import ./acts
import ./audience { Spectator }
import ./game { Game }
import ./helpers { game_with, keys_for, solutions }
import ./park { Square }
import ./stroll { Stroll }
import ./window { in_act, in_own_act, squeezed }

test "the arrows, in both forms that terminals send, do the same as h, j, k and l" {
  (ending, letter) = each(("A", "k"), ("B", "j"), ("C", "l"), ("D", "h"))
  arrow = each("\x1b[", "\x1bO") + ending
  expect in_act(1).after_keys(arrow).text == in_act(1).after_keys(letter).text
  expect in_act(1).after_keys(arrow).text != in_act(1).render().text
}

test "the screen says why a step was refused" {
  expect in_act(1).after_keys("kkkh").text.contains("There's a tree in the way")
}

test "a spectator is drawn with the way that she's heading" {
  expect in_act(1).render().text.contains("(A)↑")
  expect in_act(1).after_keys("  ").text.contains("(A)→")
}

test "a prop's key and then a direction mimes it, unless Esc comes between" {
  expect in_act(1).after_keys("p").text.contains("Which way?")
  expect in_act(1).after_keys("l        pl").text.contains("1▄▄▄▄▄▄▄▄▄▄▄")
  expect in_act(1).after_keys("p\x1bl").text == in_act(1).after_keys("l").text
}

test "stepping into the pond takes Enter, and u takes it back" {
  expect in_act(1).after_keys("lll").text.contains("You would fall!")
  expect in_act(1).after_keys("lll\r").text.contains("Splash!")
  expect in_act(1).after_keys("lll\ru").text == in_act(1).after_keys("l").text
}

test "the screen warns before the plank fades" {
  expect not in_act(1).after_keys("l        pll ").text.contains("WARNING")
  expect in_act(1).after_keys("l        pll  ").text.contains("WARNING")
}

test "the banner names the prop and who holds it up, whatever else is being said" {
  screen = in_act(1).after_script(">........p>>.." + each("", ".", "w")).text
  expect screen.contains("WARNING: plank 1, held up by Ada, will fade next turn!")
}

test "the hint is hidden while the banner is up, and only then" {
  expect in_act(1).after_script(">........p>>.").text.contains("Stand at the pond's edge")
  expect not in_act(1).after_script(">........p>>..").text.contains("Stand at the pond's edge")
  expect in_act(1).after_script(">........p>>..<").text.contains("No believer can see plank 1 now.")
  expect in_act(1).after_script(">........p>>..<.").text.contains("Stand at the pond's edge")
}

test "the longest banner fits on the screen" {
  leaving = Person.all.map(person => Spectator(person, [(person.sight - 1, 1), (12, 1)]))
  expect in_own_act(game_with(["@"], leaving))
    .after_script("s>>").text
    .contains("WARNING: stairs 1, held up by Ada, Ben and Cleo, will fade next turn!")
}

test "the whole game can be played from the keyboard" {
  screen = in_act(1).after_script(solutions.join("\r")).text
  expect screen.contains("That's every hat in the park")
    and screen.contains("★".repeat(solutions.size))
}

test "a win over par gets a lesser star" {
  screen = in_act(1).after_script(".".repeat(22) + solutions[0]).text
  expect screen.contains("Bravo! You reached your hat in 36 turns.")
    and screen.contains("☆" + "·".repeat(solutions.size - 1))
}

test "n, b and a choose the act" {
  expect in_act(1).after_keys("nnb").text.contains("Act 2: The Invisible Wall")
  expect in_act(1).after_keys("njja").text == in_act(1).after_keys("n").text
}

test "every hint fits on the screen" {
  for index, act in acts.all() {
    expect squeezed(in_act(index + 1).render().text).contains(act.hint)
  }
}

test "a small window says so, and plays no turns" {
  screen = in_act(1, size: each((79, 24), (80, 23))).after_keys("ll ")
  expect screen.text.contains("Enlarge the window") and screen.game.turns == 0
}

test "a screen of any size can be drawn" (columns: u8, rows: u8) {
  _ = in_act(1, size: (Int(columns), Int(rows))).after_keys("l")
}

test "the screen says who saw a prop made" {
  expect in_act(1).after_script(">p>").text.contains("Nobody saw that")
  expect in_act(7).after_script("....<s>>>r>").text.contains("Ada and Ben saw you make rope 2.")
}

test "the screen follows what a spectator thinks of a wall" {
  expect in_act(8).after_script(".w<").text.contains("Ben  sees you  holds up wall 1")
  expect in_act(8).after_script(".w<......").text.contains("Ben            remembers wall 1")

  caught = in_act(8).after_script(".w<............<").text
  expect caught.contains("Ben sees you inside wall 1, and loses faith in it!")
  expect caught.contains("doubts wall 1")
}

test "the screen says when a prop fades, and when it's back" {
  expect in_act(1).after_script(".......>p>.....").text.contains("No believer can see plank 1 now.")
  expect in_act(1)
    .after_script(".......>p>" + ".".repeat(21)).text
    .contains("A believer can see plank 1 again.")
}

test "while he aims, the park shows where the prop would go" {
  expect in_act(1).after_script(">p").text.contains(" → ╌╌╌╌╌╌╌╌╌")
  expect not in_act(1).after_script("p").text.contains("╌")
}

test "a faded prop is dashed, and a mime in danger is marked" {
  expect in_act(1).after_script(".......>p>.....").text.contains("1╌╌╌╌╌╌╌╌╌╌╌")
  expect in_act(1).after_script(".......>p>>...").text.contains("(!)")
}

test "the rules fit on the screen, and no turn is played behind them" {
  screen = in_act(1).after_keys("?").text
  expect narration.rules.lines().all(line => screen.contains(line))
  expect in_act(1).after_keys("?lll " + each("?", "\x1b")).text == in_act(1).render().text
}

test "no keys make the mime fall, apart from Enter after a warning" (
  act: u8,
  known: u8,
  choices: List<u8>,
) {
  index = Int(act) % solutions.size
  var window = in_act(index + 1)
  window.send_keys(keys_for(solutions[index].first_bytes(Int(known) % 32)))
  var screen = window.render()
  for choice in choices.first_items(60) {
    events = window.session.active_events()
    event = events[choice % events.size]
    was_playing = screen.game.outcome is :playing
    was_warned = screen.text.contains("You would fall!") and not window.session.has_quit()
    window.session.send_event(event)
    screen = window.render()
    has_just_fallen = was_playing and screen.game.outcome is :fell
    expect has_just_fallen == (was_warned and event is :key(:enter, _))
  }
}

test "no prop can be chosen once the act is over" {
  expect in_act(1).after_keys("ll\rp").text == in_act(1).after_keys("ll\r").text
}

test "the first act can be won as README.md says" {
  expect in_act(1)
    .after_script(">.......p>>>>>>").text
    .contains("You reached your hat in 14 turns.")
}

test "the screen says why a prop was refused" {
  expect in_act(5).after_script("r>").text.contains("You have to be up high to string a rope.")
  expect in_act(4).after_script("s>>p>").text.contains("From up here you can only mime a rope.")
  expect in_act(6).after_script("....w<w<").text.contains("You've already mimed something there.")
}

test "the screen says how an act was lost" {
  expect in_act(4).after_script("s>>.\r").text.contains("You hang in the air")
  expect in_act(2).after_script("..............").text.contains("The dog runs off with your hat.")
  expect in_act(8).after_script("....").text.contains("The dog bowls you over.")
}

test "the news of a busy turn is shown to its end" {
  screen = squeezed(in_act(6).after_script("...^^w<.vw>......>p>").text)
  expect screen.contains("A believer can see wall 1 again.")
}

test "the last words of the game are shown to their end, whichever act is won last" {
  first = each(0..solutions.size)
  scripts = solutions[first..] + solutions[..first]
  screen = in_act(first + 1).after_script(scripts.join("\r")).text
  expect screen.contains("That's every hat in the park") and screen.contains("an encore.")
}

test "a prop that nobody saw isn't taken for the wall that she saw him in" {
  screen = squeezed(in_act(6).after_script("...^^w<.vw>......>p>").text)
  expect screen.contains("Press u to take it back. Cleo sees you inside wall 2")
}

test "the screen says when it's the dog or a spectator who was caught inside" {
  expect in_act(8)
    .after_script(".w<.........<<<^............v").text
    .contains("Ben sees the dog inside wall 1")
  expect in_act(7)
    .after_script("...^>s^.<v<>...........^>^..v").text
    .contains("Ada sees somebody inside stairs 1")
}

test "of two believers, only the one who can see the prop is said to hold it up" {
  lines = in_act(7).after_script("....<s>>>r>>>>>>>>>>>").text.lines().map(squeezed)
  expect lines.any(line => line.starts_with("Ada") and line.ends_with("remembers stairs 1, rope 2"))
  expect lines.any(line => line.starts_with("Ben") and line.contains("holds up rope 2"))
}

test "her line says that she follows, and then that she's going back" {
  start = game_with(["", "", "...@"], [Spectator(:ada, [(0, 4), (0, 0)])])
  turns = each(1..=11)
  state = if turns <= 5 {
    "follows ({6 - turns}); "
  } else if turns <= 9 {
    "going back; "
  } else {
    ""
  }

  expect squeezed(in_own_act(start).after_script("f" + ".".repeat(turns - 1)).line_of("Ada"))
    == "Ada sees you {state}has seen nothing made"
}

test "her way back is marked, and her arrow points along it once she has stopped following" {
  start = game_with(["", "", "...@"], [Spectator(:ada, [(0, 4), (0, 0)])])
  expect in_own_act(start).after_script("f....").text.count("○") == 4
    and in_own_act(start).after_script("f....").text.contains("(A)\n")
  expect in_own_act(start).after_script("f.....").text.contains("○ (A)←")
  expect in_own_act(start).after_script("f......").text.count("○") == 3
    and in_own_act(start).after_script("f......").text.contains("(A)↓")
  expect in_own_act(start).after_script("f.........").text.count("○") == 0
}

fn with_ben_and_cleo_seated() -> Game {
  game_with([".....@"], [Spectator(:ben, [(0, 0)]), Spectator(:cleo, [(11, 0)])], beckons: 1)
}

test "the screen says who saw a beckon, and how many are left" {
  start = with_ben_and_cleo_seated()
  expect in_own_act(start).after_script("f").text.contains("  Cleo saw you beckon.")
  expect in_own_act(start).after_script("<f").text.contains("Nobody saw you beckon.")
  expect in_own_act(game_with(["@"], Person.all.map(person => Spectator(person, [(1, 1)]))))
    .after_script("f").text
    .contains("Ada, Ben and Cleo saw you beckon.")

  few_props = Game(start.scene, [:plank], beckons: 2)
  expect in_own_act(few_props).render().text.contains("[p] plank ×1   [f] beckon ×2")
  expect in_own_act(few_props).after_script("f").text.contains("[p] plank ×1   [f] beckon ×1")
  expect not in_own_act(few_props).after_script("ff").text.contains("[f]")
    and not in_act(1).render().text.contains("[f]")
}

test "with no beckons left, f is refused and takes no turn" {
  screen = in_own_act(with_ben_and_cleo_seated()).after_script("f<<<f").text
  expect screen.contains("You have no beckons left") and screen.contains("turn 4,")

  for number in 1..=8 {
    expect in_act(number).after_script("f").text.contains("You have no beckons left")
    expect in_act(number).after_script("f").text.contains("turn 0,")
  }
}

test "undo puts a follower back in her seat, and gives the beckon back" {
  start = Game(with_ben_and_cleo_seated().scene, [], beckons: 1)
  expect in_own_act(start).after_script("f<<<fuuuu").text == in_own_act(start).render().text
  expect in_own_act(start).after_script("f<<<fuuuuf").text
    == in_own_act(start).after_script("f").text
}

test "the banner is up just before a follower's return drops him, and names the cause" {
  river = ".....~~~"
  start = game_with(
    [river, river, "....@~~~", river, river, river, river, ".....~~~..........h"],
    [Spectator(:ben, [(2, 2), (0, 2)])],
  )
  for waits in 0..6 {
    expect not in_own_act(start).after_script("p>f>" + ".".repeat(waits)).text.contains("WARNING")
  }

  banner = "WARNING: plank 1, held up by Ben, will fade next turn!"
  expect in_own_act(start).after_script("p>f>......").text.contains(banner)
  held = in_own_act(start).after_script("p>f>.......").text
  expect held.contains(banner) and held.contains("You would fall!")
  expect in_own_act(start).after_script("p>f>.......\r").text.contains("Splash!")

  // He can save himself by beckoning again.
  expect not in_own_act(start).after_script("p>f>......f").text.contains("fall")
}

test "a beckon that would end in a fall is held back" {
  // Cleo's first step towards the mime would put the tree between them.
  start = game_with(["..#", "...@~"], [Spectator(:cleo, [(0, 0)])])
  expect not in_own_act(start).after_script("p>>").text.contains("WARNING")
  expect in_own_act(start).after_script("p>>f").text.contains("You would fall!")
  expect in_own_act(start).after_script("p>>f\r").text.contains("Splash!")
}

const no_redo = "There's no turn to redo."

test "y redoes the turns that were taken back, one at a time, and then says that there are none" {
  (keys, turns, x, y) = each(("", 1, 1, 3), ("y", 2, 1, 2), ("yy", 3, 2, 2), ("yyy", 3, 2, 2))
  now = in_act(1).after_script("...uu" + keys).game
  expect now.turns == turns and now.scene.spectators[0].place.square == Square { x, y }
  expect in_act(1).after_script("...uu" + keys).text.contains(no_redo) == (keys == "yyy")
}

test "a redone turn can be taken back, and redone once more" {
  expect in_act(1).after_script(">^<uuyu").text == in_act(1).after_script(">").text
  expect in_act(1).after_script(">^<uuyuyy").text == in_act(1).after_script(">^<").text
}

test "a redone prop is used up again, and seen again" {
  undone = in_act(1).after_script(">.......p>u").game
  expect undone.scene.props.is_empty() and undone.repertoire == [Kind.plank]

  redone = in_act(1).after_script(">.......p>uy").game
  expect redone.turns == 9 and redone.scene.is_solid(0)
  screen = in_act(1).after_script(">.......p>uy").text
  expect screen.contains("You can mime: nothing more")
    and screen.contains("Ada saw you make plank 1.")
}

test "a redone beckon is used up again, and followed again" {
  now = in_act(9).after_script("f>>>uuuuyy").game
  expect now.turns == 2 and now.scene.mime.square == Square { x: 8, y: 3 } and now.beckons == 0
  expect now.scene.spectators[0].place.square == Square { x: 6, y: 4 }
  expect squeezed(in_act(9).after_script("f>>>uuuuyy").line_of("Ada")).contains("follows (4)")
}

test "a new turn forgets what was waiting to be redone, even if it's the same move" {
  now = in_act(1).after_script(">^<uu^y").game
  expect now.turns == 2 and now.scene.mime.square == Square { x: 10, y: 2 }
  expect in_act(1).after_script(">^<uu^y").text.contains(no_redo)
}

test "a refused move, the rules and choosing a prop forget nothing, and y cancels the choice" {
  script = ">^uf?\x1bpy"
  redone = in_act(1).after_script(script).game
  expect redone.turns == 2 and redone.scene.mime.square == Square { x: 10, y: 2 }

  walked = in_act(1).after_script(script + "<").game
  expect walked.scene.mime.square == Square { x: 9, y: 2 } and walked.repertoire == [Kind.plank]
  expect in_act(1).after_script("py>").text == in_act(1).after_script(">").text
}

test "going to another act forgets what was waiting to be redone" {
  (script, title) = each((">uny", "Act 2:"), (">unyby", "Act 1:"), (solutions[0] + "\ry", "Act 2:"))
  screen = in_act(1).after_script(script).text
  expect screen.contains(title) and screen.contains("turn 0,") and screen.contains(no_redo)
}

test "a loss to the dog is redone, and its message stays when there's no more to redo" {
  script = ".".repeat(12)
  undone = in_act(2).after_script(script + "u").game
  expect undone.turns == 11 and undone.scene.has_dog_at(Square { x: 16, y: 4 })
  expect in_act(2).after_script(script).text.contains("The dog runs off with your hat.")
  expect in_act(2).after_script(script + each("uy", "uyy")).text
    == in_act(2).after_script(script).text
}

test "y holds a fall back, however often it's pressed, and Enter plays it as before" {
  expect in_act(1).after_script(">>\ru" + each("y", "yyy", "uyy", "y\x1by", "yuyy")).text
    == in_act(1).after_script(">>").text
  expect in_act(1).after_script(">>").text.contains("You would fall!")
  expect in_act(1).after_script(">>\ruy\r" + each("", "y", "uy\r")).text
    == in_act(1).after_script(">>\r").text
}

test "a move that's held back is never redone, and forgets nothing unless it's confirmed" {
  expect in_act(1).after_script(">^u>y" + each("", "\r")).text == in_act(1).after_script(">^").text
  expect in_act(1).after_script(">>y\r").text == in_act(1).after_script(">y").text
  expect in_act(1).after_script(">^u>\ruy").text == in_act(1).after_script(">>").text
}

test "after a, y goes through the whole attempt, and leaves the applause on the screen" {
  win = "f>>>p>>>>>>"
  expect in_act(9).after_script(win + "uuaa").text == in_act(9).after_script(win + "a").text
  expect in_act(9).after_script(win + "uuaa").game.turns == 0
  expect in_act(9).after_script(win + "uuaa" + "y".repeat(9)).game.outcome is :playing
  expect in_act(9).after_script(win).text.contains("You reached your hat in 10 turns.")
  expect in_act(9).after_script(win + "uuaa" + "y".repeat(each(10, 11))).text
    == in_act(9).after_script(win).text
}

test "a new turn after a forgets the whole attempt" {
  expect in_act(1).after_script(">^<a>y").text.contains(no_redo)
    and in_act(1).after_script(">^<a>y").game.turns == 1
}

test "y is listed in the bottom row, which fits, and on the rules page" {
  expect in_act(1).render().text.lines()[23].trim()
    == "arrows walk  space wait  u undo  y redo  a again  n/b acts  ? rules  q quit"
  expect in_act(1).after_keys("?").text.contains("y      redo a turn")
    and not in_act(1).after_keys("?").text.contains("…")
}

// Returns the one style that all of this text is drawn in, spaces included.
fn style_of(text: Str, frame: tui.Frame) -> Style {
  runs = frame.runs().flat_map(row => row.filter(run => run.text.contains(text)))
  [run] = runs else panic("it isn't drawn just once, in one style")
  run.style
}

test "each spectator's line is in her color, on the dark of unlit grass" {
  (name, color) = each(("Ada ", u8(226)), ("Ben ", u8(215)), ("Cleo ", u8(159)))
  screen = in_act(7).render()
  expect style_of(screen.line_of(name), screen.frame)
    == Style { color: :numbered(color), background: :numbered(233) }
}

test "the stars are yellow, on the dark of unlit grass" {
  frame = in_act(1).after_script(">.......p>>>>>>").frame
  expect style_of("★" + "·".repeat(11), frame)
    == Style { color: :yellow, background: :numbered(233) }
}

test "the hint and the keys are in the terminal's own colors, and the banner in red" {
  frame = in_act(7).render().frame
  expect style_of("Cleo has the best seat", frame) == Style {}
  expect style_of("arrows walk  space wait", frame) == Style { dim: true }
  expect style_of("WARNING", in_act(1).after_script(">........p>>..").frame)
    == Style { color: :red, bold: true, reverse: true }
}

test "Backspace takes back a turn whichever byte it sends, and h still walks" {
  for (keys, turns) in [("", 3), ("\x08", 2), ("\x08\x7f", 1), ("\x08\x7fyy", 3)] {
    expect in_act(1).after_script("..." + keys).game.turns == turns
  }

  walked = in_act(1).after_script("...\x08\x7fyyh").game
  expect walked.turns == 4 and walked.scene.mime.square == Square { x: 8, y: 3 }
}

test "Backspace cancels a prop that was chosen, and does nothing behind the rules" {
  backspace = each("\x7f", "\x08")
  expect in_act(1).after_script(">p{backspace}").game.turns == 0

  walked = in_act(1).after_script(">p{backspace}<").game
  expect walked.scene.mime.square == Square { x: 8, y: 3 } and walked.repertoire == [Kind.plank]
  expect in_act(1).after_script(">p{backspace}<?{backspace}\x1b").game.turns == 1
}

test "a spectator doesn't wear the arrow of one who is hidden behind" {
  expect in_act(12).after_script(">fsvv<v>").game.turns == 7
  expect in_act(12).after_script(">fsvv<v>" + each("", ".")).square(3, 6) == ("(B) ", `/█\ `)
  expect in_act(12).after_script(">fsvv<v>.").square(3, 5).0 == "(A)↑"
}

test "the mime doesn't wear the arrow of a spectator beneath him, and his rope still shows" {
  screen = in_act(7).after_script(".".repeat(22) + "^>^^^<.s>>rvv")
  expect screen.text.contains("turn 33,") and screen.square(2, 1) == (`(") `, "─≡─═")
}

test "the hat's brim doesn't show beside a spectator, nor the dog's head beside the mime" {
  on_hat = game_with(["@.h"], [Spectator(:ada, [(2, 0)])])
  beneath = game_with(["@.^.^"], [Spectator(:ada, [(1, 1)])], Stroll([(3, 0)]))
  expect (
    in_own_act(on_hat).render().square(2, 0),
    in_own_act(beneath).after_script("s>>>r>>").square(3, 0),
  ) == (("(A) ", `/█\ `), (`(") `, "─≡─═"))
}
