// A Session runs the view with no terminal.
import ./acts { Act }
import ./audience { Spectator }
import ./game { Game }
import ./helpers { game_with, keys_for, solutions }
import ./park { Square }
import ./stroll { Stroll }

// Returns the text on the screen after these keys are typed.
fn screen_after(keys: Str, size: (Int, Int) = (80, 24)) -> Text {
  screen_of(App(acts.all()), keys, size)
}

// The same, for a script in an act of the test's own.
fn screen_from(start: Game, script: Str) -> Text {
  screen_of(App([Act { title: "", hint: "A hint.", par: 0, start }]), keys_for(script), (80, 24))
}

fn screen_of(take start: App, keys: Str, size: (Int, Int)) -> Text {
  typed(start, keys, size).1.text()
}

// Returns the app and the screen.
fn typed(take start: App, keys: Str, size: (Int, Int)) -> (App, tui.Frame) {
  var app = start, session = ui.Session.new(size)
  session.send_keys(keys, uses_alt: false)
  frame = session.render((edit provider) => with ui.View = edit provider { show(edit app) })
  (app, frame)
}

test "the arrows, in both forms that terminals send, do the same as h, j, k and l" {
  (ending, letter) = each(("A", "k"), ("B", "j"), ("C", "l"), ("D", "h"))
  arrow = each("\x1b[", "\x1bO") + ending
  expect screen_after(arrow) == screen_after(letter)
  expect screen_after(arrow) != screen_after("")
}

test "the screen says why a step was refused" {
  expect screen_after("kkkh").contains("There's a tree in the way")
}

test "a spectator is drawn with the way that she's heading" {
  expect screen_after("").contains("(A)↑")
  expect screen_after("  ").contains("(A)→")
}

test "a prop's key and then a direction mimes it, unless Esc comes between" {
  expect screen_after("p").contains("Which way?")
  expect screen_after("l        pl").contains("1▄▄▄▄▄▄▄▄▄▄▄")
  expect screen_after("p\x1bl") == screen_after("l")
}

test "stepping into the pond takes Enter, and u takes it back" {
  expect screen_after("lll").contains("You would fall!")
  expect screen_after("lll\r").contains("Splash!")
  expect screen_after("lll\ru") == screen_after("l")
}

test "the screen warns before the plank fades" {
  expect not screen_after("l        pll ").contains("WARNING")
  expect screen_after("l        pll  ").contains("WARNING")
}

test "the banner names the prop and who holds it up, whatever else is being said" {
  screen = in_act(1, ">........p>>.." + each("", ".", "w"))
  expect screen.contains("WARNING: plank 1, held up by Ada, will fade next turn!")
}

test "the hint is hidden while the banner is up, and only then" {
  expect in_act(1, ">........p>>.").contains("Stand at the pond's edge")
  expect not in_act(1, ">........p>>..").contains("Stand at the pond's edge")
  expect in_act(1, ">........p>>..<").contains("No believer can see plank 1 now.")
  expect in_act(1, ">........p>>..<.").contains("Stand at the pond's edge")
}

test "the longest banner fits on the screen" {
  leaving = Person.all.map(person => Spectator(person, [(person.sight - 1, 1), (12, 1)]))
  expect screen_from(game_with(["@"], leaving), "s>>")
    .contains("WARNING: stairs 1, held up by Ada, Ben and Cleo, will fade next turn!")
}

test "the whole game can be played from the keyboard" {
  screen = screen_after(solutions.map(script => keys_for(script)).join("\r"))
  expect screen.contains("That's every hat in the park")
    and screen.contains("★".repeat(solutions.size))
}

test "a win over par gets a lesser star" {
  screen = screen_after(" ".repeat(22) + keys_for(solutions[0]))
  expect screen.contains("Bravo! You reached your hat in 36 turns.")
    and screen.contains("☆" + "·".repeat(solutions.size - 1))
}

test "n, b and a choose the act" {
  expect screen_after("nnb").contains("Act 2: The Invisible Wall")
  expect screen_after("njja") == screen_after("n")
}

test "every hint fits on the screen" {
  for index, act in acts.all() {
    expect screen_after("n".repeat(index)).words().list().join(" ").contains(act.hint)
  }
}

test "a small window says so, and plays no turns" {
  var app = App(acts.all()), session = ui.Session.new(each((79, 24), (80, 23)))
  session.send_keys("ll ")
  frame = session.render((edit provider) => with ui.View = edit provider { show(edit app) })
  expect frame.text().contains("Enlarge the window") and app.game.turns == 0
}

test "a screen of any size can be drawn" (columns: u8, rows: u8) {
  _ = screen_after("l", (Int(columns), Int(rows)))
}

fn in_act(number: Int, script: Str) -> Text {
  screen_after("n".repeat(number - 1) + keys_for(script))
}

test "the screen says who saw a prop made" {
  expect in_act(1, ">p>").contains("Nobody saw that")
  expect in_act(7, "....<s>>>r>").contains("Ada and Ben saw you make rope 2.")
}

test "the screen follows what a spectator thinks of a wall" {
  expect in_act(8, ".w<").contains("Ben  sees you  holds up wall 1")
  expect in_act(8, ".w<......").contains("Ben            remembers wall 1")

  caught = in_act(8, ".w<............<")
  expect caught.contains("Ben sees you inside wall 1, and loses faith in it!")
  expect caught.contains("doubts wall 1")
}

test "the screen says when a prop fades, and when it's back" {
  expect in_act(1, ".......>p>.....").contains("No believer can see plank 1 now.")
  expect in_act(1, ".......>p>" + ".".repeat(21)).contains("A believer can see plank 1 again.")
}

test "while he aims, the park shows where the prop would go" {
  expect in_act(1, ">p").contains(" → ╌╌╌╌╌╌╌╌╌")
  expect not in_act(1, "p").contains("╌")
}

test "a faded prop is dashed, and a mime in danger is marked" {
  expect in_act(1, ".......>p>.....").contains("1╌╌╌╌╌╌╌╌╌╌╌")
  expect in_act(1, ".......>p>>...").contains("(!)")
}

test "the rules fit on the screen, and no turn is played behind them" {
  screen = screen_after("?")
  expect narration.rules.lines().all(line => screen.contains(line))
  expect screen_after("?lll " + each("?", "\x1b")) == screen_after("")
}

test "no keys make the mime fall, apart from Enter after a warning" (
  act: u8,
  known: u8,
  choices: List<u8>,
) {
  index = Int(act) % solutions.size
  var app = App(acts.all()), session = ui.Session.new((80, 24))
  session.send_keys("n".repeat(index) + keys_for(solutions[index].first_bytes(Int(known) % 32)))
  var screen =
    session.render((edit provider) => with ui.View = edit provider { show(edit app) }).text()
  for choice in choices.first_items(60) {
    events = session.active_events()
    event = events[choice % events.size]
    was_playing = app.game.outcome is :playing
    was_warned = screen.contains("You would fall!") and not session.has_quit()
    session.send_event(event)
    screen =
      session.render((edit provider) => with ui.View = edit provider { show(edit app) }).text()
    expect (was_playing and app.game.outcome is :fell) == (was_warned and event is :key(:enter, _))
  }
}

test "no prop can be chosen once the act is over" {
  expect screen_after("ll\rp") == screen_after("ll\r")
}

test "the first act can be won as README.md says" {
  expect in_act(1, ">.......p>>>>>>").contains("You reached your hat in 14 turns.")
}

test "the screen says why a prop was refused" {
  expect in_act(5, "r>").contains("You have to be up high to string a rope.")
  expect in_act(4, "s>>p>").contains("From up here you can only mime a rope.")
  expect in_act(6, "....w<w<").contains("You've already mimed something there.")
}

test "the screen says how an act was lost" {
  expect screen_after("nnn" + keys_for("s>>.") + "\r").contains("You hang in the air")
  expect in_act(2, "..............").contains("The dog runs off with your hat.")
  expect in_act(8, "....").contains("The dog bowls you over.")
}

test "the news of a busy turn is shown to its end" {
  screen = in_act(6, "...^^w<.vw>......>p>").words().list().join(" ")
  expect screen.contains("A believer can see wall 1 again.")
}

test "the last words of the game are shown to their end, whichever act is won last" {
  first = each(0..solutions.size)
  scripts = solutions[first..] + solutions[..first]
  screen = screen_after("n".repeat(first) + scripts.map(script => keys_for(script)).join("\r"))
  expect screen.contains("That's every hat in the park") and screen.contains("an encore.")
}

test "a prop that nobody saw isn't taken for the wall that she saw him in" {
  screen = in_act(6, "...^^w<.vw>......>p>").words().list().join(" ")
  expect screen.contains("Press u to take it back. Cleo sees you inside wall 2")
}

test "the screen says when it's the dog or a spectator who was caught inside" {
  expect in_act(8, ".w<.........<<<^............v").contains("Ben sees the dog inside wall 1")
  expect in_act(7, "...^>s^.<v<>...........^>^..v").contains("Ada sees somebody inside stairs 1")
}

test "of two believers, only the one who can see the prop is said to hold it up" {
  lines = in_act(7, "....<s>>>r>>>>>>>>>>>").lines().map(line => line.words().list().join(" "))
  expect lines.any(line => line.starts_with("Ada") and line.ends_with("remembers stairs 1, rope 2"))
  expect lines.any(line => line.starts_with("Ben") and line.contains("holds up rope 2"))
}

// Returns her line in the roster, with single spaces.
fn line_of(name: Str, screen: Str) -> Text {
  line = screen.lines().first_where(row => row.trim().starts_with(name)) else panic("she has none")
  line.words().list().join(" ")
}

test "her line says that she follows, and then that she's going back" {
  start = game_with(["", "", "...@"], [Spectator(:ada, [(0, 4), (0, 0)])])
  turns = each(1..=11)
  state = if turns <= 5 {
    "follows ({6 - turns}); "
  } else if turns <= 9 {
    "going back; "
  } else {
    ""
  }

  expect line_of("Ada", screen_from(start, "f" + ".".repeat(turns - 1)))
    == "Ada sees you {state}has seen nothing made"
}

test "her way back is marked, and her arrow points along it once she has stopped following" {
  start = game_with(["", "", "...@"], [Spectator(:ada, [(0, 4), (0, 0)])])
  expect screen_from(start, "f....").count("○") == 4
    and screen_from(start, "f....").contains("(A)\n")
  expect screen_from(start, "f.....").contains("○ (A)←")
  expect screen_from(start, "f......").count("○") == 3
    and screen_from(start, "f......").contains("(A)↓")
  expect screen_from(start, "f.........").count("○") == 0
}

fn with_ben_and_cleo_seated() -> Game {
  game_with([".....@"], [Spectator(:ben, [(0, 0)]), Spectator(:cleo, [(11, 0)])], beckons: 1)
}

test "the screen says who saw a beckon, and how many are left" {
  start = with_ben_and_cleo_seated()
  expect screen_from(start, "f").contains("  Cleo saw you beckon.")
  expect screen_from(start, "<f").contains("Nobody saw you beckon.")
  expect screen_from(game_with(["@"], Person.all.map(person => Spectator(person, [(1, 1)]))), "f")
    .contains("Ada, Ben and Cleo saw you beckon.")

  few_props = Game(start.scene, [:plank], beckons: 2)
  expect screen_from(few_props, "").contains("[p] plank ×1   [f] beckon ×2")
  expect screen_from(few_props, "f").contains("[p] plank ×1   [f] beckon ×1")
  expect not screen_from(few_props, "ff").contains("[f]") and not screen_after("").contains("[f]")
}

test "with no beckons left, f is refused and takes no turn" {
  screen = screen_from(with_ben_and_cleo_seated(), "f<<<f")
  expect screen.contains("You have no beckons left") and screen.contains("turn 4,")

  for number in 1..=8 {
    expect in_act(number, "f").contains("You have no beckons left")
    expect in_act(number, "f").contains("turn 0,")
  }
}

test "undo puts a follower back in her seat, and gives the beckon back" {
  start = Game(with_ben_and_cleo_seated().scene, [], beckons: 1)
  expect screen_from(start, "f<<<fuuuu") == screen_from(start, "")
  expect screen_from(start, "f<<<fuuuuf") == screen_from(start, "f")
}

test "the banner is up just before a follower's return drops him, and names the cause" {
  river = ".....~~~"
  start = game_with(
    [river, river, "....@~~~", river, river, river, river, ".....~~~..........h"],
    [Spectator(:ben, [(2, 2), (0, 2)])],
  )
  for waits in 0..6 {
    expect not screen_from(start, "p>f>" + ".".repeat(waits)).contains("WARNING")
  }

  banner = "WARNING: plank 1, held up by Ben, will fade next turn!"
  expect screen_from(start, "p>f>......").contains(banner)
  held = screen_from(start, "p>f>.......")
  expect held.contains(banner) and held.contains("You would fall!")
  expect screen_from(start, "p>f>.......\r").contains("Splash!")

  // He can save himself by beckoning again.
  expect not screen_from(start, "p>f>......f").contains("fall")
}

test "a beckon that would end in a fall is held back" {
  // Cleo's first step towards the mime would put the tree between them.
  start = game_with(["..#", "...@~"], [Spectator(:cleo, [(0, 0)])])
  expect not screen_from(start, "p>>").contains("WARNING")
  expect screen_from(start, "p>>f").contains("You would fall!")
  expect screen_from(start, "p>>f\r").contains("Splash!")
}

fn typed_in_act(number: Int, script: Str) -> (App, tui.Frame) {
  typed(App(acts.all()), "n".repeat(number - 1) + keys_for(script), (80, 24))
}

fn game_in_act(number: Int, script: Str) -> Game { typed_in_act(number, script).0.game }

const no_redo = "There's no turn to redo."

test "y redoes the turns that were taken back, one at a time, and then says that there are none" {
  (keys, turns, x, y) = each(("", 1, 1, 3), ("y", 2, 1, 2), ("yy", 3, 2, 2), ("yyy", 3, 2, 2))
  now = game_in_act(1, "...uu" + keys)
  expect now.turns == turns and now.scene.spectators[0].place.square == Square { x, y }
  expect in_act(1, "...uu" + keys).contains(no_redo) == (keys == "yyy")
}

test "a redone turn can be taken back, and redone once more" {
  expect in_act(1, ">^<uuyu") == in_act(1, ">")
  expect in_act(1, ">^<uuyuyy") == in_act(1, ">^<")
}

test "a redone prop is used up again, and seen again" {
  undone = game_in_act(1, ">.......p>u")
  expect undone.scene.props.is_empty() and undone.repertoire == [Kind.plank]

  redone = game_in_act(1, ">.......p>uy")
  expect redone.turns == 9 and redone.scene.is_solid(0)
  screen = in_act(1, ">.......p>uy")
  expect screen.contains("You can mime: nothing more")
    and screen.contains("Ada saw you make plank 1.")
}

test "a redone beckon is used up again, and followed again" {
  now = game_in_act(9, "f>>>uuuuyy")
  expect now.turns == 2 and now.scene.mime.square == Square { x: 8, y: 3 } and now.beckons == 0
  expect now.scene.spectators[0].place.square == Square { x: 6, y: 4 }
  expect line_of("Ada", in_act(9, "f>>>uuuuyy")).contains("follows (4)")
}

test "a new turn forgets what was waiting to be redone, even if it's the same move" {
  now = game_in_act(1, ">^<uu^y")
  expect now.turns == 2 and now.scene.mime.square == Square { x: 10, y: 2 }
  expect in_act(1, ">^<uu^y").contains(no_redo)
}

test "a refused move, the rules and choosing a prop forget nothing, and y cancels the choice" {
  script = ">^uf?\x1bpy"
  redone = game_in_act(1, script)
  expect redone.turns == 2 and redone.scene.mime.square == Square { x: 10, y: 2 }

  walked = game_in_act(1, script + "<")
  expect walked.scene.mime.square == Square { x: 9, y: 2 } and walked.repertoire == [Kind.plank]
  expect in_act(1, "py>") == in_act(1, ">")
}

test "going to another act forgets what was waiting to be redone" {
  (script, title) = each((">uny", "Act 2:"), (">unyby", "Act 1:"), (solutions[0] + "\ry", "Act 2:"))
  screen = in_act(1, script)
  expect screen.contains(title) and screen.contains("turn 0,") and screen.contains(no_redo)
}

test "a loss to the dog is redone, and its message stays when there's no more to redo" {
  script = ".".repeat(12)
  undone = game_in_act(2, script + "u")
  expect undone.turns == 11 and undone.scene.has_dog_at(Square { x: 16, y: 4 })
  expect in_act(2, script).contains("The dog runs off with your hat.")
  expect in_act(2, script + each("uy", "uyy")) == in_act(2, script)
}

test "y holds a fall back, however often it's pressed, and Enter plays it as before" {
  expect in_act(1, ">>\ru" + each("y", "yyy", "uyy", "y\x1by", "yuyy")) == in_act(1, ">>")
  expect in_act(1, ">>").contains("You would fall!")
  expect in_act(1, ">>\ruy\r" + each("", "y", "uy\r")) == in_act(1, ">>\r")
}

test "a move that's held back is never redone, and forgets nothing unless it's confirmed" {
  expect in_act(1, ">^u>y" + each("", "\r")) == in_act(1, ">^")
  expect in_act(1, ">>y\r") == in_act(1, ">y")
  expect in_act(1, ">^u>\ruy") == in_act(1, ">>")
}

test "after a, y goes through the whole attempt, and leaves the applause on the screen" {
  win = "f>>>p>>>>>>"
  expect in_act(9, win + "uuaa") == in_act(9, win + "a")
  expect game_in_act(9, win + "uuaa").turns == 0
  expect game_in_act(9, win + "uuaa" + "y".repeat(9)).outcome is :playing
  expect in_act(9, win).contains("You reached your hat in 10 turns.")
  expect in_act(9, win + "uuaa" + "y".repeat(each(10, 11))) == in_act(9, win)
}

test "a new turn after a forgets the whole attempt" {
  expect in_act(1, ">^<a>y").contains(no_redo) and game_in_act(1, ">^<a>y").turns == 1
}

test "y is listed in the bottom row, which fits, and on the rules page" {
  expect screen_after("").lines()[23].trim()
    == "arrows walk  space wait  u undo  y redo  a again  n/b acts  ? rules  q quit"
  expect screen_after("?").contains("y      redo a turn") and not screen_after("?").contains("…")
}

// Returns the one style that all of this text is drawn in, spaces included.
fn style_of(text: Str, frame: tui.Frame) -> Style {
  runs = frame.runs().flat_map(row => row.filter(run => run.text.contains(text)))
  [run] = runs else panic("it isn't drawn just once, in one style")
  run.style
}

test "each spectator's line is in her color, on the dark of unlit grass" {
  (name, color) = each(("Ada ", u8(226)), ("Ben ", u8(215)), ("Cleo ", u8(159)))
  frame = typed_in_act(7, "").1
  screen = frame.text()
  line = screen.lines().first_where(row => row.trim().starts_with(name)) else panic("she has none")
  expect style_of(line.trim(), frame)
    == Style { color: :numbered(color), background: :numbered(233) }
}

test "the stars are yellow, on the dark of unlit grass" {
  frame = typed_in_act(1, ">.......p>>>>>>").1
  expect style_of("★" + "·".repeat(11), frame)
    == Style { color: :yellow, background: :numbered(233) }
}

test "the hint and the keys are in the terminal's own colors, and the banner in red" {
  frame = typed_in_act(7, "").1
  expect style_of("Cleo has the best seat", frame) == Style {}
  expect style_of("arrows walk  space wait", frame) == Style { dim: true }
  expect style_of("WARNING", typed_in_act(1, ">........p>>..").1)
    == Style { color: :red, bold: true, reverse: true }
}

test "Backspace takes back a turn whichever byte it sends, and h still walks" {
  for (keys, turns) in [("", 3), ("\x08", 2), ("\x08\x7f", 1), ("\x08\x7fyy", 3)] {
    expect game_in_act(1, "..." + keys).turns == turns
  }

  walked = game_in_act(1, "...\x08\x7fyyh")
  expect walked.turns == 4 and walked.scene.mime.square == Square { x: 8, y: 3 }
}

test "Backspace cancels a prop that was chosen, and does nothing behind the rules" {
  backspace = each("\x7f", "\x08")
  expect game_in_act(1, ">p{backspace}").turns == 0

  walked = game_in_act(1, ">p{backspace}<")
  expect walked.scene.mime.square == Square { x: 8, y: 3 } and walked.repertoire == [Kind.plank]
  expect game_in_act(1, ">p{backspace}<?{backspace}\x1b").turns == 1
}

// Returns the two rows of a square, on a screen of 80 by 24.
fn square_on(screen: Str, x: Int, y: Int) -> (Text, Text) {
  rows = screen.lines()[1 + 2 * y..3 + 2 * y].map(line => {
    line.pad_end(80).char_list()[2 + 4 * x..6 + 4 * x].map(cell => "{cell}").join("")
  })

  (rows[0], rows[1])
}

test "a spectator doesn't wear the arrow of one who is hidden behind" {
  expect game_in_act(12, ">fsvv<v>").turns == 7
  expect square_on(in_act(12, ">fsvv<v>" + each("", ".")), 3, 6) == ("(B) ", `/█\ `)
  expect square_on(in_act(12, ">fsvv<v>."), 3, 5).0 == "(A)↑"
}

test "the mime doesn't wear the arrow of a spectator beneath him, and his rope still shows" {
  screen = in_act(7, ".".repeat(22) + "^>^^^<.s>>rvv")
  expect screen.contains("turn 33,") and square_on(screen, 2, 1) == (`(") `, "─≡─═")
}

test "the hat's brim doesn't show beside a spectator, nor the dog's head beside the mime" {
  on_hat = game_with(["@.h"], [Spectator(:ada, [(2, 0)])])
  beneath = game_with(["@.^.^"], [Spectator(:ada, [(1, 1)])], Stroll([(3, 0)]))
  expect (
    square_on(screen_from(on_hat, ""), 2, 0),
    square_on(screen_from(beneath, "s>>>r>>"), 3, 0),
  ) == (("(A) ", `/█\ `), (`(") `, "─≡─═"))
}
