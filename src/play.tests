// Types random keys into each act, and after every key compares the game and the screen with a
// plain account of what a player has been promised.
import random
import extra/tui
import ./acts
import ./audience { Person, Spectator }
import ./game { Action, Game }
import ./helpers { actions, game_with, keys_for, listed, solutions }
import ./park { Direction, Square }
import ./props { Kind }
import ./scene { Scene }
import ./stroll { Stroll }
import ./window { Screen, Window, in_act, in_own_act }

// `held` has the game as it will be if he goes through with the fall.
type Mode = ready | aiming(Kind) | held(Game) | reading | no_redo

// `games` has the act's start, and then each turn that hasn't been taken back. `taken_back` has
// the others as they first came out, with the next to be redone last.
type Player { act: Size = 0, games: List<Game>, taken_back: List<Game> = [], mode: Mode = :ready }
  where not games.is_empty()

fn Player.game(self) -> read Game { @games[@games.size - 1] }

fn Player.begin(edit self, act: Int) {
  index = act.floor_mod(solutions.size)
  self = Player { act: index, games: [acts.all()[index].start] }
}

fn Player.ask(edit self, action: Action) {
  @mode = :ready
  next = @game().after(action) catch _ { return }
  if next.outcome is :fell { @mode = :held(next) } else { @play(next) }
}

fn Player.play(edit self, next: Game) {
  @games.push(next)
  @taken_back.clear()
  @mode = :ready
}

fn Player.take_back(edit self, turns: Int) {
  @taken_back.append(@games.split_off(max(@games.size - turns, 1)).reversed())
  @mode = :ready
}

fn Player.redo(edit self) {
  @mode = :no_redo
  next = @taken_back.last() else return
  if next.outcome is :fell {
    @mode = :held(next)
  } else {
    @games.push(next)
    _ = @taken_back.pop()
    @mode = :ready
  }
}

fn Player.point(edit self, direction: Direction) {
  @ask(if @mode is :aiming(kind) { :perform(kind, direction) } else { :walk(direction) })
}

fn Player.pick(edit self, kind: Kind) {
  can_mime = @game().outcome is :playing and @game().repertoire.has(kind)
  @mode = if can_mime { :aiming(kind) } else { :ready }
}

fn Player.press(edit self, key: Char) {
  if @mode is :reading {
    if key is '?' | '\x1b' { @mode = :ready }
    return
  }

  match key {
    'h' => @point(:left)
    'j' => @point(:down)
    'k' => @point(:up)
    'l' => @point(:right)
    ' ' => @ask(:wait)
    'f' => @ask(:beckon)
    'p' => @pick(:plank)
    'w' => @pick(:wall)
    's' => @pick(:stairs)
    'r' => @pick(:rope)
    '\r' if @game().outcome is :won => @begin(@act + 1)
    '\r' => if @mode is :held(next) { @play(next) }
    'u' | '\x7f' | '\x08' => @take_back(1)
    'a' => @take_back(@games.size)
    'y' => @redo()
    'n' => @begin(@act + 1)
    'b' => @begin(@act - 1)
    '?' => @mode = :reading
    '\x1b' => @mode = :ready
    else => {}
  }
}

// The real view in a window of some size, and the player that it's compared with.
type Trial { window: Window, player: Player }

fn Trial.new(size: (Int, Int)) -> Trial {
  Trial { window: in_act(1, size), player: Player { games: [acts.all()[0].start] } }
}

fn Trial.screen(edit self) -> Screen {
  screen = @window.render()
  check_colors(screen.frame)
  screen
}

// The terminal may be light or dark, so text takes both of its colors from the terminal or both
// from the game. The banner is the exception, since red stands out from white and black alike.
fn check_colors(frame: tui.Frame) {
  for row in frame.runs() {
    for run in row {
      if run.text.is_blank() or (run.text.contains("WARNING") and run.style.color is :red) {
        continue
      }

      expect (run.style.color is :usual) == (run.style.background is :usual)
      expect run.style.color is :usual or run.style.color != run.style.background
    }
  }
}

// Types a key, checks what comes of it, and returns the screen.
fn Trial.press(edit self, key: Char) -> Screen {
  @player.press(key)
  @window.send_keys("{key}")
  screen = @screen()
  expect @window.app.act_index == @player.act and screen.game == @player.game()
  expect screen.text.contains("You would fall!") == (@player.mode is :held(_))
  expect screen.text.contains("Which way?") == (@player.mode is :aiming(_))
  expect screen.text.contains("There's no turn to redo.")
    == (@player.mode is :no_redo and @player.game().outcome is :playing)

  is_due = @player.mode is not :reading and would_fall_by_waiting(@player.game())
  expect screen.text.contains("WARNING") == is_due
  if is_due {
    expect screen.text.contains(banner_for(@player.game().scene))
    expect not screen.text.contains(@window.app.act().hint.first_bytes(30))
  }

  expect screen.text.contains("(!)") == is_due
  if @player.mode is :ready | :held(_) | :no_redo and @player.game().outcome is :playing {
    check_picture(screen)
  }

  screen
}

// A player plans by the picture, so it has to show where everyone is, what's lit and what's solid.
fn check_picture(screen: Screen) {
  for square, (top, bottom) in screen.squares() {
    check_square(screen.game.scene, square, top, bottom)
  }
}

fn check_square(now: Scene, square: Square, top: [Char], bottom: [Char]) {
  people = now.spectators.filter(who => who.place.square == square)
  if not now.has_stroller_at(square) and square != now.mime.square and square != now.park.hat {
    expect top.has('○') == now.spectators.any(who => who.place.way_back.has(square))
  }

  // Only the figure in front is drawn, so what it doesn't cover in the last column is scenery.
  arrows = (top + bottom).filter(is_arrow)
  if now.mime.square == square {
    expect bottom.has('≡') and arrows.is_empty()
    expect is_scenery(top[3]) and bottom[3] == corner_of(now, square)
  } else if now.dog is some(dog) and dog.square() == square {
    expect top.has('●') and arrows == arrows_for(square, dog.ahead())
    expect is_arrow(bottom[3]) or bottom[3] == corner_of(now, square)
  } else if people.max_by(who => Int(who.person)) is some(front) {
    expect top[1] == Char(front.person.title[0]) and arrows == arrows_for(square, aim_of(front))
    expect (is_arrow(top[3]) or is_scenery(top[3])) and bottom[3] == corner_of(now, square)
  } else if now.park.hat == square {
    expect bottom == "▄██▄".char_list()
  } else if now.prop_at(square) is some(id) {
    expect bottom.has('╌') == not now.is_solid(id)
    expect bottom.any(cell => cell is '▀' | '▄' | '═') == now.is_solid(id)
  } else if now.park.ground_at(square) is not :tree {
    is_lit = now.spectators.any(who => who.sees(now.park, square))
    expect bottom.any(cell => cell is ',' | '≈' | '─' | '•') == is_lit
    expect not bottom.any(cell => cell is '╌' | '▀' | '▄' | '═')
  }
}

fn is_arrow(cell: Char) -> Bool { cell is '↑' | '↓' | '←' | '→' }

// Says whether the ground or a prop can have this in a square's top right cell.
fn is_scenery(cell: Char) -> Bool { cell is ' ' | '─' | '▄' | '╌' | '▜' | '┐' | '█' }

// What the ground or a prop has in the bottom right cell of a square that a figure can be on.
fn corner_of(now: Scene, square: Square) -> Char {
  id = now.prop_at(square) else {
    is_lit = now.spectators.any(who => who.sees(now.park, square))
    return if now.park.ground_at(square) is :terrace and is_lit { '─' } else { ' ' }
  }

  prop_corner(now.props[id].kind, now.is_solid(id))
}

table prop_corner(kind: Kind, is_solid: Bool) -> Char {
  :plank          | true  => '▀'
  :wall           | true  => '▟'
  :stairs         | true  => '█'
  :rope           | true  => '═'
  :plank or :rope | false => '╌'
  :wall           | false => '┘'
  :stairs         | false => ' '
}

// The square that her arrow should point to, if she has one.
fn aim_of(who: Spectator) -> Square? {
  if who.place.turns_to_follow > 0 { return none }
  who.place.way_back.last() else who.place.stroll.ahead()
}

fn arrows_for(from: Square, aim: Square?) -> List<Char> {
  to = aim else return []
  if to.x == from.x {
    [if to.y < from.y { '↑' } else { '↓' }]
  } else {
    [if to.x < from.x { '←' } else { '→' }]
  }
}

fn banner_for(now: Scene) -> Text {
  for id, prop in now.props {
    holders = now.spectators.filter(who => who.believes(id) and who.sees_prop(now.park, prop))
    if prop.squares.has(now.mime.square) and not holders.is_empty() {
      return "WARNING: {prop.kind.name} {id + 1}, held up by {listed(holders)}, will fade next turn!"
    }
  }

  panic("he isn't on a solid prop")
}

fn would_fall_by_waiting(current: Game) -> Bool {
  current.outcome is :playing and current.after(:wait).outcome is :fell
}

// Waiting is common, since that's how spectators get away. The keys that leave the act are rare.
fn random_key(edit rng: random.Rng) -> Char {
  keys = (if rng.below(50) == 0 {
    "anb?x"
  } else {
    "          hhjjkklllpwsrf\r\r\ruy\x7f\x1b"
  }).char_list()

  keys[rng.below(keys.size)]
}

// A way to get a warning in each act. The second has only a wall, which nobody can stand on.
const near_falls: List<Text> = [
  "^..>.^<>>p>>>",
  "",
  ".<<s<.<",
  "s>>",
  ">>.>v>svv..",
  "^.><>.p>>",
  "^>.s^^.",
  ".w<............<.>>>>>p>>......",
  "f>>>p>>..",
  "p>>>f>>>>s>>.",
  "w^v<v<vv>>>>f^p>>.....",
  ">>>f.s^^.....",
]

test "under random keys, each act and its warnings are just what they should be" {
  set_time_limit(120s)
  act = each(0..solutions.size)

  // The random keys follow on from every other point in the solution, or from a warning.
  solution = solutions[act]
  openings = List.filled_by(solution.size / 2 + 1, half => "{solution[..solution.size - 2 * half]}")
    + List.filled(16, near_falls[act])
  var rng = random.new(act), warnings = 0, falls = 0
  for round, opening in openings {
    var trial = Trial([(80, 24), (81, 25), (120, 40)][round % 3])
    for key in ("n".repeat(act) + keys_for(opening)).chars { _ = trial.press(key) }
    for _ in 0..60 {
      is_reckless = trial.player.mode is :held(_) and rng.below(4) == 0
      screen = trial.press(if is_reckless { '\r' } else { random_key(edit rng) })
      if trial.player.act != act { continue }
      if screen.text.contains("WARNING") { warnings += 1 }
      if trial.player.game().outcome is :fell { falls += 1 }
    }
  }

  expect if act == 1 { warnings == 0 } else { warnings >= 10 and falls >= 10 }
}

// The test above seldom has more than a turn to redo, so here most keys go back or forth.
test "under random undoing and redoing, each turn comes out as it first did" {
  set_time_limit(120s)
  act = each(0..solutions.size)
  keys = "uuuuuuuu\x7faayyyyyyyyyyyyyyyyyyyyyyyy\r\r\r\x1b\x1b?? lpf".char_list()
  var rng = random.new(act), redone = 0, falls_held = 0
  for round in 0..8 {
    // Each round begins at the end of an attempt: a win, or else a fall or a loss to the dog.
    opening = if round % 2 == 0 { solutions[act] } else { near_falls[act] + ".".repeat(12) + "\r" }
    var trial = Trial((80, 24))
    for key in ("n".repeat(act) + keys_for(opening) + "uy").chars { _ = trial.press(key) }
    for _ in 0..60 {
      (key, turns) = (keys[rng.below(keys.size)], trial.player.game().turns)
      _ = trial.press(key)
      if key == 'y' and trial.player.game().turns > turns { redone += 1 }
      if key == 'y' and trial.player.mode is :held(_) { falls_held += 1 }
    }
  }

  expect redone >= 40 and (act == 1 or falls_held > 0)
}

test "Enter doesn't confirm a fall while the window is too small to show the warning" {
  var trial = Trial((80, 24))
  for key in "lll".chars { _ = trial.press(key) }
  trial.window.session.resize((40, 10))
  trial.window.send_keys("\r")
  expect trial.screen().text.contains("Enlarge the window")
    and trial.window.app.game == trial.player.game()

  trial.window.session.resize((80, 24))
  expect trial.screen().text.contains("You would fall!")
    and trial.press('\r').text.contains("Splash!")
}

// Terminals differ in what a key sends, so this tries the bytes that the random keys leave out too.
test "every ASCII byte does just what it should, whatever the player is in the middle of" {
  set_time_limit(120s)

  // He has turns to undo and redo, is aiming, is warned, is reading, has fallen or has won.
  opening = each("...u", ">p", ">>", ">?", ">>\r", solutions[0])
  for byte in 0..128 {
    var trial = Trial((80, 24))
    for key in keys_for(opening).chars { _ = trial.press(key) }
    _ = trial.press(Char(u8(byte)))
  }
}

// Every route but the last meets the others at (5, 3).
table Route | corners: List<(Int, Int)> {
  seat      | [(5, 3)]
  across    | [(4, 3), (6, 3)]
  down      | [(5, 2), (5, 4)]
  corner    | [(5, 4), (5, 3), (4, 3)]
  spur      | [(5, 1), (5, 3)]
  aside     | [(5, 5)]
}

type Below = hat | dog(Route) | grass

// Figures seldom share a square in the acts, so here they keep meeting, at first on the grass and
// then beneath the mime on a rope.
test "wherever figures meet, only the one in front is drawn" (routes: [Route; 3], below: Below) {
  start = game_with(
    ["", "", "", if below is :hat { ".@.^.h.^" } else { ".@.^...^" }],
    Person.all.map(person => Spectator(person, routes[Int(person)].corners)),
    if below is :dog(route) { Stroll(route.corners) } else { none },
  )
  var window = in_own_act(start)
  for action in actions("......s>>>r>>>......f......") {
    window.app.request(action)
    check_picture(window.render())
  }

  end = window.app.game
  expect end.scene.mime.square == Square { x: 5, y: 3 } and end.outcome is :playing
}
