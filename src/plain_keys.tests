// A plain account of what each key does, which play.tests compares with the real one. It mustn't
// share code with app.stet or view.stet.
import ./acts
import ./game { Action, Game }
import ./park { Direction }
import ./props { Kind }
import ./walkthroughs { solutions }

// `held` has the game as it will be if he goes through with the fall.
pub type Mode = ready | aiming(Kind) | held(Game) | reading | no_redo

// `games` has the act's start, and then each turn that hasn't been taken back. `taken_back` has
// the others as they first came out, with the next to be redone last.
pub type Player {
  pub readonly act: Size,
  games: List<Game>,
  taken_back: List<Game> = [],
  pub readonly mode: Mode = :ready,
} where not games.is_empty()

pub fn Player.new(act: Size) -> Player { Player { act, games: [acts.all()[act].start] } }

pub fn Player.game(self) -> read Game { @games[@games.size - 1] }

fn Player.begin(edit self, act: Int) { self = Player(act.floor_mod(solutions.size)) }

fn Player.ask(edit self, action: Action) {
  @mode = :ready
  next = @game().after(action) catch _ { return }
  if next.outcome is :fell { @mode = :held(next) } else { @play(next) }
}

fn Player.play(edit self, next: Game) {
  @games.push(next)
  @taken_back.clear()
  @mode = :ready
}

fn Player.take_back(edit self, turns: Int) {
  @taken_back.append(@games.split_off(max(@games.size - turns, 1)).reversed())
  @mode = :ready
}

fn Player.redo(edit self) {
  @mode = :no_redo
  next = @taken_back.last() else return
  if next.outcome is :fell {
    @mode = :held(next)
  } else {
    @games.push(next)
    _ = @taken_back.pop()
    @mode = :ready
  }
}

fn Player.point(edit self, direction: Direction) {
  @ask(if @mode is :aiming(kind) { :perform(kind, direction) } else { :walk(direction) })
}

fn Player.pick(edit self, kind: Kind) {
  can_mime = @game().outcome is :playing and @game().repertoire.has(kind)
  @mode = if can_mime { :aiming(kind) } else { :ready }
}

pub fn Player.press(edit self, key: Char) {
  if @mode is :reading {
    if key is '?' | '\x1b' { @mode = :ready }
    return
  }

  match key {
    'h' => @point(:left)
    'j' => @point(:down)
    'k' => @point(:up)
    'l' => @point(:right)
    ' ' => @ask(:wait)
    'f' => @ask(:beckon)
    'p' => @pick(:plank)
    'w' => @pick(:wall)
    's' => @pick(:stairs)
    'r' => @pick(:rope)
    '\r' if @game().outcome is :won => @begin(@act + 1)
    '\r' => if @mode is :held(next) { @play(next) }
    'u' | '\x7f' | '\x08' => @take_back(1)
    'a' => @take_back(@games.size)
    'y' => @redo()
    'n' => @begin(@act + 1)
    'b' => @begin(@act - 1)
    '?' => @mode = :reading
    '\x1b' => @mode = :ready
    else => {}
  }
}
