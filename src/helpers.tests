// Small parks and short scripts for the other tests.
import ./acts { Act }
import ./app { App }
import ./audience { Spectator }
import ./game { Action, Game }
import ./park { Direction, Park }
import ./props { Kind }
import ./scene { Scene }
import ./stroll { Stroll }

// Puts these rows in the top left corner of a lawn, with the hat out of the way if they have none.
pub fn park_with(corner: [Str]) -> Park {
  var lines = List<Text>()
  for y in 0..park.rows {
    lines.push((corner.get(y) else "").pad_end(park.columns, '.'))
  }

  if not corner.any(line => line.lower_ascii().contains("h")) {
    lines[park.rows - 1] = "h".pad_start(park.columns, '.')
  }

  Park(lines.join("\n"))
}

// The mime has three of every prop, and three beckons unless the test says otherwise.
pub fn game_with(
  corner: [Str],
  take spectators: List<Spectator> = [],
  take dog: Stroll? = none,
  beckons: Size = 3,
) -> Game {
  repertoire = Kind.all.flat_map(kind => List.filled(3, kind))
  Game(Scene(park_with(corner), spectators, dog), repertoire, beckons)
}

// Only Cleo can see the mime.
pub fn with_ben_and_cleo_seated() -> Game {
  game_with([".....@"], [Spectator(:ben, [(0, 0)]), Spectator(:cleo, [(11, 0)])], beckons: 1)
}

pub fn one_act_app(start: Game) -> App { App([Act { title: "", hint: "A hint.", par: 0, start }]) }

table direction_for(symbol: Char) -> Direction? {
  '^'  => :up
  'v'  => :down
  '<'  => :left
  '>'  => :right
  else => none
}

// In a script, ^, v, < and > walk, a dot waits and f beckons. A prop's key and then a direction
// mimes it.
pub fn actions(script: Str) -> List<Action> {
  var list = List<Action>()
  var chosen: Kind? = none
  for symbol in script.chars {
    if direction_for(symbol) is some(direction) {
      list.push(
        if chosen.take() is some(kind) { :perform(kind, direction) } else { :walk(direction) }
      )
    } else if symbol == '.' {
      list.push(:wait)
    } else if symbol == 'f' {
      list.push(:beckon)
    } else {
      chosen = Kind.all.first_where(kind => kind.key == symbol) else panic("a script has a typo")
    }
  }

  list
}

pub fn played(start: Game, script: Str) -> Game {
  var current = start
  for action in actions(script) { current = current.after(action) }
  current
}

// Returns the keys that a player types to play a script. Any other key in it, such as u or Enter,
// stands for itself.
pub fn keys_for(script: Str) -> Text {
  script.replace("^", "k").replace("v", "j").replace("<", "h").replace(">", "l").replace(".", " ")
}

pub fn listed(people: [Spectator]) -> Text {
  match people.map(who => who.person.title) {
    [only] => "{only}"
    [first, second] => "{first} and {second}"
    [first, second, third] => "{first}, {second} and {third}"
    else => panic("there are one to three spectators")
  }
}
