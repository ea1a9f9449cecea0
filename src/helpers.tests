// Small parks and short scripts for the other tests.
import ./game { Action, Game }
import ./park { Direction, Park }

// Puts these rows in the top left corner of a lawn, with the hat out of the way if they have none.
pub fn park_with(corner: [Str]) -> Park {
  var lines = List<Text>()
  for y in 0..park.rows {
    lines.push((corner.get(y) else "").pad_end(park.columns, '.'))
  }

  if not corner.any(line => line.contains("h")) {
    lines[park.rows - 1] = "h".pad_start(park.columns, '.')
  }

  Park(lines.join("\n"))
}

table direction_for(symbol: Char) -> Direction? {
  '^'  => :up
  'v'  => :down
  '<'  => :left
  '>'  => :right
  else => none
}

// In a script, ^, v, < and > walk, and a dot waits.
pub fn actions(script: Str) -> List<Action> {
  script.char_list().map(symbol => {
    if direction_for(symbol) is some(direction) { Action.walk(direction) } else { Action.wait }
  })
}

pub fn played(start: Game, script: Str) -> Game {
  var current = start
  for action in actions(script) { current = current.after(action) }
  current
}
