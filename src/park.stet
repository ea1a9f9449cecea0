// The real park: its squares and what they're made of. Nothing here changes during an act.

// Each square is drawn 4 characters wide and 2 high, so that a park fits an 80 by 24 terminal.
pub const columns = 19
pub const rows = 8

pub type Column = Int where 0 <= it < columns
pub type Row = Int where 0 <= it < rows

pub table Direction | dx: Int | dy: Int {
  up                | 0       | -1
  down              | 0       | 1
  left              | -1      | 0
  right             | 1       | 0
}

pub data Square { x: Column, y: Row }

// Returns none at the edge of the park.
pub fn Square.neighbor(self, direction: Direction) -> Square? {
  claim result == @away(direction, 1)

  Square { x: try Column.of(@x + direction.dx), y: try Row.of(@y + direction.dy) }
}

// How many steps apart they'd be on open grass.
pub fn Square.distance_to(self, other: Square) -> Int {
  (other.x - @x).abs() + (other.y - @y).abs()
}

// The square that's `steps` away in a straight line, or none if that's outside the park.
pub spec fn Square.away(self, direction: Direction, steps: Int) -> Square? {
  (x, y) = match direction {
    :up => (@x, @y - steps)
    :down => (@x, @y + steps)
    :left => (@x - steps, @y)
    :right => (@x + steps, @y)
  }

  if 0 <= x < columns and 0 <= y < rows { Square { x, y } } else { none }
}

pub type Ground = grass | water | tree | terrace

pub type Park {
  ground: [[Ground; columns]; rows],
  pub readonly start: Square,
  pub readonly hat: Square,
}

table ground_for(symbol: u8) -> Ground? {
  '.' or '@' or 'h' => :grass
  '~'               => :water
  '#'               => :tree
  '^' or 'H'        => :terrace
  else              => none
}

// Reads one of the program's own maps, where @ is the mime and h is his hat, or H if it's up on
// a terrace.
pub fn Park.new(map: Str) -> Park {
  lines = map.lines()
  if lines.size != rows or lines.any(line => line.size != columns) {
    panic("a map is the wrong size")
  }

  var ground = [[Ground.grass; columns]; rows]
  var start: Square? = none, hat: Square? = none
  for y in 0..rows {
    for x in 0..columns {
      symbol = lines[y][x]
      ground[y][x] = ground_for(symbol) else panic("a map has an unknown symbol")
      if symbol == '@' { start = Square { x, y } }
      if symbol is 'h' | 'H' { hat = Square { x, y } }
    }
  }

  Park {
    ground,
    start: start else panic("a map has no mime"),
    hat: hat else panic("a map has no hat"),
  }
}

pub fn Park.ground_at(self, square: Square) -> Ground { @ground[square.y][square.x] }

// The line between two squares' centers crosses each row or column in between, along its longer
// side. It's blocked if at some crossing there's nothing but trees within half a square.
pub spec fn Park.is_hidden(self, from: Square, to: Square) -> Bool {
  steps = max((to.x - from.x).abs(), (to.y - from.y).abs())
  any step in 1..steps { @is_screened(from, to, step, steps) }
}

spec fn Park.is_screened(self, from: Square, to: Square, step: Int, steps: Int) -> Bool {
  every square: Square {
    if is_near(square.x, from.x, to.x, step, steps)
        and is_near(square.y, from.y, to.y, step, steps) {
      @ground_at(square) is :tree
    }
  }
}

// Says whether `place` is within a half of the point that's `step / steps` of the way along.
spec fn is_near(place: Int, from: Int, to: Int, step: Int, steps: Int) -> Bool {
  2 * (place * steps - (from * steps + (to - from) * step)).abs() <= steps
}

// Says whether no tree stands between two squares. A line that runs exactly between two other
// squares is only blocked if both have trees, which makes sight the same in both directions. It can
// pass between two trees that touch only at their corners.
pub fn Park.has_clear_line(self, from: Square, to: Square) -> Bool {
  claim never panics
  claim result == not @is_hidden(from, to)

  steps = max((to.x - from.x).abs(), (to.y - from.y).abs())
  for step in 1..steps {
    (left, right) = nearest(from.x, to.x, step, steps)
    (top, bottom) = nearest(from.y, to.y, step, steps)

    // These two are the squares nearest to the crossing.
    spec first = Square { x: left, y: top }
    spec second = Square { x: right, y: bottom }
    prove @is_screened(from, to, step, steps)
      == (@ground_at(first) is :tree and @ground_at(second) is :tree)

    if @ground[top][left] is :tree and @ground[bottom][right] is :tree { return false }
  }

  true
}

// Rounds the point that's `step / steps` of the way along, with a half going down and then up.
fn nearest(from: Int, to: Int, step: Int, steps: Int) -> (Int, Int) {
  require 0 <= from < columns and 0 <= to < columns and 0 < step < steps < columns

  claim min(from, to) <= result.0 <= result.1 <= max(from, to)
  claim every place in 0..columns {
    is_near(place, from, to, step, steps) == (place == result.0 or place == result.1)
  }

  claim if (to - from).abs() == steps { result.0 == result.1 }

  doubled = 2 * (from * (steps - step) + to * step)
  ((doubled + steps - 1) / (2 * steps), (doubled + steps) / (2 * steps))
}
