// The spectators.
import ./park { Park, Square }
import ./stroll { Stroll }

// Sight is measured in squares.
pub table Person | title: Str | sight: Int {
  ada            | "Ada"      | 4
  ben            | "Ben"      | 3
  cleo           | "Cleo"     | 6
}

pub data Spectator { person: Person, stroll: Stroll }

pub fn Spectator.new(person: Person, corners: [(Int, Int)]) -> Spectator {
  Spectator { person, stroll: Stroll(corners) }
}

// A spectator looks all around, as far as her sight goes, but not through trees.
pub fn Spectator.sees(self, park: Park, square: Square) -> Bool {
  eye = @stroll.square()
  (dx, dy) = (square.x - eye.x, square.y - eye.y)

  // The extra half square rounds off the spikes that an exact circle has on a grid.
  dx * dx + dy * dy <= @person.sight * (@person.sight + 1) and park.has_clear_line(eye, square)
}
