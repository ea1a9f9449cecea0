// The things that the mime can make out of thin air, and where each of them fits.
import ./park { Direction, Ground, Park, Square }

const plank_length = 3

pub table Kind | key: Char | rule: Str {
  plank        | 'p'       | "A plank goes over the water beside you, for up to three squares."
  wall         | 'w'       | "A wall goes on the grass beside you."
  stairs       | 's'       | "Stairs go on the grass beside you."
  rope         | 'r'       | "A rope runs from up high, straight across to a terrace."
}

pub data Prop { kind: Kind, squares: List<Square> }
  where kind is :plank | :rope or squares.size == 1

// Says whether somebody on the ground at this square would be inside the prop.
pub fn Prop.fills(self, square: Square) -> Bool {
  // People walk on a plank and under a rope, so only walls and stairs have an inside.
  claim result == match @kind {
    :wall | :stairs => @squares[0] == square
    :plank | :rope => false
  }

  @kind is :wall | :stairs and @squares.has(square)
}

// Says whether the prop has just the squares that it should, when it's mimed from there.
pub spec fn Prop.fits(self, park: Park, from: Square, direction: Direction) -> Bool {
  length = @squares.size
  beyond = from.away(direction, length + 1)
  length > 0 and is_line(@squares, from, direction) and @suits_ground(park) and match @kind {
    :plank => length == 3 or (length < 3 and not is_made_of(park, beyond, :water))
    :wall | :stairs => length == 1
    :rope => is_made_of(park, beyond, :terrace)
  }
}

pub spec fn Prop.suits_ground(self, park: Park) -> Bool {
  every square in @squares {
    match @kind {
      :plank => park.ground_at(square) is :water
      :wall | :stairs => park.ground_at(square) is :grass
      :rope => park.ground_at(square) is :grass | :water
    }
  }
}

spec fn is_line(squares: [Square], from: Square, direction: Direction) -> Bool {
  every index, square in squares { from.away(direction, index + 1) == some(square) }
}

spec fn is_made_of(park: Park, place: Square?, ground: Ground) -> Bool {
  place is some(square) and park.ground_at(square) == ground
}

// Returns the prop that a mime at `from` would make, or none if it doesn't fit the ground there.
pub fn fit(park: Park, kind: Kind, from: Square, direction: Direction) -> Prop? {
  claim if result is some(prop) { prop.kind == kind and prop.fits(park, from, direction) }
  claim every prop: Prop {
    if prop.kind == kind and prop.fits(park, from, direction) { result == some(prop) }
  }

  squares = match kind {
    :plank => run_of(park, from, direction, ground => ground is :water).first_items(plank_length)
    :wall | :stairs => run_of(park, from, direction, ground => ground is :grass).first_items(1)
    :rope => span(park, from, direction)
  }

  if squares.is_empty() { none } else { Prop { kind, squares } }
}

// Lists the squares between `from` and the next terrace, if there's one and no tree is in the way.
fn span(park: Park, from: Square, direction: Direction) -> List<Square> {
  gap = run_of(park, from, direction, ground => ground is :grass | :water)
  if gap.last() is some(last)
      and last.neighbor(direction) is some(end)
      and park.ground_at(end) is :terrace {
    return gap
  }

  []
}

// Lists the squares in a straight line after `from`, for as long as their ground is wanted.
fn run_of(
  park: Park,
  from: Square,
  direction: Direction,
  is_wanted: fn(Ground) -> Bool,
) -> List<Square> {
  claim is_line(result, from, direction)
  claim every square in result { is_wanted(park.ground_at(square)) }
  claim if from.away(direction, result.size + 1) is some(end) { not is_wanted(park.ground_at(end)) }

  var squares = List<Square>(), last = from
  while last.neighbor(direction) is some(next) and is_wanted(park.ground_at(next)) {
    invariant from.away(direction, squares.size) == some(last)

    squares.push(next)
    last = next
  }

  squares
}
