// Where a spectator is: on her path, or off it with a way back.
import ./park { Square }
import ./stroll { Stroll }

pub type Place {
  // While she's away, this stays as she left it.
  pub readonly stroll: Stroll,
  pub readonly square: Square,
  // The squares that she has to retrace. The first is where she left her path.
  pub readonly way_back: List<Square> = [],
}
  // Her way back leads to her path, a square at a time.
  claim (@way_back.first() else @square) == @stroll.square()
  claim if @way_back.last() is some(last) { last.distance_to(@square) == 1 }
  claim every at in 1..@way_back.size { @way_back[at - 1].distance_to(@way_back[at]) == 1 }

pub fn Place.new(take stroll: Stroll) -> Place { Place { square: stroll.square(), stroll } }

// A step onto her way back cuts it short to there, so that it never has a loop.
pub fn Place.stepped_to(self, square: Square) -> Place {
  require @square.distance_to(square) <= 1

  if square == @square { return self }

  var way_back = copy @way_back
  if way_back.find(square) is some(at) { way_back.truncate(at) } else { way_back.push(@square) }
  Place { ..self, square, way_back }
}

pub fn Place.retraced(self) -> Place {
  require not @way_back.is_empty()

  last = @way_back.size - 1
  Place { ..self, square: @way_back[last], way_back: copy @way_back[..last] }
}

pub fn Place.strolled(self, is_open: fn(Square) -> Bool) -> Place {
  require @way_back.is_empty()

  Place(@stroll.advanced(is_open))
}

test "a way back leaves out loops, and ends where she left her path" {
  start = Place(Stroll([(0, 0), (5, 0)]))
  var place = start
  for (x, y) in [(0, 1), (1, 1), (1, 1), (2, 1), (2, 2), (1, 2), (1, 1), (1, 0)] {
    place = place.stepped_to(Square { x, y })
  }

  expect place.way_back.map(square => "{square.x}{square.y}").join(" ") == "00 01 11"
  expect place.retraced().retraced().retraced() == start
  expect place.stepped_to(start.square) == start
}
