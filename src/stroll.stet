// Going back and forth along a fixed route.
import ./park { Square }

pub type Stroll {
  pub readonly route: Frozen<List<Square>>,
  pub readonly at: Size = 0,
  pub readonly is_returning: Bool = false,
} where at < route.size
  claim every index in 1..@route.size { @route[index - 1].distance_to(@route[index]) == 1 }

// The route runs in straight lines from each corner to the next. One corner makes a fixed seat.
pub fn Stroll.new(corners: [(Int, Int)], head_start: Size = 0) -> Stroll {
  var route = List<Square>()
  for (corner_x, corner_y) in corners {
    corner = Square { x: corner_x, y: corner_y }
    if route.is_empty() { route.push(corner) }

    var last = route[route.size - 1]
    if last.x != corner.x and last.y != corner.y { panic("a route runs diagonally") }
    while last != corner {
      last = Square {
        x: last.x + (corner.x - last.x).sign(),
        y: last.y + (corner.y - last.y).sign(),
      }

      route.push(last)
    }
  }

  Stroll { route: Frozen.of(route), at: head_start }
}

pub fn Stroll.square(self) -> Square { @route[@at] }

// Returns none at the end of the route.
pub fn Stroll.ahead(self) -> Square? {
  claim result == @stepped().map(next => next.route[next.at])

  @route.get(@next_index())
}

// One square further along the route, or none if it has ended.
pub spec fn Stroll.stepped(self) -> Stroll? {
  if @is_returning {
    if @at == 0 { none } else { Stroll { ..self, at: @at - 1 } }
  } else {
    if @at == @route.size - 1 { none } else { Stroll { ..self, at: @at + 1 } }
  }
}

pub spec fn Stroll.turned_round(self) -> Stroll {
  Stroll { ..self, is_returning: not @is_returning }
}

fn Stroll.next_index(self) -> Int {
  if @is_returning { @at - 1 } else { @at + 1 }
}

// Takes a step, or spends the turn in turning round if the way is barred or the route has ended.
pub fn Stroll.advanced(self, is_open: fn(Square) -> Bool) -> Stroll {
  if @ahead() is some(square) and is_open(square) {
    Stroll { ..self, at: @next_index() }
  } else {
    Stroll { ..self, is_returning: not @is_returning }
  }
}

test "a stroll turns corners, and takes a turn to turn round at each end" {
  var stroll = Stroll([(0, 0), (1, 0), (1, 1)]), visited = ""
  for _ in 0..7 {
    stroll = stroll.advanced(_ => true)
    visited.add("{stroll.square().x}{stroll.square().y} ")
  }

  expect visited == "10 11 11 10 00 00 10 "
}

test "a route has each square from corner to corner, once and in order" {
  stroll = Stroll([(2, 1), (4, 1), (4, 3), (4, 3), (3, 3), (3, 0)], head_start: 2)
  expect stroll.route.map(square => "{square.x}{square.y}").join(" ")
    == "21 31 41 42 43 33 32 31 30"
  expect stroll.at == 2 and not stroll.is_returning
}
