// Where a spectator is: on her path, or off it with a way back.
import ./park { Square }
import ./stroll { Stroll }

const turns_per_beckon = 6

type TurnsToFollow = Int where 0 <= it <= turns_per_beckon

pub type Place {
  // While she's away, this stays as she left it.
  pub readonly stroll: Stroll,
  pub readonly square: Square,
  // The squares that she has to retrace. The first is where she left her path.
  pub readonly way_back: List<Square> = [],
  pub readonly turns_to_follow: TurnsToFollow = 0,
}
  // Her way back leads to her path, a square at a time.
  claim (@way_back.first() else @square) == @stroll.square()
  claim if @way_back.last() is some(last) { last.distance_to(@square) == 1 }
  claim every at in 1..@way_back.size { @way_back[at - 1].distance_to(@way_back[at]) == 1 }

// What she means to do with her next move. She gives up following if she then can't see the mime.
pub type Activity = following(turns_left: Int) | going_back(next: Square) | on_path

pub fn Place.new(take stroll: Stroll) -> Place { Place { square: stroll.square(), stroll } }

pub fn Place.activity(self) -> Activity {
  if @turns_to_follow > 0 { return :following(@turns_to_follow) }
  if @way_back.last() is some(next) { :going_back(next) } else { :on_path }
}

// Says whether they're the same, apart from the turns that are left.
pub spec fn Place.is_where(self, other: Place) -> Bool {
  @stroll == other.stroll and @square == other.square and @way_back == other.way_back
}

// The square that she came from is added to her way back, unless her new one was already on it.
pub spec fn Place.has_way_back_after_step_from(self, earlier: Place) -> Bool {
  @stroll == earlier.stroll
    and if @square == earlier.square {
      @way_back == earlier.way_back
    } else if earlier.way_back.has(@square) {
      @way_back.size < earlier.way_back.size
        and @way_back + [@square] == earlier.way_back[..@way_back.size + 1]
        and not @way_back.has(@square)
    } else {
      @way_back == earlier.way_back + [earlier.square]
    }
}

pub fn Place.beckoned(self) -> Place { Place { ..self, turns_to_follow: turns_per_beckon } }

pub fn Place.given_up(self) -> Place { Place { ..self, turns_to_follow: 0 } }

// Spends a turn of following, even if she stands still. A step onto her way back cuts it short to
// there, so that it never has a loop.
pub fn Place.followed_to(self, square: Square) -> Place {
  require @turns_to_follow > 0 and @square.distance_to(square) <= 1

  turns_to_follow = @turns_to_follow - 1
  if square == @square { return Place { ..self, turns_to_follow } }

  var way_back = copy @way_back
  if way_back.find(square) is some(at) { way_back.truncate(at) } else { way_back.push(@square) }
  Place { ..self, square, way_back, turns_to_follow }
}

pub fn Place.retraced(self) -> Place {
  require not @way_back.is_empty()

  last = @way_back.size - 1
  Place { ..self, square: @way_back[last], way_back: copy @way_back[..last] }
}

test "a way back leaves out loops, and ends where she left her path" {
  start = Place(Stroll([(0, 0), (5, 0)]))
  var place = start
  for (x, y) in [(0, 1), (1, 1), (1, 1), (2, 1), (2, 2), (1, 2), (1, 1), (1, 0)] {
    place = place.beckoned().followed_to(Square { x, y })
  }

  expect place.way_back.map(square => "{square.x}{square.y}").join(" ") == "00 01 11"
  expect place.given_up().retraced().retraced().retraced() == start
  expect place.followed_to(start.square).given_up() == start
}
