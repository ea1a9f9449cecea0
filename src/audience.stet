// The spectators: what each can see, and what she makes of it.
import ./park { Park, Square }
import ./place { Place }
import ./props { Prop }
import ./stroll { Stroll }

// Sight is measured in squares.
pub table Person | title: Str | sight: Int {
  ada            | "Ada"      | 4
  ben            | "Ben"      | 3
  cleo           | "Cleo"     | 6
}

pub type Opinion = unaware | believes | doubts

// She has an opinion of each prop, in the order that they were made.
pub data Spectator { person: Person, place: Place, opinions: List<Opinion> = [] }

pub fn Spectator.new(person: Person, corners: [(Int, Int)], head_start: Size = 0) -> Spectator {
  Spectator { person, place: Place(Stroll(corners, head_start)) }
}

// A spectator looks all around, as far as her sight goes, but not through trees.
pub fn Spectator.sees(self, park: Park, square: Square) -> Bool {
  spec seat = @place.square
  spec across = square.x - seat.x
  spec down = square.y - seat.y
  spec reach = match @person {
    :ben => 3
    :ada => 4
    :cleo => 6
  }

  // It has to be less than half a square beyond her reach.
  claim result
    == (4 * (across * across + down * down) < (2 * reach + 1) * (2 * reach + 1)
      and not park.is_hidden(seat, square))
  claim if square == @place.square { result }

  eye = @place.square
  (dx, dy) = (square.x - eye.x, square.y - eye.y)

  // The extra half square rounds off the spikes that an exact circle has on a grid.
  dx * dx + dy * dy <= @person.sight * (@person.sight + 1) and park.has_clear_line(eye, square)
}

// Any part of it will do.
pub fn Spectator.sees_prop(self, park: Park, prop: Prop) -> Bool {
  claim result == any square in prop.squares { @sees(park, square) }

  prop.squares.any(square => @sees(park, square))
}

pub fn Spectator.believes(self, id: Size) -> Bool { @opinions[id] is :believes }

// To see a prop made, she has to see both the mime and the place where he puts it.
pub fn Spectator.after_performance(self, park: Park, mime: Square, prop: Prop) -> Spectator {
  claim result.person == @person and result.place == @place
  claim result.opinions
    == @opinions + [
      if @sees(park, mime) and @sees_prop(park, prop) { Opinion.believes } else { Opinion.unaware },
    ]

  var next = self
  next.opinions.push(
    if @sees(park, mime) and @sees_prop(park, prop) { :believes } else { :unaware }
  )
  next
}

pub fn Spectator.after_beckon(self, park: Park, mime: Square) -> Spectator {
  if @sees(park, mime) { Spectator { ..self, place: @place.beckoned() } } else { self }
}

// Says whether she can see one of these bodies inside the prop.
pub fn Spectator.catches(self, park: Park, prop: Prop, bodies: [Square]) -> Bool {
  claim result
    == (prop.kind is :wall | :stairs
      and bodies.has(prop.squares[0])
      and @sees(park, prop.squares[0]))

  bodies.any(body => prop.fills(body) and @sees(park, body))
}

// She stops believing in each prop that she can see somebody inside.
pub fn Spectator.after_looking(self, park: Park, made: [Prop], bodies: [Square]) -> Spectator {
  require made.size == @opinions.size

  claim result.person == @person and result.place == @place and result.opinions.size == made.size
  claim every id in 0..made.size {
    result.opinions[id]
      == if @believes(id) and @catches(park, made[id], bodies) {
        Opinion.doubts
      } else {
        @opinions[id]
      }
  }

  var next = self
  for id, prop in made {
    if @believes(id) and @catches(park, prop, bodies) { next.opinions[id] = :doubts }
  }

  next
}
