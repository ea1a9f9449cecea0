// Where everyone and everything is at one moment, and so what is solid. movement.stet says how
// the spectators and the dog move.
part movement

import ./audience { Opinion, Spectator }
import ./park { Direction, Park, Square }
import ./place { Place }
import ./props { Kind, Prop }
import ./stroll { Stroll }

// He's high when he's on a terrace, a rope or the top of some stairs. Others pass under a rope.
pub data Mime { square: Square, is_high: Bool }

pub fn Mime.is_on_ground_at(self, square: Square) -> Bool { @square == square and not @is_high }

// A prop is known by its place in `props`, from which nothing is ever removed.
pub type Scene {
  pub readonly park: Frozen<Park>,
  pub readonly mime: Mime,
  pub readonly spectators: List<Spectator>,
  pub readonly dog: Stroll?,
  pub readonly props: List<Prop> = [],
}
  claim every spectator in @spectators { spectator.opinions.size == @props.size }

pub fn Scene.new(
  take park: Park,
  take spectators: List<Spectator>,
  take dog: Stroll? = none,
) -> Scene {
  require spectators.all(spectator => spectator.opinions.is_empty())

  Scene {
    mime: Mime { square: park.start, is_high: false },
    park: Frozen.of(park),
    spectators,
    dog,
  }
}

// Solidity is never stored, so it can't be out of date.
pub fn Scene.is_solid(self, id: Size) -> Bool {
  require id < @props.size

  claim result == any spectator in @spectators {
    spectator.opinions[id] is :believes
      and any square in @props[id].squares { spectator.sees(@park, square) }
  }

  @spectators.any(spectator => @is_held_up_by(id, spectator))
}

pub fn Scene.is_held_up_by(self, id: Size, spectator: Spectator) -> Bool {
  spectator.believes(id) and spectator.sees_prop(@park, @props[id])
}

// What somebody can see is lit.
pub fn Scene.is_lit(self, square: Square) -> Bool {
  @spectators.any(spectator => spectator.sees(@park, square))
}

// Nobody can come to believe in a prop later, so one that has no believers is gone for good.
pub fn Scene.has_believer(self, id: Size) -> Bool {
  require id < @props.size

  claim result == any spectator in @spectators { spectator.opinions[id] is :believes }

  @spectators.any(spectator => spectator.believes(id))
}

pub spec fn Scene.is_taken(self, square: Square) -> Bool {
  any id, prop in @props {
    prop.squares.has(square)
      and any spectator in @spectators { spectator.opinions[id] is :believes }
  }
}

pub spec fn Scene.are_props_apart(self) -> Bool {
  every later in 0..@props.size {
    every earlier in 0..later {
      if @has_believer(earlier) {
        every square in @props[later].squares { not @props[earlier].squares.has(square) }
      }
    }
  }
}

// Finds the prop on a square, solid or not, that somebody still believes in.
pub fn Scene.prop_at(self, square: Square) -> Size? {
  claim (result is not none) == @is_taken(square)

  for id, prop in @props {
    if prop.squares.has(square) and @has_believer(id) { return id }
  }

  none
}

pub fn Scene.has_solid(self, kind: Kind, square: Square) -> Bool {
  claim result == any id in 0..@props.size {
    @props[id].kind == kind and @props[id].squares.has(square) and @is_solid(id)
  }

  for id, prop in @props {
    if prop.kind == kind and prop.squares.has(square) and @is_solid(id) { return true }
  }

  false
}

pub fn Scene.has_dog_at(self, square: Square) -> Bool {
  @dog is some(dog) and dog.square() == square
}

pub fn Scene.has_stroller_at(self, square: Square) -> Bool {
  @has_dog_at(square) or @spectators.any(spectator => spectator.place.square == square)
}

pub spec fn Scene.is_everyone_outside_solids(self) -> Bool {
  every id in 0..@props.size {
    if @is_solid(id) { not @has_somebody_inside(@props[id]) }
  }
}

pub spec fn Scene.has_somebody_inside(self, prop: Prop) -> Bool {
  prop.kind is :wall | :stairs and @has_body_at(prop.squares[0])
}

// A mime who is up high is above whatever is on his square.
pub spec fn Scene.has_body_at(self, square: Square) -> Bool {
  (@mime.square == square and not @mime.is_high)
    or (@dog is some(dog) and dog.square() == square)
    or any spectator in @spectators { spectator.place.square == square }
}

// Says whether she can see somebody inside the prop.
pub spec fn Scene.is_exposed_to(self, spectator: Spectator, prop: Prop) -> Bool {
  @has_somebody_inside(prop) and spectator.sees(@park, prop.squares[0])
}

// Lists the square of everyone who is on the ground.
pub fn Scene.bodies(self) -> List<Square> {
  claim every square: Square { result.has(square) == @has_body_at(square) }

  var squares = @spectators.map(spectator => spectator.place.square)
  if @dog is some(dog) { squares.push(dog.square()) }
  if not @mime.is_high { squares.push(@mime.square) }
  squares
}

pub fn Scene.has_high_footing(self, square: Square) -> Bool {
  @park.ground_at(square) is :terrace or @has_solid(:stairs, square) or @has_solid(:rope, square)
}

// On the ground he needs grass or a solid plank. Up high he needs a terrace, solid stairs or a
// solid rope. A wall bears nobody.
pub spec fn Scene.would_bear(self, mime: Mime) -> Bool {
  is_on_real_ground = match @park.ground_at(mime.square) {
    :grass => not mime.is_high
    :terrace => mime.is_high
    :water | :tree => false
  }

  is_on_real_ground or any id, prop in @props {
    prop.squares.has(mime.square) and @is_solid(id) and match prop.kind {
      :plank => not mime.is_high
      :stairs | :rope => mime.is_high
      :wall => false
    }
  }
}

pub fn Scene.is_mime_supported(self) -> Bool {
  claim result == @would_bear(@mime)

  if @mime.is_high { return @has_high_footing(@mime.square) }
  @park.ground_at(@mime.square) is :grass or @has_solid(:plank, @mime.square)
}

pub fn Scene.move_mime(edit self, mime: Mime) { @mime = mime }

pub fn Scene.add_prop(edit self, take prop: Prop) {
  @spectators = @spectators.map(spectator => spectator.after_performance(@park, @mime.square, prop))
  @props.push(prop)
}

pub fn Scene.beckon(edit self) {
  @spectators = @spectators.map(spectator => spectator.after_beckon(@park, @mime.square))
}

pub spec fn Scene.has_same_places(self, other: Scene) -> Bool {
  @dog == other.dog
    and @spectators.size == other.spectators.size
    and every index, spectator in @spectators { spectator.place == other.spectators[index].place }
}

pub fn Scene.look_around(edit self) {
  claim @has_same_places(old self) and @bodies() == (old self).bodies()
  claim @is_everyone_outside_solids()
  claim every index, witness in old @spectators {
    every id, prop in @props {
      @spectators[index].opinions[id]
        == if witness.opinions[id] is :believes and @is_exposed_to(@spectators[index], prop) {
          Opinion.doubts
        } else {
          witness.opinions[id]
        }
    }
  }

  bodies = @bodies()
  @spectators = @spectators.map(spectator => spectator.after_looking(@park, @props, bodies))
}
