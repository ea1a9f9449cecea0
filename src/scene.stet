// Where everyone and everything is at one moment, and so what is solid.
import ./audience { Opinion, Spectator }
import ./park { Direction, Park, Square }
import ./place { Place }
import ./props { Kind, Prop }
import ./stroll { Stroll }

// He's high when he's on a terrace, a rope or the top of some stairs. Others pass under a rope.
pub data Mime { square: Square, is_high: Bool = false }

// A prop is known by its place in `props`, from which nothing is ever removed.
pub type Scene {
  pub readonly park: Frozen<Park>,
  pub readonly mime: Mime,
  pub readonly spectators: List<Spectator>,
  pub readonly dog: Stroll?,
  pub readonly props: List<Prop> = [],
}
  claim every spectator in @spectators { spectator.opinions.size == @props.size }

pub fn Scene.new(
  take park: Park,
  take spectators: List<Spectator>,
  take dog: Stroll? = none,
) -> Scene {
  require spectators.all(spectator => spectator.opinions.is_empty())

  Scene { mime: Mime { square: park.start }, park: Frozen.of(park), spectators, dog }
}

// Solidity is never stored, so it can't be out of date.
pub fn Scene.is_solid(self, id: Size) -> Bool {
  require id < @props.size

  claim result == any spectator in @spectators {
    spectator.opinions[id] is :believes
      and any square in @props[id].squares { spectator.sees(@park, square) }
  }

  @spectators.any(spectator => spectator.believes(id) and spectator.sees_prop(@park, @props[id]))
}

// Nobody can come to believe in a prop later, so one that has no believers is gone for good.
pub fn Scene.has_believer(self, id: Size) -> Bool {
  require id < @props.size

  claim result == any spectator in @spectators { spectator.opinions[id] is :believes }

  @spectators.any(spectator => spectator.believes(id))
}

pub spec fn Scene.is_taken(self, square: Square) -> Bool {
  any id, prop in @props {
    prop.squares.has(square)
      and any spectator in @spectators { spectator.opinions[id] is :believes }
  }
}

pub spec fn Scene.are_props_apart(self) -> Bool {
  every later in 0..@props.size {
    every earlier in 0..later {
      if @has_believer(earlier) {
        every square in @props[later].squares { not @props[earlier].squares.has(square) }
      }
    }
  }
}

// Finds the prop on a square, solid or not, that somebody still believes in.
pub fn Scene.prop_at(self, square: Square) -> Size? {
  claim (result is not none) == @is_taken(square)

  for id, prop in @props {
    if prop.squares.has(square) and @has_believer(id) { return id }
  }

  none
}

pub fn Scene.has_solid(self, kind: Kind, square: Square) -> Bool {
  claim result == any id in 0..@props.size {
    @props[id].kind == kind and @props[id].squares.has(square) and @is_solid(id)
  }

  for id, prop in @props {
    if prop.kind == kind and prop.squares.has(square) and @is_solid(id) { return true }
  }

  false
}

pub fn Scene.has_dog_at(self, square: Square) -> Bool {
  @dog is some(dog) and dog.square() == square
}

pub fn Scene.has_stroller_at(self, square: Square) -> Bool {
  @has_dog_at(square) or @spectators.any(spectator => spectator.place.square == square)
}

pub fn Scene.is_blocked(self, square: Square) -> Bool {
  @has_solid(:wall, square) or @has_solid(:stairs, square)
}

pub spec fn Scene.is_everyone_outside_solids(self) -> Bool {
  every id in 0..@props.size {
    if @is_solid(id) { not @has_somebody_inside(@props[id]) }
  }
}

pub spec fn Scene.has_somebody_inside(self, prop: Prop) -> Bool {
  prop.kind is :wall | :stairs and @has_body_at(prop.squares[0])
}

// A mime who is up high is above whatever is on his square.
pub spec fn Scene.has_body_at(self, square: Square) -> Bool {
  (@mime.square == square and not @mime.is_high)
    or (@dog is some(dog) and dog.square() == square)
    or any spectator in @spectators { spectator.place.square == square }
}

// Says whether she can see somebody inside the prop.
pub spec fn Scene.is_exposed_to(self, spectator: Spectator, prop: Prop) -> Bool {
  @has_somebody_inside(prop) and spectator.sees(@park, prop.squares[0])
}

// Lists the square of everyone who is on the ground.
pub fn Scene.bodies(self) -> List<Square> {
  claim every square: Square { result.has(square) == @has_body_at(square) }

  var squares = @spectators.map(spectator => spectator.place.square)
  if @dog is some(dog) { squares.push(dog.square()) }
  if not @mime.is_high { squares.push(@mime.square) }
  squares
}

pub fn Scene.has_high_footing(self, square: Square) -> Bool {
  @park.ground_at(square) is :terrace or @has_solid(:stairs, square) or @has_solid(:rope, square)
}

// On the ground he needs grass or a solid plank. Up high he needs a terrace, solid stairs or a
// solid rope. A wall bears nobody.
pub spec fn Scene.would_bear(self, mime: Mime) -> Bool {
  is_on_real_ground = match @park.ground_at(mime.square) {
    :grass => not mime.is_high
    :terrace => mime.is_high
    :water | :tree => false
  }

  is_on_real_ground or any id, prop in @props {
    prop.squares.has(mime.square) and @is_solid(id) and match prop.kind {
      :plank => not mime.is_high
      :stairs | :rope => mime.is_high
      :wall => false
    }
  }
}

pub fn Scene.is_mime_supported(self) -> Bool {
  claim result == @would_bear(@mime)

  if @mime.is_high { return @has_high_footing(@mime.square) }
  @park.ground_at(@mime.square) is :grass or @has_solid(:plank, @mime.square)
}

pub fn Scene.move_mime(edit self, mime: Mime) { @mime = mime }

pub fn Scene.add_prop(edit self, take prop: Prop) {
  @spectators = @spectators.map(spectator => spectator.after_performance(@park, @mime.square, prop))
  @props.push(prop)
}

pub fn Scene.beckon(edit self) {
  @spectators = @spectators.map(spectator => spectator.after_beckon(@park, @mime.square))
}

// Says whether `later` is where her next move takes her.
pub spec fn Scene.is_next_place(self, index: Int, later: Place) -> Bool {
  require 0 <= index < @spectators.size

  now = @spectators[index].place
  if now.turns_to_follow > 0 and @spectators[index].sees(@park, @mime.square) {
    return later.turns_to_follow == now.turns_to_follow - 1
      and later.square == @next_following(index)
      and later.has_way_back_after_step_from(now)
  }

  later.turns_to_follow == 0
    and if now.way_back.last() is some(square) {
      if @is_clear(square) and (@mime.square != square or @mime.is_high) {
        later.stroll == now.stroll and later.way_back + [later.square] == now.way_back
      } else {
        later.is_where(now)
      }
    } else {
      later.stroll == @next_stroll(index) and later.way_back.is_empty()
    }
}

// She goes left or right if she can, unless he's farther up or down and she can go that way.
pub spec fn Scene.next_following(self, index: Int) -> Square {
  require 0 <= index < @spectators.size

  (here, him) = (@spectators[index].place.square, @mime.square)
  (wide, tall) = ((him.x - here.x).abs(), (him.y - here.y).abs())
  if wide + tall <= 1 { return here }

  sideways = @open_step(index, if him.x < here.x { :left } else { :right })
  upright = @open_step(index, if him.y < here.y { :up } else { :down })
  if tall > wide and upright is some(square) { return square }
  if wide > 0 and sideways is some(square) { return square }
  if tall > 0 and upright is some(square) { square } else { here }
}

spec fn Scene.open_step(self, index: Int, direction: Direction) -> Square? {
  require 0 <= index < @spectators.size

  square = try @spectators[index].place.square.away(direction, 1)
  if @is_clear(square) and @bears_spectator(index, square) { square } else { none }
}

// On her path she waits for the mime, and turns round unless there's a clear way over grass, or
// over a plank that she believes in.
pub spec fn Scene.next_stroll(self, index: Int) -> Stroll {
  require 0 <= index < @spectators.size

  walk = @spectators[index].place.stroll
  next = walk.stepped() else return walk.turned_round()
  square = next.route[next.at]
  if @mime.square == square and not @mime.is_high { return walk }

  if @is_clear(square) and @bears_spectator(index, square) { next } else { walk.turned_round() }
}

pub spec fn Scene.bears_spectator(self, index: Int, square: Square) -> Bool {
  require 0 <= index < @spectators.size

  @park.ground_at(square) is :grass or any id, prop in @props {
    prop.kind is :plank
      and prop.squares.has(square)
      and @spectators[index].opinions[id] is :believes
  }
}

// The dog stays once it has the mime or the hat, and turns round unless there's clear grass ahead.
pub spec fn Scene.next_bound(self, dog: Stroll) -> Stroll {
  here = dog.route[dog.at]
  if here == @park.hat or (here == @mime.square and not @mime.is_high) { return dog }

  next = dog.stepped() else return dog.turned_round()
  square = next.route[next.at]
  if @is_clear(square) and @park.ground_at(square) is :grass { next } else { dog.turned_round() }
}

pub spec fn Scene.is_clear(self, square: Square) -> Bool {
  not @has_solid(:wall, square) and not @has_solid(:stairs, square)
}

// Says whether everyone but the mime is where a turn's strolling takes them from `earlier`.
pub spec fn Scene.has_strolled_from(self, earlier: Scene) -> Bool {
  @dog == earlier.dog.map(dog => earlier.next_bound(earlier.next_bound(dog)))
    and @spectators.size == earlier.spectators.size
    and every index, spectator in @spectators { earlier.is_next_place(index, spectator.place) }
}

pub spec fn Scene.has_same_places(self, other: Scene) -> Bool {
  @dog == other.dog
    and @spectators.size == other.spectators.size
    and every index, spectator in @spectators { spectator.place == other.spectators[index].place }
}

// Everyone moves at once, so each is stopped by what was solid before anyone moved.
pub fn Scene.stroll(edit self) {
  claim @park == old @park and @props == old @props and @mime == old @mime
  claim @has_strolled_from(old self)

  // Nobody walks into what's solid.
  claim every square: Square {
    if not (old self).is_clear(square) and @has_body_at(square) { (old self).has_body_at(square) }
  }

  claim every index, spectator in @spectators {
    spectator.person == (old @spectators)[index].person
      and spectator.opinions == (old @spectators)[index].opinions
  }

  @dog = @dog.map(dog => @after_bound(@after_bound(dog)))
  @spectators =
    @spectators.map(spectator => Spectator { ..spectator, place: @next_place(spectator) })
}

pub fn Scene.look_around(edit self) {
  claim @has_same_places(old self) and @bodies() == (old self).bodies()
  claim @is_everyone_outside_solids()
  claim every index, witness in old @spectators {
    every id, prop in @props {
      @spectators[index].opinions[id]
        == if witness.opinions[id] is :believes and @is_exposed_to(@spectators[index], prop) {
          Opinion.doubts
        } else {
          witness.opinions[id]
        }
    }
  }

  bodies = @bodies()
  @spectators = @spectators.map(spectator => spectator.after_looking(@park, @props, bodies))
}

// The dog makes two bounds a turn, and stops when it reaches the mime or his hat.
fn Scene.after_bound(self, dog: Stroll) -> Stroll {
  if dog.square() == @park.hat or @mime == (Mime { square: dog.square() }) { return dog }
  dog.advanced(square => @park.ground_at(square) is :grass and not @is_blocked(square))
}

// She follows the mime, or else goes back to her path, or else strolls along it. She waits politely
// while he's in her way.
fn Scene.next_place(self, spectator: Spectator) -> Place {
  if spectator.place.turns_to_follow > 0 and spectator.sees(@park, @mime.square) {
    return spectator.place.followed_to(@step_towards_mime(spectator))
  }

  place = spectator.place.given_up()
  if place.way_back.last() is some(square) {
    return if @mime == (Mime { square }) or @is_blocked(square) { place } else { place.retraced() }
  }

  if not @mime.is_high and place.stroll.ahead() == some(@mime.square) { return place }
  place.strolled(square => @is_open_to(spectator, square))
}

// Returns her own square if she stands still, as she does once she's beside him or beneath him.
fn Scene.step_towards_mime(self, spectator: Spectator) -> Square {
  here = spectator.place.square
  if here.distance_to(@mime.square) <= 1 { return here }

  (dx, dy) = (@mime.square.x - here.x, @mime.square.y - here.y)
  across = Square { ..here, x: here.x + dx.sign() }
  along = Square { ..here, y: here.y + dy.sign() }
  (first, second) = if dx.abs() >= dy.abs() { (across, along) } else { (along, across) }

  // If she's in line with him, the second is her own square.
  if @is_open_to(spectator, first) {
    first
  } else if @is_open_to(spectator, second) {
    second
  } else {
    here
  }
}

fn Scene.is_open_to(self, spectator: Spectator, square: Square) -> Bool {
  @has_footing_for(spectator, square) and not @is_blocked(square)
}

// She only trusts a plank that she believes in herself, so it's solid for as long as she's on it.
fn Scene.has_footing_for(self, spectator: Spectator, square: Square) -> Bool {
  for id, prop in @props {
    if prop.kind is :plank and prop.squares.has(square) and spectator.believes(id) { return true }
  }

  @park.ground_at(square) is :grass
}
