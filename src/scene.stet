// Where everyone and everything is at one moment, and so what is solid.
import ./audience { Spectator }
import ./park { Park, Square }
import ./props { Kind, Prop }
import ./stroll { Stroll }

// A prop is known by its place in `props`, from which nothing is ever removed.
pub type Scene {
  pub readonly park: Frozen<Park>,
  pub readonly mime: Square,
  pub readonly spectators: List<Spectator>,
  pub readonly dog: Stroll?,
  pub readonly props: List<Prop> = [],
}

pub fn Scene.new(
  take park: Park,
  take spectators: List<Spectator>,
  take dog: Stroll? = none,
) -> Scene {
  require spectators.all(spectator => spectator.opinions.is_empty())

  Scene { mime: park.start, park: Frozen.of(park), spectators, dog }
}

// Solidity is never stored, so it can't be out of date.
pub fn Scene.is_solid(self, id: Size) -> Bool {
  require id < @props.size

  @spectators.any(spectator => spectator.believes(id) and spectator.sees_prop(@park, @props[id]))
}

// Nobody can come to believe in a prop later, so one that has no believers is gone for good.
pub fn Scene.has_believer(self, id: Size) -> Bool {
  require id < @props.size

  @spectators.any(spectator => spectator.believes(id))
}

// Finds the prop on a square, solid or not, that somebody still believes in.
pub fn Scene.prop_at(self, square: Square) -> Size? {
  for id, prop in @props {
    if prop.squares.has(square) and @has_believer(id) { return id }
  }

  none
}

pub fn Scene.has_solid(self, kind: Kind, square: Square) -> Bool {
  for id, prop in @props {
    if prop.kind == kind and prop.squares.has(square) and @is_solid(id) { return true }
  }

  false
}

pub fn Scene.has_dog_at(self, square: Square) -> Bool {
  @dog is some(dog) and dog.square() == square
}

pub fn Scene.has_stroller_at(self, square: Square) -> Bool {
  @has_dog_at(square) or @spectators.any(spectator => spectator.stroll.square() == square)
}

pub fn Scene.is_blocked(self, square: Square) -> Bool { @has_solid(:wall, square) }

// Lists the square of everyone who is on the ground.
pub fn Scene.bodies(self) -> List<Square> {
  var squares = @spectators.map(spectator => spectator.stroll.square())
  if @dog is some(dog) { squares.push(dog.square()) }
  squares.push(@mime)
  squares
}

pub fn Scene.is_mime_supported(self) -> Bool {
  @park.ground_at(@mime) is :grass or @has_solid(:plank, @mime)
}

pub fn Scene.move_mime(edit self, square: Square) { @mime = square }

pub fn Scene.add_prop(edit self, take prop: Prop) {
  @spectators = @spectators.map(spectator => spectator.after_performance(@park, @mime, prop))
  @props.push(prop)
}

// Everyone moves at once, so each is stopped by what was solid before anyone moved.
pub fn Scene.stroll(edit self) {
  @dog = @dog.map(
    dog => dog.advanced(square => @park.ground_at(square) is :grass and not @is_blocked(square))
  )
  @spectators = @spectators.map(spectator => @strolled(spectator))
}

pub fn Scene.look_around(edit self) {
  bodies = @bodies()
  @spectators = @spectators.map(spectator => spectator.after_looking(@park, @props, bodies))
}

// A spectator waits politely while the mime is in her way.
fn Scene.strolled(self, spectator: Spectator) -> Spectator {
  if spectator.stroll.ahead() == some(@mime) { return spectator }
  stroll = spectator.stroll.advanced(
    square => @has_footing_for(spectator, square) and not @is_blocked(square)
  )
  Spectator { ..spectator, stroll }
}

// She only trusts a plank that she believes in herself, so it's solid for as long as she's on it.
fn Scene.has_footing_for(self, spectator: Spectator, square: Square) -> Bool {
  for id, prop in @props {
    if prop.kind is :plank and prop.squares.has(square) and spectator.believes(id) { return true }
  }

  @park.ground_at(square) is :grass
}
