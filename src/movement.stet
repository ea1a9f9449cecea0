// How the spectators and the dog move.
part of scene

// Says whether everyone but the mime is where a turn's strolling takes them from `earlier`.
pub spec fn Scene.meets_move_others_spec(self, earlier: Scene) -> Bool {
  @dog == earlier.dog.map(dog => earlier.after_bound_spec(earlier.after_bound_spec(dog)))
    and @spectators.size == earlier.spectators.size
    and every index, spectator in @spectators {
      earlier.meets_next_place_spec(index, spectator.place)
    }
}

// Everyone moves at once, so each is stopped by what was solid before anyone moved.
pub fn Scene.move_others(edit self) {
  claim @park == old @park and @props == old @props and @mime == old @mime
  claim @meets_move_others_spec(old self)

  // Nobody walks into what's solid.
  claim every square: Square {
    if not (old self).is_clear_spec(square) and @has_body_at(square) {
      (old self).has_body_at(square)
    }
  }

  claim every index, spectator in @spectators {
    spectator.person == (old @spectators)[index].person
      and spectator.opinions == (old @spectators)[index].opinions
  }

  @dog = @dog.map(dog => @after_bound(@after_bound(dog)))
  @spectators =
    @spectators.map(spectator => Spectator { ..spectator, place: @next_place(spectator) })
}

// Says whether `later` is where her next move takes her.
pub spec fn Scene.meets_next_place_spec(self, index: Int, later: Place) -> Bool {
  require 0 <= index < @spectators.size

  now = @spectators[index].place
  if now.turns_to_follow > 0 and @spectators[index].sees(@park, @mime.square) {
    return later.turns_to_follow == now.turns_to_follow - 1
      and later.square == @step_towards_mime_spec(index)
      and later.has_way_back_after_step_from(now)
  }

  later.turns_to_follow == 0
    and if now.way_back.last() is some(square) {
      if @is_clear_spec(square) and (@mime.square != square or @mime.is_high) {
        later.stroll == now.stroll and later.way_back + [later.square] == now.way_back
      } else {
        later.is_where(now)
      }
    } else {
      later.stroll == @next_stroll_spec(index) and later.way_back.is_empty()
    }
}

// She follows the mime, or else goes back to her path, or else strolls along it. She waits politely
// while he's in her way.
fn Scene.next_place(self, spectator: Spectator) -> Place {
  if spectator.place.turns_to_follow > 0 and spectator.sees(@park, @mime.square) {
    return spectator.place.followed_to(@step_towards_mime(spectator))
  }

  place = spectator.place.given_up()
  if place.way_back.last() is some(square) {
    return if @mime == (Mime { square }) or @is_blocked(square) { place } else { place.retraced() }
  }

  if not @mime.is_high and place.stroll.ahead() == some(@mime.square) { return place }
  place.strolled(square => @is_open_to(spectator, square))
}

// She goes left or right if she can, unless he's farther up or down and she can go that way.
pub spec fn Scene.step_towards_mime_spec(self, index: Int) -> Square {
  require 0 <= index < @spectators.size

  (here, him) = (@spectators[index].place.square, @mime.square)
  (wide, tall) = ((him.x - here.x).abs(), (him.y - here.y).abs())
  if wide + tall <= 1 { return here }

  sideways = @open_step_spec(index, if him.x < here.x { :left } else { :right })
  upright = @open_step_spec(index, if him.y < here.y { :up } else { :down })
  if tall > wide and upright is some(square) { return square }
  if wide > 0 and sideways is some(square) { return square }
  if tall > 0 and upright is some(square) { square } else { here }
}

spec fn Scene.open_step_spec(self, index: Int, direction: Direction) -> Square? {
  require 0 <= index < @spectators.size

  square = try @spectators[index].place.square.away(direction, 1)
  if @is_clear_spec(square) and @has_footing_for_spec(index, square) { square } else { none }
}

// Returns her own square if she stands still, as she does once she's beside him or beneath him.
fn Scene.step_towards_mime(self, spectator: Spectator) -> Square {
  here = spectator.place.square
  if here.distance_to(@mime.square) <= 1 { return here }

  (dx, dy) = (@mime.square.x - here.x, @mime.square.y - here.y)
  across = Square { ..here, x: here.x + dx.sign() }
  along = Square { ..here, y: here.y + dy.sign() }
  (first, second) = if dx.abs() >= dy.abs() { (across, along) } else { (along, across) }

  // If she's in line with him, the second is her own square.
  if @is_open_to(spectator, first) {
    first
  } else if @is_open_to(spectator, second) {
    second
  } else {
    here
  }
}

// On her path she waits for the mime, and turns round unless there's a clear way over grass, or
// over a plank that she believes in.
pub spec fn Scene.next_stroll_spec(self, index: Int) -> Stroll {
  require 0 <= index < @spectators.size

  walk = @spectators[index].place.stroll
  next = walk.stepped() else return walk.turned_round()
  square = next.route[next.at]
  if @mime.square == square and not @mime.is_high { return walk }

  if @is_clear_spec(square) and @has_footing_for_spec(index, square) {
    next
  } else {
    walk.turned_round()
  }
}

// The dog stays once it has the mime or the hat, and turns round unless there's clear grass ahead.
pub spec fn Scene.after_bound_spec(self, dog: Stroll) -> Stroll {
  here = dog.route[dog.at]
  if here == @park.hat or (here == @mime.square and not @mime.is_high) { return dog }

  next = dog.stepped() else return dog.turned_round()
  square = next.route[next.at]
  if @is_clear_spec(square) and @park.ground_at(square) is :grass {
    next
  } else {
    dog.turned_round()
  }
}

// The dog makes two bounds a turn, and stops when it reaches the mime or his hat.
fn Scene.after_bound(self, dog: Stroll) -> Stroll {
  if dog.square() == @park.hat or @mime == (Mime { square: dog.square() }) { return dog }
  dog.advanced(square => @park.ground_at(square) is :grass and not @is_blocked(square))
}

fn Scene.is_open_to(self, spectator: Spectator, square: Square) -> Bool {
  @has_footing_for(spectator, square) and not @is_blocked(square)
}

pub spec fn Scene.has_footing_for_spec(self, index: Int, square: Square) -> Bool {
  require 0 <= index < @spectators.size

  @park.ground_at(square) is :grass or any id, prop in @props {
    prop.kind is :plank
      and prop.squares.has(square)
      and @spectators[index].opinions[id] is :believes
  }
}

// She only trusts a plank that she believes in herself, so it's solid for as long as she's on it.
fn Scene.has_footing_for(self, spectator: Spectator, square: Square) -> Bool {
  for id, prop in @props {
    if prop.kind is :plank and prop.squares.has(square) and spectator.believes(id) { return true }
  }

  @park.ground_at(square) is :grass
}

pub spec fn Scene.is_clear_spec(self, square: Square) -> Bool {
  not @has_solid(:wall, square) and not @has_solid(:stairs, square)
}

pub fn Scene.is_blocked(self, square: Square) -> Bool {
  @has_solid(:wall, square) or @has_solid(:stairs, square)
}
