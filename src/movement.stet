// How the spectators and the dog move. Each rule is here twice: as a spec, whose name ends in
// `_spec` and which never runs, and then as the code, which claims to agree with it. Neither may
// call the other, or one slip would change both.
part of scene

// Says whether everyone but the mime is where one turn takes them from `earlier`.
pub spec fn Scene.meets_move_others_spec(self, earlier: Scene) -> Bool {
  @dog == earlier.dog.map(dog => earlier.after_bound_spec(earlier.after_bound_spec(dog)))
    and @spectators.size == earlier.spectators.size
    and every index, spectator in @spectators {
      earlier.meets_next_place_spec(earlier.spectators[index], spectator.place)
    }
}

// Everyone moves at once, so each is stopped by what was solid before anyone moved.
pub fn Scene.move_others(edit self) {
  claim @park == old @park and @props == old @props and @mime == old @mime
  claim @meets_move_others_spec(old self)

  // Nobody walks into what's solid.
  claim every square: Square {
    if not (old self).is_clear_spec(square) and @has_body_at(square) {
      (old self).has_body_at(square)
    }
  }

  claim every index, spectator in @spectators {
    spectator.person == (old @spectators)[index].person
      and spectator.opinions == (old @spectators)[index].opinions
  }

  @dog = @dog.map(dog => @after_bound(@after_bound(dog)))
  @spectators =
    @spectators.map(spectator => Spectator { ..spectator, place: @next_place(spectator) })
}

// Says whether `later` is where her next move takes her.
pub spec fn Scene.meets_next_place_spec(self, spectator: Spectator, later: Place) -> Bool {
  now = spectator.place
  if now.turns_to_follow > 0 and spectator.sees(@park, @mime.square) {
    return later.turns_to_follow == now.turns_to_follow - 1
      and later.square == @step_towards_mime_spec(spectator)
      and later.has_way_back_after_step_from(now)
  }

  later.turns_to_follow == 0
    and if now.way_back.last() is some(square) {
      if @is_clear_spec(square) and (@mime.square != square or @mime.is_high) {
        later.stroll == now.stroll and later.way_back + [later.square] == now.way_back
      } else {
        later.is_where(now)
      }
    } else {
      later.stroll == @next_stroll_spec(spectator) and later.way_back.is_empty()
    }
}

// She follows the mime, or else goes back to her path, or else strolls along it. She waits politely
// while he's in her way.
fn Scene.next_place(self, spectator: Spectator) -> Place {
  claim @meets_next_place_spec(spectator, result)

  has_lost_him =
    spectator.place.activity() is :following(_) and not spectator.sees(@park, @mime.square)
  place = if has_lost_him { spectator.place.given_up() } else { spectator.place }
  match place.activity() {
    :following(_) => place.followed_to(@step_towards_mime(spectator))
    :going_back(next) if @mime.is_on_ground_at(next) or not @is_clear(next) => place
    :going_back(_) => place.retraced()
    :on_path => Place(@next_stroll(spectator))
  }
}

// She goes left or right if she can, unless he's farther up or down and she can go that way.
spec fn Scene.step_towards_mime_spec(self, spectator: Spectator) -> Square {
  (here, him) = (spectator.place.square, @mime.square)
  (wide, tall) = ((him.x - here.x).abs(), (him.y - here.y).abs())
  if wide + tall <= 1 { return here }

  sideways = @open_step_spec(spectator, if him.x < here.x { :left } else { :right })
  upright = @open_step_spec(spectator, if him.y < here.y { :up } else { :down })
  if tall > wide and upright is some(square) { return square }
  if wide > 0 and sideways is some(square) { return square }
  if tall > 0 and upright is some(square) { square } else { here }
}

// This is only a part of the spec above, so it has no code of its own.
spec fn Scene.open_step_spec(self, spectator: Spectator, direction: Direction) -> Square? {
  square = try spectator.place.square.away(direction, 1)
  if @is_clear_spec(square) and @has_footing_for_spec(spectator, square) { square } else { none }
}

// Returns her own square if she stands still, as she does once she's beside him or beneath him.
fn Scene.step_towards_mime(self, spectator: Spectator) -> Square {
  claim result == @step_towards_mime_spec(spectator)

  here = spectator.place.square
  if here.distance_to(@mime.square) <= 1 { return here }

  (dx, dy) = (@mime.square.x - here.x, @mime.square.y - here.y)
  across = Square { ..here, x: here.x + dx.sign() }
  along = Square { ..here, y: here.y + dy.sign() }
  (first, second) = if dx.abs() >= dy.abs() { (across, along) } else { (along, across) }

  // If she's in line with him, the second is her own square.
  if @is_open_to(spectator, first) {
    first
  } else if @is_open_to(spectator, second) {
    second
  } else {
    here
  }
}

// On her path she waits for the mime, and turns round unless there's a clear way over grass, or
// over a plank that she believes in.
spec fn Scene.next_stroll_spec(self, spectator: Spectator) -> Stroll {
  walk = spectator.place.stroll
  next = walk.stepped() else return walk.turned_round()
  square = next.route[next.at]
  if @mime.square == square and not @mime.is_high { return walk }

  if @is_clear_spec(square) and @has_footing_for_spec(spectator, square) {
    next
  } else {
    walk.turned_round()
  }
}

fn Scene.next_stroll(self, spectator: Spectator) -> Stroll {
  claim result == @next_stroll_spec(spectator)

  walk = spectator.place.stroll
  if walk.ahead() is some(next) and @mime.is_on_ground_at(next) { return walk }
  walk.advanced(square => @is_open_to(spectator, square))
}

// The dog stays once it has the mime or the hat, and turns round unless there's clear grass ahead.
pub spec fn Scene.after_bound_spec(self, dog: Stroll) -> Stroll {
  here = dog.route[dog.at]
  if here == @park.hat or (here == @mime.square and not @mime.is_high) { return dog }

  next = dog.stepped() else return dog.turned_round()
  square = next.route[next.at]
  if @is_clear_spec(square) and @park.ground_at(square) is :grass {
    next
  } else {
    dog.turned_round()
  }
}

// A bound is one square, and the dog makes two of them a turn.
fn Scene.after_bound(self, dog: Stroll) -> Stroll {
  claim result == @after_bound_spec(dog)

  if dog.square() == @park.hat or @mime.is_on_ground_at(dog.square()) { return dog }
  dog.advanced(square => @park.ground_at(square) is :grass and @is_clear(square))
}

pub spec fn Scene.has_footing_for_spec(self, spectator: Spectator, square: Square) -> Bool {
  @park.ground_at(square) is :grass or any id, prop in @props {
    prop.kind is :plank
      and prop.squares.has(square)
      and spectator.opinions.get(id) is some(:believes)
  }
}

// She only trusts a plank that she believes in herself, so it's solid for as long as she's on it.
fn Scene.has_footing_for(self, spectator: Spectator, square: Square) -> Bool {
  claim result == @has_footing_for_spec(spectator, square)

  for id, prop in @props {
    if prop.kind is :plank and prop.squares.has(square) and spectator.believes(id) { return true }
  }

  @park.ground_at(square) is :grass
}

pub spec fn Scene.is_clear_spec(self, square: Square) -> Bool {
  not @has_solid(:wall, square) and not @has_solid(:stairs, square)
}

fn Scene.is_clear(self, square: Square) -> Bool {
  claim result == @is_clear_spec(square)

  not (@has_solid(:wall, square) or @has_solid(:stairs, square))
}

// The specs spell these two tests out where they need them.
fn Scene.is_open_to(self, spectator: Spectator, square: Square) -> Bool {
  @has_footing_for(spectator, square) and @is_clear(square)
}
