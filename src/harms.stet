// What must never happen, in a player's words. The claims beside the code restate its rules, and so
// would share their mistakes. These don't, and are proved from them for every game.
import ./app { App }
import ./audience { Spectator }
import ./game { Action, Game }
import ./park { Direction, Square }
import ./scene { Mime, Scene }
import ./stroll { Stroll }

// Over water or in the air, he falls unless a believer is watching something under him.
pub proof fn nobody_floats(current: Game) {
  require current.outcome is not :fell

  spec now = current.scene
  spec ground = now.park.ground_at(now.mime.square)
  claim if ground is :water or (ground is :grass and now.mime.is_high) {
    any id, prop in now.props {
      prop.squares.has(now.mime.square) and any spectator in now.spectators {
        spectator.opinions[id] is :believes and spectator.sees_prop(now.park, prop)
      }
    }
  }
}

// He moves a square at most, and never onto a tree or a wall that was solid as he stepped.
pub proof fn no_step_passes_through_anything(current: Game, action: Action) {
  claim if current.after(action) returns next and next.scene.mime != current.scene.mime {
    (from, to) = (current.scene.mime.square, next.scene.mime.square)
    (to.x - from.x).abs() + (to.y - from.y).abs() == 1
      and current.scene.park.ground_at(to) is not :tree
      and not current.scene.has_solid(:wall, to)
  }
}

pub proof fn only_stairs_lead_up_or_down(current: Game, action: Action) {
  claim if current.after(action) returns next {
    (from, to) = (current.scene.mime, next.scene.mime)
    (from.is_high or not to.is_high or current.scene.has_solid(:stairs, to.square))
      and (to.is_high or not from.is_high or current.scene.has_solid(:stairs, from.square))
  }

  // Nor does he get onto a terrace while staying at ground level.
  claim if current.after(action) returns next and next.scene.mime != current.scene.mime {
    next.scene.mime.is_high or current.scene.park.ground_at(next.scene.mime.square) is not :terrace
  }
}

pub proof fn open_grass_is_never_refused(current: Game, direction: Direction) {
  require current.outcome is :playing and current.turns < Size.largest()

  spec now = current.scene
  claim if now.mime.square.neighbor(direction) is some(square)
      and now.park.ground_at(square) is :grass
      and not now.has_body_at(square)
      and not now.has_solid(:wall, square) {
    not (current.after(:walk(direction)) fails _)
  }
}

// Says whether there's something under her, and under every square of her way back.
pub spec fn has_safe_footing(now: Scene, index: Int) -> Bool {
  require 0 <= index < now.spectators.size

  walker = now.spectators[index]
  now.has_footing_for_spec(walker, walker.place.square)
    and every square in walker.place.way_back { now.has_footing_for_spec(walker, square) }
}

// Spectators can't fall, so one who has something under her has to keep it.
pub proof fn no_spectator_walks_on_water(current: Game, action: Action, index: Size) {
  require index < current.scene.spectators.size
  require has_safe_footing(current.scene, index)

  claim if current.after(action) returns next {
    square = next.scene.spectators[index].place.square
    has_safe_footing(next.scene, index)
      and (next.scene.park.ground_at(square) is :grass or next.scene.has_solid(:plank, square))
  }

  // She only steps onto a plank that she believes in. Planks are never doubted, and she can see her
  // own square, so it stays solid.
  if current.after(action) returns next {
    middle = current.mid_turn(action)
    (earlier, walker) = (middle.spectators[index], next.scene.spectators[index])
    square = walker.place.square
    prove every id, prop in current.scene.props {
      middle.props[id] == prop
        and earlier.opinions[id] == current.scene.spectators[index].opinions[id]
    }

    prove earlier.place.is_where(current.scene.spectators[index].place)
    prove has_safe_footing(middle, index)
    prove middle.meets_next_place_spec(earlier, walker.place) or walker.place == earlier.place
    prove middle.has_footing_for_spec(earlier, square)
    prove every step in walker.place.way_back { middle.has_footing_for_spec(earlier, step) }
    prove next.scene.props == middle.props
    prove every id, prop in middle.props {
      if prop.kind is :plank and earlier.opinions[id] is :believes {
        walker.opinions[id] is :believes
      }
    }

    prove next.scene.has_footing_for_spec(walker, square)
    prove walker.sees(next.scene.park, square)
  }
}

pub spec fn sees_beckon(now: Scene, action: Action, witness: Spectator) -> Bool {
  action is :beckon and witness.sees(now.park, now.mime.square)
}

pub proof fn nobody_leaves_her_path_unless_she_saw_a_beckon(
  current: Game,
  action: Action,
  index: Size,
) {
  require index < current.scene.spectators.size

  spec witness = current.scene.spectators[index]
  claim if witness.place.turns_to_follow == 0
      and witness.place.way_back.is_empty()
      and not sees_beckon(current.scene, action, witness)
      and current.after(action) returns next {
    later = next.scene.spectators[index].place
    later.turns_to_follow == 0
      and later.way_back.is_empty()
      and later.stroll.route == witness.place.stroll.route
      and later.stroll.route.has(later.square)
  }
}

pub proof fn nobody_follows_for_too_long_or_out_of_sight(
  current: Game,
  action: Action,
  index: Size,
) {
  require index < current.scene.spectators.size

  spec witness = current.scene.spectators[index]
  spec was = witness.place
  spec turns = if sees_beckon(current.scene, action, witness) { 6 } else { was.turns_to_follow }

  // Every turn uses one up, even if she stands still.
  claim if current.after(action) returns next and next.outcome is :playing {
    next.scene.spectators[index].place.turns_to_follow <= max(turns - 1, 0)
  }

  // With no turns left, or no sight of him, she goes no farther from her path.
  claim if current.after(action) returns next
      and (turns == 0 or not witness.sees(current.scene.park, next.scene.mime.square)) {
    later = next.scene.spectators[index].place
    later.way_back.size <= was.way_back.size
      and (later.turns_to_follow == 0 or next.outcome is not :playing)
  }
}

pub proof fn nobody_moves_more_than_a_square(current: Game, action: Action, index: Size) {
  require index < current.scene.spectators.size

  claim if current.after(action) returns next {
    (from, to) =
      (current.scene.spectators[index].place.square, next.scene.spectators[index].place.square)
    (to.x - from.x).abs() + (to.y - from.y).abs() <= 1
  }
}

pub proof fn nobody_is_lost(current: Game, action: Action, index: Size) {
  require index < current.scene.spectators.size

  spec witness = current.scene.spectators[index]
  spec was = witness.place

  // For as long as she's away, her way back ends where she left her path, facing as she was then.
  claim if current.after(action) returns next {
    later = next.scene.spectators[index].place
    if not was.way_back.is_empty() or not later.way_back.is_empty() {
      later.stroll == was.stroll
        and (later.way_back.first() else later.square) == was.stroll.square()
    }
  }

  // Unless she's blocked or beckoned, it gets shorter on every turn after she has stopped
  // following.
  claim if was.turns_to_follow == 0
      and not sees_beckon(current.scene, action, witness)
      and was.way_back.last() is some(square)
      and current.mid_turn(action) returns middle
      and middle.is_clear_spec(square)
      and middle.mime != (Mime { square, is_high: false })
      and current.after(action) returns next
      and next.outcome is :playing {
    next.scene.spectators[index].place.way_back.size == was.way_back.size - 1
  }
}

pub proof fn the_mime_and_a_spectator_never_collide(current: Game, action: Action, index: Size) {
  require index < current.scene.spectators.size
  require current.scene.mime
    != Mime { square: current.scene.spectators[index].place.square, is_high: false }

  claim if current.after(action) returns next {
    next.scene.mime != Mime { square: next.scene.spectators[index].place.square, is_high: false }
  }
}

// Though it makes two bounds, it stays on its own side of a wall or stairs that were solid as the
// turn began, or that are mimed in its path just as it's about to run.
pub proof fn the_dog_never_passes_what_is_solid(current: Game, action: Action, at: Size) {
  claim if current.scene.dog is some(dog)
      and dog.route.get(at) is some(square)
      and current.mid_turn(action) returns middle
      and not (current.scene.is_clear_spec(square) and middle.is_clear_spec(square))
      and current.after(action) returns next {
    next.scene.dog is some(later) and (later.at - at).sign() == (dog.at - at).sign()
  }

  if current.scene.dog is some(dog)
      and dog.route.get(at) is some(square)
      and current.mid_turn(action) returns middle {
    what_is_solid_as_the_dog_sets_off(current, action, square)
    if not middle.is_clear_spec(square) and current.after(action) returns next {
      once = middle.after_bound_spec(dog)

      // Neither the first bound nor the second takes it onto that square.
      a_bound_keeps_to_its_side(middle, dog, at)
      a_bound_keeps_to_its_side(middle, once, at)  // It sets off from where the first one ended.
      prove next.scene.dog == some(dog) or next.scene.dog == some(middle.after_bound_spec(once))
    }
  }
}

// Nothing that the mime does makes a wall or stairs fade, or puts a solid one on the dog.
proof fn what_is_solid_as_the_dog_sets_off(current: Game, action: Action, square: Square) {
  claim if current.mid_turn(action) returns middle {
    if middle.is_clear_spec(square) {
      current.scene.is_clear_spec(square)
    } else {
      not current.scene.has_dog_at(square)
    }
  }

  if current.mid_turn(action) returns middle {
    prove every id, prop in current.scene.props {
      middle.props[id] == prop and middle.is_solid(id) == current.scene.is_solid(id)
    }
  }
}

proof fn a_bound_keeps_to_its_side(now: Scene, dog: Stroll, at: Size) {
  require dog.route.get(at) is some(square) and not now.is_clear_spec(square) and dog.at != at

  spec later = now.after_bound_spec(dog)
  claim later.route == dog.route and (later.at - at).sign() == (dog.at - at).sign()
}

// The next two are ordinary functions, since a claim can't call one that edits. Nothing runs them.
pub fn no_turn_is_lost_to_a_slip_of_undo(take state: App) -> Bool {
  require state.previous() is not none
  claim result

  reached = state.game
  state.undo()
  state.redo()
  if reached.outcome is :fell { state.confirm() }
  state.game == reached
}

pub fn no_turn_is_redone_in_another_act(take state: App, offset: Int) -> Bool {
  claim result

  state.begin_act(offset)
  state.redo()
  state.confirm()
  state.game == state.act().start
}
