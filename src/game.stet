// The rules of one act: what the mime may do, the order of a turn, and how the act ends. This
// module knows nothing about keys or the screen.
import ./audience { Opinion }
import ./park { Direction, Square }
import ./props { Kind, Prop }
import ./scene { Mime, Scene }

pub type Action = wait | walk(Direction) | perform(Kind, Direction) | beckon

// Why an action can't be taken. No time passes.
pub type Refusal =
  | act_is_over
  | edge
  | tree
  | wall
  | too_high
  | occupied
  | none_left(Kind)
  | no_beckons
  | wrong_height(Kind)
  | no_fit(Kind)
  | overlap
  | on_hat

pub type Outcome = playing | won | fell | bowled_over | hat_stolen

pub type Game {
  pub readonly scene: Scene,
  // The props that he has yet to mime.
  pub readonly repertoire: List<Kind>,
  // How many more times he can beckon.
  pub readonly beckons: Size,
  pub readonly turns: Size = 0,
  pub readonly outcome: Outcome = :playing,
}
  // Nobody is ever inside a solid wall or solid stairs.
  claim @scene.is_everyone_outside_solids()
  // No prop is ever on top of one that somebody still believes in.
  claim @scene.are_props_apart()
  // The mime has fallen exactly when there's nothing real or solid under him.
  claim (@outcome is :fell) == not @scene.would_bear(@scene.mime)

pub fn Game.new(take scene: Scene, take repertoire: List<Kind>, beckons: Size = 0) -> Game {
  require scene.props.is_empty() and scene.is_mime_supported()

  Game { scene, repertoire, beckons }
}

// Returns the game as it will be one turn from now. The mime acts, then everyone else moves,
// and then the spectators take in what they see.
pub fn Game.after(self, action: Action) -> Game {
  claim never panics except [out_of_turns]
  claim if action is :wait { succeeds == (@outcome is :playing) }
  claim if action is :beckon { succeeds == (@outcome is :playing and @beckons > 0) }
  claim if succeeds {
    result.beckons == if action is :beckon { @beckons - 1 } else { @beckons }
  }

  claim if action is :walk(direction) {
    succeeds == (@outcome is :playing and landing(@scene, direction) is not none)
  }

  claim if action is :perform(kind, direction) {
    succeeds
      == (@outcome is :playing and @repertoire.has(kind) and @placement(kind, direction) returns _)
  }

  // Miming adds that one prop and uses it up, and nothing else changes the props.
  claim if succeeds {
    if action is :perform(kind, direction) {
      result.scene.props == @scene.props + [@placement(kind, direction)]
        and is_permutation(result.repertoire + [kind], @repertoire)
    } else {
      result.scene.props == @scene.props and result.repertoire == @repertoire
    }
  }

  claim if succeeds {
    if action is :walk(direction) {
      landing(@scene, direction) == some(result.scene.mime)
    } else {
      result.scene.mime == @scene.mime
    }
  }

  claim if succeeds {
    result.scene.park == @scene.park
      and result.scene.spectators.size == @scene.spectators.size
      and (every index, witness in @scene.spectators {
        result.scene.spectators[index].person == witness.person
      })
      and result.turns == @turns + 1
  }

  // A spectator believes in a new prop if she saw both the mime and the place, and is otherwise
  // unaware of it. Nobody ends that turn in doubt of it.
  claim if succeeds and action is :perform(_, _) {
    every index, witness in @scene.spectators {
      saw_it = witness.sees(@scene.park, @scene.mime.square)
        and witness.sees_prop(@scene.park, result.scene.props[@scene.props.size])
      result.scene.spectators[index].opinions[@scene.props.size]
        == if saw_it { Opinion.believes } else { Opinion.unaware }
    }
  }

  // Her opinion of an older prop changes only from belief to doubt, when she sees somebody in it.
  claim if succeeds {
    every index, witness in @scene.spectators {
      every id, prop in @scene.props {
        result.scene.spectators[index].opinions[id]
          == if witness.opinions[id] is :believes
              and result.scene.is_exposed_to(result.scene.spectators[index], prop) {
                Opinion.doubts
              } else {
                witness.opinions[id]
              }
      }
    }
  }

  // Everyone else moves after the mime, unless what he did has ended the act.
  claim if succeeds {
    middle = @mid_turn(action)
    if judge(middle) is :playing {
      result.scene.meets_move_others_spec(middle)
    } else {
      result.scene.has_same_places(middle)
    }
  }

  claim if succeeds and result.outcome is :playing { judge(@mid_turn(action)) is :playing }
  claim if succeeds { result.outcome == judge(result.scene) }

  if @outcome is not :playing { fail Refusal.act_is_over }

  var repertoire = copy @repertoire
  if action is :perform(kind, _) {
    repertoire.remove(repertoire.find(kind) else fail Refusal.none_left(kind))
  }

  var beckons = @beckons
  if action is :beckon { beckons = Size.of(beckons - 1) else fail Refusal.no_beckons }

  var scene = @mid_turn(action)
  spec middle = scene
  spec newest = @scene.props.size
  if judge(scene) is :playing { scene.move_others() }

  // A new prop starts out empty. If anyone believes in it, it's solid, so nobody has walked in.
  prove if action is :perform(_, _) and middle.has_believer(newest) {
    not scene.has_somebody_inside(middle.props[newest])
  } by {
    prove if middle.props[newest].kind is :wall | :stairs {
      not middle.is_clear_spec(middle.props[newest].squares[0])
    }
  }

  spec unexamined = scene
  scene.look_around()

  // Looking can't put anything under a mime who has stepped onto nothing.
  prove every id in 0..scene.props.size {
    if scene.is_solid(id) { unexamined.is_solid(id) }
  } by {
    doubt_makes_nothing_solid(unexamined, scene, id)
  }

  turns = Size.of(@turns + 1) else out_of_turns()
  Game { outcome: judge(scene), scene, repertoire, beckons, turns }
}

proof fn doubt_makes_nothing_solid(before: Scene, now: Scene, id: Size) {
  require id < now.props.size and now.props == before.props and now.park == before.park
  require now.has_same_places(before)
  require every index, witness in now.spectators {
    earlier = before.spectators[index]
    witness.person == earlier.person and (earlier.believes(id) or not witness.believes(id))
  }

  claim if now.is_solid(id) { before.is_solid(id) }
}

fn out_of_turns() -> never { panic("an act has lasted for 2^56 turns") }

// Returns the scene when the mime has acted, and nobody else has yet.
pub fn Game.mid_turn(self, action: Action) -> Scene {
  claim if succeeds { result.park == @scene.park and result.dog == @scene.dog }
  claim if succeeds and action is not :beckon { result.has_same_places(@scene) }
  claim if succeeds and action is :wait | :walk(_) {
    result.props == @scene.props and result.spectators == @scene.spectators
  }

  // Whoever sees him beckon has six turns to follow, whatever she had. Nothing else changes.
  claim if succeeds and action is :beckon {
    result.props == @scene.props
      and result.spectators.size == @scene.spectators.size
      and every index, witness in @scene.spectators {
        later = result.spectators[index]
        saw_it = witness.sees(@scene.park, @scene.mime.square)
        later.person == witness.person
          and later.opinions == witness.opinions
          and later.place.is_where(witness.place)
          and later.place.turns_to_follow == if saw_it { 6 } else { witness.place.turns_to_follow }
      }
  }

  claim if succeeds and action is :perform(kind, direction) {
    prop = @placement(kind, direction)
    result.props == @scene.props + [prop]
      and result.spectators == @scene.spectators.map(
        witness => witness.after_performance(@scene.park, @scene.mime.square, prop)
      )
  }

  claim if succeeds {
    if action is :walk(direction) {
      landing(@scene, direction) == some(result.mime)
    } else {
      result.mime == @scene.mime
    }
  }

  var scene = copy @scene
  match action {
    :wait => {}
    :walk(direction) => scene.move_mime(@destination(direction))
    :perform(kind, direction) => scene.add_prop(@placement(kind, direction))
    :beckon => scene.beckon()
  }

  scene
}

// Says whether the next turn removes the mime's support if he stays where he is.
pub fn Game.is_about_to_fall(self) -> Bool {
  claim result == (@outcome is :playing and not @after(:wait).scene.is_mime_supported())

  @would_fall(:wait)
}

fn Game.would_fall(self, action: Action) -> Bool {
  claim result == (@after(action) returns later and not later.scene.is_mime_supported())

  next = @after(action) catch _ { return false }
  next.outcome is :fell
}

// Where a step takes the mime, which may be into thin air, or none if he can't take it.
pub spec fn landing(scene: Scene, direction: Direction) -> Mime? {
  square = try scene.mime.square.neighbor(direction)
  ground = scene.park.ground_at(square)
  (high, low) = (Mime { square, is_high: true }, Mime { square, is_high: false })
  if ground is :tree or scene.has_solid(:wall, square) { return none }
  if scene.has_solid(:stairs, square) { return high }
  if scene.mime.is_high {
    is_on_stairs = scene.has_solid(:stairs, scene.mime.square)
    if not is_on_stairs or ground is :terrace or scene.has_solid(:rope, square) { return high }
  }

  if ground is :terrace or scene.has_body_at(square) { none } else { low }
}

fn Game.destination(self, direction: Direction) -> Mime {
  claim succeeds == (landing(@scene, direction) is not none)
  claim if succeeds { landing(@scene, direction) == some(result) }

  square = @scene.mime.square.neighbor(direction) else fail Refusal.edge
  ground = @scene.park.ground_at(square)
  if ground is :tree { fail Refusal.tree }
  if @scene.has_solid(:wall, square) { fail Refusal.wall }

  is_high = @is_high_after_step(square)
  if not is_high and ground is :terrace { fail Refusal.too_high }
  if not is_high and @scene.has_stroller_at(square) { fail Refusal.occupied }
  Mime { square, is_high }
}

// Stairs are the only way up, and the only way down that isn't a fall.
fn Game.is_high_after_step(self, square: Square) -> Bool {
  if not @scene.mime.is_high { return @scene.has_solid(:stairs, square) }
  @scene.has_high_footing(square) or not @scene.has_solid(:stairs, @scene.mime.square)
}

// Says whether this is a prop that he can make from where he stands, if he has one left.
pub spec fn can_mime(scene: Scene, prop: Prop, direction: Direction) -> Bool {
  prop.fits(scene.park, scene.mime.square, direction)
    and (every square in prop.squares { not scene.is_taken(square) })
    and match prop.kind {
      :rope => scene.mime.is_high
      :plank => not scene.mime.is_high
      :wall | :stairs => not scene.mime.is_high
        and prop.squares[0] != scene.park.hat
        and not scene.has_body_at(prop.squares[0])
    }
}

// Returns the prop that he'd make by miming in that direction.
pub fn Game.placement(self, kind: Kind, direction: Direction) -> Prop {
  claim if succeeds { result.kind == kind and can_mime(@scene, result, direction) }
  claim every prop: Prop {
    if prop.kind == kind and can_mime(@scene, prop, direction) { succeeds and result == prop }
  }

  if @scene.mime.is_high != (kind is :rope) { fail Refusal.wrong_height(kind) }
  prop = props.fit(@scene.park, kind, @scene.mime.square, direction) else fail Refusal.no_fit(kind)
  if prop.squares.any(square => @scene.prop_at(square) is not none) { fail Refusal.overlap }
  if prop.fills(@scene.park.hat) { fail Refusal.on_hat }
  if @scene.bodies().any(body => prop.fills(body)) { fail Refusal.occupied }
  prop
}

fn judge(scene: Scene) -> Outcome {
  spec dog = scene.dog.map(stroll => stroll.route[stroll.at])
  spec is_up = scene.would_bear(scene.mime)
  spec is_caught = dog == some(scene.mime.square) and not scene.mime.is_high
  spec is_robbed = dog == some(scene.park.hat)
  claim (result is :fell) == not is_up
  claim (result is :bowled_over) == (is_up and is_caught)
  claim (result is :hat_stolen) == (is_up and is_robbed and not is_caught)

  // He has to be on the hat's own level, and not on a rope above it.
  claim (result is :won)
    == (is_up
      and not is_robbed
      and scene.mime.square == scene.park.hat
      and scene.mime.is_high == (scene.park.ground_at(scene.park.hat) is :terrace))

  if not scene.is_mime_supported() { return :fell }
  if not scene.mime.is_high and scene.has_dog_at(scene.mime.square) { return :bowled_over }
  if scene.has_dog_at(scene.park.hat) { return :hat_stolen }
  hat = scene.park.hat
  if scene.mime == Mime { square: hat, is_high: scene.park.ground_at(hat) is :terrace } {
    :won
  } else {
    :playing
  }
}
