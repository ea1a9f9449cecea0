// Plays at random in a crowded park, and checks each turn against the rules in NOTES.md. The checks
// only read the game's fields, and have their own idea of sight, solidity and strolling.
import random
import ./audience { Opinion, Person, Spectator }
import ./game { Action, Game, Outcome }
import ./helpers { game_with }
import ./park { Direction, Square }
import ./props { Kind, Prop }
import ./scene { Mime, Scene }
import ./stroll { Stroll }

fn crowded_park() -> Game {
  game_with(
    ["..#.....#", "...@.~~.#", ".^......#", ".^.#.~~^#", "........#", "#########"],
    [
      Spectator(:ada, [(0, 4), (4, 4), (4, 1), (7, 1)]),
      Spectator(:ben, [(0, 0), (0, 4), (7, 4)]),
      Spectator(:ben, [(7, 0), (3, 0)]),
    ],
    Stroll([(7, 2), (2, 2), (2, 4)]),
  )
}

fn can_see(now: Scene, who: Spectator, square: Square) -> Bool {
  eye = who.stroll.route[who.stroll.at]
  (dx, dy) = (F64(square.x - eye.x), F64(square.y - eye.y))
  if (dx * dx + dy * dy).sqrt() > F64(who.person.sight) + 0.5 { return false }

  steps = max((square.x - eye.x).abs(), (square.y - eye.y).abs())
  for step in 1..steps {
    part = F64(step) / F64(steps)
    is_hidden = [-0.001, 0.001].all(nudge => {
      x = (F64(eye.x) + dx * part + nudge).round().to_int() else panic("it's in the park")
      y = (F64(eye.y) + dy * part + nudge).round().to_int() else panic("it's in the park")
      now.park.ground_at(Square { x, y }) is :tree
    })

    if is_hidden { return false }
  }

  true
}

fn is_held_up(now: Scene, id: Size) -> Bool {
  now.spectators.any(who => {
    who.opinions[id] is :believes and now.props[id].squares.any(square => can_see(now, who, square))
  })
}

fn solid_kinds(now: Scene, square: Square) -> List<Kind> {
  var kinds = List<Kind>()
  for id, prop in now.props {
    if prop.squares.has(square) and is_held_up(now, id) { kinds.push(prop.kind) }
  }

  kinds
}

fn is_occupied(now: Scene, square: Square) -> Bool {
  (now.mime.square == square and not now.mime.is_high)
    or (now.dog is some(dog) and dog.route[dog.at] == square)
    or now.spectators.any(who => who.stroll.route[who.stroll.at] == square)
}

fn saw_it_made(before: Scene, who: Spectator, prop: Prop) -> Bool {
  can_see(before, who, before.mime.square)
    and prop.squares.any(square => can_see(before, who, square))
}

fn expected_opinion(before: Scene, now: Scene, index: Size, id: Size) -> Opinion {
  (was, prop) = (before.spectators[index], now.props[id])
  if id == before.props.size {
    return if saw_it_made(before, was, prop) { :believes } else { :unaware }
  }

  is_exposed = prop.kind is :wall | :stairs
    and is_occupied(now, prop.squares[0])
    and can_see(now, now.spectators[index], prop.squares[0])
  if was.opinions[id] is :believes and is_exposed { :doubts } else { was.opinions[id] }
}

// A route there and back is a loop of twice its length, and a stroller's phase is a place on it.
fn phase_of(walk: Stroll) -> Int {
  if walk.is_returning { 2 * walk.route.size - 1 - walk.at } else { walk.at }
}

fn square_at(route: [Square], phase: Int) -> Square {
  route[min(phase, 2 * route.size - 1 - phase)]
}

// Whoever can't go on jumps to the same square on the other half of the loop.
fn next_phase(route: [Square], phase: Int, can_enter: fn(Square) -> Bool) -> Int {
  next = (phase + 1) % (2 * route.size)
  if can_enter(square_at(route, next)) { next } else { 2 * route.size - 1 - phase }
}

// What was solid before the turn, or has just been made in somebody's sight.
fn barriers(before: Scene, now: Scene) -> List<Square> {
  var squares = List<Square>()
  for id, prop in now.props {
    is_solid = if id < before.props.size {
      is_held_up(before, id)
    } else {
      before.spectators.any(who => saw_it_made(before, who, prop))
    }

    if is_solid and prop.kind is :wall | :stairs { squares.push(prop.squares[0]) }
  }

  squares
}

fn expected_phase(before: Scene, now: Scene, index: Size) -> Int {
  who = before.spectators[index]
  (route, phase) = (who.stroll.route, phase_of(who.stroll))
  ahead = square_at(route, next_phase(route, phase, _ => true))
  if ahead == now.mime.square and not now.mime.is_high { return phase }

  var trusted = List<Square>()
  for id, prop in now.props {
    if prop.kind is :plank and expected_opinion(before, now, index, id) is :believes {
      trusted.extend(prop.squares)
    }
  }

  next_phase(route, phase, square => {
    (now.park.ground_at(square) is :grass or trusted.has(square))
      and not barriers(before, now).has(square)
  })
}

fn expected_dog_phase(before: Scene, now: Scene, dog: Stroll) -> Int {
  var phase = phase_of(dog)
  for _ in 0..2 {
    here = square_at(dog.route, phase)
    if here == now.park.hat or (here == now.mime.square and not now.mime.is_high) { break }
    phase = next_phase(dog.route, phase, square => {
      now.park.ground_at(square) is :grass and not barriers(before, now).has(square)
    })
  }

  phase
}

// Says whether that square holds him at that height, given what's solid in this scene.
fn is_borne(now: Scene, mime: Mime) -> Bool {
  (ground, under) = (now.park.ground_at(mime.square), solid_kinds(now, mime.square))
  if mime.is_high {
    ground is :terrace or under.has(:stairs) or under.has(:rope)
  } else {
    ground is :grass or under.has(:plank)
  }
}

fn has_hat(now: Scene) -> Bool {
  now.mime.square == now.park.hat
    and now.mime.is_high == (now.park.ground_at(now.park.hat) is :terrace)
}

fn expected_outcome(now: Scene) -> Outcome {
  if not is_borne(now, now.mime) { return :fell }
  if now.dog is some(dog) {
    if dog.route[dog.at] == now.mime.square and not now.mime.is_high { return :bowled_over }
    if dog.route[dog.at] == now.park.hat { return :hat_stolen }
  }

  if has_hat(now) { :won } else { :playing }
}

fn check_strolls(before: Scene, now: Scene) {
  // Nobody else moves once he has stepped onto the hat, or onto nothing.
  is_over = has_hat(now) or not is_borne(before, now.mime)
  for index, was in before.spectators {
    walk = now.spectators[index].stroll
    expect walk.route == was.stroll.route
    expect phase_of(walk)
      == if is_over { phase_of(was.stroll) } else { expected_phase(before, now, index) }
  }

  expect now.dog?.route == before.dog?.route
  if before.dog is some(was) and now.dog is some(dog) {
    expect phase_of(dog)
      == if is_over { phase_of(was) } else { expected_dog_phase(before, now, was) }
  }
}

fn check_turn(before: Game, action: Action, after: Game) {
  now = after.scene
  check_strolls(before.scene, now)
  for id, prop in now.props {
    expect now.is_solid(id) == is_held_up(now, id)
    if prop.kind is :wall | :stairs and is_held_up(now, id) {
      expect not is_occupied(now, prop.squares[0])
    }

    for index, who in now.spectators {
      expect who.opinions[id] == expected_opinion(before.scene, now, index, id)
    }
  }

  expect after.outcome == expected_outcome(now)
  if action is :wait {
    expect before.is_about_to_fall() == not is_borne(now, now.mime)
  }

  for who in now.spectators {
    square = who.stroll.square()
    expect now.park.ground_at(square) is :grass or solid_kinds(now, square).has(:plank)
    expect now.mime.is_high or square != now.mime.square
  }
}

fn random_action(edit rng: random.Rng) -> Action {
  direction = Direction.all[rng.below(4)]
  match rng.below(10) {
    0 | 1 => :perform(Kind.all[rng.below(4)], direction)
    2 | 3 => :wait
    else => :walk(direction)
  }
}

test "random play keeps the rules" {
  var doubts = 0, falls = 0, kinds_made = Set<Kind>()
  for seed in 0..300 {
    var rng = random.new(seed), current = crowded_park()
    for _ in 0..200 {
      action = random_action(edit rng)
      next = current.after(action) catch _ { continue }
      check_turn(current, action, next)
      if next.outcome is :fell and action is :wait { falls += 1 }
      if next.outcome is :playing { current = next }
    }

    doubts += current.scene.spectators.count(who => who.opinions.has(:doubts))
    for prop in current.scene.props { kinds_made.add(prop.kind) }
  }

  // The park has to be lively enough for the rare rules to be tried.
  expect doubts >= 20 and falls >= 20 and kinds_made.size == Kind.all.size
}

test "sight agrees with the plain version between every two squares" {
  now = crowded_park().scene
  person = each(Person.all)
  for eye in 0..park.columns * park.rows {
    who = Spectator(person, [(eye % park.columns, eye / park.columns)])
    for target in 0..park.columns * park.rows {
      square = Square { x: target % park.columns, y: target / park.columns }
      expect who.sees(now.park, square) == can_see(now, who, square)
    }
  }
}
