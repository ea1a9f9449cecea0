// Plays at random in a crowded park, and checks each turn against the rules in NOTES.md. The checks
// only read the game's fields, and have their own idea of sight and solidity.
import random
import ./audience { Opinion, Person, Spectator }
import ./game { Action, Game }
import ./helpers { game_with }
import ./park { Direction, Square }
import ./props { Kind }
import ./scene { Scene }
import ./stroll { Stroll }

fn crowded_park() -> Game {
  game_with(
    ["..#.....#", "...@.~~.#", ".^......#", ".^.#.~~^#", "........#", "#########"],
    [
      Spectator(:ada, [(0, 4), (4, 4), (4, 1), (7, 1)]),
      Spectator(:ben, [(0, 0), (0, 4), (7, 4)]),
      Spectator(:ben, [(7, 0), (3, 0)]),
    ],
    Stroll([(7, 2), (2, 2), (2, 4)]),
  )
}

fn can_see(now: Scene, who: Spectator, square: Square) -> Bool {
  eye = who.stroll.route[who.stroll.at]
  (dx, dy) = (F64(square.x - eye.x), F64(square.y - eye.y))
  if (dx * dx + dy * dy).sqrt() > F64(who.person.sight) + 0.5 { return false }

  steps = max((square.x - eye.x).abs(), (square.y - eye.y).abs())
  for step in 1..steps {
    part = F64(step) / F64(steps)
    is_hidden = [-0.001, 0.001].all(nudge => {
      x = (F64(eye.x) + dx * part + nudge).round().to_int() else panic("it's in the park")
      y = (F64(eye.y) + dy * part + nudge).round().to_int() else panic("it's in the park")
      now.park.ground_at(Square { x, y }) is :tree
    })

    if is_hidden { return false }
  }

  true
}

fn is_held_up(now: Scene, id: Size) -> Bool {
  now.spectators.any(who => {
    who.opinions[id] is :believes and now.props[id].squares.any(square => can_see(now, who, square))
  })
}

fn solid_kinds(now: Scene, square: Square) -> List<Kind> {
  var kinds = List<Kind>()
  for id, prop in now.props {
    if prop.squares.has(square) and is_held_up(now, id) { kinds.push(prop.kind) }
  }

  kinds
}

fn is_occupied(now: Scene, square: Square) -> Bool {
  (now.mime.square == square and not now.mime.is_high)
    or (now.dog is some(dog) and dog.route[dog.at] == square)
    or now.spectators.any(who => who.stroll.route[who.stroll.at] == square)
}

fn expected_opinion(before: Scene, now: Scene, index: Size, id: Size) -> Opinion {
  (was, prop) = (before.spectators[index], now.props[id])
  if id == before.props.size {
    saw_it = can_see(before, was, before.mime.square)
      and prop.squares.any(square => can_see(before, was, square))
    return if saw_it { :believes } else { :unaware }
  }

  is_exposed = prop.kind is :wall | :stairs
    and is_occupied(now, prop.squares[0])
    and can_see(now, now.spectators[index], prop.squares[0])
  if was.opinions[id] is :believes and is_exposed { :doubts } else { was.opinions[id] }
}

fn check_turn(before: Game, action: Action, after: Game) {
  now = after.scene
  for id, prop in now.props {
    expect now.is_solid(id) == is_held_up(now, id)
    if prop.kind is :wall | :stairs and is_held_up(now, id) {
      expect not is_occupied(now, prop.squares[0])
    }

    for index, who in now.spectators {
      expect who.opinions[id] == expected_opinion(before.scene, now, index, id)
    }
  }

  (ground, under) = (now.park.ground_at(now.mime.square), solid_kinds(now, now.mime.square))
  has_support = if now.mime.is_high {
    ground is :terrace or under.has(:stairs) or under.has(:rope)
  } else {
    ground is :grass or under.has(:plank)
  }

  expect (after.outcome is :fell) == not has_support
  if action is :wait { expect before.is_about_to_fall() == not has_support }

  for who in now.spectators {
    square = who.stroll.square()
    expect now.park.ground_at(square) is :grass or solid_kinds(now, square).has(:plank)
    expect now.mime.is_high or square != now.mime.square
  }
}

fn random_action(edit rng: random.Rng) -> Action {
  direction = Direction.all[rng.below(4)]
  match rng.below(10) {
    0 | 1 => :perform(Kind.all[rng.below(4)], direction)
    2 | 3 => :wait
    else => :walk(direction)
  }
}

test "random play keeps the rules" {
  var doubts = 0, falls = 0, kinds_made = Set<Kind>()
  for seed in 0..300 {
    var rng = random.new(seed), current = crowded_park()
    for _ in 0..200 {
      action = random_action(edit rng)
      next = current.after(action) catch _ { continue }
      check_turn(current, action, next)
      if next.outcome is :fell and action is :wait { falls += 1 }
      if next.outcome is :playing { current = next }
    }

    doubts += current.scene.spectators.count(who => who.opinions.has(:doubts))
    for prop in current.scene.props { kinds_made.add(prop.kind) }
  }

  // The park has to be lively enough for the rare rules to be tried.
  expect doubts >= 20 and falls >= 20 and kinds_made.size == Kind.all.size
}

test "sight agrees with the plain version between every two squares" {
  now = crowded_park().scene
  person = each(Person.all)
  for eye in 0..park.columns * park.rows {
    who = Spectator(person, [(eye % park.columns, eye / park.columns)])
    for target in 0..park.columns * park.rows {
      square = Square { x: target % park.columns, y: target / park.columns }
      expect who.sees(now.park, square) == can_see(now, who, square)
    }
  }
}
