// Plays at random in a crowded park, the acts and random parks, and checks each turn against the
// rules in NOTES.md. The checks only read the game's fields, and have their own idea of sight,
// solidity, strolling and following.
import random
import ./acts
import ./audience { Opinion, Person, Spectator }
import ./game { Action, Game, Outcome }
import ./helpers { actions, game_with }
import ./park { Direction, Square }
import ./props { Kind, Prop }
import ./scene { Mime, Scene }
import ./stroll { Stroll }
import ./walkthroughs { walkthrough_of }

fn crowded_park() -> Game {
  game_with(
    ["..#.....#", "...@.~~.#", ".^......#", ".^.#.~~^#", "........#", "#########"],
    [
      Spectator(:ada, [(0, 4), (4, 4), (4, 1), (7, 1)]),
      Spectator(:ben, [(0, 0), (0, 4), (7, 4)]),
      Spectator(:ben, [(7, 0), (3, 0)]),
    ],
    Stroll([(7, 2), (2, 2), (2, 4)]),
  )
}

fn can_see(now: Scene, who: Spectator, square: Square) -> Bool {
  eye = who.place.square
  (dx, dy) = (F64(square.x - eye.x), F64(square.y - eye.y))
  if (dx * dx + dy * dy).sqrt() > F64(who.person.sight) + 0.5 { return false }

  steps = max((square.x - eye.x).abs(), (square.y - eye.y).abs())
  for step in 1..steps {
    part = F64(step) / F64(steps)
    is_hidden = [-0.001, 0.001].all(nudge => {
      x = (F64(eye.x) + dx * part + nudge).round().to_int() else panic("it's in the park")
      y = (F64(eye.y) + dy * part + nudge).round().to_int() else panic("it's in the park")
      now.park.ground_at(Square { x, y }) is :tree
    })

    if is_hidden { return false }
  }

  true
}

fn is_held_up(now: Scene, id: Size) -> Bool {
  now.spectators.any(who => {
    who.opinions[id] is :believes and now.props[id].squares.any(square => can_see(now, who, square))
  })
}

fn solid_kinds(now: Scene, square: Square) -> List<Kind> {
  var kinds = List<Kind>()
  for id, prop in now.props {
    if prop.squares.has(square) and is_held_up(now, id) { kinds.push(prop.kind) }
  }

  kinds
}

fn is_occupied(now: Scene, square: Square) -> Bool {
  (now.mime.square == square and not now.mime.is_high)
    or (now.dog is some(dog) and dog.route[dog.at] == square)
    or now.spectators.any(who => who.place.square == square)
}

fn saw_it_made(before: Scene, who: Spectator, prop: Prop) -> Bool {
  can_see(before, who, before.mime.square)
    and prop.squares.any(square => can_see(before, who, square))
}

fn expected_opinion(before: Scene, now: Scene, index: Size, id: Size) -> Opinion {
  (was, prop) = (before.spectators[index], now.props[id])
  if id == before.props.size {
    return if saw_it_made(before, was, prop) { :believes } else { :unaware }
  }

  is_exposed = prop.kind is :wall | :stairs
    and is_occupied(now, prop.squares[0])
    and can_see(now, now.spectators[index], prop.squares[0])
  if was.opinions[id] is :believes and is_exposed { :doubts } else { was.opinions[id] }
}

// A route there and back is a loop of twice its length, and a stroller's phase is a place on it.
fn phase_of(walk: Stroll) -> Int {
  if walk.is_returning { 2 * walk.route.size - 1 - walk.at } else { walk.at }
}

fn square_at(route: [Square], phase: Int) -> Square {
  route[min(phase, 2 * route.size - 1 - phase)]
}

// Whoever can't go on jumps to the same square on the other half of the loop.
fn next_phase(route: [Square], phase: Int, can_enter: fn(Square) -> Bool) -> Int {
  next = (phase + 1) % (2 * route.size)
  if can_enter(square_at(route, next)) { next } else { 2 * route.size - 1 - phase }
}

// What was solid before the turn, or has just been made in somebody's sight.
fn barriers(before: Scene, now: Scene) -> List<Square> {
  var squares = List<Square>()
  for id, prop in now.props {
    is_solid = if id < before.props.size {
      is_held_up(before, id)
    } else {
      before.spectators.any(who => saw_it_made(before, who, prop))
    }

    if is_solid and prop.kind is :wall | :stairs { squares.push(prop.squares[0]) }
  }

  squares
}

fn can_walk_on(before: Scene, now: Scene, index: Size, square: Square) -> Bool {
  var trusted = List<Square>()
  for id, prop in now.props {
    if prop.kind is :plank and expected_opinion(before, now, index, id) is :believes {
      trusted.extend(prop.squares)
    }
  }

  (now.park.ground_at(square) is :grass or trusted.has(square))
    and not barriers(before, now).has(square)
}

fn expected_phase(before: Scene, now: Scene, index: Size) -> Int {
  who = before.spectators[index]
  (route, phase) = (who.place.stroll.route, phase_of(who.place.stroll))
  ahead = square_at(route, next_phase(route, phase, _ => true))
  if ahead == now.mime.square and not now.mime.is_high { return phase }

  next_phase(route, phase, square => can_walk_on(before, now, index, square))
}

// `trail` runs from where she left her path to where she is, and has both.
type Progress { phase: Int, trail: List<Square>, turns_left: Int }

fn progress_of(who: Spectator) -> Progress {
  Progress {
    phase: phase_of(who.place.stroll),
    trail: who.place.way_back + [who.place.square],
    turns_left: who.place.turns_to_follow,
  }
}

fn steps_between(a: Square, b: Square) -> Int { (a.x - b.x).abs() + (a.y - b.y).abs() }

// Of the steps that she can take and that bring her nearer, she prefers the one that has farther to
// go, and then left or right.
fn expected_step(before: Scene, now: Scene, index: Size) -> Square? {
  (here, him) = (before.spectators[index].place.square, now.mime.square)
  if steps_between(here, him) <= 1 { return none }

  Direction.all
    .filter_map(direction => here.neighbor(direction))
    .filter(square => steps_between(square, him) < steps_between(here, him))
    .filter(square => can_walk_on(before, now, index, square))
    .max_by(square => if square.y == here.y {
      ((him.x - here.x).abs(), 1)
    } else {
      ((him.y - here.y).abs(), 0)
    })
}

fn expected_progress(before: Scene, action: Action, now: Scene, index: Size) -> Progress {
  who = before.spectators[index]
  var next = progress_of(who)
  if action is :beckon and can_see(before, who, before.mime.square) { next.turns_left = 6 }
  if not can_see(before, who, now.mime.square) { next.turns_left = 0 }

  if next.turns_left > 0 {
    next.turns_left -= 1
    if expected_step(before, now, index) is some(square) {
      while next.trail.has(square) { _ = next.trail.pop() }
      next.trail.push(square)
    }
  } else if next.trail is [.., square, _] {
    is_mime_there = square == now.mime.square and not now.mime.is_high
    if not is_mime_there and not barriers(before, now).has(square) { _ = next.trail.pop() }
  } else {
    next.phase = expected_phase(before, now, index)
    next.trail = [square_at(who.place.stroll.route, next.phase)]
  }

  next
}

fn expected_dog_phase(before: Scene, now: Scene, dog: Stroll) -> Int {
  var phase = phase_of(dog)
  for _ in 0..2 {
    here = square_at(dog.route, phase)
    if here == now.park.hat or (here == now.mime.square and not now.mime.is_high) { break }
    phase = next_phase(dog.route, phase, square => {
      now.park.ground_at(square) is :grass and not barriers(before, now).has(square)
    })
  }

  phase
}

// Says whether that square holds him at that height, given what's solid in this scene.
fn is_borne(now: Scene, mime: Mime) -> Bool {
  (ground, under) = (now.park.ground_at(mime.square), solid_kinds(now, mime.square))
  if mime.is_high {
    ground is :terrace or under.has(:stairs) or under.has(:rope)
  } else {
    ground is :grass or under.has(:plank)
  }
}

fn has_hat(now: Scene) -> Bool {
  now.mime.square == now.park.hat
    and now.mime.is_high == (now.park.ground_at(now.park.hat) is :terrace)
}

fn expected_outcome(now: Scene) -> Outcome {
  if not is_borne(now, now.mime) { return :fell }
  if now.dog is some(dog) {
    if dog.route[dog.at] == now.mime.square and not now.mime.is_high { return :bowled_over }
    if dog.route[dog.at] == now.park.hat { return :hat_stolen }
  }

  if has_hat(now) { :won } else { :playing }
}

fn check_others(before: Scene, action: Action, now: Scene) {
  // Nobody else moves once he has stepped onto the hat, or onto nothing.
  is_over = has_hat(now) or not is_borne(before, now.mime)
  for index, was in before.spectators {
    who = now.spectators[index]
    expect who.place.stroll.route == was.place.stroll.route
    expect progress_of(who)
      == if is_over { progress_of(was) } else { expected_progress(before, action, now, index) }
    expect steps_between(was.place.square, who.place.square) <= 1
  }

  expect now.dog?.route == before.dog?.route
  if before.dog is some(was) and now.dog is some(dog) {
    expect phase_of(dog)
      == if is_over { phase_of(was) } else { expected_dog_phase(before, now, was) }
  }
}

fn check_turn(before: Game, action: Action, after: Game) {
  now = after.scene
  check_others(before.scene, action, now)
  expect after.beckons == before.beckons - if action is :beckon { 1 } else { 0 }
  for id, prop in now.props {
    expect now.is_solid(id) == is_held_up(now, id)
    if prop.kind is :wall | :stairs and is_held_up(now, id) {
      expect not is_occupied(now, prop.squares[0])
    }

    for index, who in now.spectators {
      expect who.opinions[id] == expected_opinion(before.scene, now, index, id)
    }
  }

  expect after.outcome == expected_outcome(now)
  if action is :wait {
    expect before.is_about_to_fall() == not is_borne(now, now.mime)
  }

  for who in now.spectators {
    square = who.place.square
    expect now.park.ground_at(square) is :grass or solid_kinds(now, square).has(:plank)
    expect now.mime.is_high or square != now.mime.square
  }
}

fn random_action(current: Game, edit rng: random.Rng) -> Action {
  if current.beckons > 0 and rng.below(16) == 0 { return :beckon }

  direction = Direction.all[rng.below(4)]
  match rng.below(10) {
    0 | 1 => :perform(Kind.all[rng.below(4)], direction)
    2 | 3 => :wait
    else => :walk(direction)
  }
}

// How often the rarer things happened. A test that never reaches them shows little.
type Tally {
  outcomes: Set<Outcome> = Set(),
  kinds_made: Set<Kind> = Set(),
  // The spectators who ended a game with a doubt, and those of them who were Cleo.
  doubters: Int = 0,
  doubting_cleos: Int = 0,
  // The falls that came of standing still.
  falls: Int = 0,
  steps_on_planks: Int = 0,
  detours: Map<Detour, Int> = Map(),
}

type Detour =
  | gave_up
  | cut_short
  | kept_waiting
  | beckoned_again
  | over_water
  | beneath_him
  | doubted

fn Tally.count_detours(edit self, before: Scene, action: Action, now: Scene) {
  for index, was in before.spectators {
    if was.place.way_back.is_empty() { continue }

    who = now.spectators[index]
    (from, to) = (was.place, who.place)
    for detour in Detour.all {
      has_happened = match detour {
        :gave_up => from.turns_to_follow > 1 and to.turns_to_follow == 0
        :cut_short => to.turns_to_follow > 0 and to.way_back.size < from.way_back.size
        :kept_waiting => from.turns_to_follow == 0 and to == from
        :beckoned_again => action is :beckon and to.turns_to_follow == 5
        :over_water => now.park.ground_at(to.square) is :water
        :beneath_him => to.square == now.mime.square
        :doubted =>
          was.opinions.count(it => it is :doubts) < who.opinions.count(it => it is :doubts)
      }

      if has_happened { @detours.increment(detour) }
    }
  }
}

// Takes back any turn that ends the act, so as to go on playing.
fn Tally.play(edit self, start: Game, tries: Int, edit rng: random.Rng) {
  var current = start
  for _ in 0..tries {
    action = random_action(current, edit rng)
    next = current.after(action) catch _ { continue }
    check_turn(current, action, next)
    @outcomes.add(next.outcome)
    @count_detours(current.scene, action, next.scene)
    if next.outcome is :fell and action is :wait { @falls += 1 }
    @steps_on_planks += next.scene.spectators.count(
      who => next.scene.park.ground_at(who.place.square) is :water
    )
    if next.outcome is :playing { current = next }
  }

  doubters = current.scene.spectators.filter(who => who.opinions.has(:doubts))
  @doubters += doubters.size
  @doubting_cleos += doubters.count(who => who.person is :cleo)
  for prop in current.scene.props { @kinds_made.add(prop.kind) }
}

test "random play keeps the rules" {
  var tally = Tally {}
  for seed in 0..300 {
    var rng = random.new(seed)
    tally.play(crowded_park(), 200, edit rng)
  }

  expect tally.doubters >= 20 and tally.falls >= 20 and tally.kinds_made.size == Kind.all.size
}

// Random play alone would seldom get as far as a rope, so it sets out from each turn of a solution.
test "random play keeps the rules in every act" {
  var tally = Tally {}, rng = random.new(0)
  for act in acts.all() {
    var current = act.start
    for action in actions(walkthrough_of(act).solution) {
      for _ in 0..3 { tally.play(current, 60, edit rng) }
      next = current.after(action)
      check_turn(current, action, next)
      current = next
    }
  }

  expect tally.outcomes.size == Outcome.all.size and tally.kinds_made.size == Kind.all.size
  expect tally.doubters >= 20 and tally.falls >= 20 and tally.steps_on_planks >= 20
}

// A random park is this small so that everyone keeps meeting.
const random_columns = 10
const random_rows = 6

// Routes may run into anything, and cross or double back over themselves.
fn random_corners(start: (Int, Int), edit rng: random.Rng) -> List<(Int, Int)> {
  var corners = List.filled(1, start)
  for _ in 0..rng.below(4) {
    (x, y) = corners[corners.size - 1]
    corners.push(
      if rng.below(2) == 0 { (rng.below(random_columns), y) } else { (x, rng.below(random_rows)) }
    )
  }

  corners
}

// Has Ada, Ben and Cleo, and usually the dog.
fn random_park(beckons: Size, edit rng: random.Rng) -> Game {
  var places =
    List.filled_by(random_columns * random_rows, at => (at % random_columns, at / random_columns))
  rng.shuffle(edit places)

  // The first places are for the mime, his hat, the dog and the three spectators.
  var grid = List.filled(random_rows, List.filled(random_columns, "."))
  for index, (x, y) in places {
    grid[y][x] = match index {
      0 => "@"
      1 => ["h", "H"][rng.below(2)]
      2..=5 => "."
      else => [".", ".", ".", ".", ".", ".", "~", "~", "#", "#", "^"][rng.below(11)]
    }
  }

  lines = grid.map(row => row.join("") + "#") + ["#".repeat(random_columns)]
  dog: Stroll? = if rng.below(4) > 0 { Stroll(random_corners(places[2], edit rng)) } else { none }
  var spectators = List<Spectator>()
  for index, person in Person.all {
    spectators.push(Spectator(person, random_corners(places[3 + index], edit rng)))
  }

  game_with(lines.map(line => line[..]), spectators, dog, beckons)
}

test "random play keeps the rules in random parks" {
  var tally = Tally {}, rng = random.new(0)
  for _ in 0..1500 { tally.play(random_park(0, edit rng), 150, edit rng) }

  expect tally.outcomes.size == Outcome.all.size and tally.kinds_made.size == Kind.all.size
  expect tally.doubting_cleos >= 20 and tally.falls >= 20 and tally.steps_on_planks >= 20
}

test "random play keeps the rules in random parks, with beckons" {
  set_time_limit(120s)
  var tally = Tally {}, rng = random.new(0)
  for _ in 0..1500 { tally.play(random_park(9, edit rng), 150, edit rng) }

  expect tally.falls >= 20
  for detour in Detour.all { expect (tally.detours.get(detour) else 0) >= 10 }
}

// `stet test --for` gives this one new seeds.
test "random play keeps the rules in a park of any seed" (seed: Int) {
  var tally = Tally {}, rng = random.new(seed)
  tally.play(random_park(rng.below(10), edit rng), 150, edit rng)
}

test "sight agrees with the plain version between every two squares" {
  now = crowded_park().scene
  person = each(Person.all)
  for eye in 0..park.columns * park.rows {
    who = Spectator(person, [(eye % park.columns, eye / park.columns)])
    for target in 0..park.columns * park.rows {
      square = Square { x: target % park.columns, y: target / park.columns }
      expect who.sees(now.park, square) == can_see(now, who, square)
    }
  }
}
