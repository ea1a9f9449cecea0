// Tries every way to play an act, shortest first.
import ./game { Action, Game }
import ./park { Direction }
import ./place { Place }
import ./props { Kind }
import ./stroll { Stroll }

// Returns the fewest turns that win, passing only through games that `is_allowed` accepts.
pub fn shortest_win(start: Game, is_allowed: fn(Game) -> Bool) -> List<Action>? {
  var seen = Set.of([position(start)]), queue = Deque<(Game, List<Action>)>()
  queue.push_back((start, []))
  while queue.pop_front() is some((current, path)) {
    for action in choices(current) {
      next = current.after(action) catch _ { continue }
      if not is_allowed(next) { continue }
      if next.outcome is :won { return path + [action] }

      is_wasted = action is :perform(_, _) and is_last_prop_useless(next)
      if next.outcome is :playing and not is_wasted and seen.add(position(next)) {
        queue.push_back((next, path + [action]))
      }
    }
  }

  none
}

// A prop that nobody saw, or a wall that's in nobody's way, is no better than waiting. A wall could
// be in a follower's way anywhere.
fn is_last_prop_useless(current: Game) -> Bool {
  scene = current.scene
  id = scene.props.size - 1
  square = scene.props[id].squares[0]
  is_on_route = scene.spectators.any(spectator => spectator.place.stroll.route.has(square))
    or (scene.dog is some(dog) and dog.route.has(square))
  can_anyone_stray = current.beckons > 0
    or scene.spectators.any(spectator => spectator.place != Place(spectator.place.stroll))
  not scene.has_believer(id)
    or (scene.props[id].kind is :wall and not is_on_route and not can_anyone_stray)
}

pub fn choices(current: Game) -> List<Action> {
  var list: List<Action> = [:wait]
  if current.beckons > 0 { list.push(:beckon) }
  for direction in Direction.all {
    list.push(:walk(direction))
    for kind in Kind.all {
      if current.repertoire.has(kind) { list.push(:perform(kind, direction)) }
    }
  }

  list
}

// Everything that decides how a game can go on, which leaves out the count of turns.
fn position(current: Game) -> List<u8> {
  scene = current.scene
  var key: List<u8> = [
    u8(scene.mime.square.x),
    u8(scene.mime.square.y),
    if scene.mime.is_high { 1 } else { 0 },
    u8(current.beckons),
  ]
  if scene.dog is some(dog) { key.push(progress(dog)) }
  for spectator in scene.spectators {
    place = spectator.place
    key.extend([progress(place.stroll), u8(place.turns_to_follow), u8(place.way_back.size)])
    for square in place.way_back { key.extend([u8(square.x), u8(square.y)]) }
    key.extend([u8(place.square.x), u8(place.square.y)])
  }

  // The order in which the props were made doesn't matter.
  var entries = List<List<u8>>()
  for id, prop in scene.props {
    var entry: List<u8> = [u8(Int(prop.kind)), u8(prop.squares.size)]
    for square in prop.squares { entry.extend([u8(square.x), u8(square.y)]) }
    for spectator in scene.spectators {
      entry.push(if spectator.believes(id) { 1 } else { 0 })
    }

    entries.push(entry)
  }

  entries.sort()
  for entry in entries { key.extend(entry) }
  key
}

// It makes no difference which way somebody faces if she's seated.
fn progress(stroll: Stroll) -> u8 {
  u8(2 * stroll.at + if stroll.is_returning and stroll.route.size > 1 { 1 } else { 0 })
}
