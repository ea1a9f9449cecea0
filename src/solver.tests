// Tries every way to play an act, shortest first.
import ./game { Action, Game }
import ./park { Direction }
import ./props { Kind }
import ./scene { Scene }
import ./stroll { Stroll }

// Returns the fewest turns that win, passing only through games that `is_allowed` accepts.
pub fn shortest_win(start: Game, is_allowed: fn(Game) -> Bool) -> List<Action>? {
  var seen = Set.of([position(start)]), queue = Deque<(Game, List<Action>)>()
  queue.push_back((start, []))
  while queue.pop_front() is some((current, path)) {
    for action in choices(current) {
      next = current.after(action) catch _ { continue }
      if not is_allowed(next) { continue }
      if next.outcome is :won { return path + [action] }

      is_wasted = action is :perform(_, _) and is_last_prop_useless(next.scene)
      if next.outcome is :playing and not is_wasted and seen.add(position(next)) {
        queue.push_back((next, path + [action]))
      }
    }
  }

  none
}

// A prop that nobody saw, or a wall that's in nobody's way, is no better than waiting.
fn is_last_prop_useless(scene: Scene) -> Bool {
  id = scene.props.size - 1
  square = scene.props[id].squares[0]
  is_on_route = scene.spectators.any(spectator => spectator.place.stroll.route.has(square))
    or (scene.dog is some(dog) and dog.route.has(square))
  not scene.has_believer(id) or (scene.props[id].kind is :wall and not is_on_route)
}

pub fn choices(current: Game) -> List<Action> {
  var list: List<Action> = [:wait]
  for direction in Direction.all {
    list.push(:walk(direction))
    for kind in Kind.all {
      if current.repertoire.has(kind) { list.push(:perform(kind, direction)) }
    }
  }

  list
}

// Everything that decides how a game can go on, which leaves out the count of turns.
fn position(current: Game) -> List<u8> {
  scene = current.scene
  var key: List<u8> = [
    u8(scene.mime.square.x),
    u8(scene.mime.square.y),
    if scene.mime.is_high { 1 } else { 0 },
  ]
  if scene.dog is some(dog) { key.push(progress(dog)) }
  for spectator in scene.spectators { key.push(progress(spectator.place.stroll)) }

  // The order in which the props were made doesn't matter.
  var entries = List<List<u8>>()
  for id, prop in scene.props {
    var entry: List<u8> = [u8(Int(prop.kind)), u8(prop.squares.size)]
    for square in prop.squares { entry.extend([u8(square.x), u8(square.y)]) }
    for spectator in scene.spectators {
      entry.push(if spectator.believes(id) { 1 } else { 0 })
    }

    entries.push(entry)
  }

  entries.sort()
  for entry in entries { key.extend(entry) }
  key
}

fn progress(stroll: Stroll) -> u8 {
  u8(2 * stroll.at + if stroll.is_returning { 1 } else { 0 })
}
