// A plain account of what each square has to show. It mustn't share code or glyphs with
// picture.stet, which it checks.
import ./audience { Spectator }
import ./park { Square }
import ./props { Kind }
import ./scene { Scene }
import ./stroll { Stroll }
import ./window { Screen }

const mime_shirt = '≡'
const dog_head = '●'
const hat_brim = "▄██▄"
const way_back_mark = '○'
const faded_line = '╌'

fn is_solid_line(cell: Char) -> Bool { cell is '▀' | '▄' | '═' }

// Grass, water, a terrace and a path each have one of these when they're lit.
fn is_lit_ground(cell: Char) -> Bool { cell is ',' | '≈' | '─' | '•' }

fn is_arrow(cell: Char) -> Bool { cell is '↑' | '↓' | '←' | '→' }

// Says whether the ground or a prop can have this in a square's top right cell.
fn is_scenery(cell: Char) -> Bool { cell is ' ' | '─' | '▄' | '╌' | '▜' | '┐' | '█' }

// A player plans by the picture, so it has to show where everyone is, what's lit and what's solid.
pub fn check_picture(screen: Screen) {
  for square, (top, bottom) in screen.squares() {
    check_square(screen.game.scene, square, top, bottom)
  }
}

// Only the figure in front is drawn, so what it doesn't cover in the last column is scenery.
fn check_square(now: Scene, square: Square, top: [Char], bottom: [Char]) {
  people = now.spectators.filter(who => who.place.square == square)
  if now.mime.square == square {
    check_mime(now, top, bottom)
  } else if now.dog is some(dog) and dog.square() == square {
    check_dog(now, dog, top, bottom)
  } else if people.max_by(who => Int(who.person)) is some(front) {
    check_spectator(now, front, top, bottom)
  } else if now.park.hat == square {
    expect bottom == hat_brim.char_list()
  } else {
    check_scenery(now, square, top, bottom)
  }
}

fn check_mime(now: Scene, top: [Char], bottom: [Char]) {
  expect bottom.has(mime_shirt) and arrows_in(top, bottom).is_empty()
  expect is_scenery(top[3]) and bottom[3] == corner_of(now, now.mime.square)
}

fn check_dog(now: Scene, dog: Stroll, top: [Char], bottom: [Char]) {
  expect top.has(dog_head) and arrows_in(top, bottom) == arrows_for(dog.square(), dog.ahead())
  expect is_arrow(bottom[3]) or bottom[3] == corner_of(now, dog.square())
}

fn check_spectator(now: Scene, who: Spectator, top: [Char], bottom: [Char]) {
  (square, initial) = (who.place.square, Char(who.person.title[0]))
  expect top[1] == initial and arrows_in(top, bottom) == arrows_for(square, aim_of(who))
  expect (is_arrow(top[3]) or is_scenery(top[3])) and bottom[3] == corner_of(now, square)
}

// This is for a square with no figure on it.
fn check_scenery(now: Scene, square: Square, top: [Char], bottom: [Char]) {
  expect top.has(way_back_mark) == now.spectators.any(who => who.place.way_back.has(square))
  if now.prop_at(square) is some(id) {
    expect bottom.has(faded_line) == not now.is_solid(id)
    expect bottom.any(is_solid_line) == now.is_solid(id)
  } else if now.park.ground_at(square) is not :tree {
    expect bottom.any(is_lit_ground) == is_seen(now, square)
    expect not bottom.has(faded_line) and not bottom.any(is_solid_line)
  }
}

fn is_seen(now: Scene, square: Square) -> Bool {
  now.spectators.any(who => who.sees(now.park, square))
}

fn arrows_in(top: [Char], bottom: [Char]) -> List<Char> { (top + bottom).filter(is_arrow) }

// What the ground or a prop has in the bottom right cell of a square that a figure can be on.
fn corner_of(now: Scene, square: Square) -> Char {
  id = now.prop_at(square) else {
    return if now.park.ground_at(square) is :terrace and is_seen(now, square) { '─' } else { ' ' }
  }

  prop_corner(now.props[id].kind, now.is_solid(id))
}

table prop_corner(kind: Kind, is_solid: Bool) -> Char {
  :plank          | true  => '▀'
  :wall           | true  => '▟'
  :stairs         | true  => '█'
  :rope           | true  => '═'
  :plank or :rope | false => '╌'
  :wall           | false => '┘'
  :stairs         | false => ' '
}

// The square that her arrow should point to, if she has one.
fn aim_of(who: Spectator) -> Square? {
  if who.place.turns_to_follow > 0 { return none }
  who.place.way_back.last() else who.place.stroll.ahead()
}

fn arrows_for(from: Square, aim: Square?) -> List<Char> {
  to = aim else return []
  if to.x == from.x {
    [if to.y < from.y { '↑' } else { '↓' }]
  } else {
    [if to.x < from.x { '←' } else { '→' }]
  }
}
