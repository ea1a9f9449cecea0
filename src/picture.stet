// Draws the park. Everything has a shape of its own, so the game can be played without color.
import extra/tui { Color, Frame, Style }
import ./audience { Person, Spectator }
import ./game { Game }
import ./park { Direction, Ground, Square }
import ./props { Kind }
import ./scene { Scene }
import ./stroll { Stroll }

const square_width = 4
const square_height = 2
pub const width = park.columns * square_width
pub const height = park.rows * square_height

type Sprite = [Text; square_height]

const white = Color.numbered(231)
const gray = Color.numbered(246)
const red = Color.numbered(203)
const pink = Color.numbered(213)
const brown = Color.numbered(173)
const dark = Color.numbered(233)

pub table color_of(person: Person) -> Color {
  :ada  => :numbered(226)
  :ben  => :numbered(215)
  :cleo => :numbered(159)
}

// Colored text outside the park needs a background too, since the terminal's may be light.
pub fn on_dark(color: Color) -> Style { Style { color, background: dark } }

table background(ground: Ground, is_lit: Bool) -> Color {
  :grass          | true  => :numbered(22)
  :water          | true  => :numbered(25)
  :water          | false => :numbered(17)
  :terrace        | true  => :numbered(95)
  :terrace        | false => :numbered(238)
  :grass or :tree | _     => dark
}

table ground_sprite(ground: Ground, is_lit: Bool) -> Sprite {
  :grass   | true  => ["    ", "  , "]
  :grass   | false => ["    ", "    "]
  :water   | true  => ["≈   ", "  ≈ "]
  :water   | false => ["~   ", "  ~ "]
  :terrace | true  => ["┬─┴─", "┴─┬─"]
  :terrace | false => ["┬ ┴ ", "┴ ┬ "]
  :tree    | _     => ["▟██▙", "▝▜▛▘"]
}

table ground_color(ground: Ground) -> Color {
  :grass   => :numbered(71)
  :water   => :numbered(75)
  :terrace => :numbered(181)
  :tree    => :numbered(29)
}

// A solid prop is drawn with heavy lines, and a faded one with dashes.
table prop_sprite(kind: Kind, is_solid: Bool) -> Sprite {
  :plank  | true  => ["▄▄▄▄", "▀▀▀▀"]
  :plank  | false => ["╌╌╌╌", "╌╌╌╌"]
  :wall   | true  => ["▛▀▀▜", "▙▄▄▟"]
  :wall   | false => ["┌╌╌┐", "└╌╌┘"]
  :stairs | true  => ["  ▄█", "▄███"]
  :stairs | false => ["  ┌╌", "┌╌┘ "]
  :rope   | true  => ["    ", "════"]
  :rope   | false => ["    ", "╌╌╌╌"]
}

// `aim` is the prop that the player has chosen but not yet placed.
pub fn draw(edit frame: Frame, current: Game, aim: Kind?) {
  now = current.scene
  for y in 0..park.rows {
    for x in 0..park.columns { draw_ground(edit frame, now, Square { x, y }) }
  }

  for id in 0..now.props.size {
    if now.has_believer(id) { draw_prop(edit frame, now, id) }
  }

  for spectator in now.spectators { draw_way_back(edit frame, now, spectator) }
  if aim is some(kind) { draw_choices(edit frame, current, kind) }
  for square, (sprite, color) in figures_in_front(current) {
    paint(edit frame, now, square, sprite, color)
  }
}

// They're added from back to front, and each replaces any other on its square. Painting one over
// another would leave an arrow or the edge of a wider sprite showing. A person is narrower than a
// square, so that the edge of any prop there still shows.
fn figures_in_front(current: Game) -> Map<Square, (Sprite, Color)> {
  now = current.scene
  var figures = Map<Square, (Sprite, Color)>()
  if current.outcome is not :hat_stolen { figures[now.park.hat] = ([" ▄▄ ", "▄██▄"], pink) }
  for spectator in now.spectators {
    head = "({spectator.person.title.first_bytes(1)}){arrow(direction_of_spectator(spectator))}"
    figures[spectator.place.square] = ([head, `/█\`], color_of(spectator.person))
  }

  if now.dog is some(dog) { figures[dog.square()] = (dog_sprite(dog), brown) }
  is_in_danger = current.is_about_to_fall()
  figures[now.mime.square] =
    (mime_sprite(current, is_in_danger), if is_in_danger { red } else { white })
  figures
}

// Draws on the background of the square's ground, and keeps any cell that the sprite leaves out.
fn paint(
  edit frame: Frame,
  now: Scene,
  square: Square,
  sprite: Sprite,
  color: Color,
  indent: Size = 0,
) {
  style = Style { color, background: background(now.park.ground_at(square), now.is_lit(square)) }

  for row, line in sprite {
    frame.put(square.x * square_width + indent, square.y * square_height + row, line, style)
  }
}

fn draw_ground(edit frame: Frame, now: Scene, square: Square) {
  (ground, is_lit) = (now.park.ground_at(square), now.is_lit(square))
  paint(edit frame, now, square, ground_sprite(ground, is_lit), ground_color(ground))
  if now.dog is some(dog) and dog.route.has(square) {
    paint(edit frame, now, square, [" ∴", ""], brown)
  }

  for spectator in now.spectators {
    if spectator.place.stroll.route.has(square) {
      paint(
        edit frame,
        now,
        square,
        ["", if is_lit { " •• " } else { " ·· " }],
        color_of(spectator.person),
      )
    }
  }
}

fn draw_prop(edit frame: Frame, now: Scene, id: Size) {
  (prop, is_solid) = (now.props[id], now.is_solid(id))
  color = if is_solid { white } else { gray }
  for square in prop.squares {
    paint(edit frame, now, square, prop_sprite(prop.kind, is_solid), color)
  }

  paint(edit frame, now, prop.squares[0], ["{id + 1}", ""], color)
}

// The mark takes a single cell, so that it shows on a prop, a path or the dog's tracks.
fn draw_way_back(edit frame: Frame, now: Scene, spectator: Spectator) {
  for square in spectator.place.way_back {
    paint(edit frame, now, square, ["○", ""], color_of(spectator.person), indent: 2)
  }
}

fn draw_choices(edit frame: Frame, current: Game, kind: Kind) {
  for direction in Direction.all {
    prop = current.placement(kind, direction) catch _ { continue }
    for square in prop.squares {
      paint(edit frame, current.scene, square, prop_sprite(kind, false), pink)
    }

    paint(edit frame, current.scene, prop.squares[0], [" {arrow(direction)} ", ""], pink)
  }
}

table arrow(direction: Direction?) -> Str {
  some(:up)    => "↑"
  some(:down)  => "↓"
  some(:left)  => "←"
  some(:right) => "→"
  none         => ""
}

// Returns none at the end of a route, where the next move is to turn round.
fn direction_along_route(walk: Stroll) -> Direction? {
  direction_between(walk.square(), try walk.ahead())
}

// A follower has none, since her next step depends on the mime's.
fn direction_of_spectator(spectator: Spectator) -> Direction? {
  match spectator.place.activity() {
    :following(_) => none
    :going_back(next) => direction_between(spectator.place.square, next)
    :on_path => direction_along_route(spectator.place.stroll)
  }
}

fn direction_between(from: Square, to: Square) -> Direction {
  direction = Direction.all.first_where(way => from.neighbor(way) == some(to))
  direction else panic("nobody steps more than a square")
}

fn dog_sprite(dog: Stroll) -> Sprite {
  way = direction_along_route(dog)
  if way is some(:left) { ["●▄▄/", "←╯╰"] } else { [`\▄▄●`, " ╯╰{arrow(way)}"] }
}

fn mime_sprite(current: Game, is_in_danger: Bool) -> Sprite {
  head = if is_in_danger { "(!)" } else { `(")` }
  match current.outcome {
    :playing => [head, if current.scene.mime.is_high { "─≡─" } else { `/≡\` }]
    :won => ["▄█▄ ", `\☺/ `]
    :hat_stolen => ["(;)", `/≡\`]
    :fell | :bowled_over => [`\o/ `, "*** "]
  }
}
