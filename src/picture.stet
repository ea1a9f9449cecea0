// Draws the park. Everything has a shape of its own, so the game can be played without color.
import extra/tui { Color, Frame, Style }
import ./audience { Person }
import ./game { Game }
import ./park { Ground, Square }
import ./props { Kind }
import ./scene { Scene }
import ./stroll { Stroll }

const square_width = 4
const square_height = 2
pub const width = park.columns * square_width
pub const height = park.rows * square_height

type Sprite = [Text; square_height]

data Layer { sprite: Sprite, color: Color }

const dog_color = Color.numbered(173)

pub table color_of(person: Person) -> Color {
  :ada  => :numbered(226)
  :ben  => :numbered(215)
  :cleo => :numbered(159)
}

// What somebody can see is lit.
table background(ground: Ground, is_watched: Bool) -> Color {
  :grass          | true  => :numbered(22)
  :water          | true  => :numbered(25)
  :water          | false => :numbered(17)
  :terrace        | true  => :numbered(95)
  :terrace        | false => :numbered(238)
  :grass or :tree | _     => :numbered(233)
}

pub fn draw(edit frame: Frame, game: Game) {
  for y in 0..park.rows {
    for x in 0..park.columns { draw_square(edit frame, game, Square { x, y }) }
  }
}

fn draw_square(edit frame: Frame, game: Game, square: Square) {
  is_watched = game.scene.spectators.any(spectator => spectator.sees(game.scene.park, square))
  layer =
    figure(game, square) else prop_layer(game.scene, square) else scenery(game, square, is_watched)
  style = Style {
    color: layer.color,
    background: background(game.scene.park.ground_at(square), is_watched),
  }

  for row, line in layer.sprite {
    frame.put(square.x * square_width, square.y * square_height + row, line, style)
  }
}

fn scenery(game: Game, square: Square, is_watched: Bool) -> Layer {
  if game.scene.spectators.first_where(spectator => spectator.stroll.route.has(square))
      is some(owner) {
    return Layer {
      sprite: ["    ", if is_watched { " ∘∘ " } else { " ·· " }],
      color: color_of(owner.person),
    }
  }

  if game.scene.dog is some(dog) and dog.route.has(square) {
    return Layer { sprite: ["    ", if is_watched { " ∴∴ " } else { " ∴  " }], color: dog_color }
  }

  match game.scene.park.ground_at(square) {
    :grass => Layer {
      sprite: ["    ", if is_watched { "  , " } else { "    " }],
      color: :numbered(71),
    }
    :water => Layer {
      sprite: if is_watched { ["≈   ", "  ≈ "] } else { ["~   ", "  ~ "] },
      color: :numbered(75),
    }
    :terrace => Layer {
      sprite: if is_watched { ["┬─┴─", "┴─┬─"] } else { ["┬ ┴ ", "┴ ┬ "] },
      color: :numbered(181),
    }
    :tree => Layer { sprite: ["▟██▙", "▝▜▛▘"], color: :numbered(35) }
  }
}

// A solid prop is filled in, and a faded one is an outline.
table prop_sprite(kind: Kind, is_solid: Bool) -> Sprite {
  :plank  | true  => ["▄▄▄▄", "▀▀▀▀"]
  :plank  | false => ["╌╌╌╌", "╌╌╌╌"]
  :wall   | true  => ["▛▀▀▜", "▙▄▄▟"]
  :wall   | false => ["┌╌╌┐", "└╌╌┘"]
  :stairs | true  => ["  ▄█", "▄███"]
  :stairs | false => ["  ┌╌", "┌╌┘ "]
  :rope   | true  => ["    ", "════"]
  :rope   | false => ["    ", "┄┄┄┄"]
}

fn prop_layer(scene: Scene, square: Square) -> Layer? {
  id = try scene.prop_at(square)
  is_solid = scene.is_solid(id)
  color = Color.numbered(if is_solid { 231 } else { 245 })
  Layer { sprite: prop_sprite(scene.props[id].kind, is_solid), color }
}

fn figure(game: Game, square: Square) -> Layer? {
  if square == game.scene.mime.square {
    return Layer { sprite: mime_sprite(game), color: :numbered(231) }
  }

  if game.scene.spectators.first_where(spectator => spectator.stroll.square() == square)
      is some(found) {
    head = "({found.person.title.first_bytes(1)}){heading(found.stroll)}"
    return Layer { sprite: [head, `/█\ `], color: color_of(found.person) }
  }

  if game.scene.dog is some(dog) and dog.square() == square {
    return Layer { sprite: dog_sprite(dog), color: dog_color }
  }

  if square == game.scene.park.hat {
    return Layer { sprite: [" ▄▄ ", "▄██▄"], color: :numbered(201) }
  }

  none
}

fn dog_sprite(dog: Stroll) -> Sprite {
  if heading(dog) == "←" { ["●▄▄/", " ╯╰ "] } else { ["\\▄▄●", " ╯╰{heading(dog)}"] }
}

fn heading(stroll: Stroll) -> Str {
  here = stroll.square()
  ahead = stroll.ahead() else return " "
  if ahead.x != here.x {
    return if ahead.x < here.x { "←" } else { "→" }
  }

  if ahead.y < here.y { "↑" } else { "↓" }
}

fn mime_sprite(game: Game) -> Sprite {
  match game.outcome {
    :playing if game.scene.mime.is_high => ["(\") ", "─≡─ "]
    :playing => ["(\") ", `/≡\ `]
    :won => ["▄█▄ ", `\☺/ `]
    :hat_stolen => ["(;) ", `/≡\ `]
    :fell | :bowled_over => [`\o/ `, "*** "]
  }
}
