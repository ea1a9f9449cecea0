// Draws the park. Everything has a shape of its own, so the game can be played without color.
import extra/tui { Color, Frame, Style }
import ./game { Game }
import ./park { Ground, Square }

const square_width = 4
const square_height = 2
pub const width = park.columns * square_width
pub const height = park.rows * square_height

type Sprite = [Str; square_height]

data Layer { sprite: Sprite, color: Color }

table scenery(ground: Ground) -> Layer {
  :grass => Layer { sprite: ["    ", "    "], color: :numbered(71) }
  :water => Layer { sprite: ["~   ", "  ~ "], color: :numbered(75) }
  :tree  => Layer { sprite: ["▟██▙", "▝▜▛▘"], color: :numbered(35) }
}

table background(ground: Ground) -> Color {
  :grass or :tree => :numbered(22)
  :water          => :numbered(18)
}

pub fn draw(edit frame: Frame, game: Game) {
  for y in 0..park.rows {
    for x in 0..park.columns { draw_square(edit frame, game, Square { x, y }) }
  }
}

fn draw_square(edit frame: Frame, game: Game, square: Square) {
  ground = game.park.ground_at(square)
  layer = figure(game, square) else scenery(ground)
  style = Style { color: layer.color, background: background(ground) }
  for row, line in layer.sprite {
    frame.put(square.x * square_width, square.y * square_height + row, line, style)
  }
}

fn figure(game: Game, square: Square) -> Layer? {
  if square == game.mime {
    return Layer { sprite: mime_sprite(game), color: :numbered(231) }
  }

  if square == game.park.hat {
    return Layer { sprite: [" ▄▄ ", "▄██▄"], color: :numbered(201) }
  }

  none
}

fn mime_sprite(game: Game) -> Sprite {
  match game.outcome {
    :playing => ["(\") ", `/≡\ `]
    :won => ["▄█▄ ", `\☺/ `]
    :fell => [`\o/ `, "*** "]
  }
}
