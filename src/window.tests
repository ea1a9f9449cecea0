// How tests reach the screen, as in `in_act(1).after_script(">p>").text`. Keys are the bytes that a
// terminal sends, and helpers.tests says what a script is.
import extra/term_ui as ui
import extra/tui
import ./acts
import ./app { App }
import ./game { Game }
import ./helpers { keys_for, one_act_app }
import ./park { Square }
import ./view

const smallest = (80, 24)

// The real view, run with no terminal.
pub data Window { app: App, session: ui.Session }

// What a window showed at one moment, and the game as it was then.
pub data Screen { game: Game, frame: tui.Frame, text: Text }

pub fn Window.new(take app: App, size: (Int, Int) = smallest) -> Window {
  Window { app, session: ui.Session.new(size) }
}

// A new game, at the start of the act that has this number.
pub fn in_act(number: Int, size: (Int, Int) = smallest) -> Window {
  var window = Window(App(acts.all()), size)
  window.send_keys("n".repeat(number - 1))
  window
}

pub fn in_own_act(start: Game) -> Window { Window(one_act_app(start)) }

// The keys wait for the next `render`.
pub fn Window.send_keys(edit self, keys: Str) { @session.send_keys(keys, uses_alt: false) }

pub fn Window.render(edit self) -> Screen {
  frame = @session.render((edit provider) => with ui.View = edit provider { view.show(edit @app) })
  Screen { game: @app.game, text: frame.text(), frame }
}

pub fn Window.after_keys(take self, keys: Str) -> Screen {
  @send_keys(keys)
  @render()
}

pub fn Window.after_script(take self, script: Str) -> Screen { @after_keys(keys_for(script)) }

// Joins the words with single spaces, so that it doesn't matter how they were padded or wrapped.
pub fn squeezed(text: Str) -> Text { text.words().list().join(" ") }

// The game takes 24 rows, in the middle of the window.
fn Screen.top_row(self) -> Int { (@frame.rows - 24) / 2 }

pub fn Screen.heading(self) -> Text { squeezed(@text.lines()[@top_row()]) }

// The message has the five rows below the park, apart from those that the spectators' lines take.
pub fn Screen.message(self) -> Text {
  rows = @text.lines()[@top_row() + 17..@top_row() + 22][@game.scene.spectators.size..]
  rows.filter(row => not row.is_blank()).map(row => row.trim()).join("\n")
}

// Returns a spectator's line in the roster, as it's drawn.
pub fn Screen.line_of(self, name: Str) -> Text {
  line = @text.lines().first_where(row => row.trim().starts_with(name)) else panic("she has none")
  line.trim()
}

// Returns the top and bottom rows of every square. The park is centered below the heading, and each
// square is 4 cells wide and 2 high.
pub fn Screen.squares(self) -> Map<Square, (List<Char>, List<Char>)> {
  lines = @text.lines().map(line => line.pad_end(@frame.columns).char_list())
  var squares = Map<Square, (List<Char>, List<Char>)>()
  for y in 0..park.rows {
    for x in 0..park.columns {
      (column, row) = ((@frame.columns - 76) / 2 + 4 * x, @top_row() + 1 + 2 * y)
      squares[Square { x, y }] =
        (copy lines[row][column..column + 4], copy lines[row + 1][column..column + 4])
    }
  }

  squares
}

pub fn Screen.square(self, x: Int, y: Int) -> (Text, Text) {
  (top, bottom) = @squares().get(Square { x, y }) else panic("every square is drawn")
  (text_of(top), text_of(bottom))
}

fn text_of(cells: [Char]) -> Text { cells.map(cell => "{cell}").join("") }
