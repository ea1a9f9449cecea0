// What the screen shows, and what each key does.
import extra/term_ui as ui
import ./app { App }
import ./park { Direction }
import ./picture

// This runs again after every key, so it changes the state only inside a handler.
pub fn show(edit app: App) {
  handle_keys(edit app)
  ui.label("The Invisible Wall")
  ui.canvas(width: :fixed(picture.width), height: :fixed(picture.height), (edit frame) => {
    picture.draw(edit frame, app.game)
  })

  ui.text(message(app))
  ui.label("arrows walk  space wait  q quit")
}

fn handle_keys(edit app: App) {
  if pressed_direction() is some(direction) { app.request(:walk(direction)) }
  if ui.is_pressed(:char(' ')) { app.request(:wait) }
  if ui.is_pressed(:char('q')) { ui.quit() }
}

fn pressed_direction() -> Direction? {
  if ui.is_pressed(:up) or ui.is_pressed(:char('k')) { return :up }
  if ui.is_pressed(:down) or ui.is_pressed(:char('j')) { return :down }
  if ui.is_pressed(:left) or ui.is_pressed(:char('h')) { return :left }
  if ui.is_pressed(:right) or ui.is_pressed(:char('l')) { return :right }
  none
}

fn message(app: App) -> Str {
  match app.game.outcome {
    :won => "You have your hat!"
    :fell => "Splash!"
    :playing => app.refusal?.message else ""
  }
}
