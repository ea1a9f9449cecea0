// What the screen shows, and what each key does.
import extra/term_ui as ui
import extra/tui { Style }
import ./app { App }
import ./narration
import ./park { Direction }
import ./picture
import ./props { Kind }

const alarm = Style { color: :red, bold: true, reverse: true }

// This runs again after every key, so it changes the state only inside a handler.
pub fn show(edit app: App) {
  handle_keys(edit app)
  ui.label("The Invisible Wall")
  ui.canvas(width: :fixed(picture.width), height: :fixed(picture.height), (edit frame) => {
    picture.draw(edit frame, app.game)
  })

  if app.game.is_about_to_fall() { ui.label(narration.warning, style: alarm) }
  ui.text(message(app))
  ui.label("arrows walk  space wait  p plank  w wall  s stairs  r rope  u undo  q quit")
}

fn handle_keys(edit app: App) {
  if pressed_direction() is some(direction) { app.point(direction) }
  for kind in Kind.all {
    if ui.is_pressed(:char(kind.key)) { app.choose(kind) }
  }

  if ui.is_pressed(:enter) { app.confirm() }
  if ui.is_pressed(:char('u')) or ui.is_pressed(:backspace) { app.undo() }
  if ui.is_pressed(:escape) { app.cancel() }
  if ui.is_pressed(:char(' ')) { app.request(:wait) }
  if ui.is_pressed(:char('q')) { ui.quit() }
}

fn pressed_direction() -> Direction? {
  if ui.is_pressed(:up) or ui.is_pressed(:char('k')) { return :up }
  if ui.is_pressed(:down) or ui.is_pressed(:char('j')) { return :down }
  if ui.is_pressed(:left) or ui.is_pressed(:char('h')) { return :left }
  if ui.is_pressed(:right) or ui.is_pressed(:char('l')) { return :right }
  none
}

fn message(app: App) -> Text {
  if app.game.outcome is not :playing { return narration.ending(app.game) }
  match app.prompt {
    :ready => ""
    :refused(reason) => narration.refusal(reason)
    :aiming(kind) => "Which way? {kind.rule}"
    :held_back(_) => "You would fall! Enter does it anyway, or choose another move."
  }
}
