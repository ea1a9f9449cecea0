// What the screen shows, and what each key does.
import extra/term_ui as ui
import extra/tui { Style }
import ./app { App }
import ./audience { Person }
import ./narration
import ./park { Direction }
import ./picture
import ./props { Kind }
import ./scene { Scene }

const min_columns = 80
const min_rows = 24

const alarm = Style { color: :red, bold: true, reverse: true }

// This runs again after every key, so it changes the state only inside a handler.
pub fn show(edit app: App) {
  // Only Enter goes through with a fall.
  claim before App.confirm { ui.is_pressed(key: :enter) returned true }

  if ui.is_pressed(:char('q')) { ui.quit() }
  ui.with_size((columns, rows) => {
    // No turn is played on a screen where its warning might not fit.
    if columns < min_columns or rows < min_rows {
      return ui.text(
        "The park needs {min_columns} columns and {min_rows} rows. Enlarge the window, or press q to quit."
      )
    }

    if app.prompt is :reading_rules { return rules(edit app) }

    handle_keys(edit app)
    ui.column(padding: ((columns - picture.width) / 2, (rows - min_rows) / 2), () => stage(app))
  })
}

fn rules(edit app: App) {
  ui.label("The Invisible Wall", style: Style { bold: true })
  ui.separator()
  for line in narration.rules.lines() { ui.label(line) }
  if ui.is_pressed(:char('?')) or ui.is_pressed(:escape) { app.cancel() }
}

fn stage(app: App) {
  header(app)
  aim: Kind? = if app.prompt is :aiming(kind) { kind } else { none }
  ui.canvas(height: :fixed(picture.height), (edit frame) => picture.draw(edit frame, app.game, aim))

  // A long message can use the rows of any spectators who aren't in this act.
  ui.column(height: :fixed(Person.all.size + 2), () => {
    roster(app.game.scene)
    ui.spacer()
    ui.text(narration.message(app))
  })

  repertoire(app)
  ui.label(
    "arrows walk  space wait  u undo  y redo  a again  n/b acts  ? rules  q quit",
    style: Style { dim: true },
  )
}

fn header(app: App) {
  if app.game.is_about_to_fall() {
    return ui.label(narration.warning(app.game.scene), style: alarm, align: :center)
  }

  ui.row(gap: 2, () => {
    ui.label("Act {app.act_index + 1}: {app.act().title}", style: Style { bold: true })
    ui.spacer()
    medals = List.filled_by(app.acts.size, index => medal(app, index))
    ui.label(medals.join(""), style: picture.on_dark(:yellow))
    ui.label("turn {app.game.turns}, par {app.act().par}")
  })
}

fn medal(app: App, index: Size) -> Str {
  turns = app.best.get(index) else return "·"
  if app.acts[index].is_in_par(turns) { "★" } else { "☆" }
}

fn roster(now: Scene) {
  for spectator in now.spectators {
    ui.label(
      narration.state_of_mind(now, spectator),
      style: picture.on_dark(picture.color_of(spectator.person)),
      width: :fixed(picture.width),
    )
  }
}

fn repertoire(app: App) {
  kinds = Kind.all.filter(kind => app.game.repertoire.has(kind))
  var entries =
    kinds.map(kind => "[{kind.key}] {kind.name} ×{app.game.repertoire.count(left => left == kind)}")
  if app.game.beckons > 0 { entries.push("[f] beckon ×{app.game.beckons}") }
  list = if entries.is_empty() { "nothing more" } else { entries.join("   ") }
  ui.label("You can mime: {list}", style: Style { bold: true })
}

fn handle_keys(edit app: App) {
  if pressed_direction() is some(direction) { app.point(direction) }
  for kind in Kind.all {
    if ui.is_pressed(:char(kind.key)) { app.choose(kind) }
  }

  if ui.is_pressed(:enter) {
    if app.game.outcome is :won { app.begin_act(1) } else { app.confirm() }
  }

  if ui.is_pressed(:char('u')) or is_backspace_pressed() { app.undo() }
  if ui.is_pressed(:char('y')) { app.redo() }
  if ui.is_pressed(:char('?')) { app.open_rules() }
  if ui.is_pressed(:escape) { app.cancel() }
  if ui.is_pressed(:char(' ')) { app.request(:wait) }
  if ui.is_pressed(:char('f')) { app.request(:beckon) }
  if ui.is_pressed(:char('a')) { app.start_again() }
  if ui.is_pressed(:char('n')) { app.begin_act(1) }
  if ui.is_pressed(:char('b')) { app.begin_act(-1) }
}

// Some terminals send Ctrl-H for Backspace.
fn is_backspace_pressed() -> Bool {
  ui.is_pressed(:backspace) or ui.is_pressed(:char('h'), mods: :ctrl)
}

fn pressed_direction() -> Direction? {
  if ui.is_pressed(:up) or ui.is_pressed(:char('k')) { return :up }
  if ui.is_pressed(:down) or ui.is_pressed(:char('j')) { return :down }
  if ui.is_pressed(:left) or ui.is_pressed(:char('h')) { return :left }
  if ui.is_pressed(:right) or ui.is_pressed(:char('l')) { return :right }
  none
}
