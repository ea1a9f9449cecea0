// Types into the built program, PROGRAM, on a terminal of its own, and checks what it draws.
import exec
import net
import settings
import tasks
import extra/tui

// Plays the program's output on `screen`, which is a terminal emulator, until that shows `text`.
fn wait_for(terminal: net.Conn, edit screen: tui.Pane, text: Str) {
  while not screen.frame(0).text().contains(text) {
    output = tasks.limit_waits(10s, () => terminal.next()) catch _ { none }
    _ = screen.push(output else panic("it didn't show {text}, but {screen.frame(0).text()}"))
  }
}

fn main() {
  program = settings.program("PROGRAM") else panic("PROGRAM isn't set")
  options = exec.Start {
    input: :terminal,
    output: :terminal,
    rows: 24,
    columns: 80,
    input_permit: exec.any_input(),
  }

  // To pass arguments, write "{program} ARG" in place of `program`.
  :started(child) = exec.start(program, options) else panic("it didn't start")
  terminal = Exec.stream(child, :input) else panic("it has no terminal")
  var screen = tui.Pane.new(80, 24, 0)
  wait_for(terminal, edit screen, "The Plank")

  // Dawdle on the plank until the warning comes, fall in, and take it back.
  terminal.add("       lpll   ".bytes)
  wait_for(terminal, edit screen, "WARNING")
  terminal.add(" \r".bytes)
  wait_for(terminal, edit screen, "Splash!")
  terminal.add("uuullll".bytes)
  wait_for(terminal, edit screen, "You reached your hat")

  // A long stay in the busiest act, where every turn is kept for undo.
  terminal.add("nnnnnn".bytes)
  for round in 1..=50 {
    terminal.add(" ".repeat(100).bytes)
    wait_for(terminal, edit screen, "turn {round * 100},")
  }

  // Start again, and redo all of it.
  terminal.add("a".bytes)
  for round in 1..=50 {
    terminal.add("y".repeat(100).bytes)
    wait_for(terminal, edit screen, "turn {round * 100},")
  }

  terminal.add("y".bytes)
  wait_for(terminal, edit screen, "There's no turn to redo.")

  // A long stay in the last act, with a follower who is walled off from her seat.
  terminal.add("nnnnnjljfl kkwh".bytes)
  for round in 1..=10 {
    terminal.add(" ".repeat(100).bytes)
    wait_for(terminal, edit screen, "turn {9 + round * 100},")
  }

  wait_for(terminal, edit screen, "going back; holds up wall 1")
  terminal.add("lskklrlllllllllll".bytes)
  wait_for(terminal, edit screen, "You reached your hat")

  terminal.add("q".bytes)

  // Read to the end, since it can't end while the terminal's buffer is full.
  while tasks.limit_waits(10s, () => terminal.next()) is not none {}
  if not exec.wait_for_end(child) is :exited(0) { panic("it didn't end cleanly") }
}
