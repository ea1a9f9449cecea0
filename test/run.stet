// Types into the built program, PROGRAM, on a terminal of its own, and checks what it draws.
import exec
import net
import settings
import tasks
import extra/tui

// Plays the program's output on `screen`, which is a terminal emulator, until its text is right.
fn wait_until(
  terminal: net.Conn,
  edit screen: tui.Pane,
  limit: Duration,
  is_right: fn(Str) -> Bool,
) {
  while not is_right(screen.frame(0).text()) {
    output = tasks.limit_waits(limit, () => terminal.next()) catch _ { none }
    _ = screen.push(output else panic("it stopped at {screen.frame(0).text().trim_end()}"))
  }
}

fn wait_for(terminal: net.Conn, edit screen: tui.Pane, text: Str) {
  wait_until(terminal, edit screen, 10s, shown => shown.contains(text))
}

// Starts the program on a terminal of this size, and quits once `play` has returned.
fn on_terminal<E>(columns: Int, rows: Int, play: fn(net.Conn) fails E) {
  program = settings.program("PROGRAM") else panic("PROGRAM isn't set")
  options = exec.Start {
    input: :terminal,
    output: :terminal,
    rows,
    columns,
    input_permit: exec.any_input(),
  }

  :started(child) = exec.start(program, options) else panic("it didn't start")
  terminal = Exec.stream(child, :input) else panic("it has no terminal")
  play(terminal)
  terminal.add("q".bytes)

  // Read to the end, since it can't end while the terminal's buffer is full.
  while tasks.limit_waits(10s, () => terminal.next()) is not none {}
  if not exec.wait_for_end(child) is :exited(0) { panic("it didn't end cleanly") }
}

fn play_long_acts(terminal: net.Conn) {
  var screen = tui.Pane.new(80, 24, 0)
  wait_for(terminal, edit screen, "The Plank")

  // Dawdle on the plank until the warning comes, fall in, and take it back.
  terminal.add("       lpll   ".bytes)
  wait_for(terminal, edit screen, "WARNING")
  terminal.add(" \r".bytes)
  wait_for(terminal, edit screen, "Splash!")
  terminal.add("uuullll".bytes)
  wait_for(terminal, edit screen, "You reached your hat")

  // A long stay in the busiest act, where every turn is kept for undo.
  terminal.add("nnnnnn".bytes)
  for round in 1..=50 {
    terminal.add(" ".repeat(100).bytes)
    wait_for(terminal, edit screen, "turn {round * 100},")
  }

  // Start again, and redo all of it.
  terminal.add("a".bytes)
  for round in 1..=50 {
    terminal.add("y".repeat(100).bytes)
    wait_for(terminal, edit screen, "turn {round * 100},")
  }

  terminal.add("y".bytes)
  wait_for(terminal, edit screen, "There's no turn to redo.")

  // A long stay in the last act, with a follower who is walled off from her seat.
  terminal.add("nnnnnjljfl kkwh".bytes)
  for round in 1..=10 {
    terminal.add(" ".repeat(100).bytes)
    wait_for(terminal, edit screen, "turn {9 + round * 100},")
  }

  wait_for(terminal, edit screen, "going back; holds up wall 1")
  terminal.add("lskklrlllllllllll".bytes)
  wait_for(terminal, edit screen, "You reached your hat")
}

// Waits for act 1 to be at this turn, with its heading at this column and row.
fn wait_for_heading(terminal: net.Conn, edit screen: tui.Pane, turn: Int, at: (Int, Int)) {
  heading = "\n".repeat(at.1) + " ".repeat(at.0) + "Act 1"
  wait_until(
    terminal,
    edit screen,
    2s,
    shown => shown.starts_with(heading) and shown.contains("turn {turn},"),
  )
}

// Where the heading is in a window of 1,000 by 500.
const farthest = (462, 238)

fn start_in_huge_window(terminal: net.Conn) {
  var screen = tui.Pane.new(1100, 550, 0)
  wait_for_heading(terminal, edit screen, 0, farthest)
  terminal.add(" ".bytes)
  wait_for_heading(terminal, edit screen, 1, farthest)
}

fn grow_and_shrink_window(terminal: net.Conn) {
  var screen = tui.Pane.new(1100, 550, 0)
  wait_for(terminal, edit screen, "The Plank")
  terminal.add("  ".bytes)
  wait_for(terminal, edit screen, "turn 2,")

  :done = Exec.resize(terminal, 5000, 5000) else panic("it didn't grow")
  wait_for_heading(terminal, edit screen, 2, farthest)
  terminal.add(" ".bytes)
  wait_for_heading(terminal, edit screen, 3, farthest)

  :done = Exec.resize(terminal, rows: 24, columns: 80) else panic("it didn't shrink")
  wait_for_heading(terminal, edit screen, 3, (2, 0))
}

fn main() {
  on_terminal(80, 24, terminal => play_long_acts(terminal))
  on_terminal(65_535, 65_535, terminal => start_in_huge_window(terminal))
  on_terminal(80, 24, terminal => grow_and_shrink_window(terminal))
}
