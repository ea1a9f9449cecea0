// These tests run the real main on a fake terminal. Time is simulated, so waiting takes no time.
import sockets { FakeSignals }
import system { FakeEnv, FakeLog, FakeStdin, FakeStdout }
import unix { FakeTerminal }
import extra/tui
import ./window { in_act }

with Env = FakeEnv.new(),
  Log = FakeLog.new(),
  Signals = FakeSignals.new(),
  Stdin = FakeStdin { input: [], stays_open: true },
  Stdout, Console = FakeStdout.new(),
  Terminal = FakeTerminal.new()

test "q quits, and the terminal is put back" {
  // If the q were lost, the program would rightly keep running.
  run_as_written()
  Stdin.after(1s, " ")
  Stdin.after(2s, "q")
  expect main() == 0 and Terminal.mode is :normal
  expect Stdout.out.contains("Plank")
}

test "Ctrl-C isn't a success" {
  run_as_written()
  Stdin.after(1s, "\x03")
  expect main() == 130
}

test "the terminal is put back after SIGTERM" {
  run_as_written()  // If the signal were lost, the program would rightly keep running.
  Signals.after(1s, :term)
  _ = main()
  expect Terminal.mode is :normal and Signals.exit_signal == :term
}

test "it says so if there's no terminal" {
  Terminal.attached = false
  expect main() == 1 and Log.lines.any(line => line.contains("can't use the terminal"))
}

// Returns what a terminal of this size shows once it has been sent these bytes.
fn shown(output: [u8], columns: tui.Dimension, rows: tui.Dimension) -> tui.Frame {
  var pane = tui.Pane.new(columns, rows, 0)
  _ = pane.push(output.replace("\x1b[?1049l", ""))  // It stays on the game's screen.
  pane.frame(0)
}

test "with NO_COLOR, no color or background is sent" {
  run_as_written()
  is_asked = each(true, false)
  Env.vars["TERM"] = "xterm-256color"
  if is_asked { Env.vars["NO_COLOR"] = "1" }
  Stdin.after(1s, "nnnnnn")
  Stdin.after(2s, "q")
  expect main() == 0

  frame = shown(Stdout.out, 80, 24)
  expect frame.text().contains("Act 7")
  expect is_asked == frame.runs()
    .all(row => row.all(run => run.style.color is :usual and run.style.background is :usual))
}

// Plays a turn and quits on a terminal that has this size, from the start or after a resize.
fn check_window(columns: tui.Dimension, rows: tui.Dimension, is_resized: Bool) {
  if is_resized {
    Terminal.after(1s, columns, rows)
    Signals.after(1s, :winch)
  } else {
    Terminal.columns = columns
    Terminal.rows = rows
  }

  Stdin.after(2s, " ")
  Stdin.after(3s, "q")
  expect main() == 0

  // A little more than the limit is enough to see that nothing lies beyond it.
  screen = shown(Stdout.out, min(columns, 1100), min(rows, 550)).text()
  expect not screen.is_blank()

  expected = in_act(1, size: (min(columns, 1000), min(rows, 500))).after_keys(" ")
  expect screen.trim_end() == expected.text.trim_end()
}

// These keep the area small enough that a failure can't use up the machine's memory. test/run.stet
// has the largest window, and gives up on it in time.
type Columns = Int where 1 <= it <= 1500
type Rows = Int where 1 <= it <= 750

test "at any size, the game keeps to the top left 1,000 by 500, and q quits" (
  columns: Columns,
  rows: Rows,
  is_resized: Bool,
) {
  run_as_written()
  set_time_limit(120s)
  check_window(columns, rows, is_resized)
}

test "each side of the window is limited by itself, and only past its limit" {
  run_as_written()
  set_time_limit(120s)
  (columns, rows) = each(
    (1, 1),
    (999, 499),
    (1000, 500),
    (1002, 502),
    (65_535, 24),
    (80, 65_535),
    (65_535, 1),
    (1, 65_535),
  )
  check_window(columns, rows, each(false, true))
}
