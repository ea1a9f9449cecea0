// These tests run the real main on a fake terminal. Time is simulated, so waiting takes no time.
import sockets { FakeSignals }
import system { FakeEnv, FakeLog, FakeStdin, FakeStdout }
import unix { FakeTerminal }
import extra/tui

with Env = FakeEnv.new(),
  Log = FakeLog.new(),
  Signals = FakeSignals.new(),
  Stdin = FakeStdin { input: [], stays_open: true },
  Stdout, Console = FakeStdout.new(),
  Terminal = FakeTerminal.new()

test "q quits, and the terminal is put back" {
  // If the q were lost, the program would rightly keep running.
  run_as_written()
  Stdin.after(1s, " ")
  Stdin.after(2s, "q")
  expect main() == 0 and Terminal.mode is :normal
  expect Stdout.out.contains("Plank")
}

test "Ctrl-C isn't a success" {
  run_as_written()
  Stdin.after(1s, "\x03")
  expect main() == 130
}

test "the terminal is put back after SIGTERM" {
  run_as_written()  // If the signal were lost, the program would rightly keep running.
  Signals.after(1s, :term)
  _ = main()
  expect Terminal.mode is :normal and Signals.exit_signal == :term
}

test "it says so if there's no terminal" {
  Terminal.attached = false
  expect main() == 1 and Log.lines.any(line => line.contains("can't use the terminal"))
}

// Returns what a terminal of this size shows once it has been sent these bytes.
fn shown(output: [u8], columns: tui.Dimension, rows: tui.Dimension) -> tui.Frame {
  var pane = tui.Pane.new(columns, rows, 0)
  _ = pane.push(output.replace("\x1b[?1049l", ""))  // It stays on the game's screen.
  pane.frame(0)
}

test "with NO_COLOR, no color or background is sent" {
  run_as_written()
  is_asked = each(true, false)
  Env.vars["TERM"] = "xterm-256color"
  if is_asked { Env.vars["NO_COLOR"] = "1" }
  Stdin.after(1s, "nnnnnn")
  Stdin.after(2s, "q")
  expect main() == 0

  frame = shown(Stdout.out, 80, 24)
  expect frame.text().contains("Act 7")
  expect is_asked == frame.runs()
    .all(row => row.all(run => run.style.color is :usual and run.style.background is :usual))
}
