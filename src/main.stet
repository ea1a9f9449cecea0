// invisible-wall
//
// Runs the game on the terminal until the player quits.
import cli
import io
import screen_io { ScreenIo }
import terminal
import extra/term_ui as ui
import ./acts
import ./app { App }
import ./view

// A puzzle game about a mime, his audience and his hat. It needs an 80 by 24 terminal.
data Options is cli.Cli {}

// How long the program has to finish after a signal such as SIGTERM.
const time_to_stop = 5s

// Every cell of a frame takes memory and time, so only the top left of a larger window is used.
const max_columns = 1000
const max_rows = 500

type LimitedScreen {}

LimitedScreen is ScreenIo {
  fn size(self) -> (Int, Int) {
    (columns, rows) = ScreenIo.size()
    (min(columns, max_columns), min(rows, max_rows))
  }

  forward palette, is_full_screen, hold, release, draw, write, read, wait_for_resize, suspend
}

// Takes over the terminal, runs the view until it ends, and then puts the terminal back.
fn run_on_screen(edit app: App) -> ui.Ending {
  (ending, received) = terminal.full_screen(
    time_to_stop,
    screen => with ScreenIo = screen.io(), ScreenIo = LimitedScreen {} {
      ui.run(
        edit app,
        ui.Options { uses_mouse: false, uses_alt: false },
        (edit draft, edit provider) => with ui.View = edit provider { view.show(edit draft) },
      )
    },
  )

  // If a signal stopped the program, it exits by that signal once main has returned.
  if received is some(signal) { Signals.exit_with_signal(signal) }
  ending
}

fn main() -> u8 {
  _ = cli.read<Options>("invisible-wall") catch e { return cli.report(e) }
  var app = App(acts.all())
  ending = run_on_screen(edit app) catch e {
    return io.report(1, "invisible-wall: can't use the terminal: {e}")
  }

  match ending {
    :quit => 0
    :interrupted => 130  // as a shell reports Ctrl-C
  }
}
