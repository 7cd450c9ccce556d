// crate
//
// Plays Scan the Sealed Crate on the terminal until the player quits.
import cli
import io
import screen_io { ScreenIo }
import terminal
import extra/term_ui as ui
import ./app { App }
import ./beam { Direction }
import ./shift
import ./view

// Scan a sealed crate from a few angles, and work out what's inside.
data Options {
  // deal the same crates as another game with this seed
  seed: u32?,
  // jam one direction for the whole shift:
  // a multiple of 15 from 0 to 165.
  // A jam may replace a crate that couldn't be solved with it.
  jam: Jam?,
}

Options is cli.Cli { seed as "--seed N", jam as "--jam DEGREES" }

// A direction, written in degrees.
data Jam { direction: Direction }

Jam is Shown {
  fn text(self) -> Text { "{beam.degrees(@direction)}" }
}

Jam is FromText {
  misfit = "has to be a multiple of 15 from 0 to 165"

  fn read(text: Str) -> Jam? { Jam { direction: try beam.direction_at(try text.to_int()) } }
}

// How long the program has to finish after a signal such as SIGTERM.
const time_to_stop = 5s

// Takes over the terminal, runs the view until it ends, and then puts the terminal back.
fn run_on_screen(edit app: App) -> ui.Ending {
  has_colors = terminal.palette(:output) is :ansi256 | :true_color
  (ending, received) = terminal.full_screen(time_to_stop, screen => with ScreenIo = screen.io() {
    ui.run(edit app, (edit draft, edit provider) => with ui.View = edit provider {
      view.show(edit draft, has_colors)
    })
  })

  // If a signal stopped the program, it exits by that signal once main has returned.
  if received is some(signal) { Signals.exit_with_signal(signal) }
  ending
}

fn main() -> u8 {
  options = cli.read<Options>("crate") catch e { return cli.report(e) }
  var app = App.new(options.seed else shift.fresh_seed(), options.jam?.direction)
  ending = run_on_screen(edit app) catch e {
    return io.report(1, "crate: can't use the terminal: {e}")
  }

  match ending {
    :quit => 0
    :interrupted => 130  // as a shell reports Ctrl-C
  }
}
