// fleetwall FILE
// fleetwall --demo
//
// Shows a snapshot of a fleet's health as a wall, until the user quits.
import cli
import io
import screen_io { ScreenIo }
import terminal
import extra/term_ui as ui
import ./app { App }
import ./demo
import ./fleet { Fleet }
import ./saving
import ./shade { Ink }
import ./snapshot
import ./typing
import ./view

// Shows a fleet's health as a wall, and finds what the sick machines share.
data Options {
  file: cli.File?,  // CSV with the columns machine, health, building, row and rack, and any others
  demo: Bool,       // show a made-up fleet of 100,000 machines
} where (file is none) == demo, "give either a FILE or --demo"

Options is cli.Cli { file as "FILE" }

// Nothing is written but new files, by a call that fails if the name is taken.
claim never uses files except [files.read, io.save_new]
claim never uses io.save_new except [saving.save_tile]

// How long the program has to finish after a signal such as SIGTERM.
const time_to_stop = 5s

fn load(file: cli.File?) -> Fleet {
  snapshot.parse(if file is some(given) { io.read_text(given.path()) } else { demo.snapshot() })
}

// Takes over the terminal, runs the view until it ends, and then puts the terminal back.
fn run_on_screen(edit app: App) -> ui.Ending {
  ink: Ink = if terminal.palette(:output) is :ansi256 | :true_color { :colors } else { :marks }

  // The mouse is left to the terminal, so that a machine's name can be copied. No key uses Alt, so
  // Esc with another key close behind it is two keys.
  options = ui.Options { uses_mouse: false, uses_alt: false }
  (ending, received) = terminal.full_screen(time_to_stop, screen => with ScreenIo = screen.io() {
    with ScreenIo = typing.WithoutReplies {} {
      ui.run(edit app, options, (edit draft, edit provider) => with ui.View = edit provider {
        view.show(edit draft, ink)
      })
    }
  })

  // If a signal stopped the program, it exits by that signal once main has returned.
  if received is some(signal) { Signals.exit_with_signal(signal) }
  ending
}

pub fn main() -> u8 {
  options = cli.read<Options>("fleetwall") catch e { return cli.report(e) }
  loaded = load(options.file) catch e {
    return io.report(1, "fleetwall: can't read the snapshot: {e}")
  }

  var app = App.new(loaded)
  ending = run_on_screen(edit app) catch e {
    return io.report(1, "fleetwall: can't use the terminal: {e}")
  }

  match ending {
    :quit => 0
    :interrupted => 130  // as a shell reports Ctrl-C
  }
}
