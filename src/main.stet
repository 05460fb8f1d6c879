// fieldsetter SHOTS
//
// Sets a cricket field on the terminal, over the shots that a batter has played.
import cli
import io
import screen_io { ScreenIo }
import terminal
import extra/term_ui as ui
import ./app { App }
import ./shots { Shot }
import ./view

// Sets a cricket field over a batter's recorded shots.
data Options {
  shots: cli.File,    // a CSV file with the columns direction, distance and height
  left_handed: Bool,  // start with the field mirrored
}

Options is cli.Cli { shots as "SHOTS", left_handed as "-l --left-handed" }

type Failure { message: LogLine }

// How long the program has to finish after a signal such as SIGTERM.
const time_to_stop = 5s

// Every command is a single key, so Esc and a quick letter are two keys.
const screen_options = ui.Options { uses_mouse: false, uses_alt: false }

// Takes over the terminal, runs the view until it ends, and then puts the terminal back.
fn run_on_screen(edit app: App) -> ui.Ending {
  (ending, received) = terminal.full_screen(time_to_stop, screen => with ScreenIo = screen.io() {
    ui.run(edit app, screen_options, (edit draft, edit provider) => with ui.View = edit provider {
      view.show(edit draft)
    })
  })

  // If a signal stopped the program, it exits by that signal once main has returned.
  if received is some(signal) { Signals.exit_with_signal(signal) }
  ending
}

fn load_shots(file: cli.File) -> List<Shot> {
  // A spreadsheet may not write UTF-8, but that can only affect columns that aren't read.
  bytes = io.read(file.path()) catch e { fail Failure { message: "can't read the shots: {e}" } }
  shots.parse(bytes.utf8_lossy()) catch e { fail Failure { message: "{file}: {e}" } }
}

fn run(options: Options) -> ui.Ending {
  batter = (options.shots.text().split('/').last() else "").trim_suffix(".csv")
  var app =
    App.new(batter, load_shots(options.shots), if options.left_handed { :left } else { :right })
  run_on_screen(edit app) catch e { fail Failure { message: "can't use the terminal: {e}" } }
}

fn main() -> u8 {
  options = cli.read<Options>("fieldsetter") catch e { return cli.report(e) }
  ending = run(options) catch failure { return io.report(1, "fieldsetter: {failure.message}") }
  match ending {
    :quit => 0
    :interrupted => 130  // as a shell reports Ctrl-C
  }
}
