// fieldsetter [--fields FILE] [--left-handed] SHOTS
//
// Sets a cricket field on the terminal, over the shots that a batter or a side has played.
import cli
import io
import screen_io { ScreenIo }
import terminal
import extra/term_ui as ui
import ./encoding
import ./ground { Hand }
import ./shots { Sheet }
import ./window { Window }

// Sets a cricket field over the recorded shots of a batter or a side.
data Options {
  shots: cli.File,  // a CSV file of direction, distance and height, and maybe batter, hand, bowler
  fields: cli.File?,  // where fields are saved, instead of fields.json
  left_handed: Bool,  // take a batter whose hand isn't given to be left-handed
}

Options is cli.Cli {
  shots as "SHOTS", fields as "-f --fields FILE", left_handed as "-l --left-handed"
}

type Failure { message: LogLine }

// How long the program has to finish after a signal such as SIGTERM.
const time_to_stop = 5s

// Every command is a single key, so Esc and a quick letter are two keys.
const screen_options = ui.Options { uses_mouse: false, uses_alt: false }

fn close(fields: Path, edit running: Window) {
  running.save_or_print(fields) catch e {
    fail Failure { message: "can't save the fields, so they're printed above: {e}" }
  }
}

// Takes over the terminal, runs the view until it ends, and then puts the terminal back.
fn run_on_screen(fields: Path, edit running: Window) -> ui.Ending {
  (ending, received) = terminal.full_screen(time_to_stop, screen => with ScreenIo = screen.io() {
    ui.run(
      edit running,
      screen_options,
      (edit draft, edit provider) => with ui.View = edit provider { draft.show(fields) },
    )
  })

  // If a signal stopped the program, it exits by that signal once main has returned.
  if received is some(signal) { Signals.exit_with_signal(signal) }
  ending
}

fn load_sheet(file: cli.File, default_hand: Hand) -> Sheet {
  bytes = io.read(file.path()) catch e { fail Failure { message: "can't read the shots: {e}" } }
  shots.parse(encoding.decode(bytes), default_hand) catch e {
    fail Failure { message: "{file}: {e}" }
  }
}

fn run(options: Options) -> ui.Ending {
  sheet = load_sheet(options.shots, if options.left_handed { :left } else { :right })
  fields: Path = if options.fields is some(file) { file.path() } else { "fields.json" }
  sheet_name = (options.shots.text().split('/').last() else "").trim_suffix(".csv")
  var running = Window.open(fields, sheet_name, sheet) catch e {
    fail Failure { message: "can't read the saved fields in {fields.display()}: {e}" }
  }

  ending = run_on_screen(fields, edit running) catch e {
    close(fields, edit running)
    fail Failure { message: "can't use the terminal: {e}" }
  }

  close(fields, edit running)
  ending
}

fn main() -> u8 {
  options = cli.read<Options>("fieldsetter") catch e { return cli.report(e) }
  ending = run(options) catch failure { return io.report(1, "fieldsetter: {failure.message}") }
  match ending {
    :quit => 0
    :interrupted => 130  // as a shell reports Ctrl-C
  }
}
