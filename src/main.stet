// fieldsetter [--fields FILE] [--left-handed] SHOTS
//
// Sets a cricket field on the terminal, over the shots that a batter or a side has played.
import cli
import io
import screen_io { ScreenIo }
import terminal
import extra/term_ui as ui
import ./app { App }
import ./book { Book }
import ./book_file
import ./ground { Hand }
import ./shots { Sheet }
import ./view
import ./encoding

// Sets a cricket field over the recorded shots of a batter or a side.
data Options {
  shots: cli.File,  // a CSV file of direction, distance and height, and maybe batter, hand, bowler
  fields: cli.File?,  // where fields are saved, instead of fields.json
  left_handed: Bool,  // take a batter whose hand isn't given to be left-handed
}

Options is cli.Cli {
  shots as "SHOTS", fields as "-f --fields FILE", left_handed as "-l --left-handed"
}

type Failure { message: LogLine }

// How long the program has to finish after a signal such as SIGTERM.
const time_to_stop = 5s

// Every command is a single key, so Esc and a quick letter are two keys.
const screen_options = ui.Options { uses_mouse: false, uses_alt: false }

const sync_interval = 250ms

// A file that can't be understood is a failure and not a new book, or the next save would erase it.
fn open_app(file_name: Str, path: Path, take sheet: Sheet) -> App {
  saved = book_file.saved_book(path)
  App { ..App.new(file_name, saved else Book.starter(), sheet), has_file: saved is not none }
}

// Makes sure that this copy's fields are in a file that can be read, and fails if it can't. Returns
// what the file holds, or none if this copy has no file and nothing to put in one.
fn keep_saved(path: Path, edit app: App) -> Book? {
  if app.plan.unsaved.is_empty() {
    if not app.has_file {
      return book_file.saved_book(path) catch _ { none }
    }

    if book_file.saved_book(path) is some(latest) { return latest }
  }

  book_file.save(path, app.plan.book, app.plan.unsaved)
  app.plan.mark_saved()
  app.has_file = true
  book_file.saved_book(path)
}

// Saves this copy's changes, and takes up those of any other that's running.
fn sync_with_file(path: Path, edit app: App) {
  if not ui.every("sync", sync_interval) { return }

  // After a failure the captain can carry on, and the save is tried again.
  latest = keep_saved(path, edit app) catch e {
    app.save_failure = "{e}"
    return
  }

  app.save_failure = none
  app.catch_up(latest else return)
}

// The last chance to keep the captain's work, once the screen has closed.
fn save_or_print(path: Path, edit app: App) {
  _ = keep_saved(path, edit app) catch e {
    Console.print(book_file.contents(app.plan.book))
    fail Failure { message: "can't save the fields, so they're printed above: {e}" }
  }
}

// Takes over the terminal, runs the view until it ends, and then puts the terminal back.
fn run_on_screen(fields: Path, edit app: App) -> ui.Ending {
  (ending, received) = terminal.full_screen(time_to_stop, screen => with ScreenIo = screen.io() {
    ui.run(edit app, screen_options, (edit draft, edit provider) => with ui.View = edit provider {
      view.show(edit draft)
      sync_with_file(fields, edit draft)
    })
  })

  // If a signal stopped the program, it exits by that signal once main has returned.
  if received is some(signal) { Signals.exit_with_signal(signal) }
  ending
}

fn load_sheet(file: cli.File, default_hand: Hand) -> Sheet {
  bytes = io.read(file.path()) catch e { fail Failure { message: "can't read the shots: {e}" } }
  shots.parse(encoding.decode(bytes), default_hand) catch e {
    fail Failure { message: "{file}: {e}" }
  }
}

fn run(options: Options) -> ui.Ending {
  sheet = load_sheet(options.shots, if options.left_handed { :left } else { :right })
  fields: Path = if options.fields is some(file) { file.path() } else { "fields.json" }
  file_name = (options.shots.text().split('/').last() else "").trim_suffix(".csv")
  var app = open_app(file_name, fields, sheet) catch e {
    fail Failure { message: "can't read the saved fields in {fields.display()}: {e}" }
  }

  ending = run_on_screen(fields, edit app) catch e {
    save_or_print(fields, edit app)
    fail Failure { message: "can't use the terminal: {e}" }
  }

  save_or_print(fields, edit app)
  ending
}

fn main() -> u8 {
  options = cli.read<Options>("fieldsetter") catch e { return cli.report(e) }
  ending = run(options) catch failure { return io.report(1, "fieldsetter: {failure.message}") }
  match ending {
    :quit => 0
    :interrupted => 130  // as a shell reports Ctrl-C
  }
}
