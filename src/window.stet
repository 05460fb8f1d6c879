// One running copy of the program, and how it keeps the captain's fields safe.
//
// `keep_saved` is the whole rule: it succeeds only once this window's fields are in a file that can
// be read. It runs four times a second, and a failure then goes on the screen. It runs once more at
// the end, and a failure then prints the fields.
import extra/term_ui as ui
import ./app { App }
import ./book { Book }
import ./book_file
import ./shots { Sheet }
import ./view

const sync_interval = 250ms

pub type Window {
  pub app: App,
  // This is false until it has read a file of fields or changed something. Until then it holds only
  // the book that any new run would start with.
  has_fields_to_lose: Bool,
}

// A file that can't be understood is a failure and not a new book, or the next save would erase it.
pub fn Window.open(path: Path, sheet_name: Str, take sheet: Sheet) -> Window {
  saved = book_file.saved_book(path)
  Window {
    app: App.new(sheet_name, saved else Book.starter(), sheet),
    has_fields_to_lose: saved is not none,
  }
}

// Shows the view, saves this window's changes, and takes up those of any other.
pub fn Window.show(edit self, path: Path) {
  view.show(edit @app)
  if not ui.every("sync", sync_interval) { return }

  // After a failure the captain can carry on, and the save is tried again.
  latest = @keep_saved(path) catch e {
    @app.save_failure = "{e}"
    return
  }

  @app.save_failure = none
  @app.catch_up(latest else return)
}

// The last chance to keep the captain's work, once the screen has closed. It fails if it printed.
pub fn Window.save_or_print(edit self, path: Path) {
  _ = @keep_saved(path) catch e {
    Console.print(book_file.contents(@app.plan.book))
    fail e
  }
}

// Returns what the file holds, or none if there's no file and nothing to put in one.
fn Window.keep_saved(edit self, path: Path) -> Book? {
  is_changed = not @app.plan.unsaved.is_empty()
  found = if is_changed { none } else { @read(path) }
  if is_changed or found is not none { @has_fields_to_lose = true }
  if found is not none or not @has_fields_to_lose { return found }

  // Either there are changes to save, or the file has gone.
  book_file.save(path, @app.plan.book, @app.plan.unsaved)
  @app.plan.mark_saved()
  @read(path)
}

// Returns none if there's no file.
fn Window.read(self, path: Path) -> Book? {
  book_file.saved_book(path) catch e {
    if @has_fields_to_lose { fail e }

    // Somebody else's bad file puts nothing of this window's at risk, so there's no cause to warn
    // or to print. It's never written over, since a save reads it first and fails.
    none
  }
}
