// The file that the book is kept in.
import io
import json
import ./book { Book, Change }

// The screen is frozen while a save waits for another copy of the program to finish its own.
const longest_wait = 2s

fn decoded(contents: [u8]) -> Book {
  var saved = json.decode_saved<Book>(contents)
  saved.rekey_batters()
  saved
}

// Returns none if there's no file.
pub fn saved_book(path: Path) -> Book? {
  contents = io.read(path) catch io.Error { reason: :missing, .. } { return none }
  decoded(contents)
}

pub fn contents(current: Book) -> Text { json.pretty(json.encode(current)) + "\n" }

// The captain may have the program open for two batters at once. So the changes are made to what
// the file holds now, and `current`, which already has them, is written only if there's no file.
pub fn save(path: Path, current: Book, changes: [Change]) {
  io.update(path, wait: longest_wait, held => {
    saved = held else return contents(current).into_bytes()
    var merged = decoded(saved)
    for change in changes { merged.apply(merged.respelled(change, current)) }
    contents(merged).into_bytes()
  })
}
