// Books, changes and files of fields for the other modules' tests.
import io
import ../book { Book, Change, Slot }
import ../book_file
import ../field { Field }
import ../ground { Spot }
import ../names { Name, NameKey }
import ../restrictions { Restrictions }

pub fn slot(batter: NameKey?, bowler: Name, stage: Name) -> Slot { Slot { batter, bowler, stage } }

// Returns the change that sets a batter's own field, or else the usual one.
pub fn setting(bowler: Name, stage: Name, field: Field, batter: NameKey? = none) -> Change {
  :set_field(slot(batter, bowler, stage), field, Restrictions {})
}

pub fn book_after(changes: [Change]) -> Book {
  var changed = Book.starter()
  for change in changes { changed.apply(change) }
  changed
}

// Writes the file with its names just as these changes have them, as earlier versions did.
pub fn save_as_spelled(changes: [Change]) {
  io.save("fields.json", book_file.contents(book_after(changes)))
}

pub fn load(path: Path) -> Book { book_file.saved_book(path) else panic("there's a file") }

// Returns where the usual field in fields.json has fielder 3, who starts at point, 24 m out.
pub fn saved_point(bowler: Str, stage: Str) -> Spot {
  load("fields.json").field_for(bowler, stage).spots[2]
}
