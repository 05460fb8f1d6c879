// Every place that compares names has to agree on who is who, however they're spelled.
import io
import system { FakeDisk }
import unicode
import ./book { Book, Entry }
import ./book_file
import ./field { Field }
import ./plan { Index, Plan }
import ./restrictions { Restrictions }
import ./shots { Sheet }

with Fs, Disk = FakeDisk.new()

// The spellings on one line are the same, and those on different lines never are.
const parts: List<List<Text>> = [
  ["'", "’", "‘"],
  [" n", "  N", "\u{a0}n", " \u{a0} n", "\u{202f}n"],
  ["n", "N"],
  ["e", "E"],
  ["é", "É", "e\u{301}"],
  ["i", "I"],
  ["ı"],
]

// A part of a name, and how it's spelled each time.
data Piece { part: u8, first: u8, second: u8 }

// Two names. They're the same person's, unless the last part is changed in the second.
data Pair { start: List<Piece>, last: Piece, other_last: u8? }

fn spelled(part: u8, choice: u8) -> Text {
  spellings = parts[Int(part) % parts.size]
  spellings[Int(choice) % spellings.size]
}

fn Pair.first(self) -> Text {
  "O" + (@start + [@last]).map(piece => spelled(piece.part, piece.first)).join("")
}

fn Pair.second(self) -> Text {
  start = @start.map(piece => spelled(piece.part, piece.second)).join("")
  "O{start}{spelled(@other_last else @last.part, @last.second)}"
}

fn Pair.is_same(self) -> Bool {
  Int(@other_last else @last.part) % parts.size == Int(@last.part) % parts.size
}

// Each line has a batter, a hand and a bowler.
fn sheet_of(lines: [Text]) -> Sheet {
  rows = lines.map(line => "{line},250,70,0\n").join("")
  shots.parse("batter,hand,bowler,direction,distance,height\n{rows}") catch e { panic("{e}") }
}

test "a sheet has one batter for each person, shown as first spelled" (pair: Pair) {
  batters = sheet_of(["{pair.first()},left,", "{pair.second()},,"]).batters.values()
  expect batters[0] == shots.Batter { name: pair.first(), hand: :left }
  expect batters.size == if pair.is_same() { 1 } else { 2 }
}

test "o finds a bowler's shots, and nobody else's" (pair: Pair) {
  var current = Plan.new(Book.starter(), sheet_of(["Singh,,{pair.first()}"]))
  current.add(:bowler, pair.second())
  current.switch_bowler_only()
  expect current.board.batting.rows.size == if pair.is_same() { 1 } else { 0 }
}

test "a bowler or a stage is added once, even by two copies" (pair: Pair, index: Index) {
  var one = Plan.new(Book.starter(), sheet_of([]))
  var other = copy one
  count = one.names(index).size
  one.add(index, pair.first())
  other.add(index, pair.second())
  for window in [one, other] { book_file.save("fields.json", window.book, window.unsaved) }

  added = Plan.new(saved(), sheet_of([])).names(index).split_off(count)
  expect added[0] == pair.first() and added.size == if pair.is_same() { 1 } else { 2 }

  is_taken = {
    one.add(index, pair.second())
    false
  } catch :taken {
    true
  }

  expect is_taken == pair.is_same()
}

fn saved() -> Book {
  book_file.saved_book("fields.json") else panic("there's a file")
}

fn sweeper() -> Field {
  Field.standard().stepped(2, :off_side, 3) else panic("the spot is free")
}

// Writes the file as earlier versions did, with an own field for a batter whose name they read so.
fn save_as_before(name: Str) {
  var earlier = Book.starter()
  entry = Entry {
    bowler: "Anyone",
    stage: "Powerplay",
    field: sweeper(),
    restrictions: Restrictions {},
  }

  earlier.apply(:set_own_field(unicode.name_key(name), entry))
  io.save("fields.json", book_file.contents(earlier))
}

test "an own field from an earlier version is that batter's, and nobody else's" (pair: Pair) {
  save_as_before(pair.first())
  sheet = sheet_of(["{pair.second()},,"])
  var current = Plan.new(saved(), sheet)
  current.choose_batter(sheet.rows[0].batter)
  expect current.board.field == if pair.is_same() { sweeper() } else { Field.standard() }
}
