// Every place that compares names has to agree on who is who, however they're spelled.
import system { FakeDisk }
import ./book { Book }
import ./book_file
import ./encoding
import ./field { Field }
import ./plan { Index, Plan }
import ./shots { Sheet }
import ./testing/books { load, save_as_spelled, setting, slot }
import ./testing/fields { sweeper }

with Fs, Disk = FakeDisk.new()

// The spellings on one line are the same, and those on different lines never are.
const parts: List<List<Text>> = [
  ["'", "’", "‘"],
  [" n", "  N", "\u{a0}n", " \u{a0} n", "\u{202f}n"],
  ["n", "N"],
  ["e", "E"],
  ["é", "É", "e\u{301}"],
  ["i", "I"],
  ["ı"],
]

// A part of a name, and how it's spelled each time.
data Piece { part: u8, first: u8, second: u8 }

// Two names. They're the same person's, unless the last part is changed in the second.
data Pair { start: List<Piece>, last: Piece, other_last: u8? }

fn spelled(part: u8, choice: u8) -> Text {
  spellings = parts[Int(part) % parts.size]
  spellings[Int(choice) % spellings.size]
}

fn Pair.first(self) -> Text {
  "O" + (@start + [@last]).map(piece => spelled(piece.part, piece.first)).join("")
}

fn Pair.second(self) -> Text {
  start = @start.map(piece => spelled(piece.part, piece.second)).join("")
  "O{start}{spelled(@other_last else @last.part, @last.second)}"
}

fn Pair.is_same(self) -> Bool {
  Int(@other_last else @last.part) % parts.size == Int(@last.part) % parts.size
}

// Each line has a batter, a hand and a bowler.
fn sheet_of(lines: [Text]) -> Sheet {
  rows = lines.map(line => "{line},250,70,0\n").join("")
  shots.parse("batter,hand,bowler,direction,distance,height\n{rows}") catch e { panic("{e}") }
}

test "a sheet has one batter for each person, shown as first spelled" (pair: Pair) {
  batters = sheet_of(["{pair.first()},left,", "{pair.second()},,"]).batters.values()
  expect batters[0] == shots.Batter { name: pair.first(), hand: :left }
  expect batters.size == if pair.is_same() { 1 } else { 2 }
}

test "o finds a bowler's shots, and nobody else's" (pair: Pair) {
  var current = Plan.new(Book.starter(), sheet_of(["Singh,,{pair.first()}"]))
  current.add(:bowler, pair.second())
  current.switch_bowler_only()
  expect current.board.batting.rows.size == if pair.is_same() { 1 } else { 0 }
}

test "a bowler or a stage is added once, even by two copies" (pair: Pair, index: Index) {
  var one = Plan.new(Book.starter(), sheet_of([]))
  var other = copy one
  count = one.names(index).size
  one.add(index, pair.first())
  other.add(index, pair.second())
  for window in [one, other] { book_file.save("fields.json", window.book, window.unsaved) }

  added = Plan.new(load("fields.json"), sheet_of([])).names(index).split_off(count)
  expect added[0] == pair.first() and added.size == if pair.is_same() { 1 } else { 2 }

  is_taken = {
    one.add(index, pair.second())
    false
  } catch :taken {
    true
  }

  expect is_taken == pair.is_same()
}

test "an own field from an earlier version is that batter's, and nobody else's" (pair: Pair) {
  old_key = unicode.name_key(pair.first())
  save_as_spelled([setting("Anyone", "Powerplay", sweeper(27), batter: old_key)])
  sheet = sheet_of(["{pair.second()},,"])
  var current = Plan.new(load("fields.json"), sheet)
  current.choose_batter(sheet.rows[0].batter)
  expect current.board.field == if pair.is_same() { sweeper(27) } else { Field.standard() }
}

// The characters of Windows-1252 from 0x80 to 0x9f, as Python's cp1252 has them. The five that it
// leaves undefined, and all the other bytes, stand for themselves.
const windows_codes: List<u32> = [
  0x20ac, 0x0081, 0x201a, 0x0192, 0x201e, 0x2026, 0x2020, 0x2021, 0x02c6, 0x2030, 0x0160, 0x2039,
  0x0152, 0x008d, 0x017d, 0x008f, 0x0090, 0x2018, 0x2019, 0x201c, 0x201d, 0x2022, 0x2013, 0x2014,
  0x02dc, 0x2122, 0x0161, 0x203a, 0x0153, 0x009d, 0x017e, 0x0178,
]

test "every character of Windows-1252 gives the same people, and fields, as it does in UTF-8" {
  byte = u8(each(0x80..=0xff))
  letter = Char.of(windows_codes.get(Int(byte) - 0x80) else byte) else panic("it's a character")
  (before, after) = each(("O", "n"), ("", "n"), ("O", ""))
  name = concat([before, [byte], after])
  bytes = concat(["batter,hand,bowler,direction,distance,height\n", name, ",,", name, ",250,70,0"])
  sheet = shots.parse(encoding.decode(bytes))
  expect sheet == sheet_of(["{before}{letter}{after},,{before}{letter}{after}"])

  // Earlier versions read this sheet as Latin-1. There … is a space, which they trimmed from a
  // name's ends, so that field can't be told from one for the name without it.
  is_latin_1 = each(true, false)
  is_trimmed = is_latin_1 and letter == '…' and (before.is_empty() or after.is_empty())
  old_key = unicode.name_key("{before}{if is_latin_1 { Char(byte) } else { letter }}{after}")
  save_as_spelled([setting("Anyone", "Powerplay", sweeper(27), batter: old_key)])
  owner = if is_trimmed { name_key(before + after) } else { sheet.rows[0].batter }
  expect load("fields.json").own_field(slot(owner, "Anyone", "Powerplay")) == sweeper(27)
}

// Saved keys are made into keys again when they're read.
fn keeps_its_key(cell: Str) -> Bool {
  name = unicode.trim(cell)
  key = name_key(name)
  name_key(key) == key and name_key(unicode.name_key(name)) == key
}

test "a key that was saved, now or by an earlier version, still stands for its name" (name: Text) {
  expect keeps_its_key(name)
}

test "no letter changes its key by being saved" {
  set_time_limit(120s)
  for code in 0..0x20000 {  // Nothing above this has a case.
    letter = Char.of(u32(code)) else continue
    expect keeps_its_key("{letter}") and keeps_its_key("a{letter}\u{301}b")
  }
}
