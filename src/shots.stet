// The scorer's sheet: every shot, who played it and who bowled.
import csv
import unicode
import ./ground { Hand }
import ./names { NameKey, name_key }

pub type Degrees = F64 where 0.0 <= it <= 360.0
pub type Length = F64 where 0.0 <= it <= F64.max_value()

pub data Shot {
  // Clockwise as seen from above, from straight back past the bowler.
  direction: Degrees,
  // How far a ball along the ground would run, or how far away a lofted one would land.
  distance: Length,
  // At the top of its flight.
  height: Length,
}

// The name is as it was first spelled.
pub data Batter { name: Text, hand: Hand }

// Shots are numbered from 1, through the whole sheet. The bowler is none if it was left blank.
pub data Row { number: Size, shot: Shot, batter: NameKey, bowler_key: NameKey? }

pub data Sheet {
  // In the order that they first appear.
  batters: Map<NameKey, Batter>,
  rows: List<Row>,
  names_batters: Bool,
  names_bowlers: Bool,
}
  where every row in rows {
    batters.has(row.batter) and (names_batters or row.batter == unnamed)
  }

// A sheet that doesn't name its batters has just this one, even if there are no shots.
pub const unnamed: NameKey = ""

pub fn Sheet.with_other_hand(self, batter: NameKey) -> Sheet {
  var batters = @batters
  batters[batter].hand = batters[batter].hand.other()
  Sheet { ..self, batters }
}

pub type Mistake =
  | not_csv(csv.ParseError)
  | no_column(name: Text)
  | repeated_column(name: Text)
  | stray_quote(line: Size)
  | bad_direction(line: Size)
  | bad_distance(line: Size)
  | bad_height(line: Size)
  | blank_batter(line: Size)
  | bad_hand(line: Size)
  | second_hand(line: Size)

pub Mistake is Shown {
  fn text(self) -> LogLine {
    match self {
      :not_csv(problem) => "{problem}"
      :no_column(name) => "the first line has no column called {name}"
      :repeated_column(name) => "the first line has more than one column called {name}"
      :stray_quote(line) => {
        "line {line}: a cell seems to have swallowed a line, and a stray quote may be the cause"
      }
      :bad_direction(line) => "line {line}: the direction must be 0 to 360 degrees"
      :bad_distance(line) => "line {line}: the distance must be a number of metres, 0 or more"
      :bad_height(line) => "line {line}: the height must be a number of metres, 0 or more"
      :blank_batter(line) => "line {line}: the batter can't be blank"
      :bad_hand(line) => "line {line}: the hand must be right, left, r, l or blank"
      :second_hand(line) => "line {line}: an earlier line gives this batter the other hand"
    }
  }
}

// One bad row refuses the whole file, since a shot that was left out would mislead the captain.
// `default_hand` is for any batter whose hand is never given.
pub fn parse(text: Str, default_hand: Hand = :right) -> Sheet {
  read_rows(text, default_hand) catch csv.ParseError(problem) { fail Mistake.not_csv(problem) }
}

// This doesn't use `csv.named_reader`, which refuses a repeated name even if that column isn't
// read.
fn read_rows(text: Str, default_hand: Hand) -> Sheet {
  var reader = csv.reader(text, ',')
  names: List<Text> = if next_filled_row(edit reader) {
    check_quotes(reader.row, reader.row.size, reader.line)
    reader.row.map(name => name.trim().lower_ascii())
  } else {
    []
  }

  columns = Columns.among(names)
  var rows = List<Row>(), batters = Map<NameKey, NotedBatter>()
  if columns.batter is none { batters[unnamed] = NotedBatter { name: "" } }
  while next_filled_row(edit reader) {
    (cells, line) = (reader.row, reader.line)
    check_quotes(cells, names.size, line)
    if cells.size != names.size { fail csv.ParseError { line, kind: :wrong_cell_count } }

    name = text_in(cells, columns.batter)
    if columns.batter is not none and name.is_empty() { fail Mistake.blank_batter(line) }
    batter = name_key(name)
    batters.get_or_insert(batter, NotedBatter { name })
      .note_hand(text_in(cells, columns.hand), line)

    bowler = text_in(cells, columns.bowler)
    rows.push(Row {
      number: rows.size + 1,
      shot: columns.shot_in(cells, line),
      batter,
      bowler_key: if bowler.is_empty() { none } else { name_key(bowler) },
    })
  }

  Sheet {
    batters: Map.of_pairs(batters.map((key, noted) => {
      (copy key, Batter { name: noted.name, hand: noted.hand else default_hand })
    })),
    rows,
    names_batters: columns.batter is not none,
    names_bowlers: columns.bowler is not none,
  }
}

// Returns false if only blank rows are left. A spreadsheet writes one as commas.
fn next_filled_row(edit reader: csv.Reader) -> Bool {
  while reader.next() {
    if not reader.row.all(cell => cell.is_blank()) { return true }
  }

  false
}

// To CSV, all that's between two stray quotes, such as ditto marks, is one cell. A real note may
// run over several lines too, but seldom has the commas of a whole one.
fn check_quotes(cells: [Text], columns: Size, line: Size) {
  if cells.any(cell => (cell.has('\n') or cell.has('\r')) and cell.count(",") >= columns - 1) {
    fail Mistake.stray_quote(line)
  }
}

// What the lines so far have said of a batter.
type NotedBatter { name: Text, hand: Hand? = none }

fn NotedBatter.note_hand(edit self, cell: Str, line: Size) {
  given: Hand = match cell.lower_ascii() {
    "" => return
    "right" | "r" => :right
    "left" | "l" => :left
    else => fail Mistake.bad_hand(line)
  }

  if @hand is some(earlier) and earlier != given { fail Mistake.second_hand(line) }
  @hand = given
}

type Columns {
  direction: Size,
  distance: Size,
  height: Size,
  batter: Size?,
  hand: Size?,
  bowler: Size?,
}

fn Columns.among(names: [Text]) -> Columns {
  Columns {
    direction: required_column("direction", names),
    distance: required_column("distance", names),
    height: required_column("height", names),
    batter: column_called("batter", names),
    hand: column_called("hand", names),
    bowler: column_called("bowler", names),
  }
}

fn column_called(name: Str, names: [Text]) -> Size? {
  if names.count(other => other == name) > 1 { fail Mistake.repeated_column(name) }
  names.find_where(other => other == name)
}

fn required_column(name: Str, names: [Text]) -> Size {
  column_called(name, names) else fail Mistake.no_column(name)
}

fn Columns.shot_in(self, cells: [Text], line: Size) -> Shot {
  Shot {
    direction: degrees_in(cells[@direction]) else fail Mistake.bad_direction(line),
    distance: length_in(cells[@distance]) else fail Mistake.bad_distance(line),
    height: length_in(cells[@height]) else fail Mistake.bad_height(line),
  }
}

// A column that the sheet doesn't have is blank.
fn text_in(cells: [Text], column: Size?) -> Str { unicode.trim(cells[column else return ""]) }

fn degrees_in(cell: Str) -> Degrees? { Degrees.of(try cell.trim().to_float()) }
fn length_in(cell: Str) -> Length? { Length.of(try cell.trim().to_float()) }
