// The scorer's record of a batter's shots.
import csv

pub type Degrees = F64 where 0.0 <= it <= 360.0
pub type Length = F64 where 0.0 <= it <= F64.max_value()

pub data Shot {
  // Clockwise as seen from above, from straight back past the bowler.
  direction: Degrees,
  // How far a ball along the ground would run, or how far away a lofted one would land.
  distance: Length,
  // At the top of its flight.
  height: Length,
}

pub type Mistake =
  | not_csv(csv.ParseError)
  | no_column(name: Text)
  | repeated_column(name: Text)
  | bad_direction(line: Size)
  | bad_distance(line: Size)
  | bad_height(line: Size)

pub Mistake is Shown {
  fn text(self) -> LogLine {
    match self {
      :not_csv(problem) => "{problem}"
      :no_column(name) => "the first line has no column called {name}"
      :repeated_column(name) => "the first line has more than one column called {name}"
      :bad_direction(line) => "line {line}: the direction must be 0 to 360 degrees"
      :bad_distance(line) => "line {line}: the distance must be a number of metres, 0 or more"
      :bad_height(line) => "line {line}: the height must be a number of metres, 0 or more"
    }
  }
}

// One bad row refuses the whole file, since a shot that was left out would mislead the captain.
pub fn parse(text: Str) -> List<Shot> {
  read_rows(text) catch csv.ParseError(problem) { fail Mistake.not_csv(problem) }
}

// This doesn't use `csv.named_reader`, which refuses a repeated name even if that column isn't
// read.
fn read_rows(text: Str) -> List<Shot> {
  var reader = csv.reader(text, ',')
  names: List<Text> = if reader.next() {
    reader.row.map(name => name.trim().lower_ascii())
  } else {
    []
  }

  direction = column_called("direction", names)
  distance = column_called("distance", names)
  height = column_called("height", names)

  var shots = List<Shot>()
  while reader.next() {
    (row, line) = (reader.row, reader.line)

    // A spreadsheet writes an empty row as commas.
    if row.all(cell => cell.is_blank()) { continue }
    if row.size != names.size { fail csv.ParseError { line, kind: :wrong_cell_count } }
    shots.push(Shot {
      direction: degrees_in(row[direction]) else fail Mistake.bad_direction(line),
      distance: length_in(row[distance]) else fail Mistake.bad_distance(line),
      height: length_in(row[height]) else fail Mistake.bad_height(line),
    })
  }

  shots
}

fn column_called(name: Str, names: [Text]) -> Size {
  if names.count(other => other == name) > 1 { fail Mistake.repeated_column(name) }
  names.find_where(other => other == name) else fail Mistake.no_column(name)
}

fn degrees_in(cell: Str) -> Degrees? { Degrees.of(try cell.trim().to_float()) }
fn length_in(cell: Str) -> Length? { Length.of(try cell.trim().to_float()) }
