// The scorer's record of a batter's shots.
import csv

pub type Degrees = F64 where 0.0 <= it <= 360.0
pub type Length = F64 where 0.0 <= it <= F64.max_value()

pub data Shot {
  // Clockwise as seen from above, from straight back past the bowler.
  direction: Degrees,
  // How far a ball along the ground would run, or how far away a lofted one would land.
  distance: Length,
  // At the top of its flight.
  height: Length,
}

pub type Mistake =
  | not_csv(csv.ParseError)
  | no_column(name: Text)
  | bad_direction(line: Size)
  | bad_distance(line: Size)
  | bad_height(line: Size)

pub Mistake is Shown {
  fn text(self) -> LogLine {
    match self {
      :not_csv(problem) => "{problem}"
      :no_column(name) => "the first line has no column called {name}"
      :bad_direction(line) => "line {line}: the direction must be 0 to 360 degrees"
      :bad_distance(line) => "line {line}: the distance must be a number of metres, 0 or more"
      :bad_height(line) => "line {line}: the height must be a number of metres, 0 or more"
    }
  }
}

// One bad row refuses the whole file, since a shot that was left out would mislead the captain.
pub fn parse(text: Str) -> List<Shot> {
  read_rows(text) catch csv.ParseError(problem) { fail Mistake.not_csv(problem) }
}

fn read_rows(text: Str) -> List<Shot> {
  var reader = csv.named_reader(text, ',')
  reader.rename_columns(name => name.trim().lower_ascii())
  for name in ["direction", "distance", "height"] {
    if not reader.names.has(name) { fail Mistake.no_column(name) }
  }

  var shots = List<Shot>()
  while reader.next() {
    // A spreadsheet writes an empty row as commas.
    if reader.row.all(cell => cell.is_blank()) { continue }
    shots.push(Shot {
      direction: degrees_in(reader, "direction") else fail Mistake.bad_direction(reader.line),
      distance: length_in(reader, "distance") else fail Mistake.bad_distance(reader.line),
      height: length_in(reader, "height") else fail Mistake.bad_height(reader.line),
    })
  }

  shots
}

fn number_in(reader: csv.Reader, column: Str) -> F64? { (try reader.get(column)).trim().to_float() }

fn degrees_in(reader: csv.Reader, column: Str) -> Degrees? {
  Degrees.of(try number_in(reader, column))
}

fn length_in(reader: csv.Reader, column: Str) -> Length? {
  Length.of(try number_in(reader, column))
}
