const header = "direction,distance,height\n"

test "columns are found by name, and others are ignored" {
  text =
    "\u{feff}Over, Height ,Distance,Direction\r\n1.2, 0 ,45.5,90\r\n,,,\r\n\r\n1.3,12,60,360\r\n"
  expect parse(text) == [
    Shot { direction: 90.0, distance: 45.5, height: 0.0 },
    Shot { direction: 360.0, distance: 60.0, height: 12.0 },
  ]
}

test "a batter may have no shots yet" { expect parse(header).is_empty() }

test "a missing column is named" {
  expect parse("direction,distance\n1,2\n") fails :no_column("height")
  expect parse("") fails :no_column("direction")
}

test "a bad number is refused, with its line" {
  bad = each("", "cover", "-1", "nan", "inf", "1e999")
  expect parse("{header}1,2,3\n{bad},2,3\n") fails :bad_direction(3)
  expect parse("{header}1,{bad},3\n") fails :bad_distance(2)
  expect parse("{header}\n1,2,{bad}\n") fails :bad_height(3)
  expect parse("{header}360.5,2,3\n") fails :bad_direction(2)
}

test "a short row is refused" { expect parse("{header}1,2\n") fails :not_csv(_) }

test "a long row is refused, since it may have a decimal comma" {
  expect parse("{header}1,2,3\n40,45,5,0\n") fails :not_csv(csv.ParseError {
    line: 3,
    kind: :wrong_cell_count,
  })
}

test "a blank row is skipped, however many cells it has" {
  expect parse("{header}{each("  ", ",", ", ,,,")}\n1,2,3\n").size == 1
}

test "a column that's read can't be there twice" {
  expect parse("direction,distance,height, Height\n1,2,3,4\n") fails :repeated_column("height")
}

test "any shots read back as they were written" (shots: List<Shot>) {
  rows = shots.map(shot => "{shot.direction},{shot.distance},{shot.height}\n")
  expect parse(header + rows.join("")) == shots
}

test "columns that aren't read may share a name" {
  expect parse("direction,distance,height,Note,note\n1,2,3,edge,dropped\n")
    == [Shot { direction: 1.0, distance: 2.0, height: 3.0 }]
}

data OtherColumn { place: u8, name: Text, cell: Text, is_doubled: Bool }

test "no other columns change the shots, whatever they're called, hold or stand beside" (
  shot: Shot,
  others: List<OtherColumn>,
) {
  needed: List<Text> = ["direction", "distance", "height"]
  var names = copy needed
  var cells: List<Text> = ["{shot.direction}", "{shot.distance}", "{shot.height}"]
  for other in others {
    if needed.has(other.name.trim().lower_ascii()) { continue }
    for _ in 0..if other.is_doubled { 2 } else { 1 } {
      place = Int(other.place) % (names.size + 1)
      names.insert(place, other.name)
      cells.insert(place, other.cell)
    }
  }

  var writer = csv.Writer.for_programs(',')
  writer.write_row(names)
  writer.write_row(cells)
  expect parse(writer.take_text()) == [shot]
}
