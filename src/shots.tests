const header = "direction,distance,height\n"

fn shots_in(text: Str) -> List<Shot> { parse(text).rows.map(row => row.shot) }

test "columns are found by name, and others are ignored" {
  text =
    "\u{feff}Over, Height ,Distance,Direction\r\n1.2, 0 ,45.5,90\r\n,,,\r\n\r\n1.3,12,60,360\r\n"
  expect shots_in(text) == [
    Shot { direction: 90.0, distance: 45.5, height: 0.0 },
    Shot { direction: 360.0, distance: 60.0, height: 12.0 },
  ]
}

test "a batter may have no shots yet" { expect shots_in(header).is_empty() }

test "a missing column is named" {
  expect parse("direction,distance\n1,2\n") fails :no_column("height")
  expect parse("") fails :no_column("direction")
}

test "a bad number is refused, with its line" {
  bad = each("", "cover", "-1", "nan", "inf", "1e999")
  expect parse("{header}1,2,3\n{bad},2,3\n") fails :bad_direction(3)
  expect parse("{header}1,{bad},3\n") fails :bad_distance(2)
  expect parse("{header}\n1,2,{bad}\n") fails :bad_height(3)
  expect parse("{header}360.5,2,3\n") fails :bad_direction(2)
}

test "a short row is refused" { expect parse("{header}1,2\n") fails :not_csv(_) }

test "a long row is refused, since it may have a decimal comma" {
  expect parse("{header}1,2,3\n40,45,5,0\n") fails :not_csv(csv.ParseError {
    line: 3,
    kind: :wrong_cell_count,
  })
}

test "a blank row is skipped, however many cells it has" {
  expect shots_in("{header}{each("  ", ",", ", ,,,")}\n1,2,3\n").size == 1
}

test "a column that's read can't be there twice" {
  expect parse("direction,distance,height, Height\n1,2,3,4\n") fails :repeated_column("height")
}

test "any shots read back as they were written" (shots: List<Shot>) {
  rows = shots.map(shot => "{shot.direction},{shot.distance},{shot.height}\n")
  expect shots_in(header + rows.join("")) == shots
}

test "columns that aren't read may share a name" {
  expect shots_in("direction,distance,height,Note,note\n1,2,3,edge,dropped\n")
    == [Shot { direction: 1.0, distance: 2.0, height: 3.0 }]
}

data OtherColumn { place: u8, name: Text, cell: Text, is_doubled: Bool }

fn could_hide_a_line(cell: Str, columns: Size) -> Bool {
  cell.bytes.any(byte => byte is '\n' | '\r') and cell.split(',').count() >= columns
}

test "no other columns change the shots, whatever they're called, hold or stand beside" (
  shot: Shot,
  others: List<OtherColumn>,
) {
  needed: List<Text> = ["direction", "distance", "height"]
  optional: List<Text> = ["batter", "hand", "bowler"]
  var names = copy needed
  var cells: List<Text> = ["{shot.direction}", "{shot.distance}", "{shot.height}"]
  for other in others {
    if (needed + optional).has(other.name.trim().lower_ascii()) { continue }
    for _ in 0..if other.is_doubled { 2 } else { 1 } {
      place = Int(other.place) % (names.size + 1)
      names.insert(place, other.name)
      cells.insert(place, other.cell)
    }
  }

  var writer = csv.Writer.for_programs(',')
  writer.write_row(names)
  writer.write_row(cells)
  opened: List<Shot>? = shots_in(writer.take_text()) catch :stray_quote(_) { none }
  is_suspect = (names + cells).any(cell => could_hide_a_line(cell, names.size))
  expect if is_suspect { opened is none } else { opened == [shot] }
}

// Reads a sheet from the batter, the hand and the bowler of each line.
fn side(lines: [Str], default_hand: Hand = :right) -> Sheet {
  rows = lines.map(line => "{line},1,2,3\n")
  parse(" Batter,HAND,bowler ,{header}{rows.join("")}", default_hand)
}

test "names are trimmed, ignore case, and are shown as first spelled" {
  sheet = side([" Singh\u{a0},,Patel", "Émile,, PATEL ", "SINGH,,", "éMILE,,Jones"])
  expect sheet.names_batters and sheet.names_bowlers
  expect sheet.batters.map((_, batter) => batter.name) == ["Singh", "Émile"]
  expect sheet.rows.map(row => row.batter) == ["singh", "émile", "singh", "émile"]
  expect sheet.rows.map(row => row.bowler_key) == ["patel", "patel", none, "jones"]
}

test "shots are numbered through the whole sheet, leaving out blank lines" {
  sheet = parse("batter,{header}Singh,1,2,3\n,,,\nReid,1,2,3\nSingh,1,2,3\n")
  expect sheet.rows.map(row => row.number) == [1, 2, 3] and not sheet.names_bowlers
}

test "a hand may be given on any of a batter's lines, and outranks the default" {
  (cell, hand) = each(("right", Hand.right), (" R ", :right), ("LeFt", :left), ("l", :left))
  default_hand = each(Hand.all)
  sheet =
    side(["Singh,,", "Reid,,", "singh,{cell},", "Singh,,", "Singh,{hand.name},"], default_hand)
  expect sheet.batters.map((_, batter) => batter.hand) == [hand, default_hand]
}

test "a blank batter, an unknown hand or a second hand is refused, with its line" {
  expect side(["Singh,l,", "{each("", " ", "\u{a0}")},right,"]) fails :blank_batter(3)
  expect side(["Singh,{each("both", "righ", "rh")},"]) fails :bad_hand(2)
  expect side(["Singh,l,", "Reid,r,", "Singh,,", "SINGH,right,"]) fails :second_hand(5)
}

test "a sheet with no batter column is one batter, who has one hand" {
  expect parse(header, :left).batters.values() == [Batter { name: "", hand: :left }]

  sheet = parse("hand,{header},1,2,3\nleft,1,2,3\n")
  expect not sheet.names_batters and sheet.batters.keys() == [unnamed]
  expect sheet.batters[unnamed].hand is :left
  expect parse("hand,{header}l,1,2,3\nr,1,2,3\n") fails :second_hand(3)
}

test "the batter, the hand and the bowler can't be there twice either" {
  name = each("batter", "hand", "bowler")
  expect parse("{name},{name.upper_ascii()},{header}") fails :repeated_column(name)
}

const with_notes = "direction,distance,height,notes\n"

test "two ditto marks don't swallow the shot between them" {
  expect parse("{with_notes}40,80,0,\"\n90,80,0,\"\n") fails :stray_quote(2)
  expect side(["Okafor,r,P", "\",r,P", "\",r,P"]) fails :stray_quote(3)
}

test "a note may run over several lines, unless it has enough commas for a line of its own" {
  last = "90,80,0,\"a, b, c, d\"\n"
  expect shots_in("{with_notes}40,80,0,\"firm, low,\npast cover\"\n{last}").size == 2
  expect parse("{with_notes}40,80,0,\"firm, low,\npast cover, four\"\n{last}") fails :stray_quote(2)
}

// What a scorer may type in a cell that isn't a number.
table Jotting | typed: Str | is_stray: Bool {
  word        | `firm`     | false
  quoted      | `"a, b"`   | false
  ditto       | `"`        | true
  opening     | `"firm`    | true
  closing     | `firm"`    | true
}

test "a sheet that opens has a shot for every line, wherever quotes have strayed" {
  ending = each("\n", "\r\n")
  (first, last) = each(("over", "notes"), ("batter", "bowler"))
  for choice in 0..Jotting.all.size.pow(6) {
    cells =
      List.filled_by(6, at => Jotting.all[choice / Jotting.all.size.pow(at) % Jotting.all.size])
    lines = cells.chunks(2).map(pair => "{pair[0].typed},40,80,0,{pair[1].typed}{ending}")
    opened = shots_in("{first},direction,distance,height,{last}{ending}{lines.join("")}") catch _ {
      expect cells.any(cell => cell.is_stray)
      continue
    }

    expect opened.size == lines.size
  }
}

test "a cell with a line break is refused at one comma fewer than there are columns" {
  (others, commas, line_break) = (each(0..4), each(0..9), each("\n", "\r\n", "\r"))
  cell = "\"a{",".repeat(commas)}{line_break}b\""
  (heading, note, line) = each((cell[..], "", 1), ("notes", cell[..], 3))
  rest = ",".repeat(others)
  text = "direction,distance,height,{heading}{rest}\n1,2,3,{rest}\n1,2,3,{note}{rest}\n"
  if commas >= 3 + others {
    expect parse(text) fails :stray_quote(line)
  } else {
    expect shots_in(text).size == 2
  }
}

test "stray quotes in different columns are named as the cause too" {
  expect side(["\",r,P", "Singh,l,\""]) fails :stray_quote(2)
}

test "blank rows above the headings are skipped, and still count as lines" {
  sheet = ",,\n \n{header}40,80,0\n"
  expect shots_in(sheet).size == 1
  expect parse("{sheet}400,80,0\n") fails :bad_direction(5)
}

test "a sheet of nothing but blank rows is refused" {
  expect parse(each(",,", " \n", ",,\n\n \n,,\n", "\"\n\"")) fails :no_column("direction")
}

table Blank   | typed: Str {
  empty       | ""
  space       | " "
  no_break    | "\u{a0}"
  few_commas  | ","
  commas      | ",,"
  many_commas | " ,\t,,, "
  quoted      | `"","",""`
}

test "blank rows anywhere change nothing but the line numbers" (
  blanks: List<(u8, Blank)>,
  has_mark: Bool,
  is_crlf: Bool,
) {
  var lines: List<Text> = ["direction,distance,height", "1,2,3", "4,5,6"]
  plain = parse(lines.join("\n"))
  for (place, blank) in blanks { lines.insert(Int(place) % (lines.size + 1), blank.typed) }

  text = (if has_mark { "\u{feff}" } else { "" }) + lines.join(if is_crlf { "\r\n" } else { "\n" })
  expect parse(text) == plain

  line = 1 + (lines.find_where(typed => typed == "4,5,6") else panic("it's still there"))
  expect parse(text.replace("4,5,6", "400,5,6")) fails :bad_direction(line)
}
