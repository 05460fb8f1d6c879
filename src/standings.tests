import random
import ./board { Board }
import ./book { Book }
import ./ground { Spot }
import ./shots { Shot }
import ./testing/sheets

// A line of a sheet. Every other batter is left-handed, starting with the first.
data Line { batter: Size, bowler: Size, shot: Shot }

const batter_names: List<Text> = ["Singh", "Okafor", "Reid", "Zhou"]
const bowler_names: List<Text> = ["Patel", "Jones", ""]

fn random_line(edit rng: random.Rng) -> Line {
  height = if rng.below(3) == 0 { 15.0 * rng.float() } else { 0.0 }
  shot = Shot { direction: F64(rng.below(361)), distance: 90.0 * rng.float(), height }
  Line { batter: rng.below(4), bowler: rng.below(3), shot }
}

fn plan_for(lines: [Line]) -> Plan {
  var text = "batter,hand,bowler,direction,distance,height\n"
  for Line { batter, bowler, shot } in lines {
    text.add("{batter_names[batter]},{if batter % 2 == 0 { "l" } else { "r" }},")
    text.add("{bowler_names[bowler]},{shot.direction},{shot.distance},{shot.height}\n")
  }

  Plan.new(Book.starter(), shots.parse(text))
}

fn move_someone(edit rng: random.Rng, edit current: Plan) {
  spot = Spot { off: rng.below(55) - 27, forward: rng.below(55) - 18 }
  current.set_field(current.board.field.moved(rng.below(9), spot) else return)
}

// Returns a side's lines, and a plan for them with Patel bowling.
fn random_side(edit rng: random.Rng, is_bowler_only: Bool) -> (List<Line>, Plan) {
  lines = List.filled_by(each(5, 80), _ => random_line(edit rng))
  var current = plan_for(lines)
  current.add(:bowler, "PATEL")
  if is_bowler_only { current.switch_bowler_only() }
  for _ in 0..3 { move_someone(edit rng, edit current) }
  (lines, current)
}

test "under one field, the figures for All batters are the sums of each batter's" {
  var rng = random.new(each(0..10))
  var current = random_side(edit rng, each(true, false)).1
  pooled = current.board.report
  var saved = 0, conceded = 0
  for batter in current.board.batting.sheet.batters.keys() {
    current.choose_batter(batter)
    saved += current.board.report.saved()
    conceded += current.board.report.conceded
  }

  expect pooled.saved() == saved and pooled.conceded == conceded
}

test "each row of the list has what choosing it shows" {
  var rng = random.new(each(0..10))
  var current = random_side(edit rng, each(true, false)).1
  for batter in current.board.batting.sheet.batters.keys() {
    current.choose_batter(batter)
    if rng.below(2) == 0 { move_someone(edit rng, edit current) }
    if rng.below(4) == 0 { current.mirror() }
  }

  for standing in of(current) {
    current.choose_batter(standing.batter)
    expect standing.shots == current.board.batting.rows.size
    expect standing.conceded == current.board.report.conceded
    expect standing.is_own == current.has_own_field()
  }
}

test "a batter gets the figures, gaps and suggestion of a sheet with only the shots being judged" {
  set_time_limit(120s)
  var rng = random.new(each(0..6))
  is_bowler_only = each(true, false)
  (lines, planned) = random_side(edit rng, is_bowler_only)
  batter = lines[0].batter
  var current = copy planned
  current.choose_batter(batter_names[batter].lower_ascii())
  current.suggest(none)

  judged = lines.filter(line => line.batter == batter and (line.bowler == 0 or not is_bowler_only))
  sheet =
    sheets.one_batter(judged.map(line => line.shot), if batter % 2 == 0 { :left } else { :right })
  var alone =
    Board.new(sheet, Scope.at_start(sheet), planned.board.field, planned.board.restrictions)
  alone.suggest(none)
  expect current.board.report == alone.report and current.board.gaps == alone.gaps
  expect current.board.suggestion == alone.suggestion
}
