// How each batter would do against the field that they'd get, for the list that they're chosen
// from.
import ./batting { Scope }
import ./book { Slot }
import ./field { Field }
import ./fielding
import ./flight { Flight }
import ./names { NameKey }
import ./plan { Plan }

// `batter` is none for "All batters".
pub data Standing {
  batter: NameKey?,
  field: Field,
  is_own: Bool,
  shots: Size = 0,
  conceded: Size = 0,
}

// "All batters" comes first, and then each batter in the sheet's order.
pub fn of(current: Plan) -> List<Standing> {
  sheet = current.board.batting.sheet
  var pooled = Standing.start(none, current)
  var by_batter = Map.of(sheet.batters.keys(), key => (copy key, Standing.start(key, current)))
  for row in Scope { ..current.board.batting.scope, batter: none }.rows_in(sheet.rows) {
    played = batting.flight_of(row, sheet)
    pooled.add(played)
    by_batter[row.batter].add(played)
  }

  List.filled(1, pooled) + by_batter.values()
}

fn Standing.start(take batter: NameKey?, current: Plan) -> Standing {
  slot = Slot { batter, bowler: current.bowler, stage: current.stage }
  is_own = current.book.own_field(slot) is not none
  Standing { batter, field: current.book.field_against(slot), is_own }
}

fn Standing.add(edit self, played: Flight) {
  @shots += 1
  @conceded += played.runs - (fielding.judge(played, @field)?.saved else 0)
}
