// The shots that are being judged, out of all those in the sheet.
part proofs/batting

import ./flight { Flight }
import ./ground { Hand }
import ./names { Name, NameKey, name_key }
import ./shots { Row, Sheet }

pub data Scope {
  // This is none for "All batters".
  batter: NameKey? = none,
  // If there's a name here, only the shots off that bowler are judged, however the sheet spells it.
  bowler_name: Name? = none,
}

// A sheet of a side opens at "All batters", and any other at its one batter.
pub fn Scope.at_start(sheet: Sheet) -> Scope {
  Scope { batter: if sheet.names_batters { none } else { shots.unnamed } }
}

// The batter whose own field a change goes to, or none if it goes to the usual one.
pub fn Scope.owner(self, sheet: Sheet) -> NameKey? {
  if sheet.names_batters { @batter } else { none }
}

pub fn Scope.rows_in(self, rows: [Row]) -> List<Row> {
  claim identical(result, rows.filter(row => is_by(@batter, row) and is_off(@bowler_name, row)))

  bowler_key = @bowler_name.map(name => name_key(name))
  rows.filter(row => @covers_batter(row) and (bowler_key is none or bowler_key == row.bowler_key))
}

fn Scope.covers_batter(self, row: Row) -> Bool { @batter is none or @batter == row.batter }

spec fn is_by(batter: NameKey?, row: Row) -> Bool { batter is not some(key) or row.batter == key }

spec fn is_off(bowler_name: Name?, row: Row) -> Bool {
  bowler_name is not some(name) or row.bowler_key == name_key(name)
}

// The shots as the scorer noted them, and the flight of each from its striker's point of view. So
// one field serves for them all, and is mirrored for each left-hander.
pub type Batting {
  pub readonly sheet: Sheet,
  pub readonly scope: Scope,
  pub readonly rows: List<Row>,
  pub readonly flights: List<Flight>,
} where scope.batter is not some(batter) or sheet.batters.has(batter)
  claim identical(@rows, @scope.rows_in(@sheet.rows))
  claim @flights.size == @rows.size and @flights == flights_of(@rows, @sheet)
  claim every shot in 0..@rows.size { identical(@flights[shot], flight_of(@rows[shot], @sheet)) }

pub fn flight_of(row: Row, sheet: Sheet) -> Flight {
  flight = Flight.of(row.shot)
  if sheet.batters[row.batter].hand is :right { flight } else { flight.mirrored() }
}

fn flights_of(rows: [Row], sheet: Sheet) -> List<Flight> { rows.map(row => flight_of(row, sheet)) }

pub fn Batting.of(take sheet: Sheet, take scope: Scope) -> Batting {
  claim identical(result.sheet, old sheet) and result.scope == old scope

  rows = scope.rows_in(sheet.rows)
  flights = flights_of(rows, sheet)
  Batting { sheet, scope, rows, flights }
}

// The hand that the ground is drawn for.
pub fn Batting.hand(self) -> Hand { @sheet.batters[@scope.batter else return :right].hand }

// How many shots would be judged, if they could be off any bowler.
pub fn Batting.shots_off_anyone(self) -> Size {
  @sheet.rows.count(row => @scope.covers_batter(row))
}
