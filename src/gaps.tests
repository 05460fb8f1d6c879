import random
import ./field { Field }
import ./positions
import ./testing/sheets { hit }

fn fours(directions: [F64]) -> List<Flight> {
  directions.map(direction => hit(direction, 90.0, 0.0))
}

fn gaps_with_no_field(flights: [Flight]) -> List<Gap> {
  costliest(flights, List.filled<Stop?>(flights.size, none))
}

test "the three costliest gaps come in order" {
  gaps = gaps_with_no_field(fours([100.0, 40.0, 290.0, 200.0, 30.0, 45.0, 300.0]))
  expect gaps.map(gap => gap.runs) == [12, 8, 4]
  expect gaps[0].shots == [4, 1, 5] and positions.of_spot(gaps[0].spot) == "deep extra cover"
}

test "a gap is twenty degrees wide, and may lie across the straight" {
  expect gaps_with_no_field(fours([350.0, 360.0, 9.0])).map(gap => gap.runs) == [12]
  expect gaps_with_no_field(fours([350.0, 10.0])).map(gap => gap.runs) == [4, 4]
}

test "a stop, a block and a towering six aren't gaps" {
  flights = fours([90.0]) + [hit(0.0, 3.0, 0.0), hit(300.0, 90.0, 20.0)]
  expect costliest(flights, fielding.assess(flights, Field.standard()).stops).is_empty()
}

test "gaps share no shot, and cost what their shots do" (hits: List<(u16, u8)>) {
  flights = hits.map(((degrees, metres)) => { hit(F64(degrees % 360), F64(metres), 0.0) })

  stops = fielding.assess(flights, Field.standard()).stops
  gaps = costliest(flights, stops)
  shots = gaps.flat_map(gap => gap.shots)
  expect Set.of(shots).size == shots.size and shots.all(shot => stops[shot] is none)
  expect gaps.all(gap => gap.runs == gap.shots.sum(shot => flights[shot].runs))
  expect gaps.map(gap => -gap.runs).is_sorted()
}

// `left` has the shots that aren't in a gap yet.
fn left_in_wedge(first: Int, flights: [Flight], left: [Size]) -> List<Size> {
  left.filter(shot => (flights[shot].degrees - first).floor_mod(360) < 20)
}

test "each gap is a whole wedge, and no wedge of the shots that are left costs more" {
  var rng = random.new(each(0..30))
  flights = List.filled_by(each(3, 10, 200), _ => {
    height = if rng.below(3) == 0 { 20.0 * rng.float() } else { 0.0 }
    hit(360.0 * rng.float(), 100.0 * rng.float(), height)
  })

  stops = fielding.assess(flights, Field.standard()).stops
  var left = List.filled_by<Size>(flights.size, shot => shot).filter(shot => {
    stops[shot] is none and flights[shot].runs > 0 and flights[shot].waypoints.size > 0
  })

  gaps = costliest(flights, stops)
  for gap in gaps {
    wedges = List.filled_by(360, first => left_in_wedge(first, flights, left))
    expect wedges.has(gap.shots.sorted()) and gap.runs == gap.shots.sum(shot => flights[shot].runs)
    expect gap.runs == wedges.map(shots => shots.sum(shot => flights[shot].runs)).max()
    expect gap.runs > 0 and gap.spot == flights[gap.shots[gap.shots.size / 2]].end
    left.retain(shot => not gap.shots.has(shot))
  }

  expect gaps.size == 3 or (gaps.size < 3 and left.is_empty())
}
