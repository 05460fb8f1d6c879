import ./field { Field }
import ./positions
import ./shots { Shot }

fn fours(directions: [F64]) -> List<Flight> {
  directions.map(direction => Flight.of(Shot { direction, distance: 90.0, height: 0.0 }))
}

fn gaps_with_no_field(flights: [Flight]) -> List<Gap> {
  costliest(flights, List.filled<Stop?>(flights.size, none))
}

test "the three costliest gaps come in order" {
  gaps = gaps_with_no_field(fours([100.0, 40.0, 290.0, 200.0, 30.0, 45.0, 300.0]))
  expect gaps.map(gap => gap.runs) == [12, 8, 4]
  expect gaps[0].shots == [4, 1, 5] and positions.of_spot(gaps[0].spot) == "deep extra cover"
}

test "a gap is twenty degrees wide, and may lie across the straight" {
  expect gaps_with_no_field(fours([350.0, 360.0, 9.0])).map(gap => gap.runs) == [12]
  expect gaps_with_no_field(fours([350.0, 10.0])).map(gap => gap.runs) == [4, 4]
}

test "a stop, a block and a towering six aren't gaps" {
  flights = fours([90.0]) + [
    Flight.of(Shot { direction: 0.0, distance: 3.0, height: 0.0 }),
    Flight.of(Shot { direction: 300.0, distance: 90.0, height: 20.0 }),
  ]
  expect costliest(flights, fielding.assess(flights, Field.standard()).stops).is_empty()
}

test "gaps share no shot, and cost what their shots do" (hits: List<(u16, u8)>) {
  flights = hits.map(((degrees, metres)) => {
    Flight.of(Shot { direction: F64(degrees % 360), distance: F64(metres), height: 0.0 })
  })

  stops = fielding.assess(flights, Field.standard()).stops
  gaps = costliest(flights, stops)
  shots = gaps.flat_map(gap => gap.shots)
  expect Set.of(shots).size == shots.size and shots.all(shot => stops[shot] is none)
  expect gaps.all(gap => gap.runs == gap.shots.sum(shot => flights[shot].runs))
  expect gaps.map(gap => -gap.runs).is_sorted()
}
