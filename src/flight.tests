fn hit(direction: F64, distance: F64, height: F64) -> Flight {
  Flight.of(Shot { direction, distance, height })
}

fn Flight.at(self, off: Int, forward: Int) -> Waypoint? {
  @waypoints.first_where(waypoint => waypoint.spot == Spot { off, forward })
}

test "directions go clockwise from the bowler" {
  expect hit(each(0.0, 360.0), 30.0, 0.0).end == Spot { off: 0, forward: 30 }
  expect hit(90.0, 30.0, 0.0).end == Spot { off: 30, forward: 0 }
  expect hit(180.0, 30.0, 0.0).end == Spot { off: 0, forward: -30 }
  expect hit(270.0, 30.0, 0.0).end == Spot { off: -30, forward: 0 }
}

test "a shot along the ground is worth more the farther it runs" {
  (distance, runs) = each((0.0, 0), (9.9, 0), (10.0, 1), (35.0, 2), (55.0, 3), (69.0, 3), (70.0, 4))
  expect hit(0.0, distance, 0.0).runs == runs
}

test "a lofted shot is six if it lands over the rope, and otherwise rolls on" {
  expect hit(90.0, 60.0, 15.0).runs == 6
  expect hit(90.0, 59.0, 15.0).runs == 4

  // It's in the air for 2 s, lands at 20 m/s, and rolls on at 10 m/s for 10 m.
  expect hit(90.0, 40.0, 4.9).end == Spot { off: 50, forward: 0 }
}

test "a fielder has longer to reach a ball as it slows" {
  // This one leaves at 20 m/s, and passes 30 m after 2 s. So the reach there is 9 m.
  drive = hit(0.0, 40.0, 0.0)
  expect drive.at(0, 30)?.reach_squared is some(80 | 81)
  expect drive.waypoints.map(waypoint => waypoint.reach_squared).is_sorted()
}

test "nobody can field a ball that's past them before they react, or over their head" {
  expect hit(0.0, 40.0, 0.0).waypoints[0].spot.forward == 10
  expect hit(0.0, 50.0, 10.0).waypoints[0].spot.forward == 47
  expect hit(0.0, 90.0, 15.0).waypoints.is_empty()
}

test "a ball that goes straight up can be caught" {
  expect hit(0.0, 0.0, 20.0).at(0, 0)?.is_airborne == true
}

test "the largest and smallest numbers give a flight" {
  extremes = [0.0, 5e-324, 1.0, 1e17, F64.max_value()]
  flight = hit(33.0, each(extremes), each(extremes))
  expect flight.waypoints.size <= 71
}

test "any shot stays on the ground until it's a boundary" (shot: Shot) {
  flight = Flight.of(shot)
  expect flight.waypoints.all(waypoint => waypoint.spot.is_on_ground())
  expect (flight.runs >= 4) == not flight.end.is_on_ground()
}
