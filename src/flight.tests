import random
import ./testing/sheets { hit }

fn Flight.at(self, off: Int, forward: Int) -> Waypoint? {
  @waypoints.first_where(waypoint => waypoint.spot == Spot { off, forward })
}

test "directions go clockwise from the bowler" {
  expect hit(each(0.0, 360.0), 30.0, 0.0).end == Spot { off: 0, forward: 30 }
  expect hit(90.0, 30.0, 0.0).end == Spot { off: 30, forward: 0 }
  expect hit(180.0, 30.0, 0.0).end == Spot { off: 0, forward: -30 }
  expect hit(270.0, 30.0, 0.0).end == Spot { off: -30, forward: 0 }
}

test "a shot along the ground is worth more the farther it runs" {
  distances = [0.0, 9.9, 10.0, 34.9, 35.0, 54.9, 55.0, 69.0, 70.0]
  expect distances.map(distance => hit(0.0, distance, 0.0).runs) == [0, 0, 1, 1, 2, 2, 3, 3, 4]
}

test "a lofted shot is six if it lands over the rope, and otherwise rolls on" {
  expect hit(90.0, 60.0, 15.0).runs == 6
  expect hit(90.0, 59.0, 15.0).runs == 4

  // It's in the air for 2 s, lands at 20 m/s, and rolls on at 10 m/s for 10 m.
  expect hit(90.0, 40.0, 4.9).end == Spot { off: 50, forward: 0 }
}

test "a fielder has longer to reach a ball as it slows" {
  // This one leaves at 20 m/s, and passes 30 m after 2 s. So the reach there is 9 m.
  drive = hit(0.0, 40.0, 0.0)
  expect drive.at(0, 30)?.reach_squared is some(80 | 81)
  expect drive.waypoints.map(waypoint => waypoint.reach_squared).is_sorted()
}

test "nobody can field a ball that's past them before they react, or over their head" {
  expect hit(0.0, 40.0, 0.0).waypoints[0].spot.forward == 10
  expect hit(0.0, 50.0, 10.0).waypoints[0].spot.forward == 47
  expect hit(0.0, 90.0, 15.0).waypoints.is_empty()
}

test "a player can reach 2.5 m up, and no higher" {
  // The top of the flight is half way along it.
  expect hit(0.0, 40.0, 2.5).at(0, 20) is not none
  expect hit(0.0, 40.0, 2.501).at(0, 20) is none
}

test "a player needs half a second, and can then reach 1.5 m without moving" {
  // A shot of 45.16 m passes 10 m after just half a second.
  expect hit(0.0, 45.15, 0.0).at(0, 10)?.reach_squared == 2
  expect hit(0.0, 45.17, 0.0).at(0, 10) is none
}

test "a shot is lofted from a height of 1 m" {
  expect hit(0.0, 20.0, 1.0).at(0, 20)?.is_airborne == true
  expect hit(0.0, 20.0, 0.999) == hit(0.0, 20.0, 0.0)
}

test "a shot's whole degrees are the nearest, and 360 is 0" {
  angles = [0.0, 0.4, 0.5, 0.9, 359.1, 359.5, 359.9, 360.0]
  expect angles.map(angle => hit(angle, 9.0, 0.0).degrees) == [0, 0, 1, 1, 359, 359, 0, 0]
}

test "a shot is judged alike on either side of the wicket" {
  (distance, height) = each((90.0, 0.0), (55.0, 15.0), (33.0, 1.5))
  for quarters in 0..=720 {
    direction = F64(quarters) / 4.0
    claim is_same_path(hit(direction, distance, height), hit(360.0 - direction, distance, height))
  }
}

test "a ball that goes straight up can be caught" {
  expect hit(0.0, 0.0, 20.0).at(0, 0)?.is_airborne == true
}

test "the largest and smallest numbers give a flight" {
  extremes = [0.0, 5e-324, 1.0, 1e17, F64.max_value()]
  flight = hit(33.0, each(extremes), each(extremes))
  expect flight.waypoints.size <= 71
}

test "in no direction does rounding bring a ball back into the circle" {
  for tenths in 0..=3600 {
    // Where it lands, this one takes a step of less than a metre.
    flight = hit(F64(tenths) / 10.0, 25.0 + F64(tenths % 97) / 4.0, 1.5)
    expect flight.waypoints.map(waypoint => not waypoint.spot.is_inside_circle()).is_sorted()
    expect flight.waypoints.map(waypoint => not waypoint.is_airborne).is_sorted()
  }
}

test "any shot stays on the ground until it's a boundary" (shot: Shot) {
  flight = Flight.of(shot)
  expect flight.waypoints.all(waypoint => waypoint.spot.is_on_ground())
  expect (flight.runs >= 4) == not flight.end.is_on_ground()
}

// A plain model of README.md's "How a shot is judged". The code works out a time from a place. This
// works out a place from a time, and shares no constant with it.
data Ball { distance: F64, air_time: F64, rolling_speed: F64 }

fn Ball.of(shot: Shot) -> Ball {
  if shot.height < 1.0 {
    return Ball { distance: 0.0, air_time: 0.0, rolling_speed: (10.0 * shot.distance).sqrt() }
  }

  air_time = 2.0 * (2.0 * 9.8 * shot.height).sqrt() / 9.8
  Ball { distance: shot.distance, air_time, rolling_speed: shot.distance / air_time / 2.0 }
}

fn Ball.rest_time(self) -> F64 { @air_time + @rolling_speed / 5.0 }

fn Ball.metres_after(self, time: F64) -> F64 {
  if time < @air_time { return @distance * time / @air_time }
  rolled = time - @air_time
  @distance + @rolling_speed * rolled - 2.5 * rolled * rolled
}

fn Ball.height_after(self, time: F64) -> F64 { max(4.9 * time * (@air_time - time), 0.0) }

fn Ball.time_to(self, metres: F64) -> F64 {
  var early = 0.0, late = @rest_time()
  for _ in 0..50 {
    middle = (early + late) / 2.0
    if @metres_after(middle) < metres { early = middle } else { late = middle }
  }

  late
}

// Every metre of the flight and where it lands, and then of the roll and where it stops.
fn Ball.places(self) -> List<F64> {
  var places = List<F64>()
  for (from, to) in [(0.0, @distance), (@distance, @metres_after(@rest_time()))] {
    steps = (to - from).ceil().to_int(0, 1000) else panic("it isn't hit that hard")
    for step in 1..=steps { places.push(min(from + F64(step), to)) }
  }

  places
}

fn check_against_ball(shot: Shot) {
  flight = Flight.of(shot)
  ball = Ball.of(shot)
  var checked = 0, spot = ground.striker, runs = 0
  for metres in ball.places() {
    spot = Spot {
      off: (metres * shot.direction.to_radians().sin()).round().to_int_clamped(-200, 200),
      forward: (metres * shot.direction.to_radians().cos()).round().to_int_clamped(-200, 200),
    }

    is_airborne = metres <= ball.distance
    if F64(spot.off).hypot(F64(spot.forward - 9)) > 60.0 {
      runs = if is_airborne { 6 } else { 4 }
      break
    }

    runs = [10.0, 35.0, 55.0].count(mark => metres >= mark)
    time = ball.time_to(metres)
    if time < 0.5 or ball.height_after(time) > 2.5 { continue }

    waypoint = flight.waypoints[checked]
    expect waypoint.spot == spot and waypoint.is_airborne == is_airborne

    // The square is rounded down, and the model's time is only good to about 1e-7 s.
    reach = 1.5 + 5.0 * (time - 0.5)
    expect -0.0001 < reach * reach - F64(waypoint.reach_squared) < 1.0001
    checked += 1
  }

  expect checked == flight.waypoints.size and flight.end == spot and flight.runs == runs
}

test "a flight agrees with a plain model of the ball" {
  var rng = random.new(1)
  for _ in 0..1000 {
    check_against_ball(Shot {
      direction: 360.0 * rng.float(),
      distance: 100.0 * rng.float(),
      height: 30.0 * rng.float().powi(3),
    })
  }
}
