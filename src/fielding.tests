import ./testing/fields { placed }
import ./testing/sheets { hit }

const point = 2
const cover = 3

test "a four that's hit straight to point saves all four runs" {
  expect judge(hit(90.0, 80.0, 0.0), Field.standard())
    is some(Stop { player: 2, is_catch: false, saved: 4, .. })
}

test "a sweeper turns a four into a single" {
  expect judge(hit(90.0, 80.0, 0.0), placed(point, 55, 0))?.saved == 3
}

test "a stop gives away a single only along the ground, outside the circle, if there was a run" {
  (off, is_airborne, runs, saved) = each(
    (27, false, 4, 4),
    (28, false, 4, 3),
    (28, true, 4, 4),
    (28, false, 1, 0),
    (28, false, 0, 0),
  )
  waypoint = Waypoint { spot: Spot { off, forward: 0 }, reach_squared: 0, is_airborne }
  expect runs_saved_at(waypoint, runs) == saved
}

test "a lofted shot that's fielded after it lands isn't a catch" {
  // It lands at 40 m, and rolls on to 50 m.
  lofted = hit(90.0, 40.0, 4.9)
  expect judge(lofted, placed(point, 48, 0)) is some(Stop { is_catch: true, saved: 2, .. })
  expect judge(lofted, placed(point, 52, 0)) is some(Stop { is_catch: false, saved: 1, .. })
}

test "a player who is exactly a reach away is in time" {
  waypoint = Waypoint { spot: Spot { off: 20, forward: 0 }, reach_squared: 25, is_airborne: false }
  expect reaches(Spot { off: 23, forward: 4 }, waypoint)
  expect not reaches(Spot { off: 25, forward: 1 }, waypoint)
}

test "a hard shot beats the ring, and a gentle one on the same line doesn't" {
  expect judge(hit(38.0, 90.0, 0.0), Field.standard()) is none
  expect judge(hit(38.0, 35.0, 0.0), Field.standard())?.saved == 2
}

test "a lofted shot clears the ring, and is caught in the deep" {
  lofted = hit(90.0, 50.0, 10.0)
  expect judge(lofted, Field.standard()) is none
  expect judge(lofted, placed(point, 55, 3))
    is some(Stop { player: 2, is_catch: true, saved: 3, .. })
}

test "an edge carries to slip" {
  expect judge(hit(160.0, 16.0, 1.0), Field.standard())
    is some(Stop { player: 0, is_catch: true, .. })
}

test "a shot that two could reach is credited to the first" {
  report = assess([hit(90.0, 80.0, 0.0)], placed(cover, 55, 0))
  expect report.shares[point] == Share { stops: 1, saved: 4 } and report.shares[cover] == Share {}
}

test "of two who get to a catch in time, the nearer is credited, whatever their numbers" {
  // This can only be taken as it lands, 50 m out, and by then anyone within 25 m is in time.
  skied = hit(90.0, 50.0, 40.0)
  (nearer, farther) = each((point, cover), (cover, point))
  setting =
    placed(nearer, 50, 10).moved(farther, Spot { off: 50, forward: -11 }) else panic("it's free")
  expect reaches(setting.spots[farther], skied.waypoints[0])
  expect judge(skied, setting)?.player == nearer
}

test "a shot between two who are equally near is credited to the lower number" {
  report = assess(
    [hit(90.0, 80.0, 0.0)],
    placed(point, 24, 2).moved(cover, Spot { off: 24, forward: -2 }) else panic("it's free"),
  )
  expect report.shares.map(share => share.stops) == [0, 0, 1, 0, 0, 0, 0, 0, 0, 0, 0]
}

test "each player's figures add up their own stops, catches and runs" {
  edge = hit(160.0, 16.0, 1.0)
  cut = hit(90.0, 80.0, 0.0)
  report = assess([edge, cut, edge, hit(164.0, 40.0, 0.0), cut, edge], Field.standard())
  var expected = [Share {}; 11]
  expected[0] = Share { stops: 4, catches: 3, saved: 5 }
  expected[point] = Share { stops: 2, catches: 0, saved: 8 }
  expect report.shares == expected
}

test "a report adds up" {
  report =
    assess([hit(90.0, 80.0, 0.0), hit(38.0, 90.0, 0.0), hit(300.0, 90.0, 20.0)], Field.standard())
  expect report.saved() == 4 and report.conceded == 10
  expect assess([], Field.standard()).saved() == 0
}
