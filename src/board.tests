import ./ground { Hand }
import ./shots { Shot }
import ./testing/sheets { one_batter }

fn board_for(played: [Shot], hand: Hand = :right, rules: Restrictions = Restrictions {}) -> Board {
  sheet = one_batter(played, hand)
  Board.new(sheet, Scope.at_start(sheet), Field.standard(), rules)
}

type WholeDegrees = Int where 0 <= it <= 360

// The second shot is the first one as it would look in a mirror.
fn shot_and_reflection(degrees: WholeDegrees, metres: u8, height: u8) -> (Shot, Shot) {
  shot = Shot { direction: F64(degrees), distance: F64(metres), height: F64(height % 16) }
  (shot, Shot { ..shot, direction: F64(360 - degrees) })
}

test "a mirrored field does as well against a left-hander who plays the same strokes" (
  hits: List<(WholeDegrees, u8, u8)>,
) {
  pairs = hits.map(((degrees, metres, height)) => shot_and_reflection(degrees, metres, height))
  right = board_for(pairs.map(pair => pair.0))
  var left = board_for(pairs.map(pair => pair.1))
  left.mirror()
  expect left.report == right.report and left.gaps == right.gaps
}

test "mirroring twice changes nothing" (played: List<Shot>, hand: Hand, rules: Restrictions) {
  before = board_for(played, hand, rules)
  var after = copy before
  after.mirror()
  after.mirror()
  expect after == before
}

test "a shot that ends on the rope is worth the same after mirroring" {
  var current =
    board_for([Shot { direction: each(120.0, 240.0), distance: 55.0, height: each(0.0, 15.0) }])
  before = current.batting.flights[0].runs
  current.mirror()
  expect current.batting.flights[0].runs == before
}

test "shots that share a gap still do after mirroring" {
  var current =
    board_for([100.0, 119.4].map(direction => Shot { direction, distance: 400.0, height: 0.0 }))
  expect current.gaps.value.map(gap => gap.runs) == [8]
  current.mirror()
  expect current.gaps.value.map(gap => gap.runs) == [8]
}
