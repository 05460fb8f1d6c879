type WholeDegrees = Int where 0 <= it <= 360

// The second shot is the first one as it would look in a mirror.
fn shot_and_reflection(degrees: WholeDegrees, metres: u8, height: u8) -> (Shot, Shot) {
  shot = Shot { direction: F64(degrees), distance: F64(metres), height: F64(height % 16) }
  (shot, Shot { ..shot, direction: F64(360 - degrees) })
}

test "a mirrored field does as well against a left-hander who plays the same strokes" (
  hits: List<(WholeDegrees, u8, u8)>,
) {
  pairs = hits.map(((degrees, metres, height)) => shot_and_reflection(degrees, metres, height))
  right = Board.new(pairs.map(pair => pair.0), :right, Field.standard(), Restrictions {})
  var left = Board.new(pairs.map(pair => pair.1), :right, Field.standard(), Restrictions {})
  left.mirror()
  expect left.report == right.report and left.gaps == right.gaps
}

test "mirroring twice changes nothing" (shots: List<Shot>, hand: Hand, rules: Restrictions) {
  before = Board.new(shots, hand, Field.standard(), rules)
  var after = copy before
  after.mirror()
  after.mirror()
  expect after == before
}
