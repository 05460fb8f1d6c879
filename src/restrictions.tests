import ./testing/fields { placed }

fn counts(setting: Field) -> List<Int> { Zone.all.map(zone => zone.fielders(setting)) }

test "the bowler and the wicketkeeper aren't counted" {
  expect counts(Field.standard()) == [2, 4, 1, 0]
}

test "a fielder who is dead straight is on neither side, and one who is square isn't behind" {
  expect counts(placed(0, 0, -40)) == [3, 4, 1, 0]
  expect counts(placed(0, -13, 0)) == [2, 5, 1, 1]
  expect counts(placed(0, -14, -1)) == [2, 5, 2, 0]
}

test "a field may be right on each limit, but not past it" {
  exact = Restrictions {
    most_outside_circle: 2,
    most_on_leg_side: 5,
    most_behind_square_leg: 2,
    fewest_close: 1,
  }

  setting = placed(0, -4, -8)
  expect exact.allow(setting)

  zone = each(Zone.all)
  tighter = exact.limit(zone) + if zone.is_minimum { 1 } else { -1 }
  expect not exact.with_limit(zone, tighter).allow(setting)
}
