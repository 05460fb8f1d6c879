import ./testing/fields { placed }

fn first_after(field: Field, heading: Heading) -> Spot? {
  field.stepped(0, heading, 3).map(after => after.spots[0])
}

test "a fielder can't move off the ground, on to the pitch or on to a team-mate" {
  field = Field.standard()
  expect field.moved(0, Spot { off: 61, forward: 9 }) is none
  expect field.moved(0, Spot { off: 1, forward: 5 }) is none
  expect field.moved(0, field.spots[1]) is none
}

test "a fielder may stand right beside the pitch, but not on its corners" {
  expect not may_stand(0, Spot { off: each(-1, 1), forward: each(-1, 19) })
  expect may_stand(0, Spot { off: each(-2, 2), forward: 9 })
  expect may_stand(0, Spot { off: 0, forward: each(-2, 20) })
}

test "the wicketkeeper stands from 2 m to 25 m behind the striker" {
  expect may_stand(keeper, Spot { off: 0, forward: each(-2, -25) })
  expect not may_stand(keeper, Spot { off: 0, forward: each(-1, -26) })
}

test "a stride carries on past the pitch or a team-mate" {
  expect first_after(placed(0, 2, 5), :leg_side) == Spot { off: -2, forward: 5 }
  expect first_after(placed(0, 21, 0), :off_side) == Spot { off: 25, forward: 0 }
}

test "a stride stops short at the rope" {
  expect first_after(placed(0, 58, 9), :off_side) == Spot { off: 60, forward: 9 }
  expect first_after(placed(0, 60, 9), :off_side) is none
}

test "the wicketkeeper moves only up and back, and the bowler not at all" {
  field = Field.standard()
  expect field.stepped(keeper, :ahead, 10)?.spots.get(keeper) == Spot { off: 0, forward: -2 }
  expect field.stepped(keeper, :off_side, 1) is none
  expect field.stepped(bowler, each(Heading.all), 1) is none
}

test "any strides leave eleven players apart on the ground" (
  steps: List<(Player, Heading, Stride)>,
) {
  var field = Field.standard()
  for (player, heading, stride) in steps {
    field = field.stepped(player, heading, stride) else continue
    expect Set.of(field.spots).size == 11 and field.spots.all(spot => spot.is_on_ground())
  }
}
