// Picking a player, moving them, mirroring, copying a field and undoing.
import ../field
import ../ground { Spot }
import ../testing/keys { down, left, right, shift_down, shift_tab, up }
import ../testing/screens { screen_after, state_after }

test "a player is picked by their mark, or in turn" {
  expect state_after("7").selected == 6
  expect state_after("w").selected == field.keeper
  expect state_after("\t\t").selected == 2
  expect state_after(shift_tab).selected == field.bowler
}

test "an arrow moves the player three metres, or one with Shift" {
  expect state_after("3{left}{shift_down}").plan.board.field.spots[2]
    == Spot { off: 27, forward: 1 }
  expect state_after("3hJ").plan.board.field.spots[2] == Spot { off: 27, forward: 1 }
  expect screen_after("3h").contains("3 point                27")
}

test "each arrow moves a player the way it points, for either hand" {
  // Each row has a key, and where it takes point for a right-hander and for a left-hander.
  (key, for_right, for_left) = each(
    (left, (27, 0), (21, 0)),
    (right, (21, 0), (27, 0)),
    (up, (24, -3), (24, -3)),
    (down, (24, 3), (24, 3)),
  )

  for (keys, (off, forward)) in [("3{key}", for_right), ("m3{key}", for_left)] {
    expect state_after(keys).plan.board.field.spots[2] == Spot { off, forward }
  }
}

test "a position's name follows the player" {
  expect screen_after("").contains("3 point")
  expect screen_after("3hhhh").contains("3 deep point")
}

test "m mirrors the field, and the arrows still go the way they point" {
  expect screen_after("m").contains("left-handed")
  expect screen_after("m").contains("8 square leg           24    1  0    4")
  expect state_after("m3{left}").plan.board.field.spots[2] == Spot { off: 21, forward: 0 }
  expect screen_after("mm") == screen_after("")
}

test "c copies this bowler's field from the stage before" {
  expect screen_after("3ht{down}\r").contains("3 point                24")
  expect screen_after("3ht{down}\rc").contains("3 point                27")
  expect screen_after("bnPatel\r3ht{down}\r3hht{down}\rc").contains("3 deep point           30")
  expect screen_after("c").contains("This is the first stage")
}

test "u undoes a step or a suggested move" {
  expect state_after(each("3hu", "s\ru")).plan.board.field == field.Field.standard()
  expect screen_after("u").contains("nothing to undo")
}
