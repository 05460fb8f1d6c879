// A batter's own field, and the usual one that they follow without it.
import ../testing/keys {
  choose_all, choose_okafor, choose_reid, choose_singh, down, escape, home, singhs_move,
}
import ../testing/screens {
  dialog_rows, nine_at_first, nine_moved, own, screen_after, side_shows, usual,
}
import ../testing/sheets { side }

test "a change with a batter chosen makes their own field, and nobody else's" {
  expect side_shows(choose_singh, [usual, "3 point"])
  expect side_shows(singhs_move, [own, "3 backward point", "concedes 6"])
  expect side_shows("{singhs_move}{choose_okafor}", [usual, "3 point"])
  expect side_shows("{singhs_move}{choose_all}", [usual, "3 point", "concedes 13"])
  expect dialog_rows(screen_after("{singhs_move}a", side()))[1..4]
    == ["All batters 7 13 usual", "Okafor right 3 3 usual", "Singh left 3 6 own"]
}

test "batters follow the usual field unless they have their own, which x drops and u brings back" {
  moved = "{singhs_move}{choose_all}9j"
  expect side_shows("{moved}{choose_okafor}", [usual, nine_moved])
  expect side_shows("{moved}{choose_reid}", [usual, nine_moved])

  singh = "{moved}{choose_singh}"
  expect side_shows(singh, [own, nine_at_first])
  expect side_shows("{singh}x", [usual, nine_moved, "3 point"])
  expect side_shows("{singh}xu", [own, nine_at_first, "3 backward point"])
  expect side_shows("{singh}xuu", [usual, nine_moved, "3 point"])
  expect side_shows("{singh}xuuu", [usual, nine_moved, "nothing to undo"])
}

test "x says so if there's no own field, and leaves nothing to undo" {
  expect side_shows("{choose_singh}x", [usual, "no field of their own"])
  expect side_shows("{choose_singh}xu", ["nothing to undo"])
}

test "own fields belong to one stage, are copied by c, and go when it's deleted" {
  middle = "{singhs_move}t{down}\r"
  expect side_shows(middle, [usual, "concedes 10"])
  expect side_shows("{middle}c", [own, "concedes 6"])
  expect side_shows("{middle}c{choose_okafor}", [usual, "Middle overs", "3 point"])

  again = "{middle}ctdy{escape}{choose_okafor}tnMiddle overs\r{choose_singh}"
  expect side_shows("{again}u", [usual, "Middle overs", "3 point", "nothing to undo"])
  expect side_shows("{again}t{home}\r", [own, "Powerplay", "3 backward point"])
}

test "c copies the usual field for a batter who had no other" {
  expect side_shows("9j{choose_singh}t{down}\rc", [own, nine_moved])
}

test "a new bowler or stage takes an own field on the screen as its usual one" {
  added = "{singhs_move}{each("b", "t")}nNew\r"
  expect side_shows(added, [usual, "3 backward point"])
  expect side_shows("{added}{choose_reid}", [usual, "3 backward point"])
}

test "whose field it is still shows under every dialog" {
  keys = each("a", "b", "bn", "td", "r", "v", "?")
  expect side_shows(keys, [usual]) and side_shows("{singhs_move}{keys}", [own])
}
