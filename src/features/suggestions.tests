// Asking for a move with s or S, and making it with Enter.
import ../shots { Shot }
import ../testing/keys { escape }
import ../testing/screens { screen_after, state_after }
import ../testing/sheets { one_batter }

test "a suggestion is shown first, and made only at Enter" {
  screen = screen_after("s")
  expect screen.contains("+ Move 4 to extra cover, 26 m from the bat: saves 8 more runs.")
  expect screen.contains("Saves 4 of 18") and screen.count("+") == 2
  expect screen_after("s\r").contains("Saves 12 of 18")
  expect screen_after("s{escape}\r").contains("Saves 4 of 18")
}

test "a suggestion selects its fielder" { expect state_after("s").selected == 3 }

test "S suggests a move for the selected fielder" {
  expect screen_after("9S").contains("Move 9 to")
  expect screen_after("wS").contains("only suggested for fielders 1 to 9")
}

test "a move that puts a field right says what it costs" {
  expect screen_after("r1\rs", one_batter([])).contains("makes the field legal.")

  // Third man and fine leg each catch one that would roll on for four.
  skied = [142.0, 208.0].map(direction => Shot { direction, distance: 50.0, height: 15.0 })
  expect screen_after("r1\rs", one_batter(skied)).contains("legal, but costs 4 runs.")
  expect screen_after("r1\rs\r", one_batter(skied)).contains("Saves 4 of 8 runs")
}

test "a suggestion counts runs only, so it may give up catches" {
  edge = Shot { direction: 155.0, distance: 14.0, height: 1.5 }
  played = [edge, edge, edge, Shot { direction: 125.0, distance: 80.0, height: 0.0 }]
  expect screen_after("", one_batter(played)).contains("1 first slip           15    3  3    3")
  expect screen_after("s", one_batter(played))
    .contains("Move 1 to gully, 13 m from the bat: saves 4 more runs.")
  expect screen_after("s\r", one_batter(played)).contains("1 gully                13    4  0    7")
}

test "a suggestion is withdrawn if the field, the restrictions or the hand change" {
  expect state_after(each("s9h", "sr0\r", "sm")).plan.board.suggestion is none
}

test "it says why there's no suggestion, until the next key" {
  expect screen_after("s\rs").contains("No allowed move by one fielder saves more runs.")
  expect not screen_after("s\rs1").contains("No allowed move")
  expect screen_after("r0\rs").contains("No move by one fielder brings this field within")
}
