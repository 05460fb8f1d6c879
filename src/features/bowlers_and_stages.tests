// Adding, choosing and deleting a bowler or a stage.
import ../testing/keys { down, up }
import ../testing/screens { screen_after, state_after }

test "a bowler is added by name, and chosen from the list" {
  expect screen_after("bnqasim\r").contains("qasim bowling, Powerplay")
  expect screen_after("bnPatel\r3h").contains("3 point                27")
  expect screen_after("bnPatel\r3hb{up}\r").contains("3 point                24")
  expect screen_after("bnPatel\r3hb{up}\rb{down}\r").contains("3 point                27")
}

test "a name that's refused stays to be corrected" {
  expect screen_after("bnanyone\r").contains("That name is already in the list.")
  expect state_after("bnanyone\r else\r").plan.bowler == "anyone else"
}

test "deleting asks first, and spares the last" {
  expect state_after("tdn").plan.names(:stage).size == 3
  expect state_after("tdy").plan.names(:stage) == ["Middle overs", "Final overs"]
  expect screen_after("bd").contains("The last bowler can't be deleted.")
}
