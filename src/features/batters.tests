// Planning for a side: All batters, the list of batters, and each one's hand.
import ../shots
import ../testing/keys { choose_all, choose_okafor, choose_reid, choose_singh, down, escape }
import ../testing/screens { dialog_rows, screen_after }
import ../testing/sheets { side }

test "a side opens at All batters, with the field mirrored for each left-hander" {
  screen = screen_after("", side())
  expect screen.starts_with("All batters, 7 shots ") and screen.lines()[1].starts_with("OFF")
  expect screen.contains("Saves 12 of 25 runs, concedes 13")
  expect screen.contains("4 cover                27    2  0    8")
  expect screen_after("v", side()).contains("2 312°   80  0.0     4     4 stopped by 4, cover")
}

test "All batters is drawn as for a right-hander" {
  header = "batter,hand,direction,distance,height"
  expect screen_after("", shots.parse("{header}\nSingh,left,322,90,0\nSingh,,270,80,0\n"))
    == screen_after("", shots.parse("{header}\nReid,right,38,90,0\nReid,,90,80,0\n"))
}

test "under All batters, m and x only ask for a batter" {
  key = each("m", "x")
  expect screen_after("3h{key}", side()).contains("Choose a batter first")
  expect screen_after("3h{key}3", side()) == screen_after("3h", side())
}

test "a lists All batters, and then each batter in the sheet's order" {
  expect dialog_rows(screen_after("a", side())) == [
    "Batter Hand Shots Concedes Field",
    "All batters 7 13 usual",
    "Okafor right 3 3 usual",
    "Singh left 3 10 usual",
    "Reid right 1 0 usual",
    "Enter choose Esc back",
  ]

  rows = dialog_rows(screen_after("a", shots.parse(sheets.side_csv, :left)))
  expect rows[2..5].map(row => row.words().list()[1]) == ["right", "left", "left"]
}

test "the list opens at the chosen batter, and Esc leaves them chosen" {
  expect screen_after("{choose_singh}a\r", side()).starts_with("Singh, ")
  expect screen_after("{choose_singh}a{down}{escape}", side()).starts_with("Singh, ")
  expect screen_after("{choose_singh}{choose_all}", side()) == screen_after("", side())
}

test "only the chosen batter's shots are judged, and they keep their numbers" {
  screen = screen_after(choose_singh, side())
  expect screen.starts_with("Singh, left-handed, 3 shots ") and screen.lines()[1].starts_with("LEG")
  expect screen.contains("Saves 4 of 14 runs")

  listed = dialog_rows(screen_after("{choose_singh}v", side()))
  expect listed[1] == "2 312° 80 0.0 4 4 stopped by 4, cover"
  expect listed[2].starts_with("4 50° ") and listed[3].starts_with("6 250° ") and listed[4] == ""
  expect screen_after("{choose_singh}s", side()).contains("Move 3 to backward point")
  expect screen_after("{choose_singh}s", side()).contains("saves 4 more runs")
  expect screen_after("{choose_reid}s", side()).contains("No allowed move")
  expect not screen_after("s{choose_reid}", side()).contains("+ Move")
}

test "m changes just the chosen batter's hand, wherever they're judged" {
  expect screen_after("{choose_singh}m{each("", choose_all)}v", side())
    .contains("2 312°   80  0.0     4     4 stopped by 7, midwicket")
  expect screen_after("{choose_singh}m{choose_okafor}{choose_singh}", side())
    .starts_with("Singh, right-handed")
  expect screen_after("{choose_okafor}m{choose_singh}", side())
    == screen_after(choose_singh, side())
}

test "a batter may be called All batters" {
  sheet = shots.parse("batter,direction,distance,height\nAll batters,1,2,3\nReid,1,2,3\n")
  expect screen_after("a{down}\r", sheet).starts_with("All batters, right-handed, 1 shot ")
}

test "a side with no shots has only All batters" {
  sheet = shots.parse("batter,direction,distance,height\n")
  expect screen_after("a{down}\r", sheet).starts_with("All batters, 0 shots ")
}

test "a sheet with no batter column still takes its hand" {
  screen = screen_after("", shots.parse("hand,direction,distance,height\nleft,312,80,0\n"))
  expect screen.starts_with("okafor, left-handed, 1 shot ") and screen.contains("Saves 4 of 4 runs")
  expect screen.contains("4 cover                27    1  0    4")
}

test "a and x only say so if the sheet has no batter column" {
  key = each("a", "x")
  expect screen_after("3h{key}").contains("This sheet has no batter column")
  expect screen_after("3h{key}3") == screen_after("3h")
  expect screen_after("3h").contains("The usual field")
}
