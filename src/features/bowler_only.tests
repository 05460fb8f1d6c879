// Judging only the shots off one bowler, with o.
import ../shots
import ../testing/keys { choose_okafor, choose_reid, choose_singh, down, escape, up }
import ../testing/screens { dialog_rows, screen_after, side_shows }
import ../testing/sheets { side }

const off_patel = "bnJones\rbnPatel\ro"

test "o judges only the shots off the chosen bowler, and stays as set" {
  expect side_shows(off_patel, ["All batters, 3 of 7 shots ", "Saves 8 of 11 runs"])
  expect side_shows("{off_patel}{choose_okafor}", [", 2 of 3 shots ", "Saves 4 of 7 runs"])
  expect side_shows("{off_patel}{choose_reid}", [", 0 of 1 shot ", "Saves 0 of 0 runs"])

  singh = "{off_patel}{choose_singh}"
  expect side_shows("{singh}s", [", 1 of 3 shots ", "Saves 4 of 4 runs", "No allowed move"])
  expect side_shows("{singh}t{down}\r", [", 1 of 3 shots ", "Saves 4 of 4 runs", "Middle overs"])
  expect side_shows("{singh}b{up}\r", [", 1 of 3 shots ", "Saves 0 of 6 runs", "Jones bowling"])
  expect side_shows("{singh}b{up}\ro", ["left-handed, 3 shots ", "Saves 4 of 14 runs"])
}

test "the lists of batters and of shots follow o" {
  expect dialog_rows(screen_after("{off_patel}a", side()))[1..5] == [
    "All batters 3 3 usual",
    "Okafor right 2 3 usual",
    "Singh left 1 0 usual",
    "Reid right 0 0 usual",
  ]

  listed = dialog_rows(screen_after("{off_patel}v", side()))
  expect listed[1..5].map(row => row.cut(' ').0) == ["1", "2", "5", ""]
}

test "o follows a bowler who is added or deleted, and one with no shots has none" {
  expect side_shows("o", ["All batters, 0 of 7 shots "])
  expect side_shows("obnJONES\r", ["All batters, 3 of 7 shots "])
  expect side_shows("{off_patel}bdy{escape}", ["All batters, 0 of 7 shots ", "Anyone bowling"])
  expect not screen_after("so", side()).contains("+ Move")
}

test "o only says so if the sheet has no bowler column" {
  expect screen_after("o").contains("This sheet has no bowler column")
  expect screen_after("o1") == screen_after("")
}

test "o doesn't need a batter column" {
  sheet = shots.parse("bowler,direction,distance,height\nPatel,1,2,3\n,1,2,3\n")
  expect screen_after("bnPatel\ro", sheet).starts_with("okafor, right-handed, 1 of 2 shots ")
}
