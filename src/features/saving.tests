// What one run saves, the next run opens. These run the real main, and then look at the file or
// open it in a window.
import io
import ../field { Field }
import ../ground { Spot }
import ../main { run_typing, run_while, words_shown }
import ../shots
import ../testing/books { load, saved_point, slot }
import ../testing/keys { choose_okafor, choose_reid, choose_singh, ctrl_c, down, end, escape }
import ../testing/sheets { side, singh_csv }
import ../testing/windows { reopened }

with main

test "fields and restrictions come back in the next run" {
  run_as_written()
  expect run_typing("r1\rbnPatel\r3hq") == 0
  expect run_typing("b{down}\r3hq") == 0
  expect saved_point("Patel", "Powerplay") == Spot { off: 30, forward: 0 }
  expect saved_point("Anyone", "Powerplay") == Spot { off: 24, forward: 0 }
  expect load("fields.json").stages["Powerplay"].most_outside_circle == 1
}

test "the last move is saved after Ctrl-C or SIGTERM" {
  run_as_written()
  is_signal = each(false, true)
  _ = run_while(() => {
    Stdin.after(0s, "3h")
    if is_signal { Signals.after(10ms, :term) } else { Stdin.after(10ms, ctrl_c) }
  })

  expect saved_point("Anyone", "Powerplay").off == 27
}

test "nothing is written if nothing changes" {
  run_as_written()
  expect run_typing("3smq") == 0 and not Fs.files.has("fields.json")
}

test "a limit is kept as it's typed, and neither Esc nor u takes it back" {
  run_as_written()
  Stdin.after(500ms, "r5{escape}")
  screen = words_shown(singh_csv, "u")
  expect screen.contains("outside 2 (≤ 5)") and screen.contains("nothing to undo")
  expect words_shown(singh_csv, "").contains("outside 2 (≤ 5)")
}

test "a move on a sheet with no batter column goes to the usual field" {
  run_as_written()
  io.save("okafor.csv", "hand,direction,distance,height\nleft,312,80,0\n")
  expect run_typing("3lq") == 0
  again = reopened(side(), each("", choose_singh))
  expect again.board.field.spots[2].off == 27 and again.book.own_fields.is_empty()
}

test "an own field is kept through a run without its batter, and a changed hand isn't" {
  run_as_written()
  io.save("okafor.csv", sheets.side_csv)
  expect run_typing("{choose_singh}s\rmq") == 0
  made = load("fields.json").own_field(slot("singh", "Anyone", "Powerplay"))
  io.save("okafor.csv", "batter,direction,distance,height\nReid,20,45,0\n")
  expect run_typing("{each("", choose_reid)}9jq") == 0

  again = reopened(shots.parse(sheets.side_csv.replace("Singh", " SINGH")), choose_singh)
  expect again.has_own_field() and again.board.field == made and again.board.report.conceded == 6
  expect again.board.batting.hand() is :left
}

test "a move in every stage comes back in the next run" {
  run_as_written()
  io.save("okafor.csv", sheets.side_csv)
  expect run_typing("{choose_singh}seq") == 0

  stage = each("t\r", "t{down}\r", "t{end}\r")
  singh = reopened(side(), "{stage}{choose_singh}")
  expect singh.has_own_field() and singh.board.report.conceded == 6
  expect reopened(side(), "{stage}{choose_okafor}").board.field == Field.standard()
  expect reopened(side(), stage).board.report.conceded == 13
}
