// These tests run the real main on a fake terminal. Time is simulated, so waiting takes no time.
import io
import tasks
import ./book { Book, Change }
import ./field { Field }
import ./ground { Spot }
import ./names { Name }
import ./plan { Plan }
import ./shots
import ./testing/books { load, save_as_spelled, setting, slot }
import ./testing/fields { placed }
import ./testing/keys { choose_only_batter, choose_singh, ctrl_c, down, end, up }
import ./testing/sheets { side, singh_csv }
import ./testing/windows { two_windows, wait_half_a_second }

with main

test "q quits, and the terminal is put back" {
  // If the q were lost, the program would rightly keep running.
  run_as_written()
  Stdin.after(1s, "3h")
  Stdin.after(2s, "q")
  expect main() == 0 and Terminal.mode is :normal
  expect Stdout.out.contains("okafor, right-handed, 2 shots")
}

test "Ctrl-C isn't a success" {
  run_as_written()
  expect run_typing(ctrl_c) == 130
}

test "the terminal is put back after SIGTERM" {
  run_as_written()  // If the signal were lost, the program would rightly keep running.
  Signals.after(1s, :term)
  _ = main()
  expect Terminal.mode is :normal and Signals.exit_signal == :term
}

test "it says so if there's no terminal" {
  Terminal.attached = false
  expect main() == 1 and Log.lines.any(line => line.contains("can't use the terminal"))
}

test "a mistake in the shots is reported, with its line" {
  run_as_written()
  Fs.files["okafor.csv"] = copy "direction,distance,height\n400,80,0\n".bytes
  expect main() == 1
  expect Log.lines == ["fieldsetter: okafor.csv: line 2: the direction must be 0 to 360 degrees"]
}

test "a mistake in a side's batters or hands is reported, with its line" {
  run_as_written()
  (line, reason) = each(
    ("SINGH,right,,10,10,0", "an earlier line gives this batter the other hand"),
    ("Reid,both,,10,10,0", "the hand must be right, left, r, l or blank"),
    (",right,,10,10,0", "the batter can't be blank"),
  )

  io.save("okafor.csv", "{sheets.side_csv}{line}\n")
  expect main() == 1 and Log.lines == ["fieldsetter: okafor.csv: line 9: {reason}"]
}

test "it says so if the shots are missing" {
  Fs.files.clear()
  expect main() == 1 and Log.lines.any(line => line.contains("can't read the shots"))
}

test "--left-handed starts with the field mirrored" {
  run_as_written()
  Env.arguments = ["--left-handed", "okafor.csv"]
  expect run_typing("q") == 0 and Stdout.out.contains("okafor, left-handed")
}

test "--fields names the file that's read and saved" {
  run_as_written()
  Env.arguments = ["--fields", "club.json", "okafor.csv"]
  for _ in 0..2 { expect run_typing("3hq") == 0 }

  expect load("club.json").field_for("Anyone", "Powerplay").spots[2].off == 30
  expect not Fs.files.has("fields.json")
}

test "names that differ only in an accent stay apart in a sheet that isn't UTF-8" {
  header = "batter,direction,distance,height\n"
  io.save("okafor.csv", concat([header, "M", [0xfc], "ller,1,2,3\nM", [0xf6], "ller,1,2,3\n"]))
  run_as_written()
  Stdin.after(2s, "\rq")
  expect run_typing("a") == 0 and Stdout.out.contains("Müller") and Stdout.out.contains("Möller")
}

test "a sheet with ditto marks is refused, with the line where they begin" {
  run_as_written()
  io.save(
    "okafor.csv",
    """
      batter,hand,bowler,direction,distance,height
      Okafor,r,P,40,80,0
      ",r,P,90,80,0
      ",r,P,120,80,0
      """,
  )

  reason = "a cell seems to have swallowed a line, and a stray quote may be the cause"
  expect main() == 1 and Log.lines == ["fieldsetter: okafor.csv: line 3: {reason}"]
}

const look_alikes_csv = """
  batter,hand,bowler,direction,distance,height
  O’Brien,left,O'Neill,250,70,0
  O'Brien,,O’Neill,270,40,0
  Da Silva,left,,305,52,9
  Da\u{a0}Silva,,,270,40,0
  Da  Silva,,,20,45,0

  """

test "a batter is one person, whichever apostrophe or spaces the name has" {
  run_as_written()
  screen = words_shown(look_alikes_csv, "a")
  expect screen.contains("All batters 5 7 usual") and screen.count(" left ") == 2
  expect screen.contains("O’Brien left 2 4 usual") and screen.contains("Da Silva left 3 3 usual")

  io.save("okafor.csv", "{look_alikes_csv}O‘Brien,right,,10,10,0\n")
  expect run_typing("q") == 1
  expect Log.lines.any(line => line.contains("line 7: an earlier line gives"))
}

test "a bowler is one person, whichever apostrophe the name has" {
  run_as_written()
  screen = words_shown(look_alikes_csv, "bnO'Neill\ro")
  expect screen.contains("All batters, 2 of 5 shots") and screen.contains("Saves 2 of 6")
  expect words_shown(look_alikes_csv, "bnO’Neill\r").contains("already in the list")
}

// This is what s and Enter give a left-hander whose shot is 250,70,0.
fn suggested_field() -> Field {
  var current = Plan.new(Book.starter(), shots.parse(singh_csv) catch e { panic("{e}") })
  current.suggest(none)
  current.accept_suggestion()
  current.board.field
}

test "of two own fields for one batter the first counts, and x drops both" {
  run_as_written()
  save_as_spelled([
    setting("O'Neill", "Powerplay", Field.standard()),
    setting("O’Neill", "Powerplay", Field.standard()),
    setting("Anyone", "Powerplay", suggested_field(), batter: "o’brien"),
    setting("Anyone", "Powerplay", placed(8, -23, -40), batter: "o'brien"),
  ])

  sheet = "batter,hand,direction,distance,height\nO’Brien,left,250,70,0\nO'Brien,left,250,70,0\n"
  screen = words_shown(sheet, "a")
  expect screen.contains("O’Brien left 2 0 own") and not screen.contains("O'Brien")
  expect words_shown(sheet, "{choose_only_batter}xa").contains("O’Brien left 2 8 usual")
  expect words_shown(sheet, "a").contains("O’Brien left 2 8 usual")

  bowlers = words_shown(sheet, "b")
  expect bowlers.contains("O'Neill") and bowlers.contains("O’Neill")
}

test "a change to one of two saved spellings never lands on the other, once the first has gone" {
  names: List<Name> = ["O'Neill", "O’Neill"]
  var changes = List<Change>()
  for bowler in names {
    for stage in names {
      changes.push(setting(bowler, stage, Field.standard()))
      changes.push(setting(bowler, stage, Field.standard(), batter: "singh"))
    }
  }

  save_as_spelled(changes)
  before = load("fields.json")

  // One window deletes the second bowler or stage, as the other changes something of it.
  (list, other_list) = each(("b", "t"), ("t", "b"))
  var windows = two_windows(side())
  windows[0].press("{list}{end}dy")
  windows[1].press("{list}{end}\r{other_list}{end}{up}\r")
  windows[1].press(each("3h", "{choose_singh}3h", "{choose_singh}x", "r5\r", "{list}dy"))
  wait_half_a_second(edit windows)

  after = load("fields.json")
  expect after.saved_field("O'Neill", "O'Neill") == before.saved_field("O'Neill", "O'Neill")
  expect after.own_field(slot("singh", "O'Neill", "O'Neill")) == Field.standard()
  expect list == "b" or after.stages["O'Neill"] == before.stages["O'Neill"]
}

const czech_and_irish_csv = """
  batter,hand,bowler,direction,distance,height
  O’Brien,left,O’Neill,250,70,0
  Šimek,left,,250,70,0

  """

fn saved_on_windows() -> List<u8> {
  czech_and_irish_csv.bytes.replace("’", [0x92]).replace("Š", [0x8a])
}

test "a sheet in Windows-1252 keeps its names" {
  run_as_written()
  screen = words_shown(saved_on_windows(), "a")
  expect screen.contains("O’Brien left 1") and screen.contains("Šimek left 1")
  expect words_shown(saved_on_windows(), "bn{each("O'Neill", "O’Neill")}\ro")
    .contains("All batters, 1 of 2 shots")
}

test "own fields that were saved from a sheet in either encoding are found from both" {
  run_as_written()
  (irish, czech) = each(("o\u{92}brien", "\u{8a}imek"), ("o’brien", "šimek"))
  save_as_spelled([
    setting("Anyone", "Powerplay", suggested_field(), batter: irish),
    setting("Anyone", "Powerplay", suggested_field(), batter: czech),
  ])
  sheet = if each(true, false) { saved_on_windows() } else { copy czech_and_irish_csv.bytes }
  screen = words_shown(sheet, "a")
  expect screen.contains("O’Brien left 1 0 own") and screen.contains("Šimek left 1 0 own")
}

test "a heading may have plain spaces around it, but isn't read with a no-break one" {
  run_as_written()
  (space, hand) = each(("\u{a0}", "right"), (" ", "left"))
  sheet = "batter,hand{space},direction,distance,height\nSingh,left,250,70,0\n"
  expect words_shown(sheet, "a").contains("Singh {hand} 1")
}

test "with either of two saved spellings of a bowler, o finds the shots off both" {
  run_as_written()
  save_as_spelled([
    setting("O'Neill", "Powerplay", Field.standard()),
    setting("O’Neill", "Powerplay", Field.standard()),
  ])

  sheet = """
    batter,hand,bowler,direction,distance,height
    Singh,left,O'Neill,250,70,0
    Singh,,O’Neill,270,40,0
    Singh,,Patel,20,45,0
    """
  (keys, bowler) = each(("ob{down}\r", "O'Neill"), ("ob{end}\r", "O’Neill"))
  screen = words_shown(sheet, keys)
  expect screen.starts_with("All batters, 2 of 3 shots {bowler} bowling")
  expect screen.contains("Saves 2 of 6")
}

test "a tab or a line break inside a name counts as a space" {
  run_as_written()
  sheet = """
    batter,hand,direction,distance,height
    Da Silva,left,250,70,0
    Da\tSilva,,270,40,0
    "Da
    Silva",,270,40,0
    """
  screen = words_shown(sheet, "a")
  expect screen.contains("All batters 3 4 usual") and screen.contains("Da Silva left 3 4 usual")
  expect screen.count("Silva") == 1
}

test "-l and -f are the short options, and the title has the sheet's name without its folder" {
  run_as_written()
  io.make_folders("club")
  io.save("club/Okafor 2026.csv", "direction,distance,height\n312,80,0\n")
  Env.arguments = ["-l", "-f", "north.json", "club/Okafor 2026.csv"]
  ran = run_while(() => {
    expect screen_now().starts_with("Okafor 2026, left-handed, 1 shot ")
    expect screen_now().contains("Saves 4 of 4 runs")
    Stdin.after(0s, "3LKq")
  })

  expect ran.exit_code == 0
  expect load("north.json").field_for("Anyone", "Powerplay").spots[2]
    == Spot { off: 25, forward: -1 }
  expect not Fs.files.has("fields.json")
}

test "q only closes the list of shots or the help, and the next q quits" {
  run_as_written()
  ran = run_while(() => {
    before = screen_now()
    for key in ["v", "?"] {
      Stdin.after(0s, key)
      _ = tasks.sleep(1s)
      expect screen_now() != before
      Stdin.after(0s, "q")
      _ = tasks.sleep(1s)
      expect screen_now() == before
    }

    Stdin.after(0s, "q")
  })

  expect ran.exit_code == 0
  expect not Fs.files.has("fields.json")
}
