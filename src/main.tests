// These tests run the real main on a fake terminal. Time is simulated, so waiting takes no time.
import io
import random
import tasks
import ./book { Book, Change }
import ./book_file
import ./field { Field }
import ./ground { Spot }
import ./names { Name }
import ./plan { Plan }
import ./restrictions { Restrictions }
import ./shots
import ./testing/books { book_after, load, save_as_spelled, saved_point, setting, slot }
import ./testing/fields { placed }
import ./testing/keys {
  choose_all, choose_okafor, choose_only_batter, choose_singh, ctrl_c, down, end, home, up,
}
import ./testing/sheets { one_batter, side, singh_csv }
import ./testing/windows { FakeWindow, two_windows, wait_half_a_second }

with main

test "q quits, and the terminal is put back" {
  // If the q were lost, the program would rightly keep running.
  run_as_written()
  Stdin.after(1s, "3h")
  Stdin.after(2s, "q")
  expect main() == 0 and Terminal.mode is :normal
  expect Stdout.out.contains("okafor, right-handed, 2 shots")
}

test "Ctrl-C isn't a success" {
  run_as_written()
  expect run_typing(ctrl_c) == 130
}

test "the terminal is put back after SIGTERM" {
  run_as_written()  // If the signal were lost, the program would rightly keep running.
  Signals.after(1s, :term)
  _ = main()
  expect Terminal.mode is :normal and Signals.exit_signal == :term
}

test "it says so if there's no terminal" {
  Terminal.attached = false
  expect main() == 1 and Log.lines.any(line => line.contains("can't use the terminal"))
}

test "a mistake in the shots is reported, with its line" {
  run_as_written()
  Fs.files["okafor.csv"] = copy "direction,distance,height\n400,80,0\n".bytes
  expect main() == 1
  expect Log.lines == ["fieldsetter: okafor.csv: line 2: the direction must be 0 to 360 degrees"]
}

test "a mistake in a side's batters or hands is reported, with its line" {
  run_as_written()
  (line, reason) = each(
    ("SINGH,right,,10,10,0", "an earlier line gives this batter the other hand"),
    ("Reid,both,,10,10,0", "the hand must be right, left, r, l or blank"),
    (",right,,10,10,0", "the batter can't be blank"),
  )

  io.save("okafor.csv", "{sheets.side_csv}{line}\n")
  expect main() == 1 and Log.lines == ["fieldsetter: okafor.csv: line 9: {reason}"]
}

test "it says so if the shots are missing" {
  Fs.files.clear()
  expect main() == 1 and Log.lines.any(line => line.contains("can't read the shots"))
}

test "--left-handed starts with the field mirrored" {
  run_as_written()
  Env.arguments = ["--left-handed", "okafor.csv"]
  expect run_typing("q") == 0 and Stdout.out.contains("okafor, left-handed")
}

test "--fields names the file that's read and saved" {
  run_as_written()
  Env.arguments = ["--fields", "club.json", "okafor.csv"]
  for _ in 0..2 { expect run_typing("3hq") == 0 }

  expect load("club.json").field_for("Anyone", "Powerplay").spots[2].off == 30
  expect not Fs.files.has("fields.json")
}

test "a field that was saved isn't saved again over another copy's later change" {
  run_as_written()
  ran = run_while(() => {
    Stdin.after(0s, "3h")
    _ = tasks.sleep(1s)
    change = setting("Anyone", "Powerplay", Field.standard())
    book_file.save("fields.json", load("fields.json"), [change])
    Stdin.after(1s, "r1\rq")
  })

  expect ran.exit_code == 0
  expect saved_point("Anyone", "Powerplay").off == 24
  expect load("fields.json").stages["Powerplay"].most_outside_circle == 1
}

fn enter_in_another_copy(rules: Restrictions) {
  change = Change.set_restrictions("Powerplay", rules)
  book_file.save("fields.json", book_after([change]), [change])
}

test "a suggestion keeps to a restriction that was entered in another copy" {
  run_as_written()
  ran = run_while(() => {
    enter_in_another_copy(Restrictions { fewest_close: 1 })
    Stdin.after(1s, "s\rq")
  })

  expect ran.exit_code == 0
  saved = load("fields.json")
  expect saved.stages["Powerplay"].allow(saved.field_for("Anyone", "Powerplay"))
}

test "entering one limit keeps those that were entered in another copy" {
  run_as_written()
  ran = run_while(() => {
    enter_in_another_copy(Restrictions { fewest_close: 1 })
    Stdin.after(1s, "r1\rq")
  })

  expect ran.exit_code == 0
  expect load("fields.json").stages["Powerplay"]
    == Restrictions { most_outside_circle: 1, fewest_close: 1 }
}

// Every kind of change, and some that leave a dialog open while the other window is used.
const commands: List<Text> = [
  "3h",
  "4j",
  "u",
  "c",
  "se",
  "r1\r",
  "r3",
  "r{down}4\r",
  "bnPatel\r",
  "bnpatel\r",
  "bnReid\r",
  "tnSuper\r",
  "tnSUPER\r",
  "b{end}\r",
  "t{end}\r",
  "t{home}\r",
  "bdy",
  "tdy",
  "b{end}",
  "td",
  choose_all,
  choose_okafor,
  choose_singh,
  "x",
  "o",
  "a",
]

fn FakeWindow.run_any_command(edit self, edit rng: random.Rng) {
  @running.app.dialog = none
  @press("")
  @press(commands[rng.below(commands.size)])
}

test "whatever is done in two windows, both soon have the book that's in the file" {
  set_time_limit(120s)
  sheet = if each(true, false) { one_batter([]) } else { side() }
  var rng = random.new(each(0..8)), windows = [FakeWindow.open(sheet), FakeWindow.open(side())]
  for _ in 0..50 {
    used = rng.below(2)
    windows[used].run_any_command(edit rng)
    seen = copy windows[used].plan().book
    is_at_once = rng.below(4) == 0
    if is_at_once { windows[1 - used].run_any_command(edit rng) }
    wait_half_a_second(edit windows)

    saved = book_file.saved_book("fields.json") else Book.starter()
    expect windows.all(window => window.plan().book == saved)

    // When they take turns, nothing is saved or lost that the captain didn't see.
    expect is_at_once or saved == seen
  }
}

test "undo doesn't wipe out a move from another window, and still covers other fields" {
  var windows = two_windows()
  windows[0].press("3ht{down}\r3h")
  wait_half_a_second(edit windows)
  windows[1].press("3h")
  wait_half_a_second(edit windows)
  windows[0].press("ut{up}\ru")
  wait_half_a_second(edit windows)
  expect saved_point("Anyone", "Powerplay").off == 30
  expect saved_point("Anyone", "Middle overs").off == 24
}

test "a window stays at its bowler and stage, even if another spelled them first" {
  var windows = two_windows()
  windows[0].press("bnPatel\rtnSuper\r")
  windows[1].press("bnpatel\rtnsuper\r")
  wait_half_a_second(edit windows)
  expect windows.all(window => window.plan().bowler == "Patel")
  expect windows.all(window => window.plan().stage == "Super")
}

test "a suggestion stays until another window changes the book" {
  var windows = two_windows()
  windows[0].press("r1\rs")
  wait_half_a_second(edit windows)
  expect windows[0].plan().board.suggestion is not none

  windows[1].press("r0\r")
  wait_half_a_second(edit windows)
  expect windows[0].plan().board.suggestion is none
}

test "a window keeps its book if the file goes, is damaged or can't be written" {
  var windows = two_windows()
  windows[0].press("3h")
  wait_half_a_second(edit windows)
  match each(0..3) {
    0 => io.remove("fields.json")
    1 => io.save("fields.json", "shopping list")
    else => Fs.free_bytes = 0
  }

  for _ in 0..2 {
    wait_half_a_second(edit windows)
    windows[0].press("h")
  }

  expect windows[0].plan().board.field.spots[2].off == 33
}

test "an open list of batters follows another window's move" {
  var windows = two_windows(side())
  windows[0].press("a{down}")
  windows[1].press("s\r")
  wait_half_a_second(edit windows)
  expect windows[0].running.app.dialog is :batters(listed, 1) and listed[0].conceded == 9
}

test "two windows that plan for different batters at once keep both fields" {
  var windows = two_windows(side())
  windows[0].press("{choose_okafor}3h")
  windows[1].press("{choose_singh}3ll")
  wait_half_a_second(edit windows)
  for window in windows {
    expect window.plan().book.own_fields.map((_, saved) => saved.spots[2].off) == [27, 30]
  }

  expect saved_point("Anyone", "Powerplay").off == 24
}

test "undo stops at another window's change to this batter's field, and at no other" {
  var windows = two_windows(side())
  windows[0].press("{choose_singh}9j")
  wait_half_a_second(edit windows)
  (batter, can_undo) = each((choose_singh, false), (choose_okafor, true), (choose_all, true))
  windows[1].press("{batter}9j")
  wait_half_a_second(edit windows)
  expect windows[0].running.app.plan.undo() == can_undo
}

test "undo doesn't bring back a dropped field whose stage another window deleted" {
  var windows = two_windows(side())
  windows[0].press("{choose_singh}9jx")
  wait_half_a_second(edit windows)
  windows[1].press("tdy")
  wait_half_a_second(edit windows)
  windows[0].press("tnPowerplay\ru")
  expect not windows[0].plan().has_own_field()
}

test "o follows the bowler that a window turns to when another deletes its own" {
  var windows = two_windows(side())
  windows[0].press("bnPatel\ro")
  wait_half_a_second(edit windows)
  expect windows[0].plan().board.batting.rows.size == 3

  windows[1].press("b{end}dy")
  wait_half_a_second(edit windows)
  expect windows[0].plan().bowler == "Anyone" and windows[0].plan().board.batting.rows.is_empty()
}

test "names that differ only in an accent stay apart in a sheet that isn't UTF-8" {
  header = "batter,direction,distance,height\n"
  io.save("okafor.csv", concat([header, "M", [0xfc], "ller,1,2,3\nM", [0xf6], "ller,1,2,3\n"]))
  run_as_written()
  Stdin.after(2s, "\rq")
  expect run_typing("a") == 0 and Stdout.out.contains("Müller") and Stdout.out.contains("Möller")
}

test "e keeps to another window's restrictions and fields in the other stages" {
  var windows = two_windows(side())
  windows[1].press("t{down}\r9jt{end}\rr0\r")
  wait_half_a_second(edit windows)
  windows[0].press("se")
  wait_half_a_second(edit windows)

  saved = load("fields.json")
  moved = saved.field_for("Anyone", "Powerplay").spots[2]
  expect windows[1].plan().book == saved and moved != Field.standard().spots[2]
  expect saved.field_for("Anyone", "Middle overs")
    == Field.standard().stepped(8, :ahead, 3)?.moved(2, moved)
  expect saved.saved_field("Anyone", "Final overs") is none
}

test "two windows that press e at once, for different batters, keep both moves in every stage" {
  var windows = two_windows(side())
  windows[0].press("{choose_singh}se")
  windows[1].press("8Se")
  made = windows.map(window => window.plan().board.field)
  wait_half_a_second(edit windows)

  saved = load("fields.json")
  expect windows.all(window => window.plan().book == saved)
  for stage in saved.stages.keys() {
    expect saved.own_field(slot("singh", "Anyone", stage)) == made[0]
    expect saved.saved_field("Anyone", stage) == made[1]
  }
}

test "a window writes again a file that it only took up from another, once that one has quit" {
  var windows = two_windows()
  windows[0].press("3h")
  wait_half_a_second(edit windows)
  io.remove("fields.json")
  windows[1].running.save_or_print("fields.json")
  expect saved_point("Anyone", "Powerplay").off == 27
}

test "two windows that change fields at once, as the file goes, keep the old ones and the new" {
  var windows = two_windows(side())
  windows[0].press("3h")
  wait_half_a_second(edit windows)
  io.remove("fields.json")
  windows[each(0, 1)].press("{choose_singh}3l")
  _ = tasks.map(windows.map(window => window.running), running => {
    var quitting = copy running
    quitting.save_or_print("fields.json")
  })

  expect saved_point("Anyone", "Powerplay").off == 27
  expect load("fields.json").own_field(slot("singh", "Anyone", "Powerplay"))?.spots[2].off == 30
}

test "a sheet with ditto marks is refused, with the line where they begin" {
  run_as_written()
  io.save(
    "okafor.csv",
    """
      batter,hand,bowler,direction,distance,height
      Okafor,r,P,40,80,0
      ",r,P,90,80,0
      ",r,P,120,80,0
      """,
  )

  reason = "a cell seems to have swallowed a line, and a stray quote may be the cause"
  expect main() == 1 and Log.lines == ["fieldsetter: okafor.csv: line 3: {reason}"]
}

const look_alikes_csv = """
  batter,hand,bowler,direction,distance,height
  O’Brien,left,O'Neill,250,70,0
  O'Brien,,O’Neill,270,40,0
  Da Silva,left,,305,52,9
  Da\u{a0}Silva,,,270,40,0
  Da  Silva,,,20,45,0

  """

test "a batter is one person, whichever apostrophe or spaces the name has" {
  run_as_written()
  screen = words_shown(look_alikes_csv, "a")
  expect screen.contains("All batters 5 7 usual") and screen.count(" left ") == 2
  expect screen.contains("O’Brien left 2 4 usual") and screen.contains("Da Silva left 3 3 usual")

  io.save("okafor.csv", "{look_alikes_csv}O‘Brien,right,,10,10,0\n")
  expect run_typing("q") == 1
  expect Log.lines.any(line => line.contains("line 7: an earlier line gives"))
}

test "a bowler is one person, whichever apostrophe the name has" {
  run_as_written()
  screen = words_shown(look_alikes_csv, "bnO'Neill\ro")
  expect screen.contains("All batters, 2 of 5 shots") and screen.contains("Saves 2 of 6")
  expect words_shown(look_alikes_csv, "bnO’Neill\r").contains("already in the list")
}

// This is what s and Enter give a left-hander whose shot is 250,70,0.
fn suggested_field() -> Field {
  var current = Plan.new(Book.starter(), shots.parse(singh_csv) catch e { panic("{e}") })
  current.suggest(none)
  current.accept_suggestion()
  current.board.field
}

test "of two own fields for one batter the first counts, and x drops both" {
  run_as_written()
  save_as_spelled([
    setting("O'Neill", "Powerplay", Field.standard()),
    setting("O’Neill", "Powerplay", Field.standard()),
    setting("Anyone", "Powerplay", suggested_field(), batter: "o’brien"),
    setting("Anyone", "Powerplay", placed(8, -23, -40), batter: "o'brien"),
  ])

  sheet = "batter,hand,direction,distance,height\nO’Brien,left,250,70,0\nO'Brien,left,250,70,0\n"
  screen = words_shown(sheet, "a")
  expect screen.contains("O’Brien left 2 0 own") and not screen.contains("O'Brien")
  expect words_shown(sheet, "{choose_only_batter}xa").contains("O’Brien left 2 8 usual")
  expect words_shown(sheet, "a").contains("O’Brien left 2 8 usual")

  bowlers = words_shown(sheet, "b")
  expect bowlers.contains("O'Neill") and bowlers.contains("O’Neill")
}

test "a change to one of two saved spellings never lands on the other, once the first has gone" {
  names: List<Name> = ["O'Neill", "O’Neill"]
  var changes = List<Change>()
  for bowler in names {
    for stage in names {
      changes.push(setting(bowler, stage, Field.standard()))
      changes.push(setting(bowler, stage, Field.standard(), batter: "singh"))
    }
  }

  save_as_spelled(changes)
  before = load("fields.json")

  // One window deletes the second bowler or stage, as the other changes something of it.
  (list, other_list) = each(("b", "t"), ("t", "b"))
  var windows = two_windows(side())
  windows[0].press("{list}{end}dy")
  windows[1].press("{list}{end}\r{other_list}{end}{up}\r")
  windows[1].press(each("3h", "{choose_singh}3h", "{choose_singh}x", "r5\r", "{list}dy"))
  wait_half_a_second(edit windows)

  after = load("fields.json")
  expect after.saved_field("O'Neill", "O'Neill") == before.saved_field("O'Neill", "O'Neill")
  expect after.own_field(slot("singh", "O'Neill", "O'Neill")) == Field.standard()
  expect list == "b" or after.stages["O'Neill"] == before.stages["O'Neill"]
}

const czech_and_irish_csv = """
  batter,hand,bowler,direction,distance,height
  O’Brien,left,O’Neill,250,70,0
  Šimek,left,,250,70,0

  """

fn saved_on_windows() -> List<u8> {
  czech_and_irish_csv.bytes.replace("’", [0x92]).replace("Š", [0x8a])
}

test "a sheet in Windows-1252 keeps its names" {
  run_as_written()
  screen = words_shown(saved_on_windows(), "a")
  expect screen.contains("O’Brien left 1") and screen.contains("Šimek left 1")
  expect words_shown(saved_on_windows(), "bn{each("O'Neill", "O’Neill")}\ro")
    .contains("All batters, 1 of 2 shots")
}

test "own fields that were saved from a sheet in either encoding are found from both" {
  run_as_written()
  (irish, czech) = each(("o\u{92}brien", "\u{8a}imek"), ("o’brien", "šimek"))
  save_as_spelled([
    setting("Anyone", "Powerplay", suggested_field(), batter: irish),
    setting("Anyone", "Powerplay", suggested_field(), batter: czech),
  ])
  sheet = if each(true, false) { saved_on_windows() } else { copy czech_and_irish_csv.bytes }
  screen = words_shown(sheet, "a")
  expect screen.contains("O’Brien left 1 0 own") and screen.contains("Šimek left 1 0 own")
}

test "a heading may have plain spaces around it, but isn't read with a no-break one" {
  run_as_written()
  (space, hand) = each(("\u{a0}", "right"), (" ", "left"))
  sheet = "batter,hand{space},direction,distance,height\nSingh,left,250,70,0\n"
  expect words_shown(sheet, "a").contains("Singh {hand} 1")
}

test "with either of two saved spellings of a bowler, o finds the shots off both" {
  run_as_written()
  save_as_spelled([
    setting("O'Neill", "Powerplay", Field.standard()),
    setting("O’Neill", "Powerplay", Field.standard()),
  ])

  sheet = """
    batter,hand,bowler,direction,distance,height
    Singh,left,O'Neill,250,70,0
    Singh,,O’Neill,270,40,0
    Singh,,Patel,20,45,0
    """
  (keys, bowler) = each(("ob{down}\r", "O'Neill"), ("ob{end}\r", "O’Neill"))
  screen = words_shown(sheet, keys)
  expect screen.starts_with("All batters, 2 of 3 shots {bowler} bowling")
  expect screen.contains("Saves 2 of 6")
}

test "a tab or a line break inside a name counts as a space" {
  run_as_written()
  sheet = """
    batter,hand,direction,distance,height
    Da Silva,left,250,70,0
    Da\tSilva,,270,40,0
    "Da
    Silva",,270,40,0
    """
  screen = words_shown(sheet, "a")
  expect screen.contains("All batters 3 4 usual") and screen.contains("Da Silva left 3 4 usual")
  expect screen.count("Silva") == 1
}

test "-l and -f are the short options, and the title has the sheet's name without its folder" {
  run_as_written()
  io.make_folders("club")
  io.save("club/Okafor 2026.csv", "direction,distance,height\n312,80,0\n")
  Env.arguments = ["-l", "-f", "north.json", "club/Okafor 2026.csv"]
  ran = run_while(() => {
    expect screen_now().starts_with("Okafor 2026, left-handed, 1 shot ")
    expect screen_now().contains("Saves 4 of 4 runs")
    Stdin.after(0s, "3LKq")
  })

  expect ran.exit_code == 0
  expect load("north.json").field_for("Anyone", "Powerplay").spots[2]
    == Spot { off: 25, forward: -1 }
  expect not Fs.files.has("fields.json")
}

test "q only closes the list of shots or the help, and the next q quits" {
  run_as_written()
  ran = run_while(() => {
    before = screen_now()
    for key in ["v", "?"] {
      Stdin.after(0s, key)
      _ = tasks.sleep(1s)
      expect screen_now() != before
      Stdin.after(0s, "q")
      _ = tasks.sleep(1s)
      expect screen_now() == before
    }

    Stdin.after(0s, "q")
  })

  expect ran.exit_code == 0
  expect not Fs.files.has("fields.json")
}
