// One person is one person, however their name is spelled or encoded. Most of these run the real
// main. The same rule is tried on generated spellings in names.tests.
import io
import ../book { Book, Change }
import ../field { Field }
import ../main { run_typing, words_shown }
import ../names { Name }
import ../plan { Plan }
import ../shots
import ../testing/books { load, save_as_spelled, setting, slot }
import ../testing/fields { placed }
import ../testing/keys { choose_only_batter, choose_singh, down, end, up }
import ../testing/sheets { side, singh_csv }
import ../testing/windows { two_windows, wait_half_a_second }

with main

const look_alikes_csv = """
  batter,hand,bowler,direction,distance,height
  O’Brien,left,O'Neill,250,70,0
  O'Brien,,O’Neill,270,40,0
  Da Silva,left,,305,52,9
  Da\u{a0}Silva,,,270,40,0
  Da  Silva,,,20,45,0

  """

test "a batter is one person, whichever apostrophe or spaces the name has" {
  run_as_written()
  screen = words_shown(look_alikes_csv, "a")
  expect screen.contains("All batters 5 7 usual") and screen.count(" left ") == 2
  expect screen.contains("O’Brien left 2 4 usual") and screen.contains("Da Silva left 3 3 usual")

  io.save("okafor.csv", "{look_alikes_csv}O‘Brien,right,,10,10,0\n")
  expect run_typing("q") == 1
  expect Log.lines.any(line => line.contains("line 7: an earlier line gives"))
}

test "a bowler is one person, whichever apostrophe the name has" {
  run_as_written()
  screen = words_shown(look_alikes_csv, "bnO'Neill\ro")
  expect screen.contains("All batters, 2 of 5 shots") and screen.contains("Saves 2 of 6")
  expect words_shown(look_alikes_csv, "bnO’Neill\r").contains("already in the list")
}

test "a tab or a line break inside a name counts as a space" {
  run_as_written()
  sheet = """
    batter,hand,direction,distance,height
    Da Silva,left,250,70,0
    Da\tSilva,,270,40,0
    "Da
    Silva",,270,40,0
    """
  screen = words_shown(sheet, "a")
  expect screen.contains("All batters 3 4 usual") and screen.contains("Da Silva left 3 4 usual")
  expect screen.count("Silva") == 1
}

const czech_and_irish_csv = """
  batter,hand,bowler,direction,distance,height
  O’Brien,left,O’Neill,250,70,0
  Šimek,left,,250,70,0

  """

fn saved_on_windows() -> List<u8> {
  czech_and_irish_csv.bytes.replace("’", [0x92]).replace("Š", [0x8a])
}

test "a sheet in Windows-1252 keeps its names" {
  run_as_written()
  screen = words_shown(saved_on_windows(), "a")
  expect screen.contains("O’Brien left 1") and screen.contains("Šimek left 1")
  expect words_shown(saved_on_windows(), "bn{each("O'Neill", "O’Neill")}\ro")
    .contains("All batters, 1 of 2 shots")
}

test "names that differ only in an accent stay apart in a sheet that isn't UTF-8" {
  header = "batter,direction,distance,height\n"
  io.save("okafor.csv", concat([header, "M", [0xfc], "ller,1,2,3\nM", [0xf6], "ller,1,2,3\n"]))
  run_as_written()
  Stdin.after(2s, "\rq")
  expect run_typing("a") == 0 and Stdout.out.contains("Müller") and Stdout.out.contains("Möller")
}

// This is what s and Enter give a left-hander whose shot is 250,70,0.
fn suggested_field() -> Field {
  var current = Plan.new(Book.starter(), shots.parse(singh_csv) catch e { panic("{e}") })
  current.suggest(none)
  current.accept_suggestion()
  current.board.field
}

test "own fields that were saved from a sheet in either encoding are found from both" {
  run_as_written()
  (irish, czech) = each(("o\u{92}brien", "\u{8a}imek"), ("o’brien", "šimek"))
  save_as_spelled([
    setting("Anyone", "Powerplay", suggested_field(), batter: irish),
    setting("Anyone", "Powerplay", suggested_field(), batter: czech),
  ])
  sheet = if each(true, false) { saved_on_windows() } else { copy czech_and_irish_csv.bytes }
  screen = words_shown(sheet, "a")
  expect screen.contains("O’Brien left 1 0 own") and screen.contains("Šimek left 1 0 own")
}

test "of two own fields for one batter the first counts, and x drops both" {
  run_as_written()
  save_as_spelled([
    setting("O'Neill", "Powerplay", Field.standard()),
    setting("O’Neill", "Powerplay", Field.standard()),
    setting("Anyone", "Powerplay", suggested_field(), batter: "o’brien"),
    setting("Anyone", "Powerplay", placed(8, -23, -40), batter: "o'brien"),
  ])

  sheet = "batter,hand,direction,distance,height\nO’Brien,left,250,70,0\nO'Brien,left,250,70,0\n"
  screen = words_shown(sheet, "a")
  expect screen.contains("O’Brien left 2 0 own") and not screen.contains("O'Brien")
  expect words_shown(sheet, "{choose_only_batter}xa").contains("O’Brien left 2 8 usual")
  expect words_shown(sheet, "a").contains("O’Brien left 2 8 usual")

  bowlers = words_shown(sheet, "b")
  expect bowlers.contains("O'Neill") and bowlers.contains("O’Neill")
}

test "with either of two saved spellings of a bowler, o finds the shots off both" {
  run_as_written()
  save_as_spelled([
    setting("O'Neill", "Powerplay", Field.standard()),
    setting("O’Neill", "Powerplay", Field.standard()),
  ])

  sheet = """
    batter,hand,bowler,direction,distance,height
    Singh,left,O'Neill,250,70,0
    Singh,,O’Neill,270,40,0
    Singh,,Patel,20,45,0
    """
  (keys, bowler) = each(("ob{down}\r", "O'Neill"), ("ob{end}\r", "O’Neill"))
  screen = words_shown(sheet, keys)
  expect screen.starts_with("All batters, 2 of 3 shots {bowler} bowling")
  expect screen.contains("Saves 2 of 6")
}

test "a change to one of two saved spellings never lands on the other, once the first has gone" {
  names: List<Name> = ["O'Neill", "O’Neill"]
  var changes = List<Change>()
  for bowler in names {
    for stage in names {
      changes.push(setting(bowler, stage, Field.standard()))
      changes.push(setting(bowler, stage, Field.standard(), batter: "singh"))
    }
  }

  save_as_spelled(changes)
  before = load("fields.json")

  // One window deletes the second bowler or stage, as the other changes something of it.
  (list, other_list) = each(("b", "t"), ("t", "b"))
  var windows = two_windows(side())
  windows[0].press("{list}{end}dy")
  windows[1].press("{list}{end}\r{other_list}{end}{up}\r")
  windows[1].press(each("3h", "{choose_singh}3h", "{choose_singh}x", "r5\r", "{list}dy"))
  wait_half_a_second(edit windows)

  after = load("fields.json")
  expect after.saved_field("O'Neill", "O'Neill") == before.saved_field("O'Neill", "O'Neill")
  expect after.own_field(slot("singh", "O'Neill", "O'Neill")) == Field.standard()
  expect list == "b" or after.stages["O'Neill"] == before.stages["O'Neill"]
}
