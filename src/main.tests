// Quitting, the options, and opening a sheet. These run the real main, on the machine in
// main.fakes. The other tests of the whole program are in features/, by subject.
import io
import tasks
import ./ground { Spot }
import ./testing/books { load }
import ./testing/keys { ctrl_c }
import ./testing/sheets

with main

test "q quits, and the terminal is put back" {
  // If the q were lost, the program would rightly keep running.
  run_as_written()
  Stdin.after(1s, "3h")
  Stdin.after(2s, "q")
  expect main() == 0 and Terminal.mode is :normal
  expect Stdout.out.contains("okafor, right-handed, 2 shots")
}

test "q only closes the list of shots or the help, and the next q quits" {
  run_as_written()
  ran = run_while(() => {
    before = screen_now()
    for key in ["v", "?"] {
      Stdin.after(0s, key)
      _ = tasks.sleep(1s)
      expect screen_now() != before
      Stdin.after(0s, "q")
      _ = tasks.sleep(1s)
      expect screen_now() == before
    }

    Stdin.after(0s, "q")
  })

  expect ran.exit_code == 0
  expect not Fs.files.has("fields.json")
}

test "Ctrl-C isn't a success" {
  run_as_written()
  expect run_typing(ctrl_c) == 130
}

test "the terminal is put back after SIGTERM" {
  run_as_written()  // If the signal were lost, the program would rightly keep running.
  Signals.after(1s, :term)
  _ = main()
  expect Terminal.mode is :normal and Signals.exit_signal == :term
}

test "it says so if there's no terminal" {
  Terminal.attached = false
  expect main() == 1 and Log.lines.any(line => line.contains("can't use the terminal"))
}

test "--left-handed starts with the field mirrored" {
  run_as_written()
  Env.arguments = ["--left-handed", "okafor.csv"]
  expect run_typing("q") == 0 and Stdout.out.contains("okafor, left-handed")
}

test "--fields names the file that's read and saved" {
  run_as_written()
  Env.arguments = ["--fields", "club.json", "okafor.csv"]
  for _ in 0..2 { expect run_typing("3hq") == 0 }

  expect load("club.json").field_for("Anyone", "Powerplay").spots[2].off == 30
  expect not Fs.files.has("fields.json")
}

test "-l and -f are the short options, and the title has the sheet's name without its folder" {
  run_as_written()
  io.make_folders("club")
  io.save("club/Okafor 2026.csv", "direction,distance,height\n312,80,0\n")
  Env.arguments = ["-l", "-f", "north.json", "club/Okafor 2026.csv"]
  ran = run_while(() => {
    expect screen_now().starts_with("Okafor 2026, left-handed, 1 shot ")
    expect screen_now().contains("Saves 4 of 4 runs")
    Stdin.after(0s, "3LKq")
  })

  expect ran.exit_code == 0
  expect load("north.json").field_for("Anyone", "Powerplay").spots[2]
    == Spot { off: 25, forward: -1 }
  expect not Fs.files.has("fields.json")
}

test "it says so if the shots are missing" {
  Fs.files.clear()
  expect main() == 1 and Log.lines.any(line => line.contains("can't read the shots"))
}

test "a mistake in the shots is reported, with its line" {
  run_as_written()
  Fs.files["okafor.csv"] = copy "direction,distance,height\n400,80,0\n".bytes
  expect main() == 1
  expect Log.lines == ["fieldsetter: okafor.csv: line 2: the direction must be 0 to 360 degrees"]
}

test "a mistake in a side's batters or hands is reported, with its line" {
  run_as_written()
  (line, reason) = each(
    ("SINGH,right,,10,10,0", "an earlier line gives this batter the other hand"),
    ("Reid,both,,10,10,0", "the hand must be right, left, r, l or blank"),
    (",right,,10,10,0", "the batter can't be blank"),
  )

  io.save("okafor.csv", "{sheets.side_csv}{line}\n")
  expect main() == 1 and Log.lines == ["fieldsetter: okafor.csv: line 9: {reason}"]
}

test "a sheet with ditto marks is refused, with the line where they begin" {
  run_as_written()
  io.save(
    "okafor.csv",
    """
      batter,hand,bowler,direction,distance,height
      Okafor,r,P,40,80,0
      ",r,P,90,80,0
      ",r,P,120,80,0
      """,
  )

  reason = "a cell seems to have swallowed a line, and a stray quote may be the cause"
  expect main() == 1 and Log.lines == ["fieldsetter: okafor.csv: line 3: {reason}"]
}

test "a heading may have plain spaces around it, but isn't read with a no-break one" {
  run_as_written()
  (space, hand) = each(("\u{a0}", "right"), (" ", "left"))
  sheet = "batter,hand{space},direction,distance,height\nSingh,left,250,70,0\n"
  expect words_shown(sheet, "a").contains("Singh {hand} 1")
}
