// Types into the built program, PROGRAM, on a terminal of its own, and checks what it draws and
// saves.
import exec
import io
import net
import settings
import tasks
import extra/tui

// Plays the program's output on `screen`, which is a terminal emulator, until that shows `text`.
fn wait_for(terminal: net.Conn, edit screen: tui.Pane, text: Str) {
  while not screen.frame(0).text().contains(text) {
    output = tasks.limit_waits(60s, () => terminal.next()) catch _ { none }
    _ = screen.push(output else panic("it didn't show {text}, but {screen.frame(0).text()}"))
  }
}

// For each step, types its keys and waits for its text. Then quits, right after deleting the file
// of fields if it's asked to.
fn play(steps: [(Str, Str)], deletes_fields: Bool = false) {
  program = settings.program("PROGRAM") else panic("PROGRAM isn't set")
  options = exec.Start {
    input: :terminal,
    output: :terminal,
    rows: 24,
    columns: 80,
    input_permit: exec.any_input(),
  }

  :started(child) = exec.start("{program} shots.csv", options) else panic("it didn't start")
  terminal = Exec.stream(child, :input) else panic("it has no terminal")
  var screen = tui.Pane.new(80, 24, 0)
  for (keys, text) in steps {
    terminal.add(keys.bytes)
    wait_for(terminal, edit screen, text)
  }

  if deletes_fields { io.remove("fields.json") }
  terminal.add("q".bytes)

  // Read to the end, since it can't end while the terminal's buffer is full.
  while tasks.limit_waits(60s, () => terminal.next()) is not none {}
  if not exec.wait_for_end(child) is :exited(0) { panic("it didn't end cleanly") }
}

// This is far more than any batter plays in a career.
fn many_shots(batters: Size? = none) -> Text {
  var text = if batters is none { "" } else { "batter,hand,bowler," }
  text.add("direction,distance,height\n")
  for shot in 0..50_000 {
    if batters is some(count) {
      batter = shot % count
      text.add("Batter {batter},{["left", "right"][batter % 2]},{["Patel", "Jones"][shot % 2]},")
    }

    text.add("{shot * 7 % 360},{shot * 13 % 91},{if shot % 4 == 0 { shot % 19 } else { 0 }}\n")
  }

  text
}

fn main() {
  io.save("shots.csv", "direction,distance,height\n40,80,0\n90,40,0\n")
  play([("", "Saves 2 of 6 runs"), ("4jj", "Saves 6 of 6 runs")])

  // The next run starts with the field that the last one left.
  play([("", "Saves 6 of 6 runs")])

  io.save("shots.csv", many_shots())
  play([
    ("", "50,000 shots"),
    ("s", "+ Move"),
    ("\rm", "left-handed"),
    ("v", "Outcome"),
    ("vb", "Bowlers"),
    ("\rm", "right-handed"),
    ("s", "+ Move"),
    ("e", "in 3 of 3 stages."),
  ])

  // The second sheet has a new batter on every line.
  for batters in [11, 50_000] {
    io.remove("fields.json")
    io.save("shots.csv", many_shots(batters))
    play([
      ("", "All batters, 50,000 shots"),
      ("bnPatel\ro", "25,000 of 50,000 shots"),
      ("s", "+ Move"),
      ("e", "in 3 of 3 stages."),
      ("a", "Concedes"),
      ("\x1b[B\r", "Batter 0, left-handed"),
      ("9j", "own field"),
      ("x", "Back to the usual field"),
      ("u", "own field"),
    ])

    play([("", "usual field"), ("b\x1b[B\ra\x1b[B\r", "own field")])
  }

  // A field outlasts the file being deleted, and the sheet being saved again on Windows.
  sheet = many_shots(50_000)
  io.save("shots.csv", sheet.replace("Batter ", "O'Šimek "))
  play([("", "50,000 shots"), ("a\x1b[B\r9j", "own field")])
  play([("", "50,000 shots")], deletes_fields: true)
  io.save("shots.csv", concat([
    ",,\n",
    sheet.bytes.replace("Batter ", concat(["O", [0x92, 0x8a], "imek", [0xa0]])),
  ]))
  play([("", "50,000 shots"), ("a\x1b[B\r", "O’Šimek"), ("", "own field")])
}
