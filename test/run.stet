// Types into the built program, PROGRAM, on a terminal of its own, and checks what it draws and
// saves.
import exec
import io
import net
import settings
import tasks
import extra/tui

const down = "\x1b[B"

// Plays the program's output on `screen`, which is a terminal emulator, until that shows `text`.
fn wait_for(terminal: net.Conn, edit screen: tui.Pane, text: Str) {
  while not screen.frame(0).text().contains(text) {
    output = tasks.limit_waits(60s, () => terminal.next()) catch _ { none }
    _ = screen.push(output else panic("it didn't show {text}, but {screen.frame(0).text()}"))
  }
}

// Starts the program, gives `act` its terminal and its screen, and then quits.
fn run_while<E>(act: fn(net.Conn, edit tui.Pane) fails E) {
  program = settings.program("PROGRAM") else panic("PROGRAM isn't set")
  options = exec.Start {
    input: :terminal,
    output: :terminal,
    rows: 24,
    columns: 80,
    input_permit: exec.any_input(),
  }

  :started(child) = exec.start("{program} shots.csv", options) else panic("it didn't start")
  terminal = Exec.stream(child, :input) else panic("it has no terminal")
  var screen = tui.Pane.new(80, 24, 0)
  act(terminal, edit screen)
  terminal.add("q".bytes)

  // Read to the end, since it can't end while the terminal's buffer is full.
  while tasks.limit_waits(60s, () => terminal.next()) is not none {}
  if not exec.wait_for_end(child) is :exited(0) { panic("it didn't end cleanly") }
}

// For each step, types its keys and waits for its text.
fn play(steps: [(Str, Str)]) {
  run_while((terminal, edit screen) => {
    for (keys, text) in steps {
      terminal.add(keys.bytes)
      wait_for(terminal, edit screen, text)
    }
  })
}

// Each scenario starts with a sheet, and no saved fields.
fn start_afresh(sheet: Str) {
  io.remove("fields.json")
  io.save("shots.csv", sheet)
}

// This is far more than any batter plays in a career.
fn many_shots(batters: Size? = none) -> Text {
  var text = if batters is none { "" } else { "batter,hand,bowler," }
  text.add("direction,distance,height\n")
  for shot in 0..50_000 {
    if batters is some(count) {
      batter = shot % count
      text.add("Batter {batter},{["left", "right"][batter % 2]},{["Patel", "Jones"][shot % 2]},")
    }

    text.add("{shot * 7 % 360},{shot * 13 % 91},{if shot % 4 == 0 { shot % 19 } else { 0 }}\n")
  }

  text
}

fn a_field_comes_back_in_the_next_run() {
  start_afresh("direction,distance,height\n40,80,0\n90,40,0\n")
  play([("", "Saves 2 of 6 runs"), ("4jj", "Saves 6 of 6 runs")])
  play([("", "Saves 6 of 6 runs")])
}

fn one_batter_may_have_many_shots() {
  start_afresh(many_shots())
  play([
    ("", "50,000 shots"),
    ("s", "+ Move"),
    ("\rm", "left-handed"),
    ("v", "Outcome"),
    ("vb", "Bowlers"),
    ("\rm", "right-handed"),
    ("s", "+ Move"),
    ("e", "in 3 of 3 stages."),
  ])
}

fn a_side_may_have_many_shots(batters: Size) {
  start_afresh(many_shots(batters))
  play([
    ("", "All batters, 50,000 shots"),
    ("bnPatel\ro", "25,000 of 50,000 shots"),
    ("s", "+ Move"),
    ("e", "in 3 of 3 stages."),
    ("a", "Concedes"),
    ("{down}\r", "Batter 0, left-handed"),
    ("9j", "own field"),
    ("x", "Back to the usual field"),
    ("u", "own field"),
  ])

  play([("", "usual field"), ("b{down}\ra{down}\r", "own field")])
}

fn an_own_field_outlasts_a_deleted_file_and_a_new_encoding() {
  sheet = many_shots(50_000)
  start_afresh(sheet.replace("Batter ", "O'Šimek "))
  play([("", "50,000 shots"), ("a{down}\r9j", "own field")])

  run_while((terminal, edit screen) => {
    wait_for(terminal, edit screen, "50,000 shots")
    io.remove("fields.json")
  })

  // The sheet is saved again on Windows, with a blank row at the top.
  io.save("shots.csv", concat([
    ",,\n",
    sheet.bytes.replace("Batter ", concat(["O", [0x92, 0x8a], "imek", [0xa0]])),
  ]))
  play([("", "50,000 shots"), ("a{down}\r", "O’Šimek"), ("", "own field")])
}

fn main() {
  a_field_comes_back_in_the_next_run()
  one_batter_may_have_many_shots()
  a_side_may_have_many_shots(batters: 11)
  a_side_may_have_many_shots(batters: 50_000)  // There's a new batter on every line.
  an_own_field_outlasts_a_deleted_file_and_a_new_encoding()
}
