// These tests run the real main on a fake terminal. Time is simulated, so waiting takes no time.
import io
import json
import random
import sockets { FakeSignals }
import system { FakeDisk, FakeEnv, FakeLog, FakeStdin, FakeStdout }
import tasks
import unix { FakeTerminal }
import extra/tui
import ./app { App }
import ./book { Book, Change }
import ./book_file
import ./field { Field }
import ./ground { Spot }
import ./names { Name }
import ./plan { Plan }
import ./restrictions { Restrictions }
import ./shots
import ./testing/books { book_after, load, save_as_spelled, saved_point, setting, slot }
import ./testing/fields { placed }
import ./testing/keys {
  choose_all, choose_okafor, choose_only_batter, choose_reid, choose_singh, ctrl_c, down, end,
  escape, home, up,
}
import ./testing/sheets { one_batter, side }
import ./testing/windows { FakeWindow, reopened, two_windows, wait_half_a_second }

fn disk_with_shots() -> FakeDisk {
  var disk = FakeDisk.new()
  disk.files["okafor.csv"] = copy "direction,distance,height\n40,80,0\n90,40,0\n".bytes
  disk
}

with Env = FakeEnv { vars: Map(), arguments: ["okafor.csv"] },
  Fs, Disk = disk_with_shots(),
  Log = FakeLog.new(),
  Signals = FakeSignals.new(),
  Stdin = FakeStdin { input: [], stays_open: true },
  Stdout, Console = FakeStdout.new(),
  Terminal = FakeTerminal.new()

// `result` is what `act` returned.
pub data Run<T> { exit_code: u8, result: T }

// Runs main, and `act` a second later, once its screen is up. Something has to make it quit.
pub fn run_while<T: Owned>(act: fn() -> T fails io.Error | json.Error) -> Run<T> {
  Stdout.out.clear()
  (exit_code, result) = tasks.all(
    () => main(),
    () => {
      _ = tasks.sleep(1s)
      act()
    },
  )

  Run { exit_code, result }
}

pub fn run_typing(keys: Str) -> u8 { run_while(() => Stdin.after(0s, keys)).exit_code }

// What a terminal would be showing, after all that the program has written so far.
pub fn screen_now() -> Text {
  var screen = tui.Pane.new(80, 24, 0)
  _ = screen.push(Stdout.out)
  screen.frame(0).text()
}

// Runs main on this sheet, and returns the words that are on the screen after these keys, with
// single spaces. It ends with Ctrl-C, which works in a dialog too.
pub fn words_shown(sheet: [u8], keys: Str) -> Text {
  io.save("okafor.csv", sheet)
  ran = run_while(() => {
    Stdin.after(0s, keys)
    _ = tasks.sleep(1s)
    screen = screen_now()
    Stdin.after(0s, ctrl_c)
    screen
  })

  expect ran.exit_code == 130
  ran.result.words().list().join(" ")
}

test "q quits, and the terminal is put back" {
  // If the q were lost, the program would rightly keep running.
  run_as_written()
  Stdin.after(1s, "3h")
  Stdin.after(2s, "q")
  expect main() == 0 and Terminal.mode is :normal
  expect Stdout.out.contains("okafor, right-handed, 2 shots")
}

test "Ctrl-C isn't a success" {
  run_as_written()
  expect run_typing(ctrl_c) == 130
}

test "the terminal is put back after SIGTERM" {
  run_as_written()  // If the signal were lost, the program would rightly keep running.
  Signals.after(1s, :term)
  _ = main()
  expect Terminal.mode is :normal and Signals.exit_signal == :term
}

test "it says so if there's no terminal" {
  Terminal.attached = false
  expect main() == 1 and Log.lines.any(line => line.contains("can't use the terminal"))
}

test "a mistake in the shots is reported, with its line" {
  run_as_written()
  Fs.files["okafor.csv"] = copy "direction,distance,height\n400,80,0\n".bytes
  expect main() == 1
  expect Log.lines == ["fieldsetter: okafor.csv: line 2: the direction must be 0 to 360 degrees"]
}

test "a mistake in a side's batters or hands is reported, with its line" {
  run_as_written()
  (line, reason) = each(
    ("SINGH,right,,10,10,0", "an earlier line gives this batter the other hand"),
    ("Reid,both,,10,10,0", "the hand must be right, left, r, l or blank"),
    (",right,,10,10,0", "the batter can't be blank"),
  )

  io.save("okafor.csv", "{sheets.side_csv}{line}\n")
  expect main() == 1 and Log.lines == ["fieldsetter: okafor.csv: line 9: {reason}"]
}

test "it says so if the shots are missing" {
  Fs.files.clear()
  expect main() == 1 and Log.lines.any(line => line.contains("can't read the shots"))
}

test "--left-handed starts with the field mirrored" {
  run_as_written()
  Env.arguments = ["--left-handed", "okafor.csv"]
  expect run_typing("q") == 0 and Stdout.out.contains("okafor, left-handed")
}

test "fields and restrictions come back in the next run" {
  run_as_written()
  expect run_typing("r1\rbnPatel\r3hq") == 0
  expect run_typing("b{down}\r3hq") == 0
  expect saved_point("Patel", "Powerplay") == Spot { off: 30, forward: 0 }
  expect saved_point("Anyone", "Powerplay") == Spot { off: 24, forward: 0 }
  expect load("fields.json").stages["Powerplay"].most_outside_circle == 1
}

test "the last move is saved after Ctrl-C or SIGTERM" {
  run_as_written()
  is_signal = each(false, true)
  _ = run_while(() => {
    Stdin.after(0s, "3h")
    if is_signal { Signals.after(10ms, :term) } else { Stdin.after(10ms, ctrl_c) }
  })

  expect saved_point("Anyone", "Powerplay").off == 27
}

test "nothing is written if nothing changes" {
  run_as_written()
  expect run_typing("3smq") == 0 and not Fs.files.has("fields.json")
}

test "fields that can't be saved are flagged, and printed at the end" {
  run_as_written()
  Fs.free_bytes = 0
  Stdin.after(2s, "q")
  expect run_typing("3h") == 1
  expect Stdout.out.contains("Not saved") and Stdout.out.contains(`"off": 27`)
}

test "a file that isn't a book of fields is left alone" {
  run_as_written()
  Fs.files["fields.json"] = copy "shopping list".bytes
  expect run_typing("q") == 1 and Fs.files["fields.json"] == "shopping list"
  expect Log.lines.any(line => line.contains("can't read the saved fields"))
}

test "a file of fields that can't be opened isn't taken for a new book" {
  run_as_written()
  io.make_folders("fields.json")
  expect run_typing("q") == 1
  expect Log.lines.any(line => line.contains("can't read the saved fields"))
}

test "--fields names the file that's read and saved" {
  run_as_written()
  Env.arguments = ["--fields", "club.json", "okafor.csv"]
  for _ in 0..2 { expect run_typing("3hq") == 0 }

  expect load("club.json").field_for("Anyone", "Powerplay").spots[2].off == 30
  expect not Fs.files.has("fields.json")
}

test "a save that failed is made without another key, once there's room" {
  run_as_written()
  Fs.free_bytes = 0
  ran = run_while(() => {
    Stdin.after(0s, "3h")
    _ = tasks.sleep(1s)
    expect not Fs.files.has("fields.json")
    Fs.free_bytes = 1_000_000
    _ = tasks.sleep(1s)
    expect saved_point("Anyone", "Powerplay").off == 27
    Stdin.after(1s, "q")
  })

  expect ran.exit_code == 0
}

test "the warning goes once a save succeeds" {
  var windows = [FakeWindow.open()]
  windows[0].press("3h")
  windows[0].running.app.save_failure = "the disk is full"
  wait_half_a_second(edit windows)
  expect windows[0].running.app.save_failure is none
}

test "a field that was saved isn't saved again over another copy's later change" {
  run_as_written()
  ran = run_while(() => {
    Stdin.after(0s, "3h")
    _ = tasks.sleep(1s)
    change = setting("Anyone", "Powerplay", Field.standard())
    book_file.save("fields.json", load("fields.json"), [change])
    Stdin.after(1s, "r1\rq")
  })

  expect ran.exit_code == 0
  expect saved_point("Anyone", "Powerplay").off == 24
  expect load("fields.json").stages["Powerplay"].most_outside_circle == 1
}

fn enter_in_another_copy(rules: Restrictions) {
  change = Change.set_restrictions("Powerplay", rules)
  book_file.save("fields.json", book_after([change]), [change])
}

test "a suggestion keeps to a restriction that was entered in another copy" {
  run_as_written()
  ran = run_while(() => {
    enter_in_another_copy(Restrictions { fewest_close: 1 })
    Stdin.after(1s, "s\rq")
  })

  expect ran.exit_code == 0
  saved = load("fields.json")
  expect saved.stages["Powerplay"].allow(saved.field_for("Anyone", "Powerplay"))
}

test "entering one limit keeps those that were entered in another copy" {
  run_as_written()
  ran = run_while(() => {
    enter_in_another_copy(Restrictions { fewest_close: 1 })
    Stdin.after(1s, "r1\rq")
  })

  expect ran.exit_code == 0
  expect load("fields.json").stages["Powerplay"]
    == Restrictions { most_outside_circle: 1, fewest_close: 1 }
}

// Every kind of change, and some that leave a dialog open while the other window is used.
const commands: List<Text> = [
  "3h",
  "4j",
  "u",
  "c",
  "se",
  "r1\r",
  "r3",
  "r{down}4\r",
  "bnPatel\r",
  "bnpatel\r",
  "bnReid\r",
  "tnSuper\r",
  "tnSUPER\r",
  "b{end}\r",
  "t{end}\r",
  "t{home}\r",
  "bdy",
  "tdy",
  "b{end}",
  "td",
  choose_all,
  choose_okafor,
  choose_singh,
  "x",
  "o",
  "a",
]

fn FakeWindow.run_any_command(edit self, edit rng: random.Rng) {
  @running.app.dialog = none
  @press("")
  @press(commands[rng.below(commands.size)])
}

test "whatever is done in two windows, both soon have the book that's in the file" {
  set_time_limit(120s)
  sheet = if each(true, false) { one_batter([]) } else { side() }
  var rng = random.new(each(0..8)), windows = [FakeWindow.open(sheet), FakeWindow.open(side())]
  for _ in 0..50 {
    used = rng.below(2)
    windows[used].run_any_command(edit rng)
    seen = copy windows[used].plan().book
    is_at_once = rng.below(4) == 0
    if is_at_once { windows[1 - used].run_any_command(edit rng) }
    wait_half_a_second(edit windows)

    saved = book_file.saved_book("fields.json") else Book.starter()
    expect windows.all(window => window.plan().book == saved)

    // When they take turns, nothing is saved or lost that the captain didn't see.
    expect is_at_once or saved == seen
  }
}

test "undo doesn't wipe out a move from another window, and still covers other fields" {
  var windows = two_windows()
  windows[0].press("3ht{down}\r3h")
  wait_half_a_second(edit windows)
  windows[1].press("3h")
  wait_half_a_second(edit windows)
  windows[0].press("ut{up}\ru")
  wait_half_a_second(edit windows)
  expect saved_point("Anyone", "Powerplay").off == 30
  expect saved_point("Anyone", "Middle overs").off == 24
}

test "a window stays at its bowler and stage, even if another spelled them first" {
  var windows = two_windows()
  windows[0].press("bnPatel\rtnSuper\r")
  windows[1].press("bnpatel\rtnsuper\r")
  wait_half_a_second(edit windows)
  expect windows.all(window => window.plan().bowler == "Patel")
  expect windows.all(window => window.plan().stage == "Super")
}

test "a suggestion stays until another window changes the book" {
  var windows = two_windows()
  windows[0].press("r1\rs")
  wait_half_a_second(edit windows)
  expect windows[0].plan().board.suggestion is not none

  windows[1].press("r0\r")
  wait_half_a_second(edit windows)
  expect windows[0].plan().board.suggestion is none
}

test "a window keeps its book if the file goes, is damaged or can't be written" {
  var windows = two_windows()
  windows[0].press("3h")
  wait_half_a_second(edit windows)
  match each(0..3) {
    0 => io.remove("fields.json")
    1 => io.save("fields.json", "shopping list")
    else => Fs.free_bytes = 0
  }

  for _ in 0..2 {
    wait_half_a_second(edit windows)
    windows[0].press("h")
  }

  expect windows[0].plan().board.field.spots[2].off == 33
}

test "an open list of batters follows another window's move" {
  var windows = two_windows(side())
  windows[0].press("a{down}")
  windows[1].press("s\r")
  wait_half_a_second(edit windows)
  expect windows[0].running.app.dialog is :batters(listed, 1) and listed[0].conceded == 9
}

test "an own field is kept through a run without its batter, and a changed hand isn't" {
  run_as_written()
  io.save("okafor.csv", sheets.side_csv)
  expect run_typing("{choose_singh}s\rmq") == 0
  made = load("fields.json").own_field(slot("singh", "Anyone", "Powerplay"))
  io.save("okafor.csv", "batter,direction,distance,height\nReid,20,45,0\n")
  expect run_typing("{each("", choose_reid)}9jq") == 0

  again = reopened(shots.parse(sheets.side_csv.replace("Singh", " SINGH")), choose_singh)
  expect again.has_own_field() and again.board.field == made and again.board.report.conceded == 6
  expect again.board.batting.hand() is :left
}

test "a move on a sheet with no batter column goes to the usual field" {
  run_as_written()
  io.save("okafor.csv", "hand,direction,distance,height\nleft,312,80,0\n")
  expect run_typing("3lq") == 0
  again = reopened(side(), each("", choose_singh))
  expect again.board.field.spots[2].off == 27 and again.book.own_fields.is_empty()
}

test "two windows that plan for different batters at once keep both fields" {
  var windows = two_windows(side())
  windows[0].press("{choose_okafor}3h")
  windows[1].press("{choose_singh}3ll")
  wait_half_a_second(edit windows)
  for window in windows {
    expect window.plan().book.own_fields.map((_, saved) => saved.spots[2].off) == [27, 30]
  }

  expect saved_point("Anyone", "Powerplay").off == 24
}

test "undo stops at another window's change to this batter's field, and at no other" {
  var windows = two_windows(side())
  windows[0].press("{choose_singh}9j")
  wait_half_a_second(edit windows)
  (batter, can_undo) = each((choose_singh, false), (choose_okafor, true), (choose_all, true))
  windows[1].press("{batter}9j")
  wait_half_a_second(edit windows)
  expect windows[0].running.app.plan.undo() == can_undo
}

test "undo doesn't bring back a dropped field whose stage another window deleted" {
  var windows = two_windows(side())
  windows[0].press("{choose_singh}9jx")
  wait_half_a_second(edit windows)
  windows[1].press("tdy")
  wait_half_a_second(edit windows)
  windows[0].press("tnPowerplay\ru")
  expect not windows[0].plan().has_own_field()
}

test "o follows the bowler that a window turns to when another deletes its own" {
  var windows = two_windows(side())
  windows[0].press("bnPatel\ro")
  wait_half_a_second(edit windows)
  expect windows[0].plan().board.batting.rows.size == 3

  windows[1].press("b{end}dy")
  wait_half_a_second(edit windows)
  expect windows[0].plan().bowler == "Anyone" and windows[0].plan().board.batting.rows.is_empty()
}

test "names that differ only in an accent stay apart in a sheet that isn't UTF-8" {
  header = "batter,direction,distance,height\n"
  io.save("okafor.csv", concat([header, "M", [0xfc], "ller,1,2,3\nM", [0xf6], "ller,1,2,3\n"]))
  run_as_written()
  Stdin.after(2s, "\rq")
  expect run_typing("a") == 0 and Stdout.out.contains("Müller") and Stdout.out.contains("Möller")
}

test "a move in every stage comes back in the next run" {
  run_as_written()
  io.save("okafor.csv", sheets.side_csv)
  expect run_typing("{choose_singh}seq") == 0

  stage = each("t\r", "t{down}\r", "t{end}\r")
  singh = reopened(side(), "{stage}{choose_singh}")
  expect singh.has_own_field() and singh.board.report.conceded == 6
  expect reopened(side(), "{stage}{choose_okafor}").board.field == Field.standard()
  expect reopened(side(), stage).board.report.conceded == 13
}

test "e keeps to another window's restrictions and fields in the other stages" {
  var windows = two_windows(side())
  windows[1].press("t{down}\r9jt{end}\rr0\r")
  wait_half_a_second(edit windows)
  windows[0].press("se")
  wait_half_a_second(edit windows)

  saved = load("fields.json")
  moved = saved.field_for("Anyone", "Powerplay").spots[2]
  expect windows[1].plan().book == saved and moved != Field.standard().spots[2]
  expect saved.field_for("Anyone", "Middle overs")
    == Field.standard().stepped(8, :ahead, 3)?.moved(2, moved)
  expect saved.saved_field("Anyone", "Final overs") is none
}

test "two windows that press e at once, for different batters, keep both moves in every stage" {
  var windows = two_windows(side())
  windows[0].press("{choose_singh}se")
  windows[1].press("8Se")
  made = windows.map(window => window.plan().board.field)
  wait_half_a_second(edit windows)

  saved = load("fields.json")
  expect windows.all(window => window.plan().book == saved)
  for stage in saved.stages.keys() {
    expect saved.own_field(slot("singh", "Anyone", stage)) == made[0]
    expect saved.saved_field("Anyone", stage) == made[1]
  }
}

const singh_csv = "batter,hand,bowler,direction,distance,height\nSingh,left,Patel,250,70,0\n"

// Returns the file, which has the bowler Patel, a new limit and Singh's own field.
fn save_fields_for_singh() -> List<u8> {
  io.save("okafor.csv", singh_csv)
  expect run_typing("bnPatel\rr3\r{choose_only_batter}s\rq") == 0
  io.read("fields.json")
}

test "a file of fields that's deleted is written again before quitting" {
  run_as_written()
  _ = save_fields_for_singh()
  ran = run_while(() => {
    io.remove("fields.json")
    Stdin.after(0s, "q")
  })

  again = reopened(shots.parse(singh_csv), "b{down}\r{choose_only_batter}")
  expect ran.exit_code == 0 and again.board.restrictions.most_outside_circle == 3
  expect again.bowler == "Patel" and again.has_own_field() and again.board.report.conceded == 0
}

test "a file of fields that's deleted is back within a second" {
  run_as_written()
  whole = save_fields_for_singh()
  ran = run_while(() => {
    io.remove("fields.json")
    _ = tasks.sleep(1s)
    expect Fs.files.get("fields.json") == whole
    Stdin.after(0s, "q")
  })

  expect ran.exit_code == 0
}

test "a file of fields that's cut short is flagged and left alone, and the fields are printed" {
  run_as_written()
  whole = save_fields_for_singh()
  ran = run_while(() => {
    io.save("fields.json", whole[..100])
    _ = tasks.sleep(1s)
    expect screen_now().contains("Not saved")
    Stdin.after(0s, "q")
  })

  expect ran.exit_code == 1
  expect Stdout.out.contains(whole) and Fs.files["fields.json"] == whole[..100]
}

test "the warning goes once a file that was cut short is put back" {
  run_as_written()
  whole = save_fields_for_singh()
  ran = run_while(() => {
    io.save("fields.json", whole[..100])
    _ = tasks.sleep(1s)
    expect screen_now().contains("Not saved")
    io.save("fields.json", whole)
    _ = tasks.sleep(1s)
    expect not screen_now().contains("Not saved")
    Stdin.after(0s, "q")
  })

  expect ran.exit_code == 0
}

// What the captain, or anything else on the machine, may do while the program is open.
type Event =
  | step
  | pause
  | delete
  | cut_short(bytes: u8)
  | overwrite
  | put_back
  | deny_access(Bool)
  | fill_disk(Bool)

type Events = List<Event> where it.size <= 10

// What the events so far have done. `before_damage` is none if there was no file then.
data Machine {
  had_file: Bool,
  steps: Size = 0,
  damage: List<u8>? = none,
  before_damage: List<u8>? = none,
}

fn put_file(contents: List<u8>?) {
  if contents is some(bytes) {
    Fs.files["fields.json"] = bytes
  } else {
    _ = Fs.files.swap_remove("fields.json")
  }
}

fn Machine.damage_file(edit self, contents: [u8]) {
  if @damage is none { @before_damage = Fs.files.get("fields.json") }
  @damage = copy contents
  put_file(@damage)
}

fn Machine.undergo(edit self, event: Event) {
  match event {
    :step => {
      Stdin.after(0s, "3H")
      @steps += 1
    }
    :pause => _ = tasks.sleep(1s)
    :delete => {
      put_file(none)
      @damage = none
    }
    :cut_short(bytes) => @damage_file(book_file.contents(@fields()).bytes[..bytes])
    :overwrite => @damage_file("\{}")
    :put_back => if @damage.take() is not none { put_file(@before_damage) }
    :deny_access(is_denied) => Fs.denied = if is_denied { ["fields.json"] } else { [] }
    :fill_disk(is_full) => Fs.free_bytes = if is_full { 0 } else { 1_000_000 }
  }

  _ = tasks.sleep(10ms)
}

// The book that the captain has made. A file to start with has one step in it.
fn Machine.fields(self) -> Book {
  var made = App.new("okafor", Book.starter(), one_batter([]))
  made.selected = 2
  for _ in 0..@steps + if @had_file { 1 } else { 0 } { made.step(:off_side, 1) }
  made.plan.book
}

// Returns true if the captain has fields that the next run wouldn't find. If there's nothing in the
// way of saving them, they have to be there.
fn Machine.is_at_risk(self) -> Bool {
  expect @damage is none or Fs.files.get("fields.json") == @damage
  if not @had_file and @steps == 0 {
    expect Fs.files.get("fields.json") == @damage
    return false
  }

  saved = json.decode_saved<Book>(io.read("fields.json") catch _ { [] }) catch _ { none }
  expect saved == @fields() or @damage is not none or not Fs.denied.is_empty() or Fs.free_bytes == 0
  saved != @fields()
}

test "whatever befalls the file, the fields are in it, or else flagged and then printed" (
  had_file: Bool,
  events: Events,
  is_interrupted: Bool,
) {
  set_time_limit(120s)
  run_as_written()
  if had_file {
    io.save("fields.json", book_file.contents(Machine { had_file }.fields()))
  }

  Run { exit_code, result: machine } = run_while(() => {
    var so_far = Machine { had_file }
    for event in events {
      so_far.undergo(event)
      if event is :pause {
        expect screen_now().contains("Not saved") == so_far.is_at_risk()
      }
    }

    Stdin.after(0s, if is_interrupted { ctrl_c } else { "q" })
    so_far
  })

  is_printed = Stdout.out.contains(book_file.contents(machine.fields()))
  expect is_printed == machine.is_at_risk()
  expect exit_code == if is_printed { 1 } else if is_interrupted { 130 } else { 0 }
}

test "a window writes again a file that it only took up from another, once that one has quit" {
  var windows = two_windows()
  windows[0].press("3h")
  wait_half_a_second(edit windows)
  io.remove("fields.json")
  windows[1].running.save_or_print("fields.json")
  expect saved_point("Anyone", "Powerplay").off == 27
}

test "two windows that change fields at once, as the file goes, keep the old ones and the new" {
  var windows = two_windows(side())
  windows[0].press("3h")
  wait_half_a_second(edit windows)
  io.remove("fields.json")
  windows[each(0, 1)].press("{choose_singh}3l")
  _ = tasks.map(windows.map(window => window.running), running => {
    var quitting = copy running
    quitting.save_or_print("fields.json")
  })

  expect saved_point("Anyone", "Powerplay").off == 27
  expect load("fields.json").own_field(slot("singh", "Anyone", "Powerplay"))?.spots[2].off == 30
}

test "the warning can be seen behind any dialog" {
  run_as_written()
  _ = save_fields_for_singh()
  key = each("a", "b", "r", "v", "?")
  ran = run_while(() => {
    Stdin.after(0s, key)
    io.save("fields.json", "")
    _ = tasks.sleep(1s)
    expect screen_now().contains("Not saved")
    Stdin.after(0s, ctrl_c)
  })

  expect ran.exit_code == 1
}

test "a sheet with ditto marks is refused, with the line where they begin" {
  run_as_written()
  io.save(
    "okafor.csv",
    """
      batter,hand,bowler,direction,distance,height
      Okafor,r,P,40,80,0
      ",r,P,90,80,0
      ",r,P,120,80,0
      """,
  )

  reason = "a cell seems to have swallowed a line, and a stray quote may be the cause"
  expect main() == 1 and Log.lines == ["fieldsetter: okafor.csv: line 3: {reason}"]
}

const look_alikes_csv = """
  batter,hand,bowler,direction,distance,height
  O’Brien,left,O'Neill,250,70,0
  O'Brien,,O’Neill,270,40,0
  Da Silva,left,,305,52,9
  Da\u{a0}Silva,,,270,40,0
  Da  Silva,,,20,45,0

  """

test "a batter is one person, whichever apostrophe or spaces the name has" {
  run_as_written()
  screen = words_shown(look_alikes_csv, "a")
  expect screen.contains("All batters 5 7 usual") and screen.count(" left ") == 2
  expect screen.contains("O’Brien left 2 4 usual") and screen.contains("Da Silva left 3 3 usual")

  io.save("okafor.csv", "{look_alikes_csv}O‘Brien,right,,10,10,0\n")
  expect run_typing("q") == 1
  expect Log.lines.any(line => line.contains("line 7: an earlier line gives"))
}

test "a bowler is one person, whichever apostrophe the name has" {
  run_as_written()
  screen = words_shown(look_alikes_csv, "bnO'Neill\ro")
  expect screen.contains("All batters, 2 of 5 shots") and screen.contains("Saves 2 of 6")
  expect words_shown(look_alikes_csv, "bnO’Neill\r").contains("already in the list")
}

// This is what s and Enter give a left-hander whose shot is 250,70,0.
fn suggested_field() -> Field {
  var current = Plan.new(Book.starter(), shots.parse(singh_csv) catch e { panic("{e}") })
  current.suggest(none)
  current.accept_suggestion()
  current.board.field
}

test "of two own fields for one batter the first counts, and x drops both" {
  run_as_written()
  save_as_spelled([
    setting("O'Neill", "Powerplay", Field.standard()),
    setting("O’Neill", "Powerplay", Field.standard()),
    setting("Anyone", "Powerplay", suggested_field(), batter: "o’brien"),
    setting("Anyone", "Powerplay", placed(8, -23, -40), batter: "o'brien"),
  ])

  sheet = "batter,hand,direction,distance,height\nO’Brien,left,250,70,0\nO'Brien,left,250,70,0\n"
  screen = words_shown(sheet, "a")
  expect screen.contains("O’Brien left 2 0 own") and not screen.contains("O'Brien")
  expect words_shown(sheet, "{choose_only_batter}xa").contains("O’Brien left 2 8 usual")
  expect words_shown(sheet, "a").contains("O’Brien left 2 8 usual")

  bowlers = words_shown(sheet, "b")
  expect bowlers.contains("O'Neill") and bowlers.contains("O’Neill")
}

test "a change to one of two saved spellings never lands on the other, once the first has gone" {
  names: List<Name> = ["O'Neill", "O’Neill"]
  var changes = List<Change>()
  for bowler in names {
    for stage in names {
      changes.push(setting(bowler, stage, Field.standard()))
      changes.push(setting(bowler, stage, Field.standard(), batter: "singh"))
    }
  }

  save_as_spelled(changes)
  before = load("fields.json")

  // One window deletes the second bowler or stage, as the other changes something of it.
  (list, other_list) = each(("b", "t"), ("t", "b"))
  var windows = two_windows(side())
  windows[0].press("{list}{end}dy")
  windows[1].press("{list}{end}\r{other_list}{end}{up}\r")
  windows[1].press(each("3h", "{choose_singh}3h", "{choose_singh}x", "r5\r", "{list}dy"))
  wait_half_a_second(edit windows)

  after = load("fields.json")
  expect after.saved_field("O'Neill", "O'Neill") == before.saved_field("O'Neill", "O'Neill")
  expect after.own_field(slot("singh", "O'Neill", "O'Neill")) == Field.standard()
  expect list == "b" or after.stages["O'Neill"] == before.stages["O'Neill"]
}

const czech_and_irish_csv = """
  batter,hand,bowler,direction,distance,height
  O’Brien,left,O’Neill,250,70,0
  Šimek,left,,250,70,0

  """

fn saved_on_windows() -> List<u8> {
  czech_and_irish_csv.bytes.replace("’", [0x92]).replace("Š", [0x8a])
}

test "a sheet in Windows-1252 keeps its names" {
  run_as_written()
  screen = words_shown(saved_on_windows(), "a")
  expect screen.contains("O’Brien left 1") and screen.contains("Šimek left 1")
  expect words_shown(saved_on_windows(), "bn{each("O'Neill", "O’Neill")}\ro")
    .contains("All batters, 1 of 2 shots")
}

test "own fields that were saved from a sheet in either encoding are found from both" {
  run_as_written()
  (irish, czech) = each(("o\u{92}brien", "\u{8a}imek"), ("o’brien", "šimek"))
  save_as_spelled([
    setting("Anyone", "Powerplay", suggested_field(), batter: irish),
    setting("Anyone", "Powerplay", suggested_field(), batter: czech),
  ])
  sheet = if each(true, false) { saved_on_windows() } else { copy czech_and_irish_csv.bytes }
  screen = words_shown(sheet, "a")
  expect screen.contains("O’Brien left 1 0 own") and screen.contains("Šimek left 1 0 own")
}

test "a limit is kept as it's typed, and neither Esc nor u takes it back" {
  run_as_written()
  Stdin.after(500ms, "r5{escape}")
  screen = words_shown(singh_csv, "u")
  expect screen.contains("outside 2 (≤ 5)") and screen.contains("nothing to undo")
  expect words_shown(singh_csv, "").contains("outside 2 (≤ 5)")
}

test "a heading may have plain spaces around it, but isn't read with a no-break one" {
  run_as_written()
  (space, hand) = each(("\u{a0}", "right"), (" ", "left"))
  sheet = "batter,hand{space},direction,distance,height\nSingh,left,250,70,0\n"
  expect words_shown(sheet, "a").contains("Singh {hand} 1")
}

test "with either of two saved spellings of a bowler, o finds the shots off both" {
  run_as_written()
  save_as_spelled([
    setting("O'Neill", "Powerplay", Field.standard()),
    setting("O’Neill", "Powerplay", Field.standard()),
  ])

  sheet = """
    batter,hand,bowler,direction,distance,height
    Singh,left,O'Neill,250,70,0
    Singh,,O’Neill,270,40,0
    Singh,,Patel,20,45,0
    """
  (keys, bowler) = each(("ob{down}\r", "O'Neill"), ("ob{end}\r", "O’Neill"))
  screen = words_shown(sheet, keys)
  expect screen.starts_with("All batters, 2 of 3 shots {bowler} bowling")
  expect screen.contains("Saves 2 of 6")
}

test "a tab or a line break inside a name counts as a space" {
  run_as_written()
  sheet = """
    batter,hand,direction,distance,height
    Da Silva,left,250,70,0
    Da\tSilva,,270,40,0
    "Da
    Silva",,270,40,0
    """
  screen = words_shown(sheet, "a")
  expect screen.contains("All batters 3 4 usual") and screen.contains("Da Silva left 3 4 usual")
  expect screen.count("Silva") == 1
}

test "-l and -f are the short options, and the title has the sheet's name without its folder" {
  run_as_written()
  io.make_folders("club")
  io.save("club/Okafor 2026.csv", "direction,distance,height\n312,80,0\n")
  Env.arguments = ["-l", "-f", "north.json", "club/Okafor 2026.csv"]
  ran = run_while(() => {
    expect screen_now().starts_with("Okafor 2026, left-handed, 1 shot ")
    expect screen_now().contains("Saves 4 of 4 runs")
    Stdin.after(0s, "3LKq")
  })

  expect ran.exit_code == 0
  expect load("north.json").field_for("Anyone", "Powerplay").spots[2]
    == Spot { off: 25, forward: -1 }
  expect not Fs.files.has("fields.json")
}

test "q only closes the list of shots or the help, and the next q quits" {
  run_as_written()
  ran = run_while(() => {
    before = screen_now()
    for key in ["v", "?"] {
      Stdin.after(0s, key)
      _ = tasks.sleep(1s)
      expect screen_now() != before
      Stdin.after(0s, "q")
      _ = tasks.sleep(1s)
      expect screen_now() == before
    }

    Stdin.after(0s, "q")
  })

  expect ran.exit_code == 0
  expect not Fs.files.has("fields.json")
}
