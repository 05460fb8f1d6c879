// The fields are safe when their file can't be read or written, or is deleted or damaged. Most of
// these run the real main. What a second window adds is in two_windows.tests.
import io
import json
import tasks
import ../app { App }
import ../book { Book }
import ../book_file
import ../main { Run, run_typing, run_while, screen_now }
import ../shots
import ../testing/books { saved_point }
import ../testing/keys { choose_only_batter, ctrl_c, down }
import ../testing/sheets { one_batter, singh_csv }
import ../testing/windows { FakeWindow, reopened, wait_half_a_second }

with main

test "a file that isn't a book of fields is left alone" {
  run_as_written()
  Fs.files["fields.json"] = copy "shopping list".bytes
  expect run_typing("q") == 1 and Fs.files["fields.json"] == "shopping list"
  expect Log.lines.any(line => line.contains("can't read the saved fields"))
}

test "a file of fields that can't be opened isn't taken for a new book" {
  run_as_written()
  io.make_folders("fields.json")
  expect run_typing("q") == 1
  expect Log.lines.any(line => line.contains("can't read the saved fields"))
}

test "fields that can't be saved are flagged, and printed at the end" {
  run_as_written()
  Fs.free_bytes = 0
  Stdin.after(2s, "q")
  expect run_typing("3h") == 1
  expect Stdout.out.contains("Not saved") and Stdout.out.contains(`"off": 27`)
}

test "a save that failed is made without another key, once there's room" {
  run_as_written()
  Fs.free_bytes = 0
  ran = run_while(() => {
    Stdin.after(0s, "3h")
    _ = tasks.sleep(1s)
    expect not Fs.files.has("fields.json")
    Fs.free_bytes = 1_000_000
    _ = tasks.sleep(1s)
    expect saved_point("Anyone", "Powerplay").off == 27
    Stdin.after(1s, "q")
  })

  expect ran.exit_code == 0
}

test "the warning goes once a save succeeds" {
  var windows = [FakeWindow.open()]
  windows[0].press("3h")
  windows[0].running.app.save_failure = "the disk is full"
  wait_half_a_second(edit windows)
  expect windows[0].running.app.save_failure is none
}

// Returns the file, which has the bowler Patel, a new limit and Singh's own field.
fn save_fields_for_singh() -> List<u8> {
  io.save("okafor.csv", singh_csv)
  expect run_typing("bnPatel\rr3\r{choose_only_batter}s\rq") == 0
  io.read("fields.json")
}

test "a file of fields that's deleted is written again before quitting" {
  run_as_written()
  _ = save_fields_for_singh()
  ran = run_while(() => {
    io.remove("fields.json")
    Stdin.after(0s, "q")
  })

  again = reopened(shots.parse(singh_csv), "b{down}\r{choose_only_batter}")
  expect ran.exit_code == 0 and again.board.restrictions.most_outside_circle == 3
  expect again.bowler == "Patel" and again.has_own_field() and again.board.report.conceded == 0
}

test "a file of fields that's deleted is back within a second" {
  run_as_written()
  whole = save_fields_for_singh()
  ran = run_while(() => {
    io.remove("fields.json")
    _ = tasks.sleep(1s)
    expect Fs.files.get("fields.json") == whole
    Stdin.after(0s, "q")
  })

  expect ran.exit_code == 0
}

test "a file of fields that's cut short is flagged and left alone, and the fields are printed" {
  run_as_written()
  whole = save_fields_for_singh()
  ran = run_while(() => {
    io.save("fields.json", whole[..100])
    _ = tasks.sleep(1s)
    expect screen_now().contains("Not saved")
    Stdin.after(0s, "q")
  })

  expect ran.exit_code == 1
  expect Stdout.out.contains(whole) and Fs.files["fields.json"] == whole[..100]
}

test "the warning goes once a file that was cut short is put back" {
  run_as_written()
  whole = save_fields_for_singh()
  ran = run_while(() => {
    io.save("fields.json", whole[..100])
    _ = tasks.sleep(1s)
    expect screen_now().contains("Not saved")
    io.save("fields.json", whole)
    _ = tasks.sleep(1s)
    expect not screen_now().contains("Not saved")
    Stdin.after(0s, "q")
  })

  expect ran.exit_code == 0
}

test "the warning can be seen behind any dialog" {
  run_as_written()
  _ = save_fields_for_singh()
  key = each("a", "b", "r", "v", "?")
  ran = run_while(() => {
    Stdin.after(0s, key)
    io.save("fields.json", "")
    _ = tasks.sleep(1s)
    expect screen_now().contains("Not saved")
    Stdin.after(0s, ctrl_c)
  })

  expect ran.exit_code == 1
}

// What the captain, or anything else on the machine, may do while the program is open.
type Event =
  | step
  | pause
  | delete
  | cut_short(bytes: u8)
  | overwrite
  | put_back
  | deny_access(Bool)
  | fill_disk(Bool)

type Events = List<Event> where it.size <= 10

// What the events so far have done. `before_damage` is none if there was no file then.
data Machine {
  had_file: Bool,
  steps: Size = 0,
  damage: List<u8>? = none,
  before_damage: List<u8>? = none,
}

fn put_file(contents: List<u8>?) {
  if contents is some(bytes) {
    Fs.files["fields.json"] = bytes
  } else {
    _ = Fs.files.swap_remove("fields.json")
  }
}

fn Machine.damage_file(edit self, contents: [u8]) {
  if @damage is none { @before_damage = Fs.files.get("fields.json") }
  @damage = copy contents
  put_file(@damage)
}

fn Machine.undergo(edit self, event: Event) {
  match event {
    :step => {
      Stdin.after(0s, "3H")
      @steps += 1
    }
    :pause => _ = tasks.sleep(1s)
    :delete => {
      put_file(none)
      @damage = none
    }
    :cut_short(bytes) => @damage_file(book_file.contents(@fields()).bytes[..bytes])
    :overwrite => @damage_file("\{}")
    :put_back => if @damage.take() is not none { put_file(@before_damage) }
    :deny_access(is_denied) => Fs.denied = if is_denied { ["fields.json"] } else { [] }
    :fill_disk(is_full) => Fs.free_bytes = if is_full { 0 } else { 1_000_000 }
  }

  _ = tasks.sleep(10ms)
}

// The book that the captain has made. A file to start with has one step in it.
fn Machine.fields(self) -> Book {
  var made = App.new("okafor", Book.starter(), one_batter([]))
  made.selected = 2
  for _ in 0..@steps + if @had_file { 1 } else { 0 } { made.step(:off_side, 1) }
  made.plan.book
}

// Returns true if the captain has fields that the next run wouldn't find. If there's nothing in the
// way of saving them, they have to be there.
fn Machine.is_at_risk(self) -> Bool {
  expect @damage is none or Fs.files.get("fields.json") == @damage
  if not @had_file and @steps == 0 {
    expect Fs.files.get("fields.json") == @damage
    return false
  }

  saved = json.decode_saved<Book>(io.read("fields.json") catch _ { [] }) catch _ { none }
  expect saved == @fields() or @damage is not none or not Fs.denied.is_empty() or Fs.free_bytes == 0
  saved != @fields()
}

test "whatever befalls the file, the fields are in it, or else flagged and then printed" (
  had_file: Bool,
  events: Events,
  is_interrupted: Bool,
) {
  set_time_limit(120s)
  run_as_written()
  if had_file {
    io.save("fields.json", book_file.contents(Machine { had_file }.fields()))
  }

  Run { exit_code, result: machine } = run_while(() => {
    var so_far = Machine { had_file }
    for event in events {
      so_far.undergo(event)
      if event is :pause {
        expect screen_now().contains("Not saved") == so_far.is_at_risk()
      }
    }

    Stdin.after(0s, if is_interrupted { ctrl_c } else { "q" })
    so_far
  })

  is_printed = Stdout.out.contains(book_file.contents(machine.fields()))
  expect is_printed == machine.is_at_risk()
  expect exit_code == if is_printed { 1 } else if is_interrupted { 130 } else { 0 }
}
