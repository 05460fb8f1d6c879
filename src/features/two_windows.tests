// Several windows share one file of fields. The first three tests run the real main, and save for
// the other window by hand. The rest open two windows with no terminal.
import io
import random
import tasks
import ../book { Book, Change }
import ../book_file
import ../field { Field }
import ../main { run_while }
import ../restrictions { Restrictions }
import ../testing/books { book_after, load, saved_point, setting, slot }
import ../testing/keys { choose_all, choose_okafor, choose_singh, down, end, home, up }
import ../testing/sheets { one_batter, side }
import ../testing/windows { FakeWindow, two_windows, wait_half_a_second }

with main

test "a field that was saved isn't saved again over another copy's later change" {
  run_as_written()
  ran = run_while(() => {
    Stdin.after(0s, "3h")
    _ = tasks.sleep(1s)
    change = setting("Anyone", "Powerplay", Field.standard())
    book_file.save("fields.json", load("fields.json"), [change])
    Stdin.after(1s, "r1\rq")
  })

  expect ran.exit_code == 0
  expect saved_point("Anyone", "Powerplay").off == 24
  expect load("fields.json").stages["Powerplay"].most_outside_circle == 1
}

fn enter_in_another_copy(rules: Restrictions) {
  change = Change.set_restrictions("Powerplay", rules)
  book_file.save("fields.json", book_after([change]), [change])
}

test "a suggestion keeps to a restriction that was entered in another copy" {
  run_as_written()
  ran = run_while(() => {
    enter_in_another_copy(Restrictions { fewest_close: 1 })
    Stdin.after(1s, "s\rq")
  })

  expect ran.exit_code == 0
  saved = load("fields.json")
  expect saved.stages["Powerplay"].allow(saved.field_for("Anyone", "Powerplay"))
}

test "entering one limit keeps those that were entered in another copy" {
  run_as_written()
  ran = run_while(() => {
    enter_in_another_copy(Restrictions { fewest_close: 1 })
    Stdin.after(1s, "r1\rq")
  })

  expect ran.exit_code == 0
  expect load("fields.json").stages["Powerplay"]
    == Restrictions { most_outside_circle: 1, fewest_close: 1 }
}

test "a suggestion stays until another window changes the book" {
  var windows = two_windows()
  windows[0].press("r1\rs")
  wait_half_a_second(edit windows)
  expect windows[0].plan().board.suggestion is not none

  windows[1].press("r0\r")
  wait_half_a_second(edit windows)
  expect windows[0].plan().board.suggestion is none
}

test "a window stays at its bowler and stage, even if another spelled them first" {
  var windows = two_windows()
  windows[0].press("bnPatel\rtnSuper\r")
  windows[1].press("bnpatel\rtnsuper\r")
  wait_half_a_second(edit windows)
  expect windows.all(window => window.plan().bowler == "Patel")
  expect windows.all(window => window.plan().stage == "Super")
}

test "an open list of batters follows another window's move" {
  var windows = two_windows(side())
  windows[0].press("a{down}")
  windows[1].press("s\r")
  wait_half_a_second(edit windows)
  expect windows[0].running.app.dialog is :batters(listed, 1) and listed[0].conceded == 9
}

test "o follows the bowler that a window turns to when another deletes its own" {
  var windows = two_windows(side())
  windows[0].press("bnPatel\ro")
  wait_half_a_second(edit windows)
  expect windows[0].plan().board.batting.rows.size == 3

  windows[1].press("b{end}dy")
  wait_half_a_second(edit windows)
  expect windows[0].plan().bowler == "Anyone" and windows[0].plan().board.batting.rows.is_empty()
}

test "two windows that plan for different batters at once keep both fields" {
  var windows = two_windows(side())
  windows[0].press("{choose_okafor}3h")
  windows[1].press("{choose_singh}3ll")
  wait_half_a_second(edit windows)
  for window in windows {
    expect window.plan().book.own_fields.map((_, saved) => saved.spots[2].off) == [27, 30]
  }

  expect saved_point("Anyone", "Powerplay").off == 24
}

test "e keeps to another window's restrictions and fields in the other stages" {
  var windows = two_windows(side())
  windows[1].press("t{down}\r9jt{end}\rr0\r")
  wait_half_a_second(edit windows)
  windows[0].press("se")
  wait_half_a_second(edit windows)

  saved = load("fields.json")
  moved = saved.field_for("Anyone", "Powerplay").spots[2]
  expect windows[1].plan().book == saved and moved != Field.standard().spots[2]
  expect saved.field_for("Anyone", "Middle overs")
    == Field.standard().stepped(8, :ahead, 3)?.moved(2, moved)
  expect saved.saved_field("Anyone", "Final overs") is none
}

test "two windows that press e at once, for different batters, keep both moves in every stage" {
  var windows = two_windows(side())
  windows[0].press("{choose_singh}se")
  windows[1].press("8Se")
  made = windows.map(window => window.plan().board.field)
  wait_half_a_second(edit windows)

  saved = load("fields.json")
  expect windows.all(window => window.plan().book == saved)
  for stage in saved.stages.keys() {
    expect saved.own_field(slot("singh", "Anyone", stage)) == made[0]
    expect saved.saved_field("Anyone", stage) == made[1]
  }
}

test "undo doesn't wipe out a move from another window, and still covers other fields" {
  var windows = two_windows()
  windows[0].press("3ht{down}\r3h")
  wait_half_a_second(edit windows)
  windows[1].press("3h")
  wait_half_a_second(edit windows)
  windows[0].press("ut{up}\ru")
  wait_half_a_second(edit windows)
  expect saved_point("Anyone", "Powerplay").off == 30
  expect saved_point("Anyone", "Middle overs").off == 24
}

test "undo stops at another window's change to this batter's field, and at no other" {
  var windows = two_windows(side())
  windows[0].press("{choose_singh}9j")
  wait_half_a_second(edit windows)
  (batter, can_undo) = each((choose_singh, false), (choose_okafor, true), (choose_all, true))
  windows[1].press("{batter}9j")
  wait_half_a_second(edit windows)
  expect windows[0].running.app.plan.undo() == can_undo
}

test "undo doesn't bring back a dropped field whose stage another window deleted" {
  var windows = two_windows(side())
  windows[0].press("{choose_singh}9jx")
  wait_half_a_second(edit windows)
  windows[1].press("tdy")
  wait_half_a_second(edit windows)
  windows[0].press("tnPowerplay\ru")
  expect not windows[0].plan().has_own_field()
}

test "a window keeps its book if the file goes, is damaged or can't be written" {
  var windows = two_windows()
  windows[0].press("3h")
  wait_half_a_second(edit windows)
  match each(0..3) {
    0 => io.remove("fields.json")
    1 => io.save("fields.json", "shopping list")
    else => Fs.free_bytes = 0
  }

  for _ in 0..2 {
    wait_half_a_second(edit windows)
    windows[0].press("h")
  }

  expect windows[0].plan().board.field.spots[2].off == 33
}

test "a window writes again a file that it only took up from another, once that one has quit" {
  var windows = two_windows()
  windows[0].press("3h")
  wait_half_a_second(edit windows)
  io.remove("fields.json")
  windows[1].running.save_or_print("fields.json")
  expect saved_point("Anyone", "Powerplay").off == 27
}

test "two windows that change fields at once, as the file goes, keep the old ones and the new" {
  var windows = two_windows(side())
  windows[0].press("3h")
  wait_half_a_second(edit windows)
  io.remove("fields.json")
  windows[each(0, 1)].press("{choose_singh}3l")
  _ = tasks.map(windows.map(window => window.running), running => {
    var quitting = copy running
    quitting.save_or_print("fields.json")
  })

  expect saved_point("Anyone", "Powerplay").off == 27
  expect load("fields.json").own_field(slot("singh", "Anyone", "Powerplay"))?.spots[2].off == 30
}

// Every kind of change, and some that leave a dialog open while the other window is used.
const commands: List<Text> = [
  "3h",
  "4j",
  "u",
  "c",
  "se",
  "r1\r",
  "r3",
  "r{down}4\r",
  "bnPatel\r",
  "bnpatel\r",
  "bnReid\r",
  "tnSuper\r",
  "tnSUPER\r",
  "b{end}\r",
  "t{end}\r",
  "t{home}\r",
  "bdy",
  "tdy",
  "b{end}",
  "td",
  choose_all,
  choose_okafor,
  choose_singh,
  "x",
  "o",
  "a",
]

fn FakeWindow.run_any_command(edit self, edit rng: random.Rng) {
  @running.app.dialog = none
  @press("")
  @press(commands[rng.below(commands.size)])
}

test "whatever is done in two windows, both soon have the book that's in the file" {
  set_time_limit(120s)
  sheet = if each(true, false) { one_batter([]) } else { side() }
  var rng = random.new(each(0..8)), windows = [FakeWindow.open(sheet), FakeWindow.open(side())]
  for _ in 0..50 {
    used = rng.below(2)
    windows[used].run_any_command(edit rng)
    seen = copy windows[used].plan().book
    is_at_once = rng.below(4) == 0
    if is_at_once { windows[1 - used].run_any_command(edit rng) }
    wait_half_a_second(edit windows)

    saved = book_file.saved_book("fields.json") else Book.starter()
    expect windows.all(window => window.plan().book == saved)

    // When they take turns, nothing is saved or lost that the captain didn't see.
    expect is_at_once or saved == seen
  }
}
