// A Session runs the view with no terminal.
import unicode
import extra/term_ui as ui
import ./app { App }
import ./book { Book }
import ./field
import ./fielding
import ./ground
import ./shots { Shot }
import ./testing/books { book_after }
import ./testing/keys {
  choose_all, choose_okafor, choose_reid, choose_singh, down, escape, final_overs, home,
  middle_overs, powerplay, singhs_move, up,
}
import ./testing/screens {
  after_typing, dialog_rows, new_app, nine_at_first, nine_moved, notice_on, own, render,
  screen_after, side_shows, state_after, usual,
}
import ./testing/sheets { four_shots, one_batter, side }

test "a side's screens can be drawn at any size" (columns: u8, rows: u8) {
  set_time_limit(120s)
  var state = new_app(side())
  var session = ui.Session.new((Int(columns), Int(rows)))
  session.send_keys(each("a{down}", "a{down}\ro"))
  _ = render(edit session, edit state)
}

test "every screen can be drawn at any size" (columns: u8, rows: u8, has_shots: Bool) {
  set_time_limit(120s)
  var state = if has_shots { new_app(four_shots()) } else { new_app(one_batter([], :left)) }

  var session = ui.Session.new((Int(columns), Int(rows)))
  session.send_keys(each("", "s", "r", "b", "bn", "td", "v{down}", "?"))
  _ = render(edit session, edit state)
}

test "? lists the keys, all of which fit on the screen" {
  expect screen_after("?").contains("pick a fielder") and screen_after("?").contains("runs saved")
  expect state_after("??").dialog is none
}

test "whatever is pressed, the rules hold and the figures are fresh" (choices: List<u8>) {
  set_time_limit(120s)
  var state = if each(true, false) { new_app(four_shots()) } else { new_app(side()) }
  var session = ui.Session.new((80, 24))
  _ = render(edit session, edit state)
  for choice in choices.first_items(40) {
    events = session.active_events()
    session.send_event(events[choice % events.size])
    _ = render(edit session, edit state)

    current = state.plan.board
    expect Set.of(current.field.spots).size == 11
    expect current.report.value == fielding.assess(current.batting.flights, current.field)
    if current.suggestion is some(move) {
      expect state.plan.book.stages[state.plan.stage].allow(move.field)
      expect fielding.assess(current.batting.flights, move.field).saved()
        == current.report.saved() + move.gain
    }
  }

  // What would be saved is what the captain sees.
  expect book_after(state.plan.unsaved) == state.plan.book
}

test "a long bowler's name doesn't hide the stage" {
  screen = screen_after("bnMohammad Shami Ahmed (round the wicket)\rt{down}\r")
  expect screen.lines()[0].ends_with("Middle overs")
}

test "a long batter's name doesn't hide the hand" {
  batter = "Chukwuemeka Okafor, Northfield CC, league season 2026"
  var state = App.new(batter, Book.starter(), one_batter([], :left))
  var session = ui.Session.new((80, 24))
  expect render(edit session, edit state).text().contains("left-handed")
}

type NameLength = Int where 1 <= it <= 60

test "the title has the hand, the count and all three names, which are cut only if it's full" (
  lengths: [NameLength; 3],
  is_wide: Bool,
  hand: ground.Hand,
) {
  letters = if is_wide { ["甲", "乙", "丙"] } else { ["X", "Y", "Z"] }
  names = List.filled_by(3, index => letters[index].repeat(lengths[index]))
  var state = App.new(names[0], Book.starter(), one_batter([], hand))
  var session = ui.Session.new((80, 24))
  state.add_name(:bowler, names[1])
  state.add_name(:stage, names[2])
  screen = render(edit session, edit state).text()
  title = screen.lines()[0]

  expect title.contains(", {hand.title}, 0 shots ") and title.contains(" bowling, ")
  whole = "{names[0]}, {hand.title}, 0 shots {names[1]} bowling, {names[2]}"
  for index, letter in letters {
    fewest = if unicode.display_width(whole) <= 80 {
      lengths[index]
    } else {
      min(lengths[index], 6)
    }

    expect title.count(letter) >= fewest
  }
}

test "a side opens at All batters, with the field mirrored for each left-hander" {
  screen = screen_after("", side())
  expect screen.starts_with("All batters, 7 shots ") and screen.lines()[1].starts_with("OFF")
  expect screen.contains("Saves 12 of 25 runs, concedes 13")
  expect screen.contains("4 cover                27    2  0    8")
  expect screen_after("v", side()).contains("2 312°   80  0.0     4     4 stopped by 4, cover")
}

test "All batters is drawn as for a right-hander" {
  header = "batter,hand,direction,distance,height"
  expect screen_after("", shots.parse("{header}\nSingh,left,322,90,0\nSingh,,270,80,0\n"))
    == screen_after("", shots.parse("{header}\nReid,right,38,90,0\nReid,,90,80,0\n"))
}

test "under All batters, m and x only ask for a batter" {
  key = each("m", "x")
  expect screen_after("3h{key}", side()).contains("Choose a batter first")
  expect screen_after("3h{key}3", side()) == screen_after("3h", side())
}

test "a sheet with no batter column still takes its hand" {
  screen = screen_after("", shots.parse("hand,direction,distance,height\nleft,312,80,0\n"))
  expect screen.starts_with("okafor, left-handed, 1 shot ") and screen.contains("Saves 4 of 4 runs")
  expect screen.contains("4 cover                27    1  0    4")
}

test "a lists All batters, and then each batter in the sheet's order" {
  expect dialog_rows(screen_after("a", side())) == [
    "Batter Hand Shots Concedes Field",
    "All batters 7 13 usual",
    "Okafor right 3 3 usual",
    "Singh left 3 10 usual",
    "Reid right 1 0 usual",
    "Enter choose Esc back",
  ]

  rows = dialog_rows(screen_after("a", shots.parse(sheets.side_csv, :left)))
  expect rows[2..5].map(row => row.words().list()[1]) == ["right", "left", "left"]
}

test "the list opens at the chosen batter, and Esc leaves them chosen" {
  expect screen_after("{choose_singh}a\r", side()).starts_with("Singh, ")
  expect screen_after("{choose_singh}a{down}{escape}", side()).starts_with("Singh, ")
  expect screen_after("{choose_singh}{choose_all}", side()) == screen_after("", side())
}

test "only the chosen batter's shots are judged, and they keep their numbers" {
  screen = screen_after(choose_singh, side())
  expect screen.starts_with("Singh, left-handed, 3 shots ") and screen.lines()[1].starts_with("LEG")
  expect screen.contains("Saves 4 of 14 runs")

  listed = dialog_rows(screen_after("{choose_singh}v", side()))
  expect listed[1] == "2 312° 80 0.0 4 4 stopped by 4, cover"
  expect listed[2].starts_with("4 50° ") and listed[3].starts_with("6 250° ") and listed[4] == ""
  expect screen_after("{choose_singh}s", side()).contains("Move 3 to backward point")
  expect screen_after("{choose_singh}s", side()).contains("saves 4 more runs")
  expect screen_after("{choose_reid}s", side()).contains("No allowed move")
  expect not screen_after("s{choose_reid}", side()).contains("+ Move")
}

test "m changes just the chosen batter's hand, wherever they're judged" {
  expect screen_after("{choose_singh}m{each("", choose_all)}v", side())
    .contains("2 312°   80  0.0     4     4 stopped by 7, midwicket")
  expect screen_after("{choose_singh}m{choose_okafor}{choose_singh}", side())
    .starts_with("Singh, right-handed")
  expect screen_after("{choose_okafor}m{choose_singh}", side())
    == screen_after(choose_singh, side())
}

test "a and x only say so if the sheet has no batter column" {
  key = each("a", "x")
  expect screen_after("3h{key}").contains("This sheet has no batter column")
  expect screen_after("3h{key}3") == screen_after("3h")
  expect screen_after("3h").contains("The usual field")
}

test "a batter may be called All batters" {
  sheet = shots.parse("batter,direction,distance,height\nAll batters,1,2,3\nReid,1,2,3\n")
  expect screen_after("a{down}\r", sheet).starts_with("All batters, right-handed, 1 shot ")
}

test "a side with no shots has only All batters" {
  sheet = shots.parse("batter,direction,distance,height\n")
  expect screen_after("a{down}\r", sheet).starts_with("All batters, 0 shots ")
}

test "a change with a batter chosen makes their own field, and nobody else's" {
  expect side_shows(choose_singh, [usual, "3 point"])
  expect side_shows(singhs_move, [own, "3 backward point", "concedes 6"])
  expect side_shows("{singhs_move}{choose_okafor}", [usual, "3 point"])
  expect side_shows("{singhs_move}{choose_all}", [usual, "3 point", "concedes 13"])
  expect dialog_rows(screen_after("{singhs_move}a", side()))[1..4]
    == ["All batters 7 13 usual", "Okafor right 3 3 usual", "Singh left 3 6 own"]
}

test "batters follow the usual field unless they have their own, which x drops and u brings back" {
  moved = "{singhs_move}{choose_all}9j"
  expect side_shows("{moved}{choose_okafor}", [usual, nine_moved])
  expect side_shows("{moved}{choose_reid}", [usual, nine_moved])

  singh = "{moved}{choose_singh}"
  expect side_shows(singh, [own, nine_at_first])
  expect side_shows("{singh}x", [usual, nine_moved, "3 point"])
  expect side_shows("{singh}xu", [own, nine_at_first, "3 backward point"])
  expect side_shows("{singh}xuu", [usual, nine_moved, "3 point"])
  expect side_shows("{singh}xuuu", [usual, nine_moved, "nothing to undo"])
}

test "x says so if there's no own field, and leaves nothing to undo" {
  expect side_shows("{choose_singh}x", [usual, "no field of their own"])
  expect side_shows("{choose_singh}xu", ["nothing to undo"])
}

test "own fields belong to one stage, are copied by c, and go when it's deleted" {
  middle = "{singhs_move}t{down}\r"
  expect side_shows(middle, [usual, "concedes 10"])
  expect side_shows("{middle}c", [own, "concedes 6"])
  expect side_shows("{middle}c{choose_okafor}", [usual, "Middle overs", "3 point"])

  again = "{middle}ctdy{escape}{choose_okafor}tnMiddle overs\r{choose_singh}"
  expect side_shows("{again}u", [usual, "Middle overs", "3 point", "nothing to undo"])
  expect side_shows("{again}t{home}\r", [own, "Powerplay", "3 backward point"])
}

test "c copies the usual field for a batter who had no other" {
  expect side_shows("9j{choose_singh}t{down}\rc", [own, nine_moved])
}

test "a new bowler or stage takes an own field on the screen as its usual one" {
  added = "{singhs_move}{each("b", "t")}nNew\r"
  expect side_shows(added, [usual, "3 backward point"])
  expect side_shows("{added}{choose_reid}", [usual, "3 backward point"])
}

test "whose field it is still shows under every dialog" {
  keys = each("a", "b", "bn", "td", "r", "v", "?")
  expect side_shows(keys, [usual]) and side_shows("{singhs_move}{keys}", [own])
}

const off_patel = "bnJones\rbnPatel\ro"

test "o judges only the shots off the chosen bowler, and stays as set" {
  expect side_shows(off_patel, ["All batters, 3 of 7 shots ", "Saves 8 of 11 runs"])
  expect side_shows("{off_patel}{choose_okafor}", [", 2 of 3 shots ", "Saves 4 of 7 runs"])
  expect side_shows("{off_patel}{choose_reid}", [", 0 of 1 shot ", "Saves 0 of 0 runs"])

  singh = "{off_patel}{choose_singh}"
  expect side_shows("{singh}s", [", 1 of 3 shots ", "Saves 4 of 4 runs", "No allowed move"])
  expect side_shows("{singh}t{down}\r", [", 1 of 3 shots ", "Saves 4 of 4 runs", "Middle overs"])
  expect side_shows("{singh}b{up}\r", [", 1 of 3 shots ", "Saves 0 of 6 runs", "Jones bowling"])
  expect side_shows("{singh}b{up}\ro", ["left-handed, 3 shots ", "Saves 4 of 14 runs"])
}

test "the lists of batters and of shots follow o" {
  expect dialog_rows(screen_after("{off_patel}a", side()))[1..5] == [
    "All batters 3 3 usual",
    "Okafor right 2 3 usual",
    "Singh left 1 0 usual",
    "Reid right 0 0 usual",
  ]

  listed = dialog_rows(screen_after("{off_patel}v", side()))
  expect listed[1..5].map(row => row.cut(' ').0) == ["1", "2", "5", ""]
}

test "o follows a bowler who is added or deleted, and one with no shots has none" {
  expect side_shows("o", ["All batters, 0 of 7 shots "])
  expect side_shows("obnJONES\r", ["All batters, 3 of 7 shots "])
  expect side_shows("{off_patel}bdy{escape}", ["All batters, 0 of 7 shots ", "Anyone bowling"])
  expect not screen_after("so", side()).contains("+ Move")
}

test "o only says so if the sheet has no bowler column" {
  expect screen_after("o").contains("This sheet has no bowler column")
  expect screen_after("o1") == screen_after("")
}

test "o doesn't need a batter column" {
  sheet = shots.parse("bowler,direction,distance,height\nPatel,1,2,3\n,1,2,3\n")
  expect screen_after("bnPatel\ro", sheet).starts_with("okafor, right-handed, 1 of 2 shots ")
}

test "the help has the keys for a side, and no line of it is cut short" {
  screen = screen_after("?")
  expect ["│ a ", "│ x ", "│ o ", "usual field", "own field"].all(text => screen.contains(text))
  expect not screen.contains("…")
}

const singh_everywhere = "{choose_singh}se"
const sweep = Shot { direction: 250.0, distance: 70.0, height: 0.0 }
const slog = Shot { direction: 300.0, distance: 56.0, height: 8.0 }

test "e makes a suggested move in every stage, for the chosen batter alone" {
  expect notice_on(screen_after(singh_everywhere, side())) == "Moved 3 in 3 of 3 stages."
  expect side_shows(singh_everywhere, ["bowling, Powerplay"])
  expect screen_after("{singh_everywhere}3", side()) == screen_after(singhs_move, side())

  there = "{singh_everywhere}{each(powerplay, middle_overs, final_overs)}"
  expect side_shows(there, [own, "3 backward point", "concedes 6"])
  expect side_shows("{there}{choose_okafor}", [usual, "3 point"])
  expect side_shows("{there}{choose_all}", [usual, "concedes 13"])
}

test "e moves the fielder from wherever they stand, in earlier stages too, and nobody else" {
  moved = "{choose_singh}{final_overs}3j9j{middle_overs}se"
  expect side_shows(moved, ["Moved 3 in 3 of 3 stages.", "bowling, Middle overs"])

  stage = each(powerplay, middle_overs, final_overs)
  nine = if stage == final_overs { nine_moved } else { nine_at_first }
  expect side_shows("{moved}{stage}", ["3 backward point       23", nine])
  expect state_after("{moved}{stage}", side()).plan.board.field.spots[2]
    == state_after(moved, side()).plan.board.field.spots[2]
}

test "e leaves a stage where the fielder is on the spot already, with nothing more to undo" {
  moved = "{singhs_move}{middle_overs}se"
  expect notice_on(screen_after(moved, side()))
    == "Moved 3 in 2 of 3 stages. Powerplay: already there."
  expect side_shows("{moved}{powerplay}u", [usual, "3 point"])
  expect side_shows("{moved}{powerplay}uu", [usual, "nothing to undo"])
}

test "e makes no own field in a stage where the usual one has the fielder on the spot" {
  moved = "s\r{choose_singh}{middle_overs}se"
  expect side_shows(moved, ["Moved 3 in 2 of 3 stages."])
  expect side_shows("{moved}{powerplay}u", [usual, "3 backward point", "nothing to undo"])
}

test "u takes back e in one stage at a time" {
  undone = "{singh_everywhere}u"
  expect side_shows(undone, [usual, "concedes 10"])
  expect side_shows("{undone}{middle_overs}", [own, "concedes 6"])
  expect side_shows("{undone}{middle_overs}u", [usual, "concedes 10"])
  expect side_shows("{undone}{middle_overs}u{final_overs}", [own, "concedes 6"])
}

test "under All batters, e changes this bowler's usual fields, and no own field" {
  moved = "bnPatel\r{choose_singh}{final_overs}9j{choose_all}{powerplay}se"
  expect side_shows(moved, ["Moved 3 in 3 of 3 stages."])

  stage = each(powerplay, middle_overs, final_overs)
  expect side_shows("{moved}{stage}", ["concedes 9"])
  expect side_shows("{moved}{stage}b{up}\r", ["Anyone bowling", "concedes 13"])
  if stage == final_overs {
    expect side_shows("{moved}{stage}{choose_singh}", [own, "3 point", "concedes 10"])
  } else {
    expect side_shows("{moved}{stage}{choose_singh}", [usual, "concedes 6"])
  }
}

test "with no suggestion showing, e only says to press s" {
  keys = each("e", "s{escape}e", "s{middle_overs}e")
  expect side_shows(keys, ["Press s first."]) and side_shows("{keys}u", ["nothing to undo"])
  expect state_after(keys).plan.unsaved.is_empty()
}

test "e makes the move that S suggested, in the usual fields of a sheet with no batter column" {
  expect screen_after("8S", one_batter([sweep])).contains("Move 8 to backward square leg")
  expect screen_after("8S", one_batter([sweep])).contains("saves 4 more runs")
  expect notice_on(screen_after("8Se", one_batter([sweep]))) == "Moved 8 in 3 of 3 stages."

  screen = screen_after("8Se{each(powerplay, middle_overs, final_overs)}", one_batter([sweep]))
  expect screen.contains(usual) and screen.contains("Saves 4 of 4 runs")
}

test "e moves the suggested fielder, even if another has been picked since" {
  expect screen_after("{choose_singh}s7e", side()) == screen_after(singh_everywhere, side())
}

test "e makes the move even in a stage where it costs runs" {
  played = [sweep, slog, slog]
  ready = "{final_overs}8S\r"
  expect screen_after(ready, one_batter(played)).contains("Saves 8 of 12 runs")
  expect screen_after("{ready}{powerplay}8Se{final_overs}", one_batter(played))
    .contains("Saves 4 of 12 runs")
}

test "e leaves a stage whose restrictions the move would break" {
  moved = "{middle_overs}7Se"
  expect notice_on(screen_after(moved, one_batter([slog])))
    == "Moved 7 in 2 of 3 stages. Powerplay: not allowed."
  expect screen_after("{moved}{powerplay}u", one_batter([slog]))
    == screen_after("7u", one_batter([slog]))
  expect screen_after("{moved}{final_overs}", one_batter([slog])).contains("Saves 4 of 4 runs")
}

test "e leaves a stage where a team-mate is on the spot" {
  var state = state_after("8S", one_batter([sweep]))
  move = copy state.plan.board.suggestion else panic("there's a move")
  taken = field.Field.standard().moved(6, move.spot()) else panic("the spot is free")
  state.plan.choose(:stage, "Final overs")
  state.plan.set_field(taken)

  (after, screen) = after_typing("{powerplay}8Se", state)
  expect notice_on(screen) == "Moved 8 in 2 of 3 stages. Final overs: spot taken."
  expect after.plan.field_at("Final overs") == taken
}

test "the stages that e left are counted if their names don't fit" {
  both = "{singhs_move}{final_overs}r0\r"
  expect notice_on(screen_after("{both}{middle_overs}se", side()))
    == "Moved 3 in 1 of 3 stages. Powerplay: already there. Final overs: not allowed."
  expect notice_on(screen_after("{both}tnSuper over\r{middle_overs}se", side()))
    == "Moved 3 in 1 of 4 stages. 1 already there, 2 not allowed."
}

test "e works in a match of one stage" {
  expect notice_on(screen_after("tdydy{escape}se", side())) == "Moved 3 in 1 of 1 stage."
}

test "e does nothing behind a dialog" {
  expect state_after("s{each("t", "bn", "r", "v", "?")}e").plan.unsaved.is_empty()
}

test "e is shown beside Enter, under a suggestion and in the help" {
  expect screen_after("s").contains("Enter make the move  e make it in every stage  Esc leave it")
  expect dialog_rows(screen_after("?"))
    .has("Enter e Esc make that move here, make it in every stage, or leave it")
}
