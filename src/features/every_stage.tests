// Making a suggested move in every stage, with e.
import ../field
import ../shots { Shot }
import ../testing/keys {
  choose_all, choose_okafor, choose_singh, escape, final_overs, middle_overs, powerplay,
  singhs_move, up,
}
import ../testing/screens {
  after_typing, dialog_rows, nine_at_first, nine_moved, notice_on, own, screen_after, side_shows,
  state_after, usual,
}
import ../testing/sheets { one_batter, side }

const singh_everywhere = "{choose_singh}se"
const sweep = Shot { direction: 250.0, distance: 70.0, height: 0.0 }
const slog = Shot { direction: 300.0, distance: 56.0, height: 8.0 }

test "e makes a suggested move in every stage, for the chosen batter alone" {
  expect notice_on(screen_after(singh_everywhere, side())) == "Moved 3 in 3 of 3 stages."
  expect side_shows(singh_everywhere, ["bowling, Powerplay"])
  expect screen_after("{singh_everywhere}3", side()) == screen_after(singhs_move, side())

  there = "{singh_everywhere}{each(powerplay, middle_overs, final_overs)}"
  expect side_shows(there, [own, "3 backward point", "concedes 6"])
  expect side_shows("{there}{choose_okafor}", [usual, "3 point"])
  expect side_shows("{there}{choose_all}", [usual, "concedes 13"])
}

test "e moves the fielder from wherever they stand, in earlier stages too, and nobody else" {
  moved = "{choose_singh}{final_overs}3j9j{middle_overs}se"
  expect side_shows(moved, ["Moved 3 in 3 of 3 stages.", "bowling, Middle overs"])

  stage = each(powerplay, middle_overs, final_overs)
  nine = if stage == final_overs { nine_moved } else { nine_at_first }
  expect side_shows("{moved}{stage}", ["3 backward point       23", nine])
  expect state_after("{moved}{stage}", side()).plan.board.field.spots[2]
    == state_after(moved, side()).plan.board.field.spots[2]
}

test "e leaves a stage where the fielder is on the spot already, with nothing more to undo" {
  moved = "{singhs_move}{middle_overs}se"
  expect notice_on(screen_after(moved, side()))
    == "Moved 3 in 2 of 3 stages. Powerplay: already there."
  expect side_shows("{moved}{powerplay}u", [usual, "3 point"])
  expect side_shows("{moved}{powerplay}uu", [usual, "nothing to undo"])
}

test "e makes no own field in a stage where the usual one has the fielder on the spot" {
  moved = "s\r{choose_singh}{middle_overs}se"
  expect side_shows(moved, ["Moved 3 in 2 of 3 stages."])
  expect side_shows("{moved}{powerplay}u", [usual, "3 backward point", "nothing to undo"])
}

test "u takes back e in one stage at a time" {
  undone = "{singh_everywhere}u"
  expect side_shows(undone, [usual, "concedes 10"])
  expect side_shows("{undone}{middle_overs}", [own, "concedes 6"])
  expect side_shows("{undone}{middle_overs}u", [usual, "concedes 10"])
  expect side_shows("{undone}{middle_overs}u{final_overs}", [own, "concedes 6"])
}

test "under All batters, e changes this bowler's usual fields, and no own field" {
  moved = "bnPatel\r{choose_singh}{final_overs}9j{choose_all}{powerplay}se"
  expect side_shows(moved, ["Moved 3 in 3 of 3 stages."])

  stage = each(powerplay, middle_overs, final_overs)
  expect side_shows("{moved}{stage}", ["concedes 9"])
  expect side_shows("{moved}{stage}b{up}\r", ["Anyone bowling", "concedes 13"])
  if stage == final_overs {
    expect side_shows("{moved}{stage}{choose_singh}", [own, "3 point", "concedes 10"])
  } else {
    expect side_shows("{moved}{stage}{choose_singh}", [usual, "concedes 6"])
  }
}

test "with no suggestion showing, e only says to press s" {
  keys = each("e", "s{escape}e", "s{middle_overs}e")
  expect side_shows(keys, ["Press s first."]) and side_shows("{keys}u", ["nothing to undo"])
  expect state_after(keys).plan.unsaved.is_empty()
}

test "e makes the move that S suggested, in the usual fields of a sheet with no batter column" {
  expect screen_after("8S", one_batter([sweep])).contains("Move 8 to backward square leg")
  expect screen_after("8S", one_batter([sweep])).contains("saves 4 more runs")
  expect notice_on(screen_after("8Se", one_batter([sweep]))) == "Moved 8 in 3 of 3 stages."

  screen = screen_after("8Se{each(powerplay, middle_overs, final_overs)}", one_batter([sweep]))
  expect screen.contains(usual) and screen.contains("Saves 4 of 4 runs")
}

test "e moves the suggested fielder, even if another has been picked since" {
  expect screen_after("{choose_singh}s7e", side()) == screen_after(singh_everywhere, side())
}

test "e makes the move even in a stage where it costs runs" {
  played = [sweep, slog, slog]
  ready = "{final_overs}8S\r"
  expect screen_after(ready, one_batter(played)).contains("Saves 8 of 12 runs")
  expect screen_after("{ready}{powerplay}8Se{final_overs}", one_batter(played))
    .contains("Saves 4 of 12 runs")
}

test "e leaves a stage whose restrictions the move would break" {
  moved = "{middle_overs}7Se"
  expect notice_on(screen_after(moved, one_batter([slog])))
    == "Moved 7 in 2 of 3 stages. Powerplay: not allowed."
  expect screen_after("{moved}{powerplay}u", one_batter([slog]))
    == screen_after("7u", one_batter([slog]))
  expect screen_after("{moved}{final_overs}", one_batter([slog])).contains("Saves 4 of 4 runs")
}

test "e leaves a stage where a team-mate is on the spot" {
  var state = state_after("8S", one_batter([sweep]))
  move = copy state.plan.board.suggestion else panic("there's a move")
  taken = field.Field.standard().moved(6, move.spot()) else panic("the spot is free")
  state.plan.choose(:stage, "Final overs")
  state.plan.set_field(taken)

  (after, screen) = after_typing("{powerplay}8Se", state)
  expect notice_on(screen) == "Moved 8 in 2 of 3 stages. Final overs: spot taken."
  expect after.plan.field_at("Final overs") == taken
}

test "the stages that e left are counted if their names don't fit" {
  both = "{singhs_move}{final_overs}r0\r"
  expect notice_on(screen_after("{both}{middle_overs}se", side()))
    == "Moved 3 in 1 of 3 stages. Powerplay: already there. Final overs: not allowed."
  expect notice_on(screen_after("{both}tnSuper over\r{middle_overs}se", side()))
    == "Moved 3 in 1 of 4 stages. 1 already there, 2 not allowed."
}

test "e works in a match of one stage" {
  expect notice_on(screen_after("tdydy{escape}se", side())) == "Moved 3 in 1 of 1 stage."
}

test "e does nothing behind a dialog" {
  expect state_after("s{each("t", "bn", "r", "v", "?")}e").plan.unsaved.is_empty()
}

test "e is shown beside Enter, under a suggestion and in the help" {
  expect screen_after("s").contains("Enter make the move  e make it in every stage  Esc leave it")
  expect dialog_rows(screen_after("?"))
    .has("Enter e Esc make that move here, make it in every stage, or leave it")
}
