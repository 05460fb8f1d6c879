// Entering a stage's restrictions, and breaking them.
import ../restrictions { Restrictions }
import ../testing/keys { choose_all, choose_reid, down, escape, left, right, singhs_move, up }
import ../testing/screens { screen_after, side_shows, state_after }

test "restrictions are entered with digits or arrows" {
  state = state_after("r3{down}{left}{left}{down}{down}{left}\r")
  expect state.plan.board.restrictions
    == Restrictions { most_outside_circle: 3, most_on_leg_side: 3, most_behind_square_leg: 2 }
  expect state.dialog is none and state.selected == 0
}

test "a limit stops at 9" {
  expect state_after("r9{right}\r").plan.board.restrictions.most_outside_circle == 9
}

test "the limit on close catchers is a minimum" {
  keys = "r{down}{down}{down}{right}\r"
  expect screen_after(keys).contains("! close 0 (≥ 1)")
  expect screen_after(keys).contains("Not allowed: at least 1 within 15 yards of the bat")
  expect screen_after("{keys}1J").contains("  close 1 (≥ 1)")
}

test "a field that breaks a restriction is flagged" {
  expect not screen_after("r2{escape}").contains("Not allowed")
  screen = screen_after("r2{escape}3hh")
  expect screen.contains("! outside 3 (≤ 2)")
  expect screen.contains("Not allowed: at most 2 outside the circle, and this field has 3.")
}

test "each stage has its own restrictions, which the suggestions follow" {
  expect screen_after("3hh").contains("Not allowed")
  expect not screen_after("t{down}\r3hh").contains("Not allowed")
  expect screen_after("t{down}\r").contains("outside 2 (≤ 4)")
  expect state_after("t{down}\rst{up}\r").plan.board.suggestion is none
}

test "restrictions are the same for every batter" {
  expect side_shows("{singhs_move}r1\r{each(choose_all, choose_reid)}", ["! outside 2 (≤ 1)"])
}
