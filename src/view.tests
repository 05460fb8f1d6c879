// A Session runs the view with no terminal.
import extra/tui { Frame }
import ./ground { Spot }

const left = "\x1b[D"
const shift_down = "\x1b[1;2B"
const shift_tab = "\x1b[Z"

fn render(edit session: ui.Session, edit state: App) -> Frame {
  session.render((edit provider) => with ui.View = edit provider { show(edit state) })
}

// Returns the state and the text of an 80 by 24 screen after these keys are typed.
fn after_typing(keys: Str) -> (App, Text) {
  var state = App.new("okafor", []), session = ui.Session.new((80, 24))
  session.send_keys(keys, uses_alt: false)
  frame = render(edit session, edit state)
  (state, frame.text())
}

fn state_after(keys: Str) -> App { after_typing(keys).0 }
fn screen_after(keys: Str) -> Text { after_typing(keys).1 }

test "a player is picked by their mark, or in turn" {
  expect state_after("7").selected == 6
  expect state_after("w").selected == field.keeper
  expect state_after("\t\t").selected == 2
  expect state_after(shift_tab).selected == field.bowler
}

test "an arrow moves the player three metres, or one with Shift" {
  expect state_after("3{left}{shift_down}").field.spots[2] == Spot { off: 27, forward: 1 }
  expect state_after("3hJ").field.spots[2] == Spot { off: 27, forward: 1 }
  expect screen_after("3h").contains("27 m")
}

test "a position's name follows the player" {
  expect screen_after("").contains("3 point")
  expect screen_after("3hhhh").contains("3 deep point")
}

test "a screen of any size can be drawn" (columns: u8, rows: u8) {
  var state = App.new("okafor", []), session = ui.Session.new((Int(columns), Int(rows)))
  _ = render(edit session, edit state)
}
