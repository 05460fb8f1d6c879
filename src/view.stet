// What the screen shows, and what each key does.
import extra/term_ui as ui
import extra/tui { Key, Style }
import ./app { App }
import ./dialogs
import ./drawing
import ./field { Heading }
import ./restrictions { Zone }
import ./side_panel

const long_stride = 3
const short_stride = 1

// The striker is at the top of the drawing, so a right-hander's off side is on the left.
table Arrow | key: Key | letter: Char | capital: Char | heading: Heading {
  left      | :left    | 'h'          | 'H'           | :off_side
  down      | :down    | 'j'          | 'J'           | :ahead
  up        | :up      | 'k'          | 'K'           | :back
  right     | :right   | 'l'          | 'L'           | :leg_side
}

// This runs again after every key or timer, so the state changes only inside a handler.
pub fn show(edit state: App) {
  heading(state)
  ui.row(height: :fill, gap: 1, () => {
    ui.canvas((edit frame) => drawing.draw(edit frame, state))
    ui.column(width: :fixed(side_panel.width), () => side_panel.show(state))
  })

  status_line(state)
  handle_selection(edit state)
  handle_arrows(edit state)
  if ui.is_pressed(:char('r')) { state.dialog = :restrictions(0) }
  if ui.is_pressed(:char('q')) { ui.quit() }
  dialogs.show(edit state)
}

fn heading(state: App) {
  ui.label("{state.batter}, {state.board.flights.size.with_noun("shot", "shots")}", style: Style {
    bold: true,
  })
}

// The captain may pass through a field that isn't allowed on the way to one that is, so a broken
// restriction is only a warning.
fn status_line(state: App) {
  rules = state.restrictions
  broken =
    Zone.all.first_where(zone => rules.is_broken(zone, state.board.field)) else return ui.label("")
  rule = dialogs.restriction_text(rules.limit(broken), broken)
  ui.label(
    "Not allowed: {rule}, and this field has {broken.fielders(state.board.field)}.",
    style: side_panel.warning_style,
  )
}

fn handle_selection(edit state: App) {
  for player in 0..=field.keeper {
    if ui.is_pressed(:char(field.mark(player).lower_ascii())) { state.selected = player }
  }

  if ui.is_pressed(:tab) { state.select_next(1) }
  if ui.is_pressed(:tab, mods: :shift) { state.select_next(-1) }
}

fn handle_arrows(edit state: App) {
  for arrow in Arrow.all {
    if ui.is_pressed(arrow.key) or ui.is_pressed(:char(arrow.letter)) {
      state.step(arrow.heading, long_stride)
    }

    if ui.is_pressed(arrow.key, mods: :shift) or ui.is_pressed(:char(arrow.capital)) {
      state.step(arrow.heading, short_stride)
    }
  }
}
