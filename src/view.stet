// What the screen shows, and what each key does.
import unicode
import extra/term_ui as ui
import extra/tui { Key, Style }
import ./app { App }
import ./batting { Batting }
import ./dialogs
import ./drawing
import ./field { Heading }
import ./side_panel
import ./status

const long_stride = 3
const short_stride = 1

// The striker is at the top of the drawing, so a right-hander's off side is on the left.
table Arrow | key: Key | letter: Char | capital: Char | for_right: Heading | for_left: Heading {
  left      | :left    | 'h'          | 'H'           | :off_side          | :leg_side
  down      | :down    | 'j'          | 'J'           | :ahead             | :ahead
  up        | :up      | 'k'          | 'K'           | :back              | :back
  right     | :right   | 'l'          | 'L'           | :leg_side          | :off_side
}

// This runs again after every key or timer, so the state changes only inside a handler.
pub fn show(edit state: App) {
  ui.intercept_keys(_ => {
    state.notice.clear()
    false
  })

  title_line(state)
  ui.row(height: :fill, gap: 1, () => {
    ui.canvas((edit frame) => drawing.draw(edit frame, state))
    ui.column(width: :fixed(side_panel.width), () => side_panel.show(state))
  })

  status.show(state)
  handle_selection(edit state)
  handle_arrows(edit state)
  handle_suggestions(edit state)
  if ui.is_pressed(:char('u')) { state.undo() }
  if ui.is_pressed(:char('x')) { state.drop_own_field() }
  if ui.is_pressed(:char('c')) { state.copy_previous_stage() }
  if ui.is_pressed(:char('m')) { state.mirror() }
  if ui.is_pressed(:char('a')) { state.list_batters() }
  if ui.is_pressed(:char('o')) { state.switch_bowler_only() }
  if ui.is_pressed(:char('b')) { state.list_names(:bowler) }
  if ui.is_pressed(:char('t')) { state.list_names(:stage) }
  if ui.is_pressed(:char('r')) { state.dialog = :restrictions(0) }
  if ui.is_pressed(:char('v')) { state.dialog = :shot_list(0) }
  if ui.is_pressed(:char('?')) { state.dialog = :help }
  if ui.is_pressed(:char('q')) { ui.quit() }
  dialogs.show(edit state)
}

// If there isn't room for it all, the longest names are cut short and nothing else is.
fn title_line(state: App) {
  batting = state.plan.board.batting
  hand = if batting.scope.batter is none { "" } else { ", {batting.hand().title}" }
  details = "{hand}, {shot_count(batting)} "
  bowling = " bowling, "
  names: [Text; 3] = [state.batter_name(), state.plan.bowler, state.plan.stage]
  ui.with_size(height: :fixed(1), (columns, _) => ui.row(() => {
    width = name_width(names, columns - details.size - bowling.size)
    batter = unicode.truncate(state.batter_name(), width)
    bowler = unicode.truncate(state.plan.bowler, width)
    stage = unicode.truncate(state.plan.stage, width)
    ui.label(batter + details, style: Style { bold: true }, width: :fill)
    ui.label(bowler + bowling + stage, style: Style { bold: true })
  }))
}

fn shot_count(judged: Batting) -> Text {
  if judged.scope.bowler_name is none { return judged.rows.size.with_noun("shot", "shots") }
  "{judged.rows.size.with_commas()} of {judged.shots_off_anyone().with_noun("shot", "shots")}"
}

// Returns the most columns that any one name can have, if together they're to fit in `room`.
fn name_width(names: [Text], room: Int) -> Size {
  widths = names.map(name => unicode.display_width(name))
  for most in reverse 1..=room {
    if widths.sum(width => min(width, most)) <= room { return most }
  }

  0
}

fn handle_selection(edit state: App) {
  for player in 0..=field.keeper {
    if ui.is_pressed(:char(field.mark(player).lower_ascii())) { state.selected = player }
  }

  if ui.is_pressed(:tab) { state.select_next(1) }
  if ui.is_pressed(:tab, mods: :shift) { state.select_next(-1) }
}

fn handle_arrows(edit state: App) {
  for arrow in Arrow.all {
    heading = if state.plan.board.batting.hand() is :right {
      arrow.for_right
    } else {
      arrow.for_left
    }

    if ui.is_pressed(arrow.key) or ui.is_pressed(:char(arrow.letter)) {
      state.step(heading, long_stride)
    }

    if ui.is_pressed(arrow.key, mods: :shift) or ui.is_pressed(:char(arrow.capital)) {
      state.step(heading, short_stride)
    }
  }
}

fn handle_suggestions(edit state: App) {
  if ui.is_pressed(:char('s')) { state.suggest(none) }
  if ui.is_pressed(:char('S')) { state.suggest(state.selected) }
  if ui.is_pressed(:enter) { state.accept_suggestion() }
  if ui.is_pressed(:char('e')) { state.accept_in_every_stage() }
  if ui.is_pressed(:escape) { state.plan.drop_suggestion() }
}
