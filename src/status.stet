// The two lines at the foot of the screen: what the captain should know now, and the keys.
import extra/term_ui as ui
import extra/tui { Style }
import ./app { App }
import ./board { Board }
import ./field
import ./positions
import ./restrictions { Zone }
import ./styles
import ./suggestion { Suggestion }

const suggestion_keys = "Enter make the move  e make it in every stage  Esc leave it"

pub fn show(state: App) {
  if not state.notice.is_empty() {
    ui.label(state.notice, style: Style { bold: true })
  } else if state.plan.board.suggestion is some(move) {
    ui.label(suggestion_text(move), style: styles.suggestion)
  } else {
    ui.label(breach_text(state.plan.board) else "", style: styles.warning)
  }

  if state.save_failure is some(reason) {
    ui.label("Not saved: {reason}", style: styles.warning)
  } else {
    hints = if state.plan.board.suggestion is none {
      keys(state.plan.board)
    } else {
      suggestion_keys
    }

    ui.label(hints, style: styles.hint)
  }
}

// There's only room for one of a and m.
fn keys(current: Board) -> Text {
  batter_key = if current.batting.sheet.names_batters { "a batter" } else { "m mirror" }
  "1-9 pick  ←↓↑→ move  s suggest  {batter_key}  b bowler  t stage  ? more keys  q quit"
}

fn suggestion_text(move: Suggestion) -> Text {
  effect = match move.gain.sign() {
    1 => "saves {move.gain.with_noun("more run", "more runs")}"
    0 => "makes the field legal"
    else => "legal, but costs {(-move.gain).with_noun("run", "runs")}"
  }

  place = positions.of_player(move.field, move.player)
  metres = move.spot().metres_from_bat().to_fixed(0)
  "+ Move {field.mark(move.player)} to {place}, {metres} m from the bat: {effect}."
}

// The captain may pass through a field that isn't allowed on the way to one that is, so a broken
// restriction is only a warning.
fn breach_text(current: Board) -> Text? {
  rules = current.restrictions
  zone = try Zone.all.first_where(zone => rules.is_broken(zone, current.field))
  "Not allowed: {rules.wording(zone)}, and this field has {zone.fielders(current.field)}."
}
