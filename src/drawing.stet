// What's drawn on the picture of the ground.
import extra/tui { Color, Frame, Style }
import ./app { App }
import ./field
import ./flight { Runs }
import ./ground { Hand }
import ./picture { Picture }
import ./styles

const stopped_color: Color = :numbered(87)
const missed_color: Color = :numbered(217)

const player_style = Style { color: :numbered(16), background: :numbered(231), bold: true }
const gap_style = Style { color: :numbered(231), background: :numbered(160), bold: true }
const striker_style = Style { color: :numbered(16), background: :numbered(137) }

// These are small letters because B is the bowler.
pub fn gap_mark(rank: Size) -> Char { "abc".char_list()[rank] }

pub fn draw(edit frame: Frame, state: App) {
  var picture = Picture.new(frame.columns, frame.rows, state.plan.board.batting.hand())
  draw_shots(edit picture, state)
  picture.label(ground.striker, '▼', striker_style)
  for player, spot in state.plan.board.field.spots {
    style = if player == state.selected { styles.selected } else { player_style }
    picture.label(spot, field.mark(player), style)
  }

  if state.plan.board.suggestion is some(move) {
    picture.label(move.spot(), '+', styles.suggestion)
  }

  for rank, gap in state.plan.board.gaps { picture.label(gap.spot, gap_mark(rank), gap_style) }
  picture.draw(edit frame)
  name_sides(edit frame, state.plan.board.batting.hand())
}

fn name_sides(edit frame: Frame, hand: Hand) {
  (left, right) = if hand is :right { ("OFF", "LEG") } else { ("LEG", "OFF") }
  frame.put(0, 0, left, Style { dim: true })
  frame.put(frame.columns - right.size, 0, right, Style { dim: true })
}

// A line for every shot would hide the ground, so only the gaps' and the selected player's get one.
fn draw_shots(edit picture: Picture, state: App) {
  for gap in state.plan.board.gaps {
    for shot in gap.shots {
      picture.line_from_bat(state.plan.board.batting.flights[shot].end, missed_color)
    }
  }

  for shot, flight in state.plan.board.batting.flights {
    stop = state.plan.board.report.stops[shot] else continue
    spot = flight.waypoints[stop.waypoint].spot
    is_selected = stop.player == state.selected
    if is_selected { picture.line_from_bat(spot, styles.selected_color) }
    picture.symbol(
      spot,
      if stop.is_catch { '◊' } else { '•' },
      if is_selected { styles.selected_color } else { stopped_color },
    )
  }

  // These come last, because they matter most.
  for shot, flight in state.plan.board.batting.flights {
    if state.plan.board.report.stops[shot] is not none { continue }
    picture.symbol(flight.end, missed_symbol(flight.runs), missed_color)
  }
}

table missed_symbol(runs: Runs) -> Char {
  0     => '·'
  1..=5 => '×'
  6     => '*'
}
