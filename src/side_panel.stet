// The figures beside the drawing of the ground.
import extra/term_ui as ui
import extra/tui { Style }
import ./app { App }
import ./board { Board }
import ./drawing
import ./field { Field, Player }
import ./fielding { Report }
import ./gaps { Gap }
import ./positions
import ./restrictions { Restrictions, Zone }
import ./styles

pub const width = 38

const heading_style = Style { bold: true, underline: true }

pub fn show(state: App) {
  whose = if state.plan.has_own_field() { "Their own field" } else { "The usual field" }
  table_row("  {whose}", figures("m", "Stop", "Ct", "Runs"), heading_style)
  for player in 0..field.player_count {
    style = if player == state.selected { styles.selected } else { Style {} }
    player_row(state.plan.board, player, style)
  }

  totals(state.plan.board.report)
  gap_table(state.plan.board.gaps)
  restriction_table(state.plan.board.restrictions, state.plan.board.field)
}

// If there isn't room for both, the name is cut short and not the figures.
fn table_row(name: Str, numbers: Str, style: Style) {
  ui.row(height: :fixed(1), () => {
    ui.label(name, style: style, width: :fill)
    ui.label(numbers, style: style, width: :fit)
  })
}

fn player_row(board: Board, player: Player, style: Style) {
  share = board.report.shares[player]
  metres = board.field.spots[player].metres_from_bat().to_fixed(0)
  numbers = figures(metres, "{share.stops}", "{share.catches}", "{share.saved}")
  table_row("{field.mark(player)} {positions.of_player(board.field, player)}", numbers, style)
}

fn figures(metres: Str, stops: Str, catches: Str, saved: Str) -> Text {
  "{metres.pad_start(2)} {stops.pad_start(4)} {catches.pad_start(2)} {saved.pad_start(4)}"
}

fn totals(report: Report) {
  saved = report.saved()
  line = "Saves {saved} of {saved + report.conceded} runs, concedes {report.conceded}"

  // This takes a second row from about 10,000 runs.
  ui.text(line, style: Style { bold: true })
}

fn gap_table(costliest: [Gap]) {
  table_row("  Costliest gaps", "Shots Runs", heading_style)
  ui.column(height: :fixed(gaps.most_gaps), () => {
    if costliest.is_empty() { ui.label("  none") }
    for rank, gap in costliest {
      numbers = "{gap.shots.size} {"{gap.runs}".pad_start(4)}"
      table_row("{drawing.gap_mark(rank)} {positions.of_spot(gap.spot)}", numbers, Style {})
    }
  })
}

fn restriction_table(rules: Restrictions, setting: Field) {
  table_row("  Restrictions", "r to change", heading_style)
  for pair in Zone.all.chunks(2) {
    ui.row(height: :fixed(1), () => {
      for zone in pair {
        is_broken = rules.is_broken(zone, setting)
        bound = "{if zone.is_minimum { "≥" } else { "≤" }} {rules.limit(zone)}"
        ui.label(
          "{if is_broken { "!" } else { " " }} {zone.label} {zone.fielders(setting)} ({bound})",
          style: if is_broken { styles.warning } else { Style {} },
          width: :fixed(if zone == pair[0] { 20 } else { 18 }),
        )
      }
    })
  }
}
