// The list of every shot that's being judged, and of what the field on the board does about it.
import extra/term_ui as ui
import ./board { Board }
import ./field
import ./positions
import ./shots { Row }

const columns = [
  ui.TableColumn { title: "Shot", width: :fixed(6), align: :right },
  ui.TableColumn { title: "Dir", width: :fixed(4), align: :right },
  ui.TableColumn { title: "Dist", width: :fixed(4), align: :right },
  ui.TableColumn { title: "High", width: :fixed(4), align: :right },
  ui.TableColumn { title: "Worth", width: :fixed(5), align: :right },
  ui.TableColumn { title: "Saved", width: :fixed(5), align: :right },
  ui.TableColumn { title: "Outcome" },
]

// Returns the row that's now selected.
pub fn show(current: Board, row: Size) -> Size {
  ui.table_list("shots", columns, current.batting.rows.size, row, (shot, column) => {
    ui.label(cell_text(current, shot, column), align: columns[column].align)
  })
}

fn cell_text(current: Board, index: Size, column: Size) -> Text {
  Row { number, shot, .. } = current.batting.rows[index]
  match column {
    0 => "{number}"
    1 => "{shot.direction.to_fixed(0)}°"
    2 => shot.distance.to_fixed(0)
    3 => shot.height.to_fixed(1)
    4 => "{current.batting.flights[index].runs}"
    5 => "{current.report.stops[index]?.saved else 0}"
    else => outcome(current, index)
  }
}

fn outcome(current: Board, index: Size) -> Text {
  if current.report.stops[index] is some(stop) {
    who = "{field.mark(stop.player)}, {positions.of_player(current.field, stop.player)}"
    return if stop.is_catch { "caught by {who}" } else { "stopped by {who}" }
  }

  flight = current.batting.flights[index]
  match flight.runs {
    0 => "no run"
    6 => "six over {positions.of_spot(flight.end)}"
    else => "gets away to {positions.of_spot(flight.end)}"
  }
}
