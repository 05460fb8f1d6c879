// The list that a batter is chosen from.
import extra/term_ui as ui
import ./app
import ./shots { Sheet }
import ./standings { Standing }

const columns = [
  ui.TableColumn { title: "Batter" },
  ui.TableColumn { title: "Hand", width: :fixed(5) },
  ui.TableColumn { title: "Shots", width: :fixed(6), align: :right },
  ui.TableColumn { title: "Concedes", width: :fixed(8), align: :right },
  ui.TableColumn { title: "Field", width: :fixed(5) },
]

// Returns the row that's now selected.
pub fn show(listed: [Standing], sheet: Sheet, row: Size) -> Size {
  ui.table_list("batters", columns, listed.size, row, height: :at_most(17), (index, column) => {
    ui.label(cell_text(listed[index], sheet, column), align: columns[column].align)
  })
}

fn cell_text(standing: Standing, sheet: Sheet, column: Size) -> Text {
  match column {
    0 => sheet.batters[standing.batter else return app.all_batters].name
    1 => sheet.batters[standing.batter else return ""].hand.name
    2 => "{standing.shots}"
    3 => "{standing.conceded}"
    else => if standing.is_own { "own" } else { "usual" }
  }
}
