// The boxes that open over the ground.
import extra/term_ui as ui
import extra/tui { Style }
import ./app { App }
import ./restrictions { Limit, Zone }

pub const hint_style = Style { dim: true }

pub fn show(edit state: App) {
  match state.dialog else return {
    :restrictions(row) => restrictions_dialog(edit state, row)
  }
}

fn restrictions_dialog(edit state: App, row: Size) {
  ui.dialog("restrictions", "Restrictions: {state.plan.stage}", () => {
    rules = state.plan.board.restrictions
    picked = ui.list("zones", Zone.all.size, row, height: :fit, index => {
      ui.label(restriction_text(rules.limit(Zone.all[index]), Zone.all[index]))
    })

    state.dialog = :restrictions(picked)
    ui.label("0-9 or ←→ set the number  Enter done", style: hint_style)

    zone = Zone.all[picked]
    if typed_limit(rules.limit(zone)) is some(limit) { state.plan.set_limit(zone, limit) }
    if ui.is_pressed(:enter) or ui.is_pressed(:escape) { state.dialog = none }
  })
}

pub fn restriction_text(limit: Limit, zone: Zone) -> Text {
  "{if zone.is_minimum { "at least" } else { "at most" }} {limit} {zone.place}"
}

fn typed_limit(current: Limit) -> Limit? {
  var typed: Limit? = none
  if ui.is_pressed(:left) { typed = Limit.of(current - 1) }
  if ui.is_pressed(:right) { typed = Limit.of(current + 1) }
  for limit, digit in "0123456789".char_list() {
    if ui.is_pressed(:char(digit)) { typed = limit }
  }

  typed
}
