// The boxes that open over the ground.
import extra/term_ui as ui
import ./app { App }
import ./batter_list
import ./help
import ./names { Name }
import ./plan { Index }
import ./restrictions { Limit, Zone }
import ./shot_list
import ./standings { Standing }
import ./styles

pub fn show(edit state: App) {
  match state.dialog else return {
    :restrictions(row) => restrictions_dialog(edit state, row)
    :batters(listed, row) => batters_dialog(edit state, listed, row)
    :names(index, row) => names_dialog(edit state, index, row)
    :new_name(index, typed) => new_name_dialog(edit state, index, typed)
    :confirm_removal(index, name) => removal_dialog(edit state, index, name)
    :shot_list(row) => shot_dialog(edit state, row)
    :help => help_dialog(edit state)
  }
}

fn restrictions_dialog(edit state: App, row: Size) {
  ui.dialog("restrictions", "Restrictions: {state.plan.stage}", () => {
    rules = state.plan.board.restrictions
    picked = ui.list("zones", Zone.all.size, row, height: :fit, index => {
      ui.label(rules.wording(Zone.all[index]))
    })

    state.dialog = :restrictions(picked)
    ui.label("0-9 or ←→ set the number  Enter done", style: styles.hint)

    zone = Zone.all[picked]
    if typed_limit(rules.limit(zone)) is some(limit) { state.plan.set_limit(zone, limit) }
    if ui.is_pressed(:enter) or ui.is_pressed(:escape) { state.dialog = none }
  })
}

fn typed_limit(current: Limit) -> Limit? {
  var typed: Limit? = none
  if ui.is_pressed(:left) { typed = Limit.of(current - 1) }
  if ui.is_pressed(:right) { typed = Limit.of(current + 1) }
  for limit, digit in "0123456789".char_list() {
    if ui.is_pressed(:char(digit)) { typed = limit }
  }

  typed
}

fn batters_dialog(edit state: App, listed: Frozen<List<Standing>>, row: Size) {
  ui.dialog("batters", "Batters", width: :fixed(64), () => {
    picked = batter_list.show(listed.value, state.plan.board.batting.sheet, row)
    state.dialog = :batters(listed, picked)
    ui.label("Enter choose  Esc back", style: styles.hint)

    if ui.is_pressed(:enter) {
      state.plan.choose_batter(listed[picked].batter)
      state.dialog = none
    }

    if ui.is_pressed(:escape) { state.dialog = none }
  })
}

fn names_dialog(edit state: App, index: Index, row: Size) {
  ui.dialog("names", index.title, () => {
    names = state.plan.names(index)
    picked = ui.list("names", names.size, row, height: :at_most(12), at => ui.label(names[at]))
    state.dialog = :names(index, picked)
    ui.label("Enter choose  n new  d delete  Esc back", style: styles.hint)

    if ui.is_pressed(:enter) {
      state.plan.choose(index, names[picked])
      state.dialog = none
    }

    if ui.is_pressed(:char('n')) { state.dialog = :new_name(index, "") }
    if ui.is_pressed(:char('d')) { state.ask_to_remove(index, names[picked]) }
    if ui.is_pressed(:escape) { state.dialog = none }
  })
}

fn new_name_dialog(edit state: App, index: Index, take typed: Text) {
  ui.dialog("new name", "New {index.name}", () => {
    var name = typed
    is_entered = ui.text_input("name", edit name, placeholder: "Name")
    state.dialog = :new_name(index, name)
    ui.label("Enter add, with a copy of this field  Esc back", style: styles.hint)

    if is_entered { state.add_name(index, name) }
    if ui.is_pressed(:escape) { state.list_names(index) }
  })
}

fn removal_dialog(edit state: App, index: Index, name: Name) {
  ui.dialog("removal", "Delete this {index.name}?", () => {
    ui.text("Every field for {name} will be deleted too.")
    ui.label("y delete  n keep", style: styles.hint)

    if ui.is_pressed(:char('y')) {
      state.plan.remove(index, name)
      state.list_names(index)
    }

    if ui.is_pressed(:char('n')) or ui.is_pressed(:escape) { state.list_names(index) }
  })
}

fn shot_dialog(edit state: App, row: Size) {
  ui.dialog("shots", "Shots", width: :fixed(76), height: :percent(85), () => {
    state.dialog = :shot_list(shot_list.show(state.plan.board, row))
    ui.label("Esc back", style: styles.hint)
    close_on('v', edit state)
  })
}

fn help_dialog(edit state: App) {
  ui.dialog("help", "Keys and marks (Esc back)", width: :fixed(76), () => {
    help.show()
    close_on('?', edit state)
  })
}

// A dialog that's only for reading also closes at the key that opened it.
fn close_on(key: Char, edit state: App) {
  if ui.is_pressed(:escape) or ui.is_pressed(:char(key)) or ui.is_pressed(:char('q')) {
    state.dialog = none
  }
}
