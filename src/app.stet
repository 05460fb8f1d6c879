// The state of the interface, and what the captain can do to it. It uses no ports.
import unicode
import ./book { Book }
import ./field { Heading, Player, Stride }
import ./names { Name }
import ./plan { Index, Plan }
import ./shots { Sheet }
import ./standings { Standing }
import ./suggestion { Obstacle }

pub const all_batters = "All batters"
const no_batter_chosen = "Choose a batter first, with a."
const no_batter_column = "This sheet has no batter column, so it's all one batter."

// A notice has one line, of a screen that may be no wider than this.
const notice_width = 80

pub type Dialog =
  | restrictions(row: Size)
  // The figures take a while to work out, so they're kept while the list is open.
  | batters(Frozen<List<Standing>>, row: Size)
  | names(Index, row: Size)
  | new_name(Index, typed: Text)
  | confirm_removal(Index, Name)
  | shot_list(row: Size)
  | help

pub data App {
  // The name of the sheet's file, which stands for the batter if the sheet doesn't name one.
  sheet_name: Text,
  plan: Plan,
  selected: Player = 0,
  dialog: Dialog? = none,
  // This is shown until the next key.
  notice: Text = "",
  // This is shown until the fields are in a file that can be read.
  save_failure: Text? = none,
}

pub fn App.new(sheet_name: Str, take opened: Book, take sheet: Sheet) -> App {
  App { sheet_name, plan: Plan.new(opened, sheet) }
}

pub fn App.batter_name(self) -> Text {
  batting = @plan.board.batting
  if not batting.sheet.names_batters { return @sheet_name }
  batting.sheet.batters[batting.scope.batter else return all_batters].name
}

pub fn App.select_next(edit self, step: Int) {
  @selected = (@selected + step).floor_mod(field.player_count)
}

pub fn App.step(edit self, heading: Heading, stride: Stride) {
  @plan.set_field(@plan.board.field.stepped(@selected, heading, stride) else return)
}

pub fn App.mirror(edit self) {
  if @plan.scope().batter is none { @notice = no_batter_chosen } else { @plan.mirror() }
}

pub fn App.switch_bowler_only(edit self) {
  if @plan.board.batting.sheet.names_bowlers {
    @plan.switch_bowler_only()
  } else {
    @notice = "This sheet has no bowler column, so every shot is judged."
  }
}

pub fn App.drop_own_field(edit self) {
  @notice = if not @plan.board.batting.sheet.names_batters {
    no_batter_column
  } else if @plan.scope().batter is none {
    no_batter_chosen
  } else if @plan.drop_own_field() {
    "Back to the usual field. Press u to undo."
  } else {
    "This batter has no field of their own for this bowler and stage."
  }
}

pub fn App.undo(edit self) {
  if not @plan.undo() { @notice = "There's nothing to undo in this field." }
}

pub fn App.copy_previous_stage(edit self) {
  stage = @plan.previous_stage() else {
    @notice = "This is the first stage, so there's no field to copy."
    return
  }

  @plan.set_field(@plan.field_at(stage))
  @notice = "Copied the field from {stage}. Press u to undo."
}

pub fn App.suggest(edit self, only: Player?) {
  @plan.suggest(only)
  if @plan.board.suggestion is some(move) {
    @selected = move.player
  } else {
    @notice = @why_no_move(only)
  }
}

fn App.why_no_move(self, only: Player?) -> Text {
  if only is some(player) and player >= field.fielder_count {
    return "Moves are only suggested for fielders 1 to 9."
  }

  who = if only is some(player) { "fielder {field.mark(player)}" } else { "one fielder" }
  if @plan.board.restrictions.allow(@plan.board.field) {
    "No allowed move by {who} saves more runs."
  } else {
    "No move by {who} brings this field within the restrictions."
  }
}

pub fn App.accept_suggestion(edit self) {
  move = @plan.board.suggestion else return
  @selected = move.player
  @plan.accept_suggestion()
}

pub fn App.accept_in_every_stage(edit self) {
  move = @plan.board.suggestion else {
    @notice = "There's no suggested move to make. Press s first."
    return
  }

  @selected = move.player
  skipped = @plan.accept_in_every_stage()
  @notice = moved_text(@selected, @plan.book.stages.size, skipped)
}

// The stages that were skipped are named if there's room, and otherwise counted.
fn moved_text(player: Player, stages: Size, skipped: Map<Name, Obstacle>) -> Text {
  out_of = stages.with_noun("stage", "stages")
  moved = "Moved {field.mark(player)} in {stages - skipped.size} of {out_of}."
  named = moved + skipped.map((stage, obstacle) => " {stage}: {obstacle.reason}.").join("")
  if unicode.display_width(named) <= notice_width { return named }

  counts = Obstacle.all.filter_map(obstacle => {
    count = skipped.count((_, found) => found == obstacle)
    if count > 0 { "{count} {obstacle.reason}" } else { none }
  })

  "{moved} {counts.join(", ")}."
}

pub fn App.list_batters(edit self) {
  if not @plan.board.batting.sheet.names_batters {
    @notice = no_batter_column
    return
  }

  listed = standings.of(@plan)
  row = listed.find_where(standing => standing.batter == @plan.scope().batter)
    else panic("the chosen batter is in the sheet")
  @dialog = :batters(Frozen.of(listed), row)
}

// Takes the book that's in the file now.
pub fn App.catch_up(edit self, take latest: Book) {
  if @plan.catch_up(latest) and @dialog is :batters(_, row) {
    @dialog = :batters(Frozen.of(standings.of(@plan)), row)
  }
}

pub fn App.list_names(edit self, index: Index) {
  row = @plan.names(index).find(@plan.current(index))
    else panic("the book is open at one of its names")
  @dialog = :names(index, row)
}

pub fn App.add_name(edit self, index: Index, typed: Str) {
  @plan.add(index, typed) catch refusal {
    @notice = refusal.message
    return
  }

  @dialog = none
}

pub fn App.ask_to_remove(edit self, index: Index, name: Name) {
  if @plan.names(index).size > 1 {
    @dialog = :confirm_removal(index, name)
  } else {
    @notice = "The last {index.name} can't be deleted."
  }
}
