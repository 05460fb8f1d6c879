// The state of the interface, and what the captain can do to it. It uses no ports.
import ./board { Board }
import ./field { Field, Heading, Player, Stride }
import ./ground { Hand }
import ./restrictions { Limit, Restrictions, Zone }
import ./shots { Shot }

pub type Dialog = | restrictions(row: Size)

pub data App {
  batter: Text,
  board: Board,
  selected: Player = 0,
  dialog: Dialog? = none,
  // This is shown until the next key.
  notice: Text = "",
}

pub fn App.new(batter: Str, take shots: List<Shot>, hand: Hand) -> App {
  App { batter, board: Board.new(shots, hand, Field.standard(), Restrictions {}) }
}

pub fn App.select_next(edit self, step: Int) {
  @selected = (@selected + step).floor_mod(field.player_count)
}

fn App.set_field(edit self, setting: Field) { @board.set(setting, @board.restrictions) }

pub fn App.step(edit self, heading: Heading, stride: Stride) {
  @set_field(@board.field.stepped(@selected, heading, stride) else return)
}

pub fn App.set_limit(edit self, zone: Zone, limit: Limit) {
  @board.set(@board.field, @board.restrictions.with_limit(zone, limit))
}

pub fn App.suggest(edit self, only: Player?) {
  @board.suggest(only)
  if @board.suggestion is some(move) {
    @selected = move.player
  } else {
    @notice = @why_no_move(only)
  }
}

fn App.why_no_move(self, only: Player?) -> Text {
  if only is some(player) and player >= field.fielder_count {
    return "Moves are only suggested for fielders 1 to 9."
  }

  who = if only is some(player) { "fielder {field.mark(player)}" } else { "one fielder" }
  if @board.restrictions.allow(@board.field) {
    "No allowed move by {who} saves more runs."
  } else {
    "No move by {who} brings this field within the restrictions."
  }
}

pub fn App.accept_suggestion(edit self) {
  move = @board.suggestion else return
  @selected = move.player
  @set_field(move.field)
}
