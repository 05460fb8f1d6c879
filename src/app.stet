// The state of the interface, and what the captain can do to it. It uses no ports.
import ./board { Board }
import ./field { Field, Heading, Player, Stride }
import ./restrictions { Limit, Restrictions, Zone }
import ./shots { Shot }

pub type Dialog = | restrictions(row: Size)

pub data App {
  batter: Text,
  board: Board,
  restrictions: Restrictions = Restrictions {},
  selected: Player = 0,
  dialog: Dialog? = none,
}

pub fn App.new(batter: Str, shots: [Shot]) -> App {
  App { batter, board: Board.new(shots, Field.standard()) }
}

pub fn App.select_next(edit self, step: Int) {
  @selected = (@selected + step).floor_mod(field.player_count)
}

pub fn App.step(edit self, heading: Heading, stride: Stride) {
  @board.set_field(@board.field.stepped(@selected, heading, stride) else return)
}

pub fn App.set_limit(edit self, zone: Zone, limit: Limit) {
  @restrictions = @restrictions.with_limit(zone, limit)
}
