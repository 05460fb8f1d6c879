// The state of the interface, and what the captain can do to it. It uses no ports.
import ./board { Board }
import ./field { Field, Heading, Player, Stride }
import ./shots { Shot }

pub data App { batter: Text, board: Board, selected: Player = 0 }

pub fn App.new(batter: Str, shots: [Shot]) -> App {
  App { batter, board: Board.new(shots, Field.standard()) }
}

pub fn App.select_next(edit self, step: Int) {
  @selected = (@selected + step).floor_mod(field.player_count)
}

pub fn App.step(edit self, heading: Heading, stride: Stride) {
  @board.set_field(@board.field.stepped(@selected, heading, stride) else return)
}
