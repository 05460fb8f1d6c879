// The state of the interface, and what the captain can do to it. It uses no ports.
import ./field { Field, Heading, Player, Stride }

pub data App { field: Field, selected: Player = 0 }

pub fn App.new() -> App { App { field: Field.standard() } }

pub fn App.select_next(edit self, step: Int) {
  @selected = (@selected + step).floor_mod(field.player_count)
}

pub fn App.step(edit self, heading: Heading, stride: Stride) {
  @field = @field.stepped(@selected, heading, stride) else return
}
