// The state of the interface, and what the captain can do to it. It uses no ports.
import ./field { Field, Heading, Player, Stride }
import ./flight { Flight }
import ./shots { Shot }

pub data App { batter: Text, flights: List<Flight>, field: Field, selected: Player = 0 }

pub fn App.new(batter: Str, shots: [Shot]) -> App {
  App { batter, flights: shots.map(shot => Flight.of(shot)), field: Field.standard() }
}

pub fn App.select_next(edit self, step: Int) {
  @selected = (@selected + step).floor_mod(field.player_count)
}

pub fn App.step(edit self, heading: Heading, stride: Stride) {
  @field = @field.stepped(@selected, heading, stride) else return
}
