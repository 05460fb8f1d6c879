// Fields for the other modules' tests.
import ../field { Field, Player }
import ../ground { Metres, Spot }

// Returns the standard field, with one player somewhere else.
pub fn placed(player: Player, off: Metres, forward: Metres) -> Field {
  Field.standard().moved(player, Spot { off, forward }) else panic("the spot is free")
}

// Returns the standard field, with point this far from the bat.
pub fn sweeper(metres: Metres) -> Field { placed(2, metres, 0) }
