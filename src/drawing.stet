// What's drawn on the picture of the ground.
import extra/tui { Frame, Style }
import ./app { App }
import ./field
import ./ground
import ./picture { Picture }

const player_style = Style { color: :numbered(16), background: :numbered(231), bold: true }
const striker_style = Style { color: :numbered(16), background: :numbered(137) }

// This is reversed so that it still stands out on a terminal with no colours.
pub const selected_style = Style {
  color: :numbered(220),
  background: :numbered(16),
  bold: true,
  reverse: true,
}

pub fn draw(edit frame: Frame, state: App) {
  var picture = Picture.new(frame.columns, frame.rows)
  for flight in state.flights { picture.symbol(flight.end, '×', :white) }
  picture.label(ground.striker, '▼', striker_style)
  for player, spot in state.field.spots {
    style = if player == state.selected { selected_style } else { player_style }
    picture.label(spot, field.mark(player), style)
  }

  picture.draw(edit frame)
}
