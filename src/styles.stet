// The styles that more than one part of the screen has.
import extra/tui { Color, Style }

pub const hint = Style { dim: true }
pub const warning = Style { color: :red, bold: true }
pub const suggestion = Style { color: :numbered(16), background: :numbered(87), bold: true }
pub const selected_color: Color = :numbered(220)

// This is reversed so that it still stands out on a terminal with no colours.
pub const selected = Style {
  color: selected_color,
  background: :numbered(16),
  bold: true,
  reverse: true,
}
