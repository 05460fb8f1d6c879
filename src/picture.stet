// A picture of the ground in a terminal's cells. Lines are made of braille dots, two across and
// four down in each cell, which makes them about square.
import math { tau }
import extra/tui { Color, Frame, Style }
import ./ground { Hand, Spot }

const outfield_color: Color = :numbered(22)
const infield_color: Color = :numbered(28)
const pitch_color: Color = :numbered(137)
const marking_color: Color = :numbered(151)

// The picture reaches this far from the middle, to leave room for shots that cross the rope.
const half_width = 62.0

const blank_braille = 0x2800
const braille_bits: [[u8; 2]; 4] = [[1, 8], [2, 16], [4, 32], [64, 128]]

// A label hides any symbol in its cell, and a symbol hides the dots.
type Cell { dots: u8 = 0, symbol: Char? = none, is_label: Bool = false, style: Style = Style {} }

pub type Picture { columns: Size, rows: Size, hand: Hand, cells: List<Cell> }

// Returns the ground with its markings, as large as fits.
pub fn Picture.new(columns: Size, rows: Size, hand: Hand) -> Picture {
  var picture = Picture { columns, rows, hand, cells: List.filled(columns * rows, Cell {}) }
  picture.paint_grass()
  picture.mark_out()
  picture
}

fn Picture.dots_per_metre(self) -> F64 { F64(min(2 * @columns, 4 * @rows)) / (2.0 * half_width) }

// The striker is at the top, so a right-hander's off side is on the left.
fn Picture.dot_at(self, off: F64, forward: F64) -> (Int, Int) {
  rightwards = if @hand is :right { -off } else { off }
  x = F64(@columns) + rightwards * @dots_per_metre()
  y = F64(2 * @rows) + (forward - F64(ground.middle_of_pitch)) * @dots_per_metre()
  (x.floor().to_int_clamped(-1, 2 * @columns), y.floor().to_int_clamped(-1, 4 * @rows))
}

fn Picture.cell_at(self, spot: Spot) -> (Int, Int) {
  (x, y) = @dot_at(F64(spot.off), F64(spot.forward))
  (x.floor_div(2), y.floor_div(4))
}

// Returns none for a cell that's outside the picture.
fn Picture.index(self, column: Int, row: Int) -> Size? {
  if 0 <= column < @columns and 0 <= row < @rows { row * @columns + column } else { none }
}

fn Picture.paint_grass(edit self) {
  scale = @dots_per_metre()
  for row in 0..@rows {
    for column in 0..@columns {
      off = F64(@columns - 2 * column - 1) / scale
      along = F64(4 * row + 2 - 2 * @rows) / scale
      if off.hypot(along) > F64(ground.boundary_radius) + 1.0 / scale { continue }

      is_infield = off.hypot(max(along.abs() - half_pitch, 0.0)) <= circle_radius
      background = if is_infield { infield_color } else { outfield_color }
      @cells[row * @columns + column].style.background = background
    }
  }
}

const half_pitch = F64(ground.bowlers_stumps - ground.middle_of_pitch)
const circle_radius = F64(ground.circle_squared).sqrt()

fn Picture.mark_out(edit self) {
  middle = F64(ground.middle_of_pitch)
  rope = F64(ground.boundary_radius)
  rope_dots = 8 * min(2 * @columns, 4 * @rows)
  for step in 0..rope_dots {
    angle = tau * F64(step) / F64(rope_dots)
    @plot(rope * angle.sin(), middle + rope * angle.cos(), marking_color)
  }

  // The circle is dotted, as it is on a real ground.
  for degrees in 5..360 by 10 {
    angle = F64(degrees).to_radians()
    end = if angle.cos() > 0.0 { middle + half_pitch } else { middle - half_pitch }
    @plot(circle_radius * angle.sin(), end + circle_radius * angle.cos(), marking_color)
  }

  for along in [-5.0, 0.0, 5.0] {
    @plot(circle_radius, middle + along, marking_color)
    @plot(-circle_radius, middle + along, marking_color)
  }

  for forward in 0..=ground.bowlers_stumps {
    (column, row) = @cell_at(Spot { off: 0, forward })
    @cells[@index(column, row) else continue].style.background = pitch_color
  }
}

fn Picture.plot(edit self, off: F64, forward: F64, color: Color) {
  (x, y) = @dot_at(off, forward)
  edit cell = @cells[@index(x.floor_div(2), y.floor_div(4)) else return]
  cell.dots |= braille_bits[y.floor_mod(4)][x.floor_mod(2)]
  if cell.symbol is none { cell.style.color = color }
}

pub fn Picture.line_from_bat(edit self, to: Spot, color: Color) {
  steps = (to.metres_from_bat() * @dots_per_metre()).ceil().to_int_clamped(1, 4 * @rows + 1)
  for step in 1..=steps {
    share = F64(step) / F64(steps)
    @plot(share * F64(to.off), share * F64(to.forward), color)
  }
}

pub fn Picture.symbol(edit self, spot: Spot, symbol: Char, color: Color) {
  (column, row) = @cell_at(spot)
  edit cell = @cells[@index(column, row) else return]
  if not cell.is_label { (cell.symbol, cell.style.color) = (symbol, color) }
}

// A label goes in the nearest cell that has none, so that close fielders don't hide each other.
pub fn Picture.label(edit self, spot: Spot, symbol: Char, style: Style) {
  (column, row) = @cell_at(spot)
  var nearest: (Int, Size)? = none
  for down in -3..=3 {
    for across in -6..=6 {
      index = @index(column + across, row + down) else continue
      distance = across * across + 5 * down * down
      if not @cells[index].is_label and (nearest is not some(best) or distance < best.0) {
        nearest = (distance, index)
      }
    }
  }

  (_, index) = nearest else return
  @cells[index] = Cell { symbol, is_label: true, style }
}

pub fn Picture.draw(self, edit frame: Frame) {
  for index, cell in @cells {
    dots = if cell.dots == 0 { ' ' } else { braille(cell.dots) }
    frame.put(index % @columns, index / @columns, "{cell.symbol else dots}", cell.style)
  }
}

fn braille(dots: u8) -> Char {
  Char.of(blank_braille + u32(dots)) else panic("every pattern is a character")
}
