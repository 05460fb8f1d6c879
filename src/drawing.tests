import ./ground { Spot }
import ./shots { Shot }
import ./testing/screens { new_app }
import ./testing/sheets { one_batter }

// This is about the size of the drawing on an 80 by 24 screen.
fn drawn(state: App) -> Text {
  var frame = Frame.new((43, 21))
  draw(edit frame, state)
  frame.text()
}

// Returns the column and the row of a character.
fn place_of(text: Str, wanted: Char) -> (Int, Int) {
  for row, line in text.lines() {
    if line.char_list().find(wanted) is some(column) { return (column, row) }
  }

  panic("{wanted} isn't drawn")
}

test "the wicketkeeper is above the striker, and point is on the left" {
  text = drawn(new_app(one_batter([])))
  expect place_of(text, 'W') == (21, 6) and place_of(text, '▼') == (21, 8)
  expect place_of(text, '3') == (13, 8) and place_of(text, '8') == (29, 8)
}

test "all eleven are drawn, even in a huddle" {
  (off, forward) = each((2, -4), (50, 9), (-1, -50))
  var state = new_app(one_batter([]))
  for player in 0..9 {
    spot = Spot { off: off + player % 3, forward: forward + player / 3 }
    setting = state.plan.board.field.moved(player, spot) else panic("the spot is free")
    state.plan.set_field(setting)
  }

  text = drawn(state)
  expect "123456789WB▼".char_list().all(mark => text.count("{mark}") == 1)
}

test "a shot is marked where it's fielded, or else where it ends" {
  sheet = one_batter([
    Shot { direction: 270.0, distance: 45.0, height: 0.0 },
    Shot { direction: 38.0, distance: 90.0, height: 0.0 },
    Shot { direction: 48.0, distance: 200.0, height: 0.0 },
    Shot { direction: 90.0, distance: 90.0, height: 20.0 },
  ])

  text = drawn(new_app(sheet))
  expect place_of(text, '•') == (28, 8)
  expect place_of(text, '×') == (7, 17)
  expect place_of(text, 'a') == (4, 16)
  expect place_of(text, '*') == (1, 8)
}

test "a catch has a mark of its own" {
  skied = Shot { direction: 90.0, distance: 45.0, height: 40.0 }
  text = drawn(new_app(one_batter([skied])))
  expect text.count("◊") == 1 and text.count("•") == 0
}

test "mirroring swaps the fielders' sides, and leaves the shots where they went" {
  six = Shot { direction: 90.0, distance: 90.0, height: 20.0 }
  right = drawn(new_app(one_batter([six])))
  left = drawn(new_app(one_batter([six], :left)))
  expect place_of(left, '*') == place_of(right, '*')
  expect right.starts_with("OFF") and left.starts_with("LEG")

  for mark in "123456789WB".chars {
    (column, row) = place_of(right, mark)
    expect place_of(left, mark) == (42 - column, row)
  }
}
