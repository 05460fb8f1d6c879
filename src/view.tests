// The screen as a whole: its title, its help, any size and any keys. What each key does is tested
// in features/, by subject.
import unicode
import extra/term_ui as ui
import ./app { App }
import ./book { Book }
import ./fielding
import ./ground
import ./testing/books { book_after }
import ./testing/keys { down }
import ./testing/screens { new_app, render, screen_after, state_after }
import ./testing/sheets { four_shots, one_batter, side }

test "a long bowler's name doesn't hide the stage" {
  screen = screen_after("bnMohammad Shami Ahmed (round the wicket)\rt{down}\r")
  expect screen.lines()[0].ends_with("Middle overs")
}

test "a long batter's name doesn't hide the hand" {
  batter = "Chukwuemeka Okafor, Northfield CC, league season 2026"
  var state = App.new(batter, Book.starter(), one_batter([], :left))
  var session = ui.Session.new((80, 24))
  expect render(edit session, edit state).text().contains("left-handed")
}

type NameLength = Int where 1 <= it <= 60

test "the title has the hand, the count and all three names, which are cut only if it's full" (
  lengths: [NameLength; 3],
  is_wide: Bool,
  hand: ground.Hand,
) {
  letters = if is_wide { ["甲", "乙", "丙"] } else { ["X", "Y", "Z"] }
  names = List.filled_by(3, index => letters[index].repeat(lengths[index]))
  var state = App.new(names[0], Book.starter(), one_batter([], hand))
  var session = ui.Session.new((80, 24))
  state.add_name(:bowler, names[1])
  state.add_name(:stage, names[2])
  screen = render(edit session, edit state).text()
  title = screen.lines()[0]

  expect title.contains(", {hand.title}, 0 shots ") and title.contains(" bowling, ")
  whole = "{names[0]}, {hand.title}, 0 shots {names[1]} bowling, {names[2]}"
  for index, letter in letters {
    fewest = if unicode.display_width(whole) <= 80 {
      lengths[index]
    } else {
      min(lengths[index], 6)
    }

    expect title.count(letter) >= fewest
  }
}

test "? lists the keys, all of which fit on the screen" {
  expect screen_after("?").contains("pick a fielder") and screen_after("?").contains("runs saved")
  expect state_after("??").dialog is none
}

test "the help has the keys for a side, and no line of it is cut short" {
  screen = screen_after("?")
  expect ["│ a ", "│ x ", "│ o ", "usual field", "own field"].all(text => screen.contains(text))
  expect not screen.contains("…")
}

test "every screen can be drawn at any size" (columns: u8, rows: u8, has_shots: Bool) {
  set_time_limit(120s)
  var state = if has_shots { new_app(four_shots()) } else { new_app(one_batter([], :left)) }

  var session = ui.Session.new((Int(columns), Int(rows)))
  session.send_keys(each("", "s", "r", "b", "bn", "td", "v{down}", "?"))
  _ = render(edit session, edit state)
}

test "a side's screens can be drawn at any size" (columns: u8, rows: u8) {
  set_time_limit(120s)
  var state = new_app(side())
  var session = ui.Session.new((Int(columns), Int(rows)))
  session.send_keys(each("a{down}", "a{down}\ro"))
  _ = render(edit session, edit state)
}

test "whatever is pressed, the rules hold and the figures are fresh" (choices: List<u8>) {
  set_time_limit(120s)
  var state = if each(true, false) { new_app(four_shots()) } else { new_app(side()) }
  var session = ui.Session.new((80, 24))
  _ = render(edit session, edit state)
  for choice in choices.first_items(40) {
    events = session.active_events()
    session.send_event(events[choice % events.size])
    _ = render(edit session, edit state)

    current = state.plan.board
    expect Set.of(current.field.spots).size == 11
    expect current.report.value == fielding.assess(current.batting.flights, current.field)
    if current.suggestion is some(move) {
      expect state.plan.book.stages[state.plan.stage].allow(move.field)
      expect fielding.assess(current.batting.flights, move.field).saved()
        == current.report.saved() + move.gain
    }
  }

  // What would be saved is what the captain sees.
  expect book_after(state.plan.unsaved) == state.plan.book
}
