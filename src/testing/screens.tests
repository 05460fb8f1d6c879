// Types into the view of a new book and reads its screen, with no terminal and no files.
import extra/term_ui as ui
import extra/tui { Frame }
import ../app { App }
import ../book { Book }
import ../shots { Sheet }
import ../view
import ./sheets { four_shots, side }

// What the side panel says of whose field it is.
pub const usual = "The usual field"
pub const own = "Their own field"

// Fine leg's row of the side panel, before and after the keys "9j".
pub const nine_at_first = "9 fine leg             49"
pub const nine_moved = "9 fine leg             46"

pub fn new_app(take sheet: Sheet) -> App { App.new("okafor", Book.starter(), sheet) }

pub fn render(edit session: ui.Session, edit state: App) -> Frame {
  session.render((edit provider) => with ui.View = edit provider { view.show(edit state) })
}

// Returns the state and the text of an 80 by 24 screen after these keys are typed.
pub fn after_typing(keys: Str, take state: App) -> (App, Text) {
  var session = ui.Session.new((80, 24))
  session.send_keys(keys, uses_alt: false)
  frame = render(edit session, edit state)
  (state, frame.text())
}

pub fn state_after(keys: Str, take sheet: Sheet = four_shots()) -> App {
  after_typing(keys, new_app(sheet)).0
}

pub fn screen_after(keys: Str, take sheet: Sheet = four_shots()) -> Text {
  after_typing(keys, new_app(sheet)).1
}

// Returns true if the screen for `sheets.side()` has all these texts after the keys.
pub fn side_shows(keys: Str, texts: [Str]) -> Bool {
  screen = screen_after(keys, side())
  texts.all(text => screen.contains(text))
}

// Returns the rows of the dialog that's open, with one space between their words.
pub fn dialog_rows(screen: Str) -> List<Text> {
  screen.lines().filter_map(line => {
    inside = try line.split_text("│").get(1)
    inside.words().list().join(" ")
  })
}

// Returns the line at the foot of the screen that says what happened.
pub fn notice_on(screen: Str) -> Text { screen.lines()[22].trim() }
