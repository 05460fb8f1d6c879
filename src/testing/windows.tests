// Windows with no terminal, which share fields.json on the test's own disk. They don't run main.
import extra/term_ui as ui
import ../plan { Plan }
import ../shots { Sheet }
import ../window { Window }
import ./sheets { one_batter }

pub data FakeWindow { running: Window, session: ui.Session }

pub fn FakeWindow.open(take sheet: Sheet = one_batter([])) -> FakeWindow {
  FakeWindow {
    running: Window.open("fields.json", "okafor", sheet),
    session: ui.Session.new((80, 24)),
  }
}

pub fn FakeWindow.plan(self) -> read Plan { @running.app.plan }

pub fn FakeWindow.press(edit self, keys: Str) {
  @session.send_keys(keys, uses_alt: false)
  _ = @session.render((edit provider) => with ui.View = edit provider {
    @running.show("fields.json")
  })
}

pub fn two_windows(sheet: Sheet = one_batter([])) -> [FakeWindow; 2] {
  var windows = [FakeWindow.open(sheet), FakeWindow.open(sheet)]
  wait_half_a_second(edit windows)
  windows
}

pub fn wait_half_a_second(edit windows: [FakeWindow]) {
  for _ in 0..2 {
    for edit window in windows {
      window.session.advance(250ms)
      window.press("")
    }
  }
}

// Returns the plan that a new run has after these keys.
pub fn reopened(take sheet: Sheet, keys: Str) -> Plan {
  var window = FakeWindow.open(sheet)
  window.press(keys)
  window.plan()
}
