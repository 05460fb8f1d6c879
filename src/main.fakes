// A fake machine with a terminal, and the ways to run the real main on it. A file of tests gets the
// machine by `with main`. Time is simulated, so waiting takes no time.
import io
import json
import sockets { FakeSignals }
import system { FakeDisk, FakeEnv, FakeLog, FakeStdin, FakeStdout }
import tasks
import unix { FakeTerminal }
import extra/tui
import ./testing/keys { ctrl_c }

fn disk_with_shots() -> FakeDisk {
  var disk = FakeDisk.new()
  disk.files["okafor.csv"] = copy "direction,distance,height\n40,80,0\n90,40,0\n".bytes
  disk
}

with Env = FakeEnv { vars: Map(), arguments: ["okafor.csv"] },
  Fs, Disk = disk_with_shots(),
  Log = FakeLog.new(),
  Signals = FakeSignals.new(),
  Stdin = FakeStdin { input: [], stays_open: true },
  Stdout, Console = FakeStdout.new(),
  Terminal = FakeTerminal.new()

// `result` is what `act` returned.
pub data Run<T> { exit_code: u8, result: T }

// Runs main, and `act` a second later, once its screen is up. Something has to make it quit.
pub fn run_while<T: Owned>(act: fn() -> T fails io.Error | json.Error) -> Run<T> {
  Stdout.out.clear()
  (exit_code, result) = tasks.all(
    () => main(),
    () => {
      _ = tasks.sleep(1s)
      act()
    },
  )

  Run { exit_code, result }
}

pub fn run_typing(keys: Str) -> u8 { run_while(() => Stdin.after(0s, keys)).exit_code }

// What a terminal would be showing, after all that the program has written so far.
pub fn screen_now() -> Text {
  var screen = tui.Pane.new(80, 24, 0)
  _ = screen.push(Stdout.out)
  screen.frame(0).text()
}

// Runs main on this sheet, and returns the words that are on the screen after these keys, with
// single spaces. It ends with Ctrl-C, which works in a dialog too.
pub fn words_shown(sheet: [u8], keys: Str) -> Text {
  io.save("okafor.csv", sheet)
  ran = run_while(() => {
    Stdin.after(0s, keys)
    _ = tasks.sleep(1s)
    screen = screen_now()
    Stdin.after(0s, ctrl_c)
    screen
  })

  expect ran.exit_code == 130
  ran.result.words().list().join(" ")
}
