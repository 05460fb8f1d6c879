// The example at the top of README.md, run through the real main.
import io
import tasks
import ../main { run_while, screen_now, words_shown }
import ../testing/keys { up }

with main

const readme: Str = embed "../../README.md"
const okafor_csv: [u8] = embed "../../samples/okafor.csv"

test "the example in README.md runs as it's shown" {
  run_as_written()
  io.save("okafor.csv", okafor_csv)
  steps: List<(Text, Text)> = [
    ("s", "Move 5 to short extra cover, 17 m from the bat: saves 34 more runs."),
    ("\r", "Saves 86 of 145 runs, concedes 59"),
    ("3{up}{up}", "Saves 101 of 145 runs, concedes 44"),
  ]

  ran = run_while(() => {
    for line in screen_now().lines() { expect readme.contains(line.trim_end()) }
    for (keys, text) in steps {
      Stdin.after(0s, keys)
      _ = tasks.sleep(1s)
      expect readme.contains(text) and screen_now().contains(text)
    }

    Stdin.after(0s, "q")
  })

  expect ran.exit_code == 0
  expect words_shown(okafor_csv, "").contains("3 backward point 25 7 0 21")
}
