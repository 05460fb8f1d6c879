// What the side panel and the list of shots say of a field.
import random
import extra/term_ui as ui
import ../shots { Shot }
import ../testing/keys { escape }
import ../testing/screens { after_typing, new_app, render, screen_after, state_after }
import ../testing/sheets { one_batter }

test "the figures follow each move" {
  expect screen_after("").contains("3 point                24    1  0    4")
  expect screen_after("").contains("Saves 4 of 18 runs, concedes 14")
  expect screen_after("3hhhh").contains("Saves 3 of 18 runs, concedes 15")
}

test "a player's catches are shown among their stops" {
  edge = Shot { direction: 160.0, distance: 16.0, height: 1.0 }
  shots: List<Shot> = [edge, Shot { direction: 164.0, distance: 40.0, height: 0.0 }, edge]
  expect screen_after("", one_batter(shots)).contains("1 first slip           15    3  2    4")
  expect screen_after("v", one_batter(shots))
    .contains("1 160°   16  1.0     1     1 caught by 1, first slip")
  expect screen_after("v", one_batter(shots))
    .contains("2 164°   40  0.0     2     2 stopped by 1, first slip")
}

test "a gap is listed until it's filled" {
  expect screen_after("").contains("a deep extra cover              2    8")
  expect not screen_after("4jjj").contains("a deep extra cover")
}

test "a gap is named after its middle shot, and not after where its runs go" {
  fours = "40,80,0\n41,80,0\n42,80,0\n"
  singles = "54,10,0\n55,10,0\n56,10,0\n57,10,0\n"
  sheet = shots.parse("direction,distance,height\n{fours}{singles}")
  (state, screen) = after_typing("", new_app(sheet))
  expect state.plan.board.gaps.size == 1
    and screen.contains("a short cover                   7   16")
}

test "v lists what becomes of each shot" {
  screen = screen_after("v")
  expect screen.contains("1  90°   80  0.0     4     4 stopped by 3, point")
  expect screen.contains("2  38°   90  0.0     4     0 gets away to deep extra cover")
  expect screen.contains("6     0 six over deep midwicket")
  expect screen_after("v", one_batter([Shot { direction: 90.0, distance: 0.1, height: 0.0 }]))
    .contains("no run")
  expect state_after(each("vv", "v{escape}")).dialog is none
}

test "a career's totals are shown in full" {
  six = Shot { direction: 300.0, distance: 90.0, height: 20.0 }
  cut = Shot { direction: 90.0, distance: 80.0, height: 0.0 }
  screen = screen_after("", one_batter(List.filled(1234, six) + List.filled(1000, cut)))
  expect screen.contains("Saves 4000 of 11404 runs") and screen.contains(" 7404")
}

test "every figure is shown in full, however many shots there are" {
  var rng = random.new(1), session = ui.Session.new((80, 24))
  shots = List.filled_by(each(10, 100, 1000, 10_000, 30_000), _ => {
    Shot { direction: 360.0 * rng.float(), distance: 100.0 * rng.float(), height: 0.0 }
  })

  var state = new_app(one_batter(shots))
  screen = render(edit session, edit state).text()
  words = screen.words().list()
  report = state.plan.board.report
  var figures: List<Int> = [report.saved(), report.saved() + report.conceded, report.conceded]
  for share in report.shares { figures += [share.stops, share.catches, share.saved] }
  for gap in state.plan.board.gaps { figures += [gap.shots.size, gap.runs] }
  expect figures.all(figure => words.has("{figure}"))
  expect screen.contains("close 0 (≥ 0)")
}
