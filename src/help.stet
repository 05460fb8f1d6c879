// What the keys do, and what the marks on the drawing mean.
import extra/term_ui as ui

// Any more than 18 would hide the heading that says whose field it is, on a screen of 24 rows.
const lines: List<(Text, Text)> = [
  ("1-9 w Tab", "pick a fielder, the wicketkeeper or the next player"),
  ("←↓↑→ hjkl", "move them 3 m, or 1 m with Shift"),
  ("s S", "suggest the best move for any fielder, or for this one"),
  ("Enter e Esc", "make that move here, make it in every stage, or leave it"),
  ("u", "undo the last change for this batter, bowler and stage"),
  ("a", "choose a batter, or All batters to change the usual field"),
  ("x", "drop the own field that a change for one batter makes"),
  ("o", "judge only the shots off this bowler, or all of them"),
  ("m", "mirror the field for a left-hander, or back"),
  ("b t", "choose, add or delete a bowler, or a stage of the match"),
  ("r", "enter the restrictions for this stage"),
  ("c", "copy this batter's field from the stage before"),
  ("v", "view every shot, and who stops it"),
  ("q", "quit (every change is saved as you go)"),
  ("▼ W B", "the striker, the wicketkeeper and the bowler"),
  ("• ◊ × * ·", "a shot: stopped, caught, got away, a six, or no run in it"),
  ("a b c +", "the costliest gaps, and the suggested spot"),
  ("Stop Ct Runs", "a player's stops, the catches among them, and runs saved"),
]

pub fn show() {
  ui.scroll_list("help", lines.size, height: :at_most(lines.size), index => {
    (keys, meaning) = lines[index]
    ui.label("{keys.pad_end(14)}{meaning}")
  })
}
