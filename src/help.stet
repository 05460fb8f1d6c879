// What the keys do, and what the marks on the drawing mean.
import extra/term_ui as ui

const lines: List<(Text, Text)> = [
  ("1-9 w Tab", "pick a fielder, the wicketkeeper or the next player"),
  ("←↓↑→ hjkl", "move them 3 m, or 1 m with Shift"),
  ("s S", "suggest the best move for any fielder, or for this one"),
  ("Enter Esc", "make the suggested move, or leave it"),
  ("u", "undo the last change to this field"),
  ("a m", "choose a batter, or mirror the field for their other hand"),
  ("b t", "choose, add or delete a bowler, or a stage of the match"),
  ("r", "enter the restrictions for this stage"),
  ("c", "copy this bowler's field from the stage before"),
  ("v", "view every shot, and who stops it"),
  ("q", "quit (every change is saved as you go)"),
  ("", ""),
  ("▼ W B", "the striker, the wicketkeeper and the bowler"),
  ("• ◊", "a shot that's stopped, or caught"),
  ("× * ·", "a shot that gets away, a six, and one with no run in it"),
  ("a b c +", "the costliest gaps, and the suggested spot"),
  ("Stop Ct Runs", "a player's stops, the catches among them, and runs saved"),
]

pub fn show() {
  ui.scroll_list("help", lines.size, height: :at_most(lines.size), index => {
    (keys, meaning) = lines[index]
    ui.label("{keys.pad_end(14)}{meaning}")
  })
}
