# Reviews

## 2027-01-09, at fbfbc43

One small bug. I found no wrong figure, no illegal suggestion and no panic.

### What I tried
All of it was in the built program, on a terminal.

- About 1,000 random actions over three sheets of a side, including steps, `s`, `S`, Enter, `u`, `x`,
  `c`, `m`, `o`, `r` and 115 uses of `e`. The totals, the promised runs and the saved fields agreed
  with a separate model of the ball and the book.
- Sheets with a byte-order mark, other line endings and encodings, quotes, control characters, wide
  names and extreme numbers, and ones that were empty, cut short, doubled or piped in.
- A file of fields that was linked, cut short, restored, deleted or edited into an impossible field.
- Two windows, with one deleting what the other had open. A hangup, Ctrl-Z, and other screen sizes.
- 50,000 shots, where `s` takes 0.3 s, and a file of 9,000 own fields.

### Bugs
1. **A blank row above the headings refuses the sheet.** A spreadsheet whose top row is empty is
   saved like this:

       ,,
       direction,distance,height
       40,80,0

   It should open with one shot, since NOTES.md says that blank lines are skipped. The same `,,` is
   skipped below the headings, and a wholly empty line is skipped above them. The program says "the
   first line has no column called direction", and exits with 1. A first line of just a space does
   the same.

### For the owner to decide
These are all as README.md or NOTES.md has them, but each could hurt a user.

- **A file of fields that's deleted or damaged during a run gets no warning until the next change.**
  Add a bowler, move a fielder, delete `fields.json` or cut it short, and press `q`. The program
  exits with 0, and neither saves nor prints the fields, though it had the only good copy.
- **Two windows can lose a restriction.** Enter 3 outside the circle in one, and at the same moment 4
  on the leg side in the other, for the same stage. The first goes back to 2 with no message.
- **A Windows sheet that isn't UTF-8 loses curly apostrophes, and letters such as Š.** In
  Windows-1252, the batter O’Brien shows as `O?Brien`. For the bowler O’Neill, `o` finds "0 of 1
  shot", whichever apostrophe is typed at `b`.
- **A heading that's nearly right is ignored in silence.** With a no-break space after `hand`, the
  left-handed Singh is judged as a right-hander. That space is trimmed from names, but not headings.
- **Ditto marks swallow shots.** Two lines running with `"` for the batter are one quoted cell to
  CSV. The sheet opens a shot short, with a batter called `,r,P,90,80,0`. Stray quotes that open and
  close a column of notes lose the shots between them too, and then nothing looks odd.
- **A close fielder can't stop a firm shot that's hit straight at them.** `290,30,1.2` gets away for 2
  past a short leg who is on its line, 6 m from the bat, because of the half second to react.
- **`e` skips a stage where the move would break the restrictions.** That's still the open question
  in NOTES.md. The foot of the screen does say so.
