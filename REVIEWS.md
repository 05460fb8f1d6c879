# Reviews

## 2027-01-09, at fbfbc43

One small bug. I found no wrong figure, no illegal suggestion and no panic.

### What I tried
All of it was in the built program, on a terminal.

- About 1,000 random actions over three sheets of a side, including steps, `s`, `S`, Enter, `u`, `x`,
  `c`, `m`, `o`, `r` and 115 uses of `e`. The totals, the promised runs and the saved fields agreed
  with a separate model of the ball and the book.
- Sheets with a byte-order mark, other line endings and encodings, quotes, control characters, wide
  names and extreme numbers, and ones that were empty, cut short, doubled or piped in.
- A file of fields that was linked, cut short, restored, deleted or edited into an impossible field.
- Two windows, with one deleting what the other had open. A hangup, Ctrl-Z, and other screen sizes.
- 50,000 shots, where `s` takes 0.3 s, and a file of 9,000 own fields.

### Bugs
1. **A blank row above the headings refuses the sheet.** A spreadsheet whose top row is empty is
   saved like this:

       ,,
       direction,distance,height
       40,80,0

   It should open with one shot, since NOTES.md says that blank lines are skipped. The same `,,` is
   skipped below the headings, and a wholly empty line is skipped above them. The program says "the
   first line has no column called direction", and exits with 1. A first line of just a space does
   the same.

### For the owner to decide
These are all as README.md or NOTES.md has them, but each could hurt a user.

- **A file of fields that's deleted or damaged during a run gets no warning until the next change.**
  Add a bowler, move a fielder, delete `fields.json` or cut it short, and press `q`. The program
  exits with 0, and neither saves nor prints the fields, though it had the only good copy.
- **Two windows can lose a restriction.** Enter 3 outside the circle in one, and at the same moment 4
  on the leg side in the other, for the same stage. The first goes back to 2 with no message.
- **A Windows sheet that isn't UTF-8 loses curly apostrophes, and letters such as Š.** In
  Windows-1252, the batter O’Brien shows as `O?Brien`. For the bowler O’Neill, `o` finds "0 of 1
  shot", whichever apostrophe is typed at `b`.
- **A heading that's nearly right is ignored in silence.** With a no-break space after `hand`, the
  left-handed Singh is judged as a right-hander. That space is trimmed from names, but not headings.
- **Ditto marks swallow shots.** Two lines running with `"` for the batter are one quoted cell to
  CSV. The sheet opens a shot short, with a batter called `,r,P,90,80,0`. Stray quotes that open and
  close a column of notes lose the shots between them too, and then nothing looks odd.
- **A close fielder can't stop a firm shot that's hit straight at them.** `290,30,1.2` gets away for 2
  past a short leg who is on its line, 6 m from the bat, because of the half second to react.
- **`e` skips a stage where the move would break the restrictions.** That's still the open question
  in NOTES.md. The foot of the screen does say so.

## 2027-01-09, a second review, at b9180d7

I found no new bug. The code hasn't changed since the review above, and its bug is still there.

### What I tried
I looked where that review didn't, all in the built program, on a terminal.

- 60 random fields, from huddles to the rope, over sheets of both hands, for All batters, one batter
  and after `m`. On all 180 screens, each player's figures and the gaps' shots and runs agreed with a
  separate model, and every player and gap was drawn once.
- Saving while the lock was held, on a slow, full or failing disk, over a crash's leftover file,
  through a dangling link, and with the folder missing, renamed or removed. Each time the fields were
  saved, or else printed with exit code 1.
- The dialogs: Enter and Esc over a suggestion, Ctrl-C in a half-typed name, pasted names that were
  very long or had control characters, 30 batters, and `e` over 22 stages.
- The short, joined and repeated forms of the options, a file name that isn't UTF-8, and the line
  numbers in refusals after blank lines and cells of several lines.
- 50,000 shots at 250 by 70. The slowest sheet had them all in one gap, where `s` took 1.2 s and a
  step 0.2 s.

### For the owner to decide
None of these is a bug, but each could hurt a user.

- **`s` can give up catches for nothing, and doesn't say so.** Take `155,14,1.5` three times and
  `125,80,0`. First slip catches the three edges. `s` moves him to gully to save 4 more runs, and then
  nobody catches any. Moving 3 to backward point saves the same 4 and keeps all three catches, but a
  tie goes to the shorter move.
- **An own field that's set after `m` comes back on the wrong side.** With the columns
  `batter,direction,distance,height` and the line `Singh,250,70,0`, choose Singh and press `m`, `s`
  and Enter: he concedes 0. After a restart he still has that field, but is right-handed again and
  concedes 4, until `m` is pressed.
- **Adding a bowler with a batter chosen gives everyone that batter's own field.** With the ticket's
  sheet, choose Singh, move 3 down 12 m, and add Patel. Okafor now concedes 5 off Patel's usual field,
  where he conceded 3 off Anyone's. The dialog says only "with a copy of this field".
- **Names that look alike can be different people, in UTF-8 too.** `O’Brien` and `O'Brien` are two
  batters, and the one whose hand isn't given is taken as right-handed. So are `Da Silva` with a space
  and with a no-break space, and the Turkish `Işık` and `IŞIK`. If a bowler's apostrophe is written
  both ways, `o` judges only some of their shots.
- **Esc doesn't cancel a restriction.** `r`, `5`, Esc leaves the Powerplay allowing 5 outside the
  circle. That's saved, `u` doesn't take it back, and the old number is no longer shown.
- **A gap is named and marked by its middle shot, and not by where its runs go.** Take fours at 40, 41
  and 42 degrees (80 m), and singles at 54 to 57 (10 m), all along the ground. The gap is "short
  cover", marked beside the bat, though 12 of its 16 runs cross the rope at deep extra cover.
