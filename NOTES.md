# Notes

## Rules that must always hold
1. There are always eleven players, counting the bowler and the wicketkeeper. All are on the ground,
   and no two stand on one spot.
2. Each shot is credited to at most one fielder, who can reach it. No run is counted twice or lost.
3. A suggested move never breaks the restrictions that I entered for the stage that it's made in.
4. A suggestion moves one fielder and saves what it says, in the stage on the screen. No other
   allowed move saves more of just the shots being judged.
5. A mirrored field is the same field to a left-hander, and mirroring twice changes nothing.
6. A field that I saved comes back as I left it. Saving one never harms another.
7. Changing one batter's field never changes another batter's, or the usual one.
8. Under one field, the runs saved and conceded for "All batters" are the sums of each batter's.
9. In the stage on the screen, `e` gives just the field that Enter would.
10. `e` moves nobody but the suggested fielder, and changes no other bowler's field.
11. When I quit, my fields are either in a file that can be read, or printed with exit code 1.
12. A sheet that opens has lost no shot to a stray quote, unless a line that the quotes join is short
    of cells too, or one of the quotes is in the headings.
13. A batter or a bowler is the same person, whichever apostrophe, spacing or encoding the name is in.
    There are two exceptions, both in Windows sheets. A pair of letters that happens to be UTF-8 too
    is misread. And an own field that an earlier version saved for a name with `…` at either end
    belongs to the name without it, by rule 7.

## Other rules
These are the ones that neither SPEC.md nor README.md gives.

### The ground and the shots
- The ground is round, with the rope 60 m from the middle.
- Players stand on whole metres. The bowler can't be moved, and the wicketkeeper only up and back,
  from 2 m to 25 m behind the striker.
- The ball's place is rounded to whole metres too, so one that ends within a metre of the rope may be
  judged on either side of it.
- Nobody fields a ball in its first half second. One that's past a player and out of their reach by
  then beats them, even if it was hit straight at them.
- A gap is a wedge of 20 degrees, taking each shot to the nearest degree, and costs the runs of the
  shots in it that nobody reaches. A shot that's out of reach all the way, as most sixes are, is in no
  gap. The three costliest are shown.
- A slip who is past 18 m from the bat is called fly slip, however deep the wicketkeeper stands.

### Restrictions and moves
- Restrictions count the nine fielders only. One who is dead straight is on neither side, and one who
  is exactly square isn't behind. The circle is 30 yards, and a close catcher is within 15.
- The captain may break a restriction by hand. The field is flagged, and is still saved. The move
  that's suggested to put it right may cost runs.
- A stage that `e` skips gets no new own field, and nothing to undo. If naming those stages would take
  more than 80 columns, the foot of the screen counts them for each reason instead.
- Undo goes back to the start of the run, or to when another window last changed the field. It covers
  `x`, but not deleting a bowler or a stage.

### Batters, bowlers and stages
- A batter has the same field for either hand. A hand that's changed by `m` counts under "All batters"
  too.
- A step, a suggested move or `c` makes a chosen batter's own field, even if it's the same as the usual
  one. Own fields are kept for batters who aren't in today's sheet.
- `o` matches the chosen bowler's name with the sheet's, so Anyone has no shots unless the sheet names
  them, and a shot with a blank bowler is off nobody. The sheet's bowlers aren't added to the list.
- A new file has a bowler called Anyone, and three stages with one-day restrictions. A bowler starts
  each stage with the standard field, except that a new bowler or stage takes the one on the screen
  as its usual field. The program opens at the first bowler and the first stage.
- Deleting a bowler or a stage deletes every batter's field for it. The last bowler or stage can't be
  deleted.

### Spellings in the file of fields
- An own field is saved under its batter's name in lower case, with plain apostrophes and single
  spaces. One that's under another spelling is still theirs, even a spelling that was spoiled by being
  read as Latin-1. If there are two for one batter, bowler and stage, the first in the file counts, and
  the next save drops the other.
- If two windows each add the same bowler or stage, the file keeps the spelling that was saved first.
  But if it already has two spellings, both stay, each with its own fields. With either such bowler,
  `o` finds the shots off both.

### Reading and saving
- One bad line refuses the whole sheet. So does a second column with the name of one that's read. A
  sheet with no `batter` column can't give two different hands either.
- Blank rows are skipped, above the headings too, but count in line numbers. A sheet with nothing else
  is refused.
- The five bytes that Windows-1252 leaves undefined are read as in Latin-1, as control characters.
- At the start, a refused sheet or a file of fields that can't be read ends the program with exit code
  1, and the file is left as it is.
- A window that has never read or written the file, and has changed nothing, has no fields to lose.
  It writes none, and says nothing of a file that turns up and can't be read.
- A window shows another's changes within half a second, and then withdraws any suggestion. It doesn't
  while it says "Not saved". If the file goes, the first window to notice writes what it holds, and the
  others take that up. That lacks any change that another saved and it hadn't yet seen.
