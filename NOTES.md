# Notes

## Rules that must always hold
1. There are always eleven players, counting the bowler and the wicketkeeper. All are on the ground,
   and no two stand on one spot.
2. Each shot is credited to at most one fielder, who can reach it. No run is counted twice or lost.
3. A suggested move never breaks the restrictions that I entered for the stage that it's made in.
4. A suggestion moves one fielder and saves what it says, in the stage on the screen. No other
   allowed move saves more of just the shots being judged.
5. A mirrored field is the same field to a left-hander, and mirroring twice changes nothing.
6. A field that I saved comes back as I left it. Saving one never harms another.
7. Changing one batter's field never changes another batter's, or the usual one.
8. Under one field, the runs saved and conceded for "All batters" are the sums of each batter's.
9. In the stage on the screen, `e` gives just the field that Enter would.
10. `e` moves nobody but the suggested fielder, and changes no other bowler's field.
11. When I quit, my fields are either in a file that can be read, or printed with exit code 1.
12. A sheet that opens has lost no shot to a stray quote, unless a line that the quotes join is short
    of cells too, or one of the quotes is in the headings.
13. A batter or a bowler is the same person, whichever apostrophe, spacing or encoding the name is in.
    There are two exceptions, both in Windows sheets. A pair of letters that happens to be UTF-8 too
    is misread. And an own field that an earlier version saved for a name with `…` at either end
    belongs to the name without it, by rule 7.

## Other rules
- The ground is round, with the rope 60 m from the middle.
- Players stand on whole metres. No fielder stands on the pitch. The bowler can't be moved, and the
  wicketkeeper only up and back, from 2 m to 25 m behind the striker.
- The ball's place is rounded to whole metres too, so one that ends within a metre of the rope may be
  judged on either side of it.
- Nobody fields a ball in its first half second. One that's past a player and out of their reach by
  then beats them, even if it was hit straight at them.
- If several players can get to a shot at the same place, the nearest is credited, and then the
  lowest number.
- A gap is a wedge of 20 degrees, taking each shot to the nearest degree, and costs the runs of the
  shots in it that nobody reaches. A shot that's out of reach all the way, as most sixes are, is in no
  gap. The three costliest are shown.
- Restrictions count the nine fielders only. One who is dead straight is on neither side, and one who
  is exactly square isn't behind. The circle is 30 yards, and a close catcher is within 15.
- The captain may break a restriction by hand. The field is flagged, and is still saved.
- The best move counts runs only, so a catch is worth just the runs that it saves. Of equally good
  moves, the shortest is suggested.
- A field that breaks its restrictions is only offered a move that leaves it within all of them, even
  if that costs runs. If one move can't do that, nothing is suggested.
- `e` makes the move in another stage even if it costs runs there. It leaves a stage as it is, with
  no new own field and nothing to undo, if the fielder is already on the spot, if a team-mate is on
  it (rule 1), or if the field wouldn't then be within that stage's restrictions (rule 3).
- After `e`, the foot of the screen names each stage that was left, and why. If that would take more
  than 80 columns, it counts them for each reason instead.
- A slip who is past 18 m from the bat is called fly slip, however deep the wicketkeeper stands.
- Mirroring turns the field over, and leaves the shots where they went. A batter has the same field
  for either hand. The new hand counts under "All batters" too, and isn't saved.
- "All batters" judges every shot against the usual field, even for a batter who has their own.
- A batter follows the usual field until it's changed with them chosen, by a step, a suggested move
  or `c`. It's then their own for that bowler and stage, even if it's the same as the usual one.
- Own fields are saved under the batter's name in lower case, with plain apostrophes and single
  spaces, and are kept for batters who aren't in today's sheet. Fields that were saved before there
  were own fields are usual ones.
- An own field that was saved under another spelling is still that batter's, even one that was spoiled
  by being read as Latin-1. If there are two for one batter, bowler and stage, the first in the file
  counts, and the next save drops the other.
- Bowlers or stages that were saved under two spellings both stay, each with its own fields. With
  either such bowler, `o` finds the shots off both.
- `o` matches the chosen bowler's name with the sheet's, so Anyone has no shots unless the sheet names
  them, and a shot with a blank bowler is off nobody. The sheet's bowlers aren't added to the list.
- A new file has a bowler called Anyone, and three stages with one-day restrictions. A bowler starts
  each stage with the standard field, except that a new bowler or stage takes the one on the screen
  as its usual field. The program opens at the first bowler and the first stage.
- A tab or a line break inside a name counts as a space.
- If two running copies each add the same name, the file keeps the spelling that was saved first.
  Deleting a bowler or a stage deletes every batter's field for it. The last bowler or stage can't be
  deleted.
- Undo goes back to the start of the run, or to when another copy last changed the field. It covers
  the field for the chosen batter (or "All batters"), bowler and stage, including `x`. It doesn't cover
  restrictions, or deleting a bowler or a stage.
- One bad line refuses the whole sheet. So does a second column with the name of one that's read. A
  sheet with no `batter` column can't give two different hands either.
- Blank rows are skipped, above the headings too, but count in line numbers. A sheet with nothing else
  is refused.
- The five bytes that Windows-1252 leaves undefined are read as in Latin-1, as control characters.
- A file of fields that can't be read is never overwritten. At the start, that or a refused sheet
  ends the program with exit code 1.
- A window that has never read or written the file, and has changed nothing, has no fields to lose.
  It writes none, and says nothing of a file that turns up and can't be read.
- If several windows are open when the file goes, the first to notice writes what it holds, and the
  others take that up. It lacks any change that another saved and it hadn't yet seen.
- If a save fails, the screen says so and it's tried again. If it still fails at the end, the fields
  are printed, and the exit code is 1.
- A running copy shows another's changes within half a second, and then withdraws any suggestion. It
  doesn't while its own saves are failing, or the file can't be read. If two change the same field,
  or the same stage's restrictions, before seeing each other's, the later save wins.
