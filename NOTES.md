# Notes

## Open questions
- **How does the scorer write a shot down?** The spec gives no format or units. The program reads a
  CSV file, with degrees for the direction and metres for the distance and the height.
- **How many runs was a shot worth?** The scorer doesn't note them, so they're worked out from how
  far the ball went.
- **How large is the ground?** It's taken to be round, with the rope 60 m from the middle.
- **Is "the best move for one fielder" for any fielder, or for a chosen one?** There's a key for
  each. "Best" counts runs only, so a catch is worth just the runs that it saves.
- **What's suggested for a field that already breaks its restrictions?** Only a move that leaves it
  within all of them, even if that costs runs. If one move can't do that, nothing is.
- **How deep can a slip stand?** Past 18 m from the bat it's called fly slip, even beside a
  wicketkeeper who stands as deep. It could be measured from the wicketkeeper instead.

## Rules that must always hold
1. There are always eleven players, counting the bowler and the wicketkeeper. All are on the ground,
   and no two stand on one spot.
2. Each shot is credited to at most one fielder, who can reach it. No run is counted twice or lost.
3. A suggested move never breaks the restrictions that I entered for this stage of the match.
4. A suggestion moves one fielder and saves what it says, and no other allowed move saves more.
5. A mirrored field is the same field to a left-hander, and mirroring twice changes nothing.
6. A field that I saved comes back as I left it. Saving one never harms another.

## Other rules
- Players stand on whole metres. No fielder stands on the pitch. The bowler can't be moved, and the
  wicketkeeper only up and back, from 2 m to 25 m behind the striker.
- The ball's place is rounded to whole metres too, so one that ends within a metre of the rope may be
  judged on either side of it.
- Nobody fields a ball in its first half second. One that's past a player and out of their reach by
  then beats them, even if it was hit straight at them.
- If several players can get to a shot at the same place, the nearest is credited, and then the
  lowest number.
- A gap is a wedge of 20 degrees, taking each shot to the nearest degree, and costs the runs of the
  shots in it that nobody reaches. A shot that's out of reach all the way, as most sixes are, is in no
  gap. The three costliest are shown.
- Restrictions count the nine fielders only. One who is dead straight is on neither side, and one who
  is exactly square isn't behind. The circle is 30 yards, and a close catcher is within 15.
- The captain may break a restriction by hand. The field is flagged, and is still saved.
- Of equally good moves, the shortest is suggested.
- Mirroring turns the field over, and leaves the shots where they went. A bowler has the same field
  for either hand, and the hand isn't saved.
- A new file has a bowler called Anyone, and three stages with one-day restrictions. A bowler starts
  each stage with the standard field, except that a new bowler or stage starts with the one on the
  screen. The program opens at the first bowler and the first stage.
- Names that differ only in case are the same name. If two running copies each add it, the file keeps
  the spelling that was saved first. The last bowler or stage can't be deleted.
- Undo goes back to the start of the run, or to when another copy last changed the field. It covers
  fields but not restrictions or deletions.
- One bad line refuses the whole file of shots, though blank ones are skipped. A file of fields that
  can't be read is never overwritten. Both end the program with exit code 1.
- If a save fails, the screen says so and it's tried again. If it still fails at the end, the fields
  are printed, and the exit code is 1.
- A running copy shows another's changes within half a second, and then withdraws any suggestion. It
  doesn't while its own saves are failing, or the file is missing or can't be read. If two change the
  same field, or the same stage's restrictions, before seeing each other's, the later save wins.
