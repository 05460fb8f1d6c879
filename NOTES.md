# Notes

## Open questions
- **How does the scorer write a shot down?** The spec gives no format or units. The program reads a
  CSV file, with degrees for the direction and metres for the distance and the height.
- **How many runs was a shot worth?** The scorer doesn't note them, so they're worked out from how
  far the ball went.
- **How large is the ground?** It's taken to be round, with the rope 60 m from the middle.
- **Is "the best move for one fielder" for any fielder, or for a chosen one?** There's a key for
  each. "Best" counts runs only, so a catch is worth just the runs that it saves.
- **What's suggested for a field that already breaks its restrictions?** Only a move that leaves it
  within all of them, even if that costs runs. If one move can't do that, nothing is.

## Rules that must always hold
1. There are always eleven players, counting the bowler and the wicketkeeper. All are on the ground,
   and no two stand on one spot.
2. Each shot is credited to at most one fielder, who can reach it. No run is counted twice or lost.
3. A suggested move never breaks the restrictions that I entered for this stage of the match.
4. A suggestion moves one fielder and saves what it says, and no other allowed move saves more.
5. A mirrored field is the same field to a left-hander, and mirroring twice changes nothing.
6. A field that I saved comes back as I left it. Saving one never harms another.
