# Cricket Field Setter

This program helps a cricket captain to set a field. You give it the shots that a scorer has noted
for a batter, or for a whole side. It draws them on the ground in your terminal, and as you move the
fielders around, it shows how many of those runs each arrangement would have saved. It also names the
positions, points out the costliest gaps, and suggests the best move for one fielder within the
restrictions for the stage of the match.

## Setting your first field

The sheet `samples/okafor.csv` has 60 shots by one batter. Build the program and open that sheet, in a
terminal of at least 80 columns by 24 rows.

    stet build
    tmp/main samples/okafor.csv

If you haven't saved any fields yet, you'll see this.

    okafor, right-handed, 60 shots                         Anyone bowling, Powerplay
    OFF           ⢀⣀⣠⠤⠤⠤⠤⠤⠤⠤⣄⣀⡀           LEG   The usual field       m Stop Ct Runs
              ⣀⡤⠖⠋⠉           ⠉⠙9⢤⣀           1 first slip           15    2  2    2
           ⢀⡴⠊2                   ⠈⠑⢦⡀        2 third man            49    3  0    5
         ⢀⠖⠁     •              • •• ⠈⠲⡀      3 point                24    4  0    7
        ⡴⠃      •   ⠠ ⠂⠐ ⠂⠐ ⠄   •      ⠘⢦     4 cover                27    5  0   10
      b×⠑⠢⢄⣀      ⠄⠁         ⠈⠠          ⢳⡀   5 mid-off              33    3  0    3
     ⢀×⠭⣛⣶×⣦⣝⣢⠤⣀⡀⠁     1       ⠈⢀         ⢳⡀  6 mid-on               33    3  0    7
     ⡼    ×⠙⠛⠯⠿⣷⣯⣶⣤⣀⡀  ◊W        ⠄         ⢧  7 midwicket            27    3  0    8
    ⢠⠇         ⠂ •⠉⠛⠛⠶⢦⣌⡇        ⠐         ⠸⡄ 8 square leg           24    1  0    2
    ⢸          ⠄3 ••× ⢀·▼⠛⠲⣦⠤⢄⣀•8⠠          ⡇ 9 fine leg             49    4  0    4
    ⢸          ⠄ • •⢠⣼⠏··   ⠉⠒⢤⡉•⠲⠤⠤⣀⣀      ⡇ W wicketkeeper         12    1  1    1
    ⢸          ⠂4 •⣮⠿⠁  B•     ⠈7⠶⣀⡀ ⠈⠉⠓⠲⠦×⣀× B bowler               16    2  0    3
    ⠘⡆         ⠄⡠⣪⡿⠏             ⠠ ⠉⠳⢤⣀    ⢰⠃ Saves 52 of 145 runs, concedes 93
     ⢳        ⡤⣻⣾⠟⠁       •••    ⠂    ⠈×⠢⢄⡀⡞    Costliest gaps            Shots Runs
     ⠈⢧    ⢀⡰⣊•⡿⠋⡀  5       6  ⢀⠈     ××  ⡼c  a deep extra cover              9   30
      ⠈⢧ ⢀⡔⢪⣲a×⠁  ⠂⡀         ⢀⠐          ⡼⠁   b deep backward point           6   20
        ×⣇×⣻⡿⠋      ⠐ ⠄⠠ ⠄⠠ ⠂          ⢠*     c deep midwicket                4   13
         ××⡝                         ⢀⠴*        Restrictions             r to change
           ⠈⠳⢄⡀                   ⢀⡠⠞⠁          outside 2 (≤ 2)     leg side 4 (≤ 5)
              ⠉⠓⠦⣄⣀           ⣀⣠⠴⠚⠉             behind leg 1 (≤ 2)  close 0 (≥ 0)
                  ⠈⠉⠙⠒⠒⠒⠒⠒⠒⠒⠋⠉⠁

    1-9 pick  ←↓↑→ move  s suggest  m mirror  b bowler  t stage  ? more keys  q quit

The ground is on the left. The striker is `▼`, the fielders are `1` to `9`, the wicketkeeper is `W`
and the bowler is `B`. A shot is marked `•` where it's stopped and `◊` where it's caught. One that gets
away is marked `×`, or `*` if it's a six.

The figures are on the right. Each player's row has their distance from the bat in metres, the shots
that they stop, the catches among those, and the runs that they save. Okafor's shots are worth 145
runs with nobody in the way, and this field would have saved 52 of them. The costliest gap, which is
`a` on the drawing, lets 9 shots through to deep extra cover for 30 runs. At the bottom,
`outside 2 (≤ 2)` means that two fielders are outside the circle, and that the Powerplay allows two.

Now make the field better.

1. Press `s` to ask for a move. A `+` marks the spot, and the foot of the screen says
   `Move 5 to short extra cover, 17 m from the bat: saves 34 more runs.`
2. Press Enter to make that move. The total becomes `Saves 86 of 145 runs, concedes 59`, and the
   costliest gap is now at deep backward point.
3. To cover that one by hand, press `3` to pick point, and then the up arrow twice. Fielder 3 is now
   at backward point, and the total is `Saves 101 of 145 runs, concedes 44`.
4. Press `q` to quit. Every change was saved in `fields.json` as you made it, so the next run opens
   with this field.

Each bowler has a field for each stage of the match. This one is for the bowler called Anyone, in the
Powerplay. Press `b` to add your own bowlers, and `t` to go to another stage.

## The keys

| Key | What it does |
|-|-|
| `1`-`9`, `w`, Tab | Picks a fielder, the wicketkeeper or the next player |
| Arrows, or `hjkl` | Moves them 3 m, or 1 m with Shift |
| `s`, `S` | Suggests the best move for any fielder, or for this one. Enter makes it |
| `e` | Makes the suggested move in every stage, for this batter and bowler |
| `u` | Undoes the last change that was made for this batter, bowler and stage |
| `a` | Chooses a batter, or All batters |
| `x` | Drops this batter's own field, so that they get the usual one |
| `o` | Judges only the shots off this bowler, or all of them again |
| `m` | Changes this batter's hand until you quit, which mirrors the field |
| `b`, `t` | Chooses, adds or deletes a bowler, or a stage of the match |
| `r` | Enters this stage's restrictions: the most fielders outside the circle, on the leg side and behind square on the leg side, and the fewest close catchers |
| `c` | Copies the field that this batter gets at the stage before |
| `v` | Lists the shots being judged, and who stops each |
| `?` | Explains the keys, and the marks on the drawing |
| `q` | Quits |

## Writing a sheet of shots

A sheet is a CSV file, with a line for each shot. It needs these three columns.

    direction,distance,height
    40,80,0
    305,52,9

- **direction** is in degrees, clockwise as seen from above. 0 is straight past the bowler, and 180
  is behind the wicketkeeper. 90 is point for a right-hander, and square leg for a left-hander.
- **distance** is in metres from the bat: how far a ball along the ground would have run if nobody
  had stopped it, or where a lofted one landed. The rope is 69 m away straight, 59 m square and 51 m
  behind, so note a four as more than that, and more still if it was hit hard.
- **height** is in metres, at the top of the flight. Under 1 counts as along the ground.

The sheet may have any of three more columns.

- **batter** is who played the shot, and can't be blank. Without it, the sheet is one batter.
- **hand** is `right`, `left`, `r`, `l` or blank, and only has to be given once for a batter. One
  whose hand is never given is right-handed, or left-handed with `--left-handed` or `-l`.
- **bowler** may be blank. For `o`, add the bowler under that name with `b`.

Any other columns are ignored.

## Planning for a side

A sheet with a `batter` column, such as `samples/northfield.csv`, opens at All batters. That judges
every shot against the usual field for the bowler and the stage, mirrored for each left-hander, and
draws them all as for a right-hander. The usual field is changed there, or from a sheet with no
`batter` column.

Choose a batter with `a` to judge only their shots. They get the usual field, and follow its changes,
until you change the field with them chosen. That saves their own field, for this bowler and stage
alone. The heading over the players says which of the two you're looking at. All batters goes on
using the usual field for everyone.

Batters of one name are the same batter, in any sheet, so a Singh from another club gets this Singh's
own fields. To keep clubs apart, give each its own file with `--fields FILE` or `-f FILE`. That file
has its own usual fields, bowlers and stages too.

## One move in every stage

While a suggestion is showing, `e` sends that fielder to the suggested spot in every stage, whatever
it saves or costs in the others. Each stage changes as if you'd made the move there, so it becomes a
chosen batter's own field, and `u` undoes it in one stage at a time.

A stage is left as it is, and the foot of the screen says why, in three cases:

- **already there:** the fielder is on that spot.
- **spot taken:** a team-mate is.
- **not allowed:** the field wouldn't be within that stage's restrictions after the move.

## How a shot is judged

A player takes half a second to react, runs at 5 m/s, and can reach 1.5 m sideways and 2.5 m up. A
rolling ball slows by 5 m/s each second, and a lofted one rolls on at half its speed when it lands.
The shot is credited to whoever can get to it first.

A shot that nobody reaches is worth 6 or 4 if it crosses the rope. Otherwise it's worth 1 from 10 m,
2 from 35 m and 3 from 55 m. A catch, or a stop inside the circle, saves all of that. A stop outside
the circle saves all but a single.

## What's proved

The proofs take each shot's flight as given: where it could be fielded, how far a player can run by
then, what it's worth, and which side is the batter's off side. They cover the figures, fields and
restrictions that one window holds in memory. They don't cover the screen, the saved file or what
another window does, and they don't rule out a crash.

- A field has eleven players, all on the ground, and no two on one spot. No fielder is on the pitch,
  and the bowler and the wicketkeeper are in their own places.
- Each shot is credited to at most one player. It's fielded at the first place that anyone can reach
  in time, by the nearest player, or the lowest number in a tie. It gets away only if nobody can
  reach it.
- It's a catch just if the ball hasn't bounced there. A catch or a stop inside the circle saves all
  the shot's runs, and any other stop saves all but a single.
- A player's stops, catches and runs are those of the shots credited to them. The runs saved and the
  runs conceded add up to what the shots are worth.
- The shots being judged are all those of the chosen batter, or of the side, and no others. With `o`,
  they're just those of them that are off the chosen bowler.
- The figures and the gaps are never out of date after a change of shots, field or hand. The field is
  the batter's own for this bowler and stage if there is one, and otherwise the usual one.
- The runs saved and conceded for All batters are the sums of each batter's against the usual field.
  So they needn't match the sums once a batter has their own.
- A suggestion moves just one of the nine fielders, and leaves the field within all the restrictions
  that were entered for the stage. That's still so when you accept it, and the total then changes by
  just what it promised.
- No other such move saves more runs from the shots being judged, and none that saves as many is
  shorter. With `S`, it's the best move for the chosen fielder. Moving the wicketkeeper is never
  considered, even if that would save more.
- A move is suggested whenever one would save more runs or put right a field that breaks its
  restrictions, and at no other time.
- In the stage on the screen, `e` gives the suggested field, just as Enter does. In each other stage,
  it puts the fielder on the suggested spot if that spot is free and the field would then be within
  that stage's restrictions. Otherwise it leaves the stage as it is.
- `e` moves nobody but the suggested fielder, and changes no other bowler's field and no restrictions.
  With one of a side chosen, it changes only their own fields, and otherwise only the usual ones.
  With no suggestion, it changes nothing.
- Mirroring changes the chosen batter's hand and nobody else's, and keeps the positions and the
  restrictions. Each shot takes the same path over the ground, and is worth the same. Mirroring twice
  brings back the same figures and gaps.
- Setting a field, dropping it or undoing a change touches just the field for that batter (or the
  usual one), bowler and stage, and no stage's restrictions. So with one of a side chosen, every other
  batter gets the fields that they got before, and the usual ones stay as they were.
- Entering a limit changes no field, and no other limit of any stage.

## What's checked as it runs

- A ball that has bounced is never a catch again, and one that has left the circle doesn't come back
  in. The proof that a suggestion is the best relies on this. It's checked for every shot, and the
  program panics if it's false. No test has found such a shot.
- A saved field is checked against the first rule above when it's read.

## What's only tested

The rest is checked by tests, which try many cases but not all.

- The ball's flight, how far and how high a player can reach, and what a shot is worth are tried at
  their edges, and compared with a plain model of the ball.
- The name of every spot on the ground is compared with a chart.
- The costliest gaps are compared with trying every wedge.
- A mirrored field does as well against a left-hander who plays the same strokes.
- Adding, choosing and deleting bowlers and stages, and what undo brings back, are compared with a
  plain log.
- Undoing `e` in one stage at a time, and the reason that it gives for leaving a stage, are compared
  with making the move by hand in each.
- Each row of the list of batters is compared with choosing that batter.
- Saved fields come back as they were, even after a crash, and when several windows save at once. The
  fields in a file from before there were own fields open as usual ones.
- The fields end up in a file that can be read, or are flagged and then printed, when the file is
  deleted, damaged or shut off, or the disk is full.
- A window takes up the fields and the restrictions that another saves. If both change one field, or
  one stage's restrictions, before seeing each other's change, the one saved first is lost.
- The sheet is read as this page says, including its encoding, stray quotes and each batter's hand.
- Spellings of one name are the same person, and an own field saved under another is still found.
- The screen and the keys work as this page says, including which field `c` copies and the example
  at the top.

## Rare cases

### Names that are spelled in more than one way

The name of a batter, a bowler or a stage is trimmed, and is shown as it was first spelled. Its case
is ignored, and `'`, `’` and `‘` are the same. Any run of spaces, no-break spaces, tabs or line breaks
counts as one space. Accents still count, and so does the Turkish dotless ı. So Müller isn't Muller,
and Işık isn't IŞIK. Whatever in a sheet isn't UTF-8 is read as Windows-1252.

### Ditto marks and stray quotes

Ditto marks aren't understood, so write the name or the note again. To CSV, all that's between two `"`
is one cell, which would swallow shots. So the sheet is refused if a cell holds a line break and
enough commas for a whole line: one fewer than there are columns, or more. A note with fewer commas
may run over several lines.

### Several windows, and trouble with the file

Several windows can run at once, and they share the fields and the restrictions.

If the file of fields goes missing while a window has it open, it's written again within a second, and
before quitting. So to start afresh, quit before you delete it.

If the file can no longer be read, it's left as it is. If that happens, or a save fails, the screen
says "Not saved" and the program keeps trying. If the trouble hasn't cleared when you quit, the program
prints the fields and exits with 1.

## Limits

- **Esc doesn't cancel a restriction.** Each number that you type under `r` is saved at once, and `u`
  doesn't take it back. To change your mind, type the old number again.
- **A suggestion may give up catches without saying so.** It counts runs only, so it will move a slip
  who takes three catches to gully, if that saves more runs. Check the `Ct` column afterwards.
- **A gap is named and marked by its middle shot.** Most of its runs may go somewhere else. Three
  fours through extra cover and four singles just beside them make one gap, called short cover.
- **A heading that's nearly right is ignored in silence.** Its case and any plain spaces around it
  don't matter, but `hand` with a no-break space after it is just another column. Every batter is
  then judged as if no hand had been given.
- **Some stray quotes aren't noticed.** They get past the rule about commas if a line that they join
  is short of cells too, or if one of them is in the headings. The sheet then opens without the shots
  between them.
- **A few names in a Windows sheet are misread.** Each byte is read as Windows-1252 only if it isn't
  UTF-8, so that a sheet may have lines in each. But a few pairs of Windows letters happen to be UTF-8
  too, such as the `ÍŽ` of KRÍŽ, or `É` and a no-break space. Save such a sheet as UTF-8.
- **An old field for `Smith…` is Smith's.** Earlier versions dropped a `…` from either end of a name
  in a Windows sheet. An own field that they saved for such a name can't be told from one for the name
  without it.
