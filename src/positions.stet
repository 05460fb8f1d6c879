// The names of fielding positions.
import ./field { Field, Player }
import ./ground { Spot }

const silly_metres = 8.0
const short_metres = 18.0

// Each row has a wedge's names, from beside the bat to the boundary: silly, short, in the ring and
// outside the circle.
table off_side_names(degrees: Int) -> [Str; 4] {
  0..=24    => ["silly mid-off", "short mid-off", "mid-off", "long-off"]
  25..=49   => ["silly mid-off", "short extra cover", "extra cover", "deep extra cover"]
  50..=69   => ["silly point", "short cover", "cover", "deep cover"]
  70..=84   => ["silly point", "short cover", "cover point", "deep cover point"]
  85..=99   => ["silly point", "point", "point", "deep point"]
  100..=119 => ["silly point", "backward point", "backward point", "deep backward point"]
  120..=144 => ["gully", "gully", "short third man", "third man"]
  145..=169 => ["slip", "slip", "fly slip", "fine third man"]
  else      => ["slip", "slip", "fly slip", "long stop"]
}

table leg_side_names(degrees: Int) -> [Str; 4] {
  0..=24    => ["silly mid-on", "short mid-on", "mid-on", "long-on"]
  25..=49   => ["silly mid-on", "short midwicket", "wide mid-on", "cow corner"]
  50..=74   => ["short leg", "short midwicket", "midwicket", "deep midwicket"]
  75..=99   => ["short leg", "square leg", "square leg", "deep square leg"]
  100..=124 => ["backward short leg", "backward square leg", "backward square leg", "deep backward square"]
  125..=144 => ["leg gully", "leg gully", "short fine leg", "long leg"]
  145..=169 => ["leg slip", "leg slip", "short fine leg", "fine leg"]
  else      => ["leg slip", "leg slip", "short fine leg", "long stop"]
}

const slip_names: List<Text> = [
  "first", "second", "third", "fourth", "fifth", "sixth", "seventh", "eighth", "ninth",
]

pub fn of_spot(spot: Spot) -> Text {
  degrees = spot.degrees_from_straight()
  [silly, short, ring, deep] = if spot.off < 0 {
    leg_side_names(degrees)
  } else {
    off_side_names(degrees)
  }

  if not spot.is_inside_circle() { return deep }

  metres = spot.metres_from_bat()
  if metres <= silly_metres { silly } else if metres <= short_metres { short } else { ring }
}

pub fn of_player(setting: Field, player: Player) -> Text {
  if player == field.keeper { return "wicketkeeper" }
  if player == field.bowler { return "bowler" }

  name = of_spot(setting.spots[player])
  if name == "slip" { "{slip_names[slips_inside(setting, player)]} slip" } else { name }
}

// Slips are numbered outwards from the wicketkeeper.
fn slips_inside(setting: Field, player: Player) -> Int {
  slip = setting.spots[player]
  setting.spots[..field.fielder_count].count(other => {
    of_spot(other) == "slip" and (other.off, other.forward) < (slip.off, slip.forward)
  })
}
