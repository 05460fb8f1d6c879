// How many more runs the field would save, for every fielder and every spot that they could move
// to.
//
// Judging each of those 100,000 fields in turn would take minutes. But a shot saves whatever its
// best-placed player saves, so each shot only has to be spread once over the spots that reach it.
import ./field { Field, Player }
import ./fielding
import ./flight { Flight, Waypoint }
import ./ground { Spot }

// The tables cover the square around the ground, a row at a time.
const radius = ground.boundary_radius
const side = 2 * radius + 1
const first_row = ground.middle_of_pitch - radius

pub type Gains {
  // What an extra player on each spot would add.
  added: List<Int>,
  // What each player's shots would cost if that player left the field.
  lost: [Int; 11],
  // For each player and spot, how much of that loss they'd win back from there.
  regained: List<List<Int>>,
}

pub fn Gains.of(flights: [Flight], setting: Field) -> Gains {
  empty = List.filled(side * side, 0)
  var gains = Gains { added: empty, lost: [0; 11], regained: List.filled(11, empty) }
  var last_shot_at = List.filled(side * side, -1)
  for shot, flight in flights {
    stop = fielding.judge(flight, setting)
    saved = stop?.saved else 0
    backed_up = if stop is some(made) { saved_without(made.player, flight, setting) } else { 0 }
    if stop is some(made) { gains.lost[made.player] += saved - backed_up }

    // A player takes the ball at the first place that they can, and a later one never saves more.
    for waypoint in flight.waypoints {
      saved_here = fielding.runs_saved_at(waypoint, flight.runs)
      if saved_here <= backed_up { break }
      each_spot_in_reach(waypoint, index => {
        if last_shot_at[index] == shot { return }
        last_shot_at[index] = shot
        gains.added[index] += max(saved_here - saved, 0)
        if stop is some(made) {
          gains.regained[made.player][index] += min(saved_here, saved) - backed_up
        }
      })
    }
  }

  gains
}

// This is negative if the move would cost runs.
pub fn Gains.for_move(self, player: Player, spot: Spot) -> Int {
  require spot.is_on_ground()

  index = index_of(spot.off, spot.forward)
  @added[index] + @regained[player][index] - @lost[player]
}

fn index_of(off: Int, forward: Int) -> Int { (forward - first_row) * side + off + radius }

fn saved_without(absent: Player, flight: Flight, setting: Field) -> Int {
  for waypoint in flight.waypoints {
    for player, spot in setting.spots {
      if player != absent and fielding.reaches(spot, waypoint) {
        return fielding.runs_saved_at(waypoint, flight.runs)
      }
    }
  }

  0
}

fn each_spot_in_reach(waypoint: Waypoint, visit: fn(Int)) {
  Spot { off, forward } = waypoint.spot
  reach = waypoint.reach_squared.isqrt()
  for row in max(forward - reach, first_row)..min(forward + reach + 1, first_row + side) {
    half_width = (waypoint.reach_squared - (row - forward) * (row - forward)).isqrt()
    for column in max(off - half_width, -radius)..=min(off + half_width, radius) {
      visit(index_of(column, row))
    }
  }
}
