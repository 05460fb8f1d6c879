// How many more runs the field would save, for every fielder and every spot that they could move
// to.
//
// Judging each of those 100,000 fields in turn would take minutes. But a shot saves whatever its
// best-placed player saves, so each shot only has to be spread once over the spots that reach it.
part proofs/gains

import ./field { Field, Player }
import ./fielding { is_in_time, runs_saved, saved_at, saved_on }
import ./flight { Flight, Waypoint }
import ./ground { Spot }

// The tables cover the square around the ground, a row at a time.
const radius = ground.boundary_radius
const side = 2 * radius + 1
const first_row = ground.middle_of_pitch - radius
const cells = side * side

pub type Gains {
  // What an extra player on each spot would add.
  added: List<Int>,
  // What each player's shots would cost if that player left the field.
  lost: [Int; 11],
  // For each player and spot, how much of that loss they'd win back from there.
  regained: List<List<Int>>,
}
  claim @added.size == cells and @regained.size == 11
  claim every table in @regained { table.size == cells }

// What judging the whole field again, with one player moved, would show.
pub spec fn gain_of(flights: [Flight], setting: Field, player: Player, spot: Spot) -> Int {
  runs_saved(flights, setting.spots.with_item_at(player, spot)) - runs_saved(flights, setting.spots)
}

pub fn Gains.of(flights: [Flight], setting: Field) -> Gains {
  claim every player: Player, spot: Spot {
    if spot.is_on_ground() and result.for_move(player, spot) returns gain {
      gain == gain_of(flights, setting, player, spot)
    }
  }

  empty = List.filled(cells, 0)
  var gains = Gains { added: empty, lost: [0; 11], regained: List.filled(11, empty) }
  var last_shot_at = List.filled(cells, -1)
  for shot, flight in flights {
    invariant last_shot_at.size == cells and every last in last_shot_at { last < shot }
    invariant gains.is_exact(flights[..shot], setting)

    gains.add_shot(flight, setting, shot, edit last_shot_at)
  }

  prove gains.is_exact(flights, setting)
  prove every player: Player, spot: Spot {
    if spot.is_on_ground() and gains.for_move(player, spot) returns gain {
      gain == gain_of(flights, setting, player, spot)
    }
  } by {
    exact_at(gains, flights, setting, player, spot)
  }

  gains
}

// `last_shot_at` has the last shot that was credited to each spot, so that none is credited twice.
fn Gains.add_shot(edit self, flight: Flight, setting: Field, shot: Int, edit last_shot_at: [Int]) {
  proved require last_shot_at.size == cells and every last in last_shot_at { last < shot }
  claim every last in last_shot_at { last <= shot }
  claim every player in 0..11 {
    every cell in 0..cells {
      @at(player, cell)
        == (old self).at(player, cell) + gain_on(flight, setting, player, spot_at(cell))
    }
  }

  stop = fielding.judge(flight, setting)
  saved = stop?.saved else 0
  backed_up = if stop is some(made) { saved_without(made.player, flight, setting) } else { 0 }
  if stop is some(made) { @lost[made.player] += saved - backed_up }

  prove 0 <= backed_up <= saved by { fielding.first_stop_is_best(flight, setting.spots) }
  prove every player in 0..11 {
    saved_by_others(player, flight, setting)
      == if stop?.player == player { backed_up } else { saved }
  }

  proof every_move_saves_the_more(flight, setting)

  // A player takes the ball at the first place that they can, and a later one never saves more.
  for index, waypoint in flight.waypoints {
    invariant every cell in 0..cells {
      last_shot_at[cell] == shot or is_late(spot_at(cell), flight, index)
    }

    invariant every player in 0..11 {
      every cell in 0..cells {
        @at(player, cell) - (old self).at(player, cell)
          == if last_shot_at[cell] == shot {
            gain_on(flight, setting, player, spot_at(cell))
          } else if stop?.player == player {
            backed_up - saved
          } else {
            0
          }
      }
    }

    proof late_player_saves_no_more(flight, index)

    saved_here = fielding.runs_saved_at(waypoint, flight.runs)
    if saved_here <= backed_up { break }
    credit = Credit {
      shot,
      added: max(saved_here - saved, 0),
      stopper: stop?.player,
      regained: min(saved_here, saved) - backed_up,
    }

    @spread(credit, waypoint, edit last_shot_at)
  }
}

// What one shot adds to the tables at a spot.
data Credit { shot: Int, added: Int, stopper: Player?, regained: Int }

// Gives the credit to each spot in reach that this shot hasn't credited yet.
fn Gains.spread(edit self, credit: Credit, waypoint: Waypoint, edit last_shot_at: [Int]) {
  proved require last_shot_at.size == cells
  claim every cell in 0..cells {
    last_shot_at[cell]
      == if is_in_time(spot_at(cell), waypoint) { credit.shot } else { (old last_shot_at)[cell] }
  }

  claim @is_credited(old self, credit, last_shot_at, old last_shot_at)

  (top, bottom) = rows_in_reach(waypoint)
  for row in top..bottom {
    invariant every cell in 0..cells {
      last_shot_at[cell]
        == if spot_at(cell).forward < row and is_in_time(spot_at(cell), waypoint) {
          credit.shot
        } else {
          (old last_shot_at)[cell]
        }
    }

    invariant @is_credited(old self, credit, last_shot_at, old last_shot_at)

    (first, end) = cells_in_reach(waypoint, row)
    for cell in first..end {
      if last_shot_at[cell] == credit.shot { continue }
      last_shot_at[cell] = credit.shot
      @added[cell] += credit.added
      if credit.stopper is some(player) { @regained[player][cell] += credit.regained }
    }
  }
}

// This is negative if the move would cost runs.
pub fn Gains.for_move(self, player: Player, spot: Spot) -> Int {
  require spot.is_on_ground()

  index = index_of(spot.off, spot.forward)
  @added[index] + @regained[player][index] - @lost[player]
}

fn index_of(off: Int, forward: Int) -> Int { (forward - first_row) * side + off + radius }

fn saved_without(absent: Player, flight: Flight, setting: Field) -> Int {
  claim result == saved_by_others(absent, flight, setting)

  for waypoint in flight.waypoints {
    for player, spot in setting.spots {
      if player != absent and fielding.reaches(spot, waypoint) {
        return fielding.runs_saved_at(waypoint, flight.runs)
      }
    }
  }

  0
}

// Returns the first row that has a spot in reach, and the row after the last.
fn rows_in_reach(waypoint: Waypoint) -> (Int, Int) {
  claim first_row <= result.0 and result.1 <= first_row + side
  claim every cell in 0..cells {
    if is_in_time(spot_at(cell), waypoint) { result.0 <= spot_at(cell).forward < result.1 }
  }

  forward = waypoint.spot.forward
  reach = waypoint.reach_squared.isqrt()
  (max(forward - reach, first_row), min(forward + reach + 1, first_row + side))
}

// Returns a row's first cell that's in reach, and the cell after its last.
fn cells_in_reach(waypoint: Waypoint, row: Int) -> (Int, Int) {
  proved require first_row <= row < first_row + side
  claim 0 <= result.0 and result.1 <= cells
  claim every cell in 0..cells {
    (result.0 <= cell < result.1)
      == (spot_at(cell).forward == row and is_in_time(spot_at(cell), waypoint))
  }

  Spot { off, forward } = waypoint.spot
  half_width = (waypoint.reach_squared - (row - forward) * (row - forward)).isqrt()

  prove every cell in 0..cells {
    if spot_at(cell).forward == row {
      is_in_time(spot_at(cell), waypoint)
        == (off - half_width <= spot_at(cell).off <= off + half_width)
    }
  }

  (index_of(max(off - half_width, -radius), row), index_of(min(off + half_width, radius), row) + 1)
}
