// Why the tables give the same answers as judging each field again.
part of gains

type Cell = Int where 0 <= it < cells

spec fn spot_at(cell: Cell) -> Spot {
  Spot { off: cell % side - radius, forward: cell / side + first_row }
}

// What the tables say of a player's move to a cell.
spec fn Gains.at(self, player: Player, cell: Cell) -> Int {
  @added[cell] + @regained[player][cell] - @lost[player]
}

// What a move really gains on one shot.
spec fn gain_on(flight: Flight, setting: Field, player: Player, spot: Spot) -> Int {
  opaque
  saved_on(flight, setting.spots.with_item_at(player, spot)) - saved_on(flight, setting.spots)
}

spec fn Gains.is_exact(self, flights: [Flight], setting: Field) -> Bool {
  every player in 0..11 {
    every cell in 0..cells {
      @at(player, cell) == flights.sum(flight => gain_on(flight, setting, player, spot_at(cell)))
    }
  }
}

// Since `before`, just the cells whose marks have changed have been given the credit.
spec fn Gains.is_credited(self, before: Gains, credit: Credit, marks: [Int], had: [Int]) -> Bool {
  marks.size == cells and had.size == cells and every player in 0..11 {
    every cell in 0..cells {
      amount = credit.added + if credit.stopper == player { credit.regained } else { 0 }
      @at(player, cell) - before.at(player, cell)
        == if marks[cell] != had[cell] { amount } else { 0 }
    }
  }
}

spec fn saved_alone(spot: Spot, flight: Flight) -> Int {
  first = flight.waypoints.find_where(waypoint => is_in_time(spot, waypoint))
  if first is some(index) { saved_at(index, flight) } else { 0 }
}

spec fn saved_by_others(absent: Player, flight: Flight, setting: Field) -> Int {
  first = flight.waypoints.find_where(waypoint => {
    any player in 0..11 {
      player != absent and is_in_time(setting.spots[player], waypoint)
    }
  })

  if first is some(index) { saved_at(index, flight) } else { 0 }
}

// After a move, a shot saves what the other ten would or what the mover would, whichever is more.
proof fn move_saves_the_more(flight: Flight, setting: Field, player: Player, spot: Spot) {
  claim gain_on(flight, setting, player, spot) + saved_on(flight, setting.spots)
    == max(saved_by_others(player, flight, setting), saved_alone(spot, flight))

  fielding.first_stop_is_best(flight, setting.spots.with_item_at(player, spot))
}

proof fn every_move_saves_the_more(flight: Flight, setting: Field) {
  claim every player in 0..11 {
    every cell in 0..cells {
      gain_on(flight, setting, player, spot_at(cell)) + saved_on(flight, setting.spots)
        == max(saved_by_others(player, flight, setting), saved_alone(spot_at(cell), flight))
    }
  } by {
    move_saves_the_more(flight, setting, player, spot_at(cell))
  }
}

// A player who can't get to a shot before this waypoint saves at most what a stop there does.
proof fn late_player_saves_no_more(flight: Flight, index: Int) {
  require 0 <= index < flight.waypoints.size
  claim every cell in 0..cells {
    if is_late(spot_at(cell), flight, index) {
      saved_alone(spot_at(cell), flight) <= saved_at(index, flight)
    }
  }

  prove every later in index..flight.waypoints.size {
    saved_at(later, flight) <= saved_at(index, flight)
  }
}

spec fn is_late(spot: Spot, flight: Flight, index: Int) -> Bool {
  every earlier in 0..min(index, flight.waypoints.size) {
    not is_in_time(spot, flight.waypoints[earlier])
  }
}

proof fn exact_at(gains: Gains, flights: [Flight], setting: Field, player: Player, spot: Spot) {
  require gains.is_exact(flights, setting), spot.is_on_ground()
  claim 0 <= index_of(spot.off, spot.forward) < cells
  claim gains.at(player, index_of(spot.off, spot.forward))
    == gain_of(flights, setting, player, spot)

  prove -radius <= spot.off <= radius and first_row <= spot.forward < first_row + side
  prove flights.sum(flight => gain_on(flight, setting, player, spot))
    == gain_of(flights, setting, player, spot)
}
