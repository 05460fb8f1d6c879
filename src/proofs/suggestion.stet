// Why the search finds the best move.
part of suggestion

// The arguments of the search, which none of its steps changes.
spec data Search { flights: List<Flight>, setting: Field, rules: Restrictions, only: Player? }

// `bar` is the merit of the best move so far, or else what a first move has to beat.
spec fn Search.is_bar(self, bar: (Int, Int), best: Suggestion?) -> Bool {
  move = best else {
    return bar.1 == 0
      and bar.0 == if umpire_accepts(@rules, @setting) { 0 } else { Int.min_value() }
  }

  is_sound(move, @setting, @rules)
    and is_honest(move, @flights, @setting, @rules)
    and is_considered(move.player, @only)
    and bar.0 == move.gain
    and bar.1 == -squared_length(move.player, @setting, move.field)
}

// Moving the player to this spot isn't allowed, or doesn't beat the bar.
spec fn Search.rules_out(self, player: Player, spot: Spot, bar: (Int, Int)) -> Bool {
  every after: Field {
    if is_allowed(player, @setting, after, @rules) and after.spots[player] == spot {
      gain = runs_saved(@flights, after.spots) - runs_saved(@flights, @setting.spots)
      gain < bar.0 or (gain == bar.0 and -squared_length(player, @setting, after) <= bar.1)
    }
  }
}

spec fn Search.rules_out_first(self, players: Int, spots: [Spot], bar: (Int, Int)) -> Bool {
  every player in 0..min(players, 9) {
    if is_considered(player, @only) {
      every spot in spots { @rules_out(player, spot, bar) }
    }
  }
}

// The search can make any field that differs by one fielder.
proof fn is_one_move(setting: Field, rules: Restrictions, player: Player) {
  claim every after: Field {
    if is_allowed(player, setting, after, rules) {
      after.spots[..] == setting.spots.with_item_at(player, after.spots[player])
        and setting.moved(player, after.spots[player]) == after
    }
  }
}

proof fn all_ruled_out(search: Search, spots: [Spot], bar: (Int, Int), best: Suggestion?) {
  require search.is_bar(bar, best), search.rules_out_first(9, spots, bar)
  require every spot: Spot {
    if spot.is_on_ground() { spots.has(spot) }
  }

  require search.flights.size <= 1 << 56
  claim is_best(best, search.flights, search.setting, search.rules, search.only)

  prove every mover: Player, after: Field {
    if is_allowed(mover, search.setting, after, search.rules)
        and is_considered(mover, search.only) {
      search.rules_out(mover, after.spots[mover], bar)
    }
  }
}
