// The best move for one fielder.
part proofs/suggestion

import ./field { Field, Player }
import ./fielding { runs_saved }
import ./flight { Flight }
import ./gains { Gains }
import ./ground { Spot }
import ./restrictions { Restrictions, umpire_accepts }

// `field` is the field after the move, and `gain` is how many more runs it saves.
pub data Suggestion { player: Player, field: Field, gain: Int }

pub fn Suggestion.spot(self) -> Spot { @field.spots[@player] }

// Why a move isn't made in some other field than the one that it was suggested for.
pub table Obstacle | reason: Str {
  already_there    | "already there"
  spot_taken       | "spot taken"
  not_allowed      | "not allowed"
}

// Returns `setting` with the same fielder on the suggested spot, whatever that saves or costs.
pub fn Suggestion.made_in(self, setting: Field, rules: Restrictions) -> Field {
  require @player < field.fielder_count
  claim if succeeds {
    is_made(self, setting, result, rules)
  } else {
    cannot_be_made(self, setting, rules)
  }

  if setting.spots[@player] == @spot() { fail Obstacle.already_there }
  after = setting.moved(@player, @spot()) else fail Obstacle.spot_taken
  if not rules.allow(after) { fail Obstacle.not_allowed }
  after
}

// The field after the move is within the restrictions, and just one of the nine has moved.
pub spec fn is_sound(move: Suggestion, before: Field, rules: Restrictions) -> Bool {
  is_allowed(move.player, before, move.field, rules)
}

spec fn is_allowed(mover: Player, before: Field, after: Field, rules: Restrictions) -> Bool {
  umpire_accepts(rules, after) and mover < 9 and every player in 0..11 {
    (after.spots[player] != before.spots[player]) == (player == mover)
  }
}

// The fielder has gone to the suggested spot, nobody else has moved, and the umpire is content.
pub spec fn is_made(move: Suggestion, before: Field, after: Field, rules: Restrictions) -> Bool {
  is_allowed(move.player, before, after, rules)
    and after.spots[move.player] == move.field.spots[move.player]
}

pub spec fn cannot_be_made(move: Suggestion, before: Field, rules: Restrictions) -> Bool {
  every after: Field { not is_made(move, before, after, rules) }
}

// This compares the answer with every field that there could be, and not just with those that the
// search tries.
pub spec fn is_best(
  answer: Suggestion?,
  flights: [Flight],
  before: Field,
  rules: Restrictions,
  only: Player?,
) -> Bool {
  every mover: Player, after: Field {
    if is_allowed(mover, before, after, rules) and is_considered(mover, only) {
      saved = runs_saved(flights, after.spots)
      if answer is some(move) {
        most = runs_saved(flights, move.field.spots)
        saved < most
          or (saved == most
            and squared_length(move.player, before, move.field)
              <= squared_length(mover, before, after))
      } else {
        umpire_accepts(rules, before) and saved <= runs_saved(flights, before.spots)
      }
    }
  }
}

spec fn is_considered(player: Player, only: Player?) -> Bool { only is none or only == player }

spec fn squared_length(mover: Player, before: Field, after: Field) -> Int {
  across = after.spots[mover].off - before.spots[mover].off
  along = after.spots[mover].forward - before.spots[mover].forward
  across * across + along * along
}

// The move saves what it says. It only fails to save more if the field needed putting right.
pub spec fn is_honest(
  move: Suggestion,
  flights: [Flight],
  before: Field,
  rules: Restrictions,
) -> Bool {
  move.gain == runs_saved(flights, move.field.spots) - runs_saved(flights, before.spots)
    and (move.gain > 0 or not umpire_accepts(rules, before))
}

// Considers every fielder, or `only` one. Of the moves that save the most, it returns the shortest.
// A field that's allowed gets a suggestion only if that saves more runs, but one that isn't gets
// the best way to put it right, whatever that costs.
pub fn best_move(
  flights: [Flight],
  setting: Field,
  rules: Restrictions,
  only: Player?,
) -> Suggestion? {
  claim if result is some(move) { is_sound(move, setting, rules) }
  claim if result is some(move) and only is some(player) { move.player == player }
  claim if result is some(move) { is_honest(move, flights, setting, rules) }
  claim is_best(result, flights, setting, rules, only)

  gains = Gains.of(flights, setting)
  spots = ground.all_spots()
  var best: Suggestion? = none
  var to_beat = (if rules.allow(setting) { 0 } else { Int.min_value() }, 0)
  spec search = Search { flights, setting, rules, only }
  for player in 0..field.fielder_count {
    // No move by the players so far beats the best that has been found.
    invariant search.is_bar(to_beat, best) and search.rules_out_first(player, spots, to_beat)

    if only is some(chosen) and chosen != player { continue }
    for index, spot in spots {
      invariant search.is_bar(to_beat, best) and search.rules_out_first(player, spots, to_beat)
      invariant every tried in spots[..index] { search.rules_out(player, tried, to_beat) }

      gain = gains.for_move(player, spot)
      merit = (gain, -spot.squared_distance(setting.spots[player]))
      if merit > to_beat and allowed_move(setting, rules, player, spot, gain) is some(move) {
        (best, to_beat) = (move, merit)
      }

      prove search.rules_out(player, spot, to_beat) by { is_one_move(setting, rules, player) }
    }
  }

  proof all_ruled_out(search, spots, to_beat, best)
  best
}

fn allowed_move(
  setting: Field,
  rules: Restrictions,
  player: Player,
  spot: Spot,
  gain: Int,
) -> Suggestion? {
  after = try setting.moved(player, spot)
  if rules.allow(after) { Suggestion { player, field: after, gain } } else { none }
}
