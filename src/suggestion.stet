// The best move for one fielder.
import ./field { Field, Player }
import ./flight { Flight }
import ./gains { Gains }
import ./ground { Spot }
import ./restrictions { Restrictions, umpire_accepts }

// `field` is the field after the move, and `gain` is how many more runs it saves.
pub data Suggestion { player: Player, field: Field, gain: Int }

pub fn Suggestion.spot(self) -> Spot { @field.spots[@player] }

// The field after the move is within the restrictions, and just one of the nine has moved.
pub spec fn is_sound(move: Suggestion, before: Field, rules: Restrictions) -> Bool {
  umpire_accepts(rules, move.field) and move.player < 9 and every player in 0..11 {
    (move.field.spots[player] != before.spots[player]) == (player == move.player)
  }
}

// Considers every fielder, or `only` one. Of the moves that save the most, it returns the shortest.
// A field that's allowed gets a suggestion only if that saves more runs, but one that isn't gets
// the best way to put it right, whatever that costs.
pub fn best_move(
  flights: [Flight],
  setting: Field,
  rules: Restrictions,
  only: Player?,
) -> Suggestion? {
  claim if result is some(move) { is_sound(move, setting, rules) }
  claim if result is some(move) and only is some(player) { move.player == player }

  gains = Gains.of(flights, setting)
  spots = ground.all_spots()
  var best: Suggestion? = none
  var to_beat = (if rules.allow(setting) { 0 } else { Int.min_value() }, 0)
  for player in 0..field.fielder_count {
    if only is some(chosen) and chosen != player { continue }
    for spot in spots {
      gain = gains.for_move(player, spot)
      merit = (gain, -spot.squared_distance(setting.spots[player]))
      if merit > to_beat and allowed_move(setting, rules, player, spot, gain) is some(move) {
        (best, to_beat) = (move, merit)
      }
    }
  }

  best
}

fn allowed_move(
  setting: Field,
  rules: Restrictions,
  player: Player,
  spot: Spot,
  gain: Int,
) -> Suggestion? {
  after = try setting.moved(player, spot)
  if rules.allow(after) { Suggestion { player, field: after, gain } } else { none }
}
