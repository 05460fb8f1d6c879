import random
import ./fielding
import ./positions
import ./testing/fields { placed }
import ./testing/sheets { hit }

const no_limits = Restrictions {}

// Two catches at deep midwicket, and a four through extra cover.
fn slogs() -> List<Flight> {
  [hit(300.0, 56.0, 8.0), hit(303.0, 57.0, 8.0), hit(38.0, 90.0, 0.0)]
}

fn suggested(flights: [Flight], rules: Restrictions, only: Player? = none) -> Suggestion {
  best_move(flights, Field.standard(), rules, only) else panic("there's a move")
}

test "the best move fills the costliest gap" {
  move = suggested(slogs(), no_limits)
  expect move.gain == 8 and positions.of_spot(move.spot()) == "deep midwicket"
}

test "with the outfield full, only someone who is already out there can go deep" {
  rules = Restrictions { most_outside_circle: 2 }
  expect suggested(slogs(), rules).player is 1 | 8
  cover = suggested(slogs(), rules, only: 3)
  expect cover.gain == 4 and cover.spot().is_inside_circle()
}

test "nothing is suggested if no move saves more" {
  expect best_move([hit(90.0, 80.0, 0.0)], Field.standard(), no_limits, none) is none
  expect best_move([], Field.standard(), no_limits, none) is none
}

test "the bowler and the wicketkeeper aren't moved" {
  expect best_move(slogs(), Field.standard(), no_limits, each(field.keeper, field.bowler)) is none
}

test "a field that isn't allowed is put right, even at a cost" {
  // Third man and fine leg each catch one that would roll on for four.
  skied = [hit(142.0, 50.0, 15.0), hit(208.0, 50.0, 15.0)]
  rules = Restrictions { most_outside_circle: 1 }
  move = suggested(skied, rules)
  expect move.gain == -4 and rules.allow(move.field)
}

test "nothing is suggested if one move can't put the field right" {
  expect best_move(slogs(), Field.standard(), Restrictions { most_outside_circle: 0 }, none) is none
}

test "of equally good moves, the shortest is suggested" {
  // Anyone could stop this along its line. It passes 8 m behind point, who can cover 3 m of that.
  move = suggested([hit(110.0, 90.0, 0.0)], no_limits)
  expect move.gain == 4 and move.player == 2 and move.spot() == Spot { off: 24, forward: -5 }
}

test "a field with nothing at stake is put right by the shortest move" {
  move = suggested([], Restrictions { fewest_close: 1 })
  expect move.gain == 0 and move.player == 0 and move.spot() == Spot { off: 4, forward: -13 }
}

// Tries every spot for one player, and judges each whole field from scratch. Returns the most runs
// that are saved, and minus the square of the shortest move that saves them.
fn best_by_trying(
  flights: [Flight],
  setting: Field,
  rules: Restrictions,
  player: Player,
) -> (Int, Int)? {
  from = setting.spots[player]
  var results = List<(Int, Int)>()
  for off in -70..=70 {
    for forward in -70..=70 {
      after = setting.moved(player, Spot { off, forward }) else continue
      if not rules.allow(after) { continue }
      length = (off - from.off).pow(2) + (forward - from.forward).pow(2)
      results.push((fielding.assess(flights, after).saved(), -length))
    }
  }

  results.max()
}

fn check_against_trying(flights: [Flight], setting: Field, rules: Restrictions, only: Player?) {
  players: List<Player> = if only is some(player) { [player] } else { [0, 1, 2, 3, 4, 5, 6, 7, 8] }
  best = players.filter_map(player => best_by_trying(flights, setting, rules, player)).max()
  before = fielding.assess(flights, setting).saved()
  move = best_move(flights, setting, rules, only) else {
    expect best is not some((saved, _)) or (saved <= before and rules.allow(setting))
    return
  }

  expect best == (before + move.gain, -move.spot().squared_distance(setting.spots[move.player]))
  expect fielding.assess(flights, move.field).saved() == before + move.gain
  expect move.gain > 0 or not rules.allow(setting)
}

fn random_flights(edit rng: random.Rng, count: Int) -> List<Flight> {
  List.filled_by(count, _ => {
    hit(
      360.0 * rng.float(),
      90.0 * rng.float(),
      if rng.below(3) == 0 { 15.0 * rng.float() } else { 0.0 },
    )
  })
}

test "no move by any fielder beats the suggestion" {
  set_time_limit(120s)
  var rng = random.new(1)
  rules = Restrictions { most_outside_circle: each(1, 2, 9), most_on_leg_side: 4 }
  check_against_trying(random_flights(edit rng, 12), Field.standard(), rules, none)
}

test "no move by the chosen fielder beats the suggestion, from scattered fields" {
  set_time_limit(120s)
  var rng = random.new(each(0..40)), setting = Field.standard()
  for _ in 0..6 {
    spot = Spot { off: rng.below(121) - 60, forward: rng.below(121) - 51 }
    setting = setting.moved(rng.below(9), spot) else continue
  }

  rules = Restrictions {
    most_outside_circle: 3 + rng.below(4),
    most_on_leg_side: 4 + rng.below(3),
    most_behind_square_leg: 2 + rng.below(2),
    fewest_close: rng.below(5) / 4,
  }

  check_against_trying(random_flights(edit rng, 12), setting, rules, rng.below(9))
}

test "no move beats the suggestion over a season's shots" {
  set_time_limit(120s)
  var rng = random.new(2)
  rules = Restrictions { most_outside_circle: 2, most_on_leg_side: 4 }
  check_against_trying(random_flights(edit rng, 300), Field.standard(), rules, 1)
}

test "over a career's shots, a move gains what judging the whole field again would show" {
  set_time_limit(120s)
  var rng = random.new(3)
  flights = random_flights(edit rng, 2000)
  setting = Field.standard()
  gains = Gains.of(flights, setting)
  before = fielding.assess(flights, setting).saved()

  // The ends of the rope are at the edges of the tables.
  ends = [(60, 9), (-60, 9), (0, 69), (0, -51)].map(((off, forward)) => Spot { off, forward })
  var spots = ground.all_spots()
  rng.shuffle(edit spots)
  for index, spot in ends + spots.first_items(86) {
    after = setting.moved(index % 9, spot) else continue
    expect gains.for_move(index % 9, spot) == fielding.assess(flights, after).saved() - before
  }
}

// Point goes back to the rope, which makes three outside the circle.
fn to_deep_point() -> Suggestion { Suggestion { player: 2, field: placed(2, 50, 0), gain: 4 } }

test "a move is made in another field from wherever the fielder stands, and nobody else moves" {
  move = to_deep_point()
  expect move.made_in(placed(2, -10, 5), no_limits) == move.field
  expect move.made_in(placed(8, -20, -30), no_limits) == placed(8, -20, -30).moved(2, move.spot())
}

test "a move isn't made in a field where the fielder or a team-mate is on the spot" {
  expect to_deep_point().made_in(placed(2, 50, 0), no_limits) fails :already_there
  expect to_deep_point().made_in(placed(3, 50, 0), no_limits) fails :spot_taken

  behind = Suggestion { player: 0, field: placed(0, 0, -20), gain: 4 }
  expect behind.made_in(placed(field.keeper, 0, -20), no_limits) fails :spot_taken
}

test "a move is made in another field only if that ends up within the restrictions" {
  move = to_deep_point()
  expect move.made_in(Field.standard(), Restrictions { most_outside_circle: 3 }) == move.field
  expect move.made_in(Field.standard(), Restrictions { most_outside_circle: 2 }) fails :not_allowed

  // Both of these fields break the restrictions to begin with, and the move mends only the first.
  expect move.made_in(placed(2, -10, 5), Restrictions { most_on_leg_side: 4 }) == move.field
  expect move.made_in(Field.standard(), Restrictions { most_on_leg_side: 3 }) fails :not_allowed
}
