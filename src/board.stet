// A field laid over a batter's shots, with all that follows from the two.
import ./field { Field, Player }
import ./fielding { Report }
import ./flight { Flight }
import ./gaps { Gap }
import ./ground { Hand }
import ./restrictions { Restrictions }
import ./shots { Shot }
import ./suggestion { Suggestion }

// The shots as the scorer noted them, and the flight of each from the striker's point of view.
pub data Batting { shots: List<Shot>, hand: Hand, flights: List<Flight> }

fn Batting.of(take shots: List<Shot>, hand: Hand) -> Batting {
  flights = shots.map(shot => Flight.of(shot.played_by(hand)))
  Batting { shots, hand, flights }
}

// The interface copies its state for each key, so the large parts are shared.
pub type Board {
  pub readonly batting: Frozen<Batting>,
  pub readonly field: Field,
  pub readonly restrictions: Restrictions,
  pub readonly report: Frozen<Report>,
  pub readonly gaps: Frozen<List<Gap>>,
  pub readonly suggestion: Suggestion? = none,
}
  // A suggestion never outlives the field or the restrictions that it was made for.
  claim if @suggestion is some(move) { suggestion.is_sound(move, @field, @restrictions) }

pub fn Board.new(take shots: List<Shot>, hand: Hand, setting: Field, rules: Restrictions) -> Board {
  Board.assessed(Frozen.of(Batting.of(shots, hand)), setting, rules)
}

fn Board.assessed(take batting: Frozen<Batting>, setting: Field, rules: Restrictions) -> Board {
  report = fielding.assess(batting.flights, setting)
  costliest = gaps.costliest(batting.flights, report.stops)
  Board {
    batting,
    field: setting,
    restrictions: rules,
    report: Frozen.of(report),
    gaps: Frozen.of(costliest),
  }
}

pub fn Board.set(edit self, setting: Field, rules: Restrictions) {
  self = Board.assessed(@batting, setting, rules)
}

pub fn Board.mirror(edit self) {
  // Everyone keeps their position, so the field is as legal as it was.
  claim @field == old @field and @restrictions == old @restrictions

  self = Board.new(copy @batting.shots, @batting.hand.other(), @field, @restrictions)
}

pub fn Board.suggest(edit self, only: Player?) {
  @suggestion = suggestion.best_move(@batting.flights, @field, @restrictions, only)
}

pub fn Board.drop_suggestion(edit self) { @suggestion = none }
