// A field laid over a batter's shots, with all that follows from the two.
import ./field { Field, Player }
import ./fielding { Report }
import ./flight { Flight }
import ./gaps { Gap }
import ./restrictions { Restrictions }
import ./shots { Shot }
import ./suggestion { Suggestion }

// The interface copies its state for each key, so the large parts are shared.
pub type Board {
  pub readonly flights: Frozen<List<Flight>>,
  pub readonly field: Field,
  pub readonly restrictions: Restrictions,
  pub readonly report: Frozen<Report>,
  pub readonly gaps: Frozen<List<Gap>>,
  pub readonly suggestion: Suggestion? = none,
}
  // A suggestion never outlives the field or the restrictions that it was made for.
  claim if @suggestion is some(move) { suggestion.is_sound(move, @field, @restrictions) }

pub fn Board.new(shots: [Shot], setting: Field, rules: Restrictions) -> Board {
  Board.assessed(Frozen.of(shots.map(shot => Flight.of(shot))), setting, rules)
}

fn Board.assessed(
  take flights: Frozen<List<Flight>>,
  setting: Field,
  rules: Restrictions,
) -> Board {
  report = fielding.assess(flights, setting)
  costliest = gaps.costliest(flights, report.stops)
  Board {
    flights,
    field: setting,
    restrictions: rules,
    report: Frozen.of(report),
    gaps: Frozen.of(costliest),
  }
}

pub fn Board.set(edit self, setting: Field, rules: Restrictions) {
  self = Board.assessed(@flights, setting, rules)
}

pub fn Board.suggest(edit self, only: Player?) {
  @suggestion = suggestion.best_move(@flights, @field, @restrictions, only)
}

pub fn Board.drop_suggestion(edit self) { @suggestion = none }
