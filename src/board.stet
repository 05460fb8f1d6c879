// A field laid over a batter's shots, with all that follows from the two.
import ./field { Field }
import ./fielding { Report }
import ./flight { Flight }
import ./gaps { Gap }
import ./shots { Shot }

// The interface copies its state for each key, so the large parts are shared.
pub type Board {
  pub readonly flights: Frozen<List<Flight>>,
  pub readonly field: Field,
  pub readonly report: Frozen<Report>,
  pub readonly gaps: Frozen<List<Gap>>,
}

pub fn Board.new(shots: [Shot], setting: Field) -> Board {
  Board.assessed(Frozen.of(shots.map(shot => Flight.of(shot))), setting)
}

fn Board.assessed(take flights: Frozen<List<Flight>>, setting: Field) -> Board {
  report = fielding.assess(flights, setting)
  costliest = gaps.costliest(flights, report.stops)
  Board { flights, field: setting, report: Frozen.of(report), gaps: Frozen.of(costliest) }
}

pub fn Board.set_field(edit self, setting: Field) { self = Board.assessed(@flights, setting) }
