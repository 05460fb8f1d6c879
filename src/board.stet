// A field laid over a batter's shots, with all that follows from the two.
import ./field { Field, Player }
import ./fielding { Report }
import ./flight { Flight }
import ./gaps { Gap }
import ./ground { Hand }
import ./restrictions { Restrictions }
import ./shots { Shot }
import ./suggestion { Suggestion }

// The shots as the scorer noted them, and the flight of each from the striker's point of view.
pub type Batting {
  pub readonly shots: List<Shot>,
  pub readonly hand: Hand,
  pub readonly flights: List<Flight>,
}
  claim @flights == flights_of(@shots, @hand)

fn flights_of(shots: [Shot], hand: Hand) -> List<Flight> {
  flights = shots.map(shot => Flight.of(shot))
  if hand is :right { flights } else { flights.map(flight => flight.mirrored()) }
}

fn Batting.of(take shots: List<Shot>, hand: Hand) -> Batting {
  flights = flights_of(shots, hand)
  Batting { shots, hand, flights }
}

// The interface copies its state for each key, so the large parts are shared.
pub type Board {
  pub readonly batting: Frozen<Batting>,
  pub readonly field: Field,
  pub readonly restrictions: Restrictions,
  pub readonly report: Frozen<Report>,
  pub readonly gaps: Frozen<List<Gap>>,
  pub readonly suggestion: Suggestion? = none,
}
  // The figures are never out of date.
  claim @report.value == fielding.assess(@batting.flights, @field)
  claim @report.shares.sum(share => share.saved)
    == fielding.runs_saved(@batting.flights, @field.spots)
  claim @gaps.value == gaps.costliest(@batting.flights, @report.stops)
  // A suggestion never outlives the field, the restrictions or the hand that it was made for.
  claim if @suggestion is some(move) { suggestion.is_sound(move, @field, @restrictions) }
  claim if @suggestion is some(move) {
    suggestion.is_honest(move, @batting.flights, @field, @restrictions)
  }

pub fn Board.new(take shots: List<Shot>, hand: Hand, setting: Field, rules: Restrictions) -> Board {
  Board.assessed(Frozen.of(Batting.of(shots, hand)), setting, rules)
}

fn Board.assessed(take batting: Frozen<Batting>, setting: Field, rules: Restrictions) -> Board {
  report = fielding.assess(batting.flights, setting)
  costliest = gaps.costliest(batting.flights, report.stops)
  Board {
    batting,
    field: setting,
    restrictions: rules,
    report: Frozen.of(report),
    gaps: Frozen.of(costliest),
  }
}

pub fn Board.set(edit self, setting: Field, rules: Restrictions) {
  claim @field == setting and @restrictions == rules and identical(@batting, old @batting)

  self = Board.assessed(@batting, setting, rules)
}

pub fn Board.mirror(edit self) {
  // Everyone keeps their position, so the field is as legal as it was.
  claim @field == old @field and @restrictions == old @restrictions
  claim @batting.hand != old @batting.hand and identical(@batting.shots, old @batting.shots)

  // Each shot still goes where it went, and is worth what it was.
  claim @batting.flights.size == old @batting.flights.size
  claim every shot in 0..@batting.flights.size {
    flight.is_same_path(@batting.flights[shot], (old @batting.flights)[shot])
  }

  self = Board.new(copy @batting.shots, @batting.hand.other(), @field, @restrictions)
}

// Nothing calls this. Its claim is the rule.
pub fn mirroring_twice_changes_nothing(before: Board) -> ProofOnly<Bool> {
  claim result

  var after = copy before
  after.mirror()
  after.mirror()
  proof_only(
    identical(after.batting, before.batting)
      and after.field == before.field
      and after.report == before.report
      and after.gaps == before.gaps
  )
}

pub fn Board.suggest(edit self, only: Player?) {
  @suggestion = suggestion.best_move(@batting.flights, @field, @restrictions, only)
}

pub fn Board.drop_suggestion(edit self) { @suggestion = none }
