// A field laid over the shots that are being judged, with all that follows from the two.
import ./batting { Batting, Scope }
import ./field { Field, Player }
import ./fielding { Report }
import ./flight
import ./gaps { Gap }
import ./restrictions { Restrictions }
import ./shots { Sheet }
import ./suggestion { Suggestion }

// The interface copies its state for each key, so the large parts are shared.
pub type Board {
  pub readonly batting: Frozen<Batting>,
  pub readonly field: Field,
  pub readonly restrictions: Restrictions,
  pub readonly report: Frozen<Report>,
  pub readonly gaps: Frozen<List<Gap>>,
  pub readonly suggestion: Suggestion? = none,
}
  // The figures are never out of date.
  claim @report.value == fielding.assess(@batting.flights, @field)
  claim @report.shares.sum(share => share.saved)
    == fielding.runs_saved(@batting.flights, @field.spots)
  claim @report.shares.sum(share => share.saved) + @report.conceded
    == @batting.flights.sum(flight => flight.runs)
  claim @gaps.value == gaps.costliest(@batting.flights, @report.stops)
  // A suggestion never outlives the field, the restrictions or the hand that it was made for.
  claim if @suggestion is some(move) { suggestion.is_sound(move, @field, @restrictions) }
  claim if @suggestion is some(move) {
    suggestion.is_honest(move, @batting.flights, @field, @restrictions)
  }

pub fn Board.new(take sheet: Sheet, scope: Scope, setting: Field, rules: Restrictions) -> Board {
  Board.assessed(Frozen.of(Batting.of(sheet, scope)), setting, rules)
}

fn Board.assessed(take batting: Frozen<Batting>, setting: Field, rules: Restrictions) -> Board {
  report = fielding.assess(batting.flights, setting)
  costliest = gaps.costliest(batting.flights, report.stops)
  Board {
    batting,
    field: setting,
    restrictions: rules,
    report: Frozen.of(report),
    gaps: Frozen.of(costliest),
  }
}

// This withdraws any suggestion. The shots are judged again only if they or the field have changed,
// so a change to a field that isn't on the board costs little.
pub fn Board.set(edit self, scope: Scope, setting: Field, rules: Restrictions) {
  claim @batting.scope == scope and @field == setting and @restrictions == rules
  claim identical(@batting.sheet, old @batting.sheet)
  claim if scope == old @batting.scope { identical(@batting, old @batting) }

  if scope != @batting.scope {
    self = Board.new(copy @batting.sheet, scope, setting, rules)
  } else if setting != @field {
    self = Board.assessed(@batting, setting, rules)
  } else {
    @restrictions = rules
    @suggestion = none
  }
}

// Changes the chosen batter's hand. It does nothing for "All batters".
pub fn Board.mirror(edit self) {
  // Everyone keeps their position, so the field is as legal as it was.
  claim @field == old @field and @restrictions == old @restrictions
  claim @batting.scope == old @batting.scope and identical(@batting.rows, old @batting.rows)
  claim (@batting.hand() != old @batting.hand()) == (@batting.scope.batter is not none)

  // Nobody else's hand changes.
  claim every key, batter in old @batting.sheet.batters {
    @batting.scope.batter == key or @batting.sheet.batters.get(key) == batter
  }

  // Each shot still goes where it went, and is worth what it was.
  claim @batting.flights.size == old @batting.flights.size
  claim @batting.scope.batter is none or every shot in 0..@batting.flights.size {
    flight.is_same_path(@batting.flights[shot], (old @batting.flights)[shot])
  }

  sheet = @batting.sheet.with_other_hand(@batting.scope.batter else return)
  self = Board.new(sheet, @batting.scope, @field, @restrictions)
}

// Nothing calls this. Its claim is the rule.
pub fn mirroring_twice_changes_nothing(before: Board) -> ProofOnly<Bool> {
  claim result

  var after = copy before
  after.mirror()
  after.mirror()
  proof_only(
    identical(after.batting, before.batting)
      and after.field == before.field
      and after.report == before.report
      and after.gaps == before.gaps
  )
}

// Under one field, the runs saved and conceded for "All batters" are the sums of each batter's.
pub proof fn all_batters_is_the_sum(pooled: Board, alone: [Board]) {
  require batting.is_split(pooled.batting.value, alone.map(one => one.batting.value))
  require every one in alone { one.field == pooled.field }
  claim pooled.report.shares.sum(share => share.saved)
    == alone.sum(one => one.report.shares.sum(share => share.saved))
  claim pooled.report.conceded == alone.sum(one => one.report.conceded)

  each_batter = alone.map(one => one.batting.value)
  batting.adds_up(
    pooled.batting.value,
    each_batter,
    shot => fielding.saved_on(shot, pooled.field.spots),
  )
  batting.adds_up(pooled.batting.value, each_batter, shot => shot.runs)
}

pub fn Board.suggest(edit self, only: Player?) {
  @suggestion = suggestion.best_move(@batting.flights, @field, @restrictions, only)
}

pub fn Board.drop_suggestion(edit self) { @suggestion = none }
