// Limits on how many fielders may stand in each part of the ground. The bowler and the wicketkeeper
// don't count towards any of them.
import ./field { Field }
import ./ground { Spot, is_within_30_yards, is_within_yards }

pub type Limit = Int where 0 <= it <= 9

// The defaults restrict nothing.
pub data Restrictions {
  most_outside_circle: Limit = 9,
  most_on_leg_side: Limit = 9,
  most_behind_square_leg: Limit = 9,
  fewest_close: Limit = 0,
}

pub table Zone      | place: Str                      | label: Str   | is_minimum: Bool {
  outside_circle    | "outside the circle"            | "outside"    | false
  leg_side          | "on the leg side"               | "leg side"   | false
  behind_square_leg | "behind square on the leg side" | "behind leg" | false
  close             | "within 15 yards of the bat"    | "close"      | true
}

fn Zone.has(self, spot: Spot) -> Bool {
  match self {
    :outside_circle => not spot.is_inside_circle()
    :leg_side => spot.off < 0
    :behind_square_leg => spot.off < 0 and spot.forward < 0
    :close => spot.is_close()
  }
}

pub fn Zone.fielders(self, setting: Field) -> Size {
  setting.spots[..field.fielder_count].count(spot => @has(spot))
}

pub fn Restrictions.limit(self, zone: Zone) -> Limit {
  match zone {
    :outside_circle => @most_outside_circle
    :leg_side => @most_on_leg_side
    :behind_square_leg => @most_behind_square_leg
    :close => @fewest_close
  }
}

pub fn Restrictions.with_limit(self, zone: Zone, limit: Limit) -> Restrictions {
  claim every other: Zone {
    result.limit(other) == if other == zone { limit } else { @limit(other) }
  }

  match zone {
    :outside_circle => Restrictions { ..self, most_outside_circle: limit }
    :leg_side => Restrictions { ..self, most_on_leg_side: limit }
    :behind_square_leg => Restrictions { ..self, most_behind_square_leg: limit }
    :close => Restrictions { ..self, fewest_close: limit }
  }
}

// Returns one limit in words, such as "at most 2 outside the circle".
pub fn Restrictions.wording(self, zone: Zone) -> Text {
  "{if zone.is_minimum { "at least" } else { "at most" }} {@limit(zone)} {zone.place}"
}

pub fn Restrictions.is_broken(self, zone: Zone, setting: Field) -> Bool {
  fielders = zone.fielders(setting)
  if zone.is_minimum { fielders < @limit(zone) } else { fielders > @limit(zone) }
}

pub fn Restrictions.allow(self, setting: Field) -> Bool {
  claim result == umpire_accepts(self, setting)

  not Zone.all.any(zone => @is_broken(zone, setting))
}

// This is how an umpire would count, with a tape measure in yards. It shares nothing with the code.
pub spec fn umpire_accepts(rules: Restrictions, setting: Field) -> Bool {
  nine = setting.spots[..9]
  nine.count(spot => not is_within_30_yards(spot)) <= rules.most_outside_circle
    and nine.count(spot => spot.off < 0) <= rules.most_on_leg_side
    and nine.count(spot => spot.off < 0 and spot.forward < 0) <= rules.most_behind_square_leg
    and nine.count(spot => is_within_yards(15, spot.off, spot.forward)) >= rules.fewest_close
}
