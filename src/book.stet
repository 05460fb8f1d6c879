// The captain's book: the restrictions for each stage of the match, and each bowler's fields for
// it.
import json { Json }
import ./field { Field }
import ./restrictions { Restrictions }
import ./shots { NameKey }

pub type Name = Text where not it.is_blank(), "can't be blank"

pub data Matchup { batter: NameKey, bowler: Name, stage: Name }

pub type Book {
  pub readonly stages: Map<Name, Restrictions>,
  // Each bowler's usual fields, by stage.
  pub readonly bowlers: Map<Name, Map<Name, Field>>,
  // A batter who has no field here gets the usual one.
  pub readonly own_fields: Map<Matchup, Field> = Map(),
}
  claim @stages.size > 0 and @bowlers.size > 0

pub Book is Json { is_saved = true }

// A field comes with the restrictions that it was set under, in case its stage is missing.
pub data Entry { bowler: Name, stage: Name, field: Field, restrictions: Restrictions }

pub fn Entry.against(self, batter: NameKey) -> Matchup {
  Matchup { batter, bowler: @bowler, stage: @stage }
}

// With no batter, the change is to the usual field.
pub fn Entry.change_for(self, batter: NameKey?) -> Change {
  if batter is some(key) { :set_own_field(key, self) } else { :set_field(self) }
}

// Setting something for a bowler or a stage that isn't in the book adds them. So a change can be
// made to any book, and making it twice does no harm.
pub type Change =
  | set_field(Entry)
  | set_own_field(batter: NameKey, Entry)
  | drop_own_field(Matchup)
  | set_restrictions(stage: Name, Restrictions)
  | remove_bowler(Name)
  | remove_stage(Name)

// The stages of a one-day match, for the captain to adjust.
pub fn Book.starter() -> Book {
  var stages = Map<Name, Restrictions>(), bowlers = Map<Name, Map<Name, Field>>()
  stages["Powerplay"] = one_day(2)
  stages["Middle overs"] = one_day(4)
  stages["Final overs"] = one_day(5)
  bowlers["Anyone"] = Map()
  Book { stages, bowlers }
}

fn one_day(most_outside_circle: restrictions.Limit) -> Restrictions {
  Restrictions { most_outside_circle, most_on_leg_side: 5, most_behind_square_leg: 2 }
}

pub fn Book.saved_field(self, bowler: Str, stage: Str) -> Field? {
  (try @bowlers.get(bowler)).get(stage)
}

pub fn Book.field_for(self, bowler: Str, stage: Str) -> Field {
  @saved_field(bowler, stage) else Field.standard()
}

// With no batter, there's only the usual field.
pub fn Book.own_field(self, batter: NameKey?, bowler: Name, stage: Name) -> Field? {
  @own_fields.get(Matchup { batter: try batter, bowler, stage })
}

pub fn Book.field_against(self, batter: NameKey?, bowler: Name, stage: Name) -> Field {
  claim if batter is some(key)
      and @own_fields.get(Matchup { batter: key, bowler, stage }) is some(own) {
    result == own
  } else {
    result == @field_for(bowler, stage)
  }

  @own_field(batter, bowler, stage) else @field_for(bowler, stage)
}

// Since `before`, no stage's restrictions have changed, and nor has any field but this batter's own
// for this bowler and stage. With no batter, it's the usual field that may have.
pub spec fn Book.keeps_all_but(
  self,
  before: Book,
  batter: NameKey?,
  bowler: Name,
  stage: Name,
) -> Bool {
  keeps_restrictions = every name, rules in before.stages { @stages.get(name) == rules }
  keeps_usual = every other_bowler: Name, other_stage: Name {
    (batter is none and other_bowler == bowler and other_stage == stage)
      or @saved_field(other_bowler, other_stage) == before.saved_field(other_bowler, other_stage)
  }

  keeps_own = every other: Matchup {
    (batter == other.batter and other.bowler == bowler and other.stage == stage)
      or @own_fields.get(other) == before.own_fields.get(other)
  }

  keeps_restrictions and keeps_usual and keeps_own
}

spec fn Change.names_field(self, bowler: Str, stage: Str) -> Bool {
  match self {
    :set_field(entry) => entry.bowler == bowler and entry.stage == stage
    :set_own_field(_, _) | :drop_own_field(_) | :set_restrictions(_, _) => false
    :remove_bowler(name) => name == bowler
    :remove_stage(name) => name == stage
  }
}

spec fn Change.names_own_field(self, matchup: Matchup) -> Bool {
  match self {
    :set_own_field(batter, entry) => {
      matchup.batter == batter and matchup.bowler == entry.bowler and matchup.stage == entry.stage
    }
    :drop_own_field(dropped) => dropped == matchup
    :set_field(_) | :set_restrictions(_, _) => false
    :remove_bowler(name) => name == matchup.bowler
    :remove_stage(name) => name == matchup.stage
  }
}

spec fn Change.names_restrictions(self, stage: Str) -> Bool {
  match self {
    :set_restrictions(name, _) | :remove_stage(name) => name == stage
    :set_field(_) | :set_own_field(_, _) | :drop_own_field(_) | :remove_bowler(_) => false
  }
}

// The last bowler and the last stage aren't removed.
pub fn Book.apply(edit self, change: Change) {
  claim if change is :set_field(entry) { @saved_field(entry.bowler, entry.stage) == entry.field }
  claim if change is :set_own_field(batter, entry) {
    @own_field(batter, entry.bowler, entry.stage) == entry.field
  }

  claim if change is :drop_own_field(matchup) { not @own_fields.has(matchup) }
  claim if change is :set_restrictions(stage, rules) { @stages.get(stage) == rules }

  // A bowler or a stage that goes leaves no batter's field behind.
  claim every matchup, _ in @own_fields {
    (@bowlers.has(matchup.bowler) or not (old @bowlers).has(matchup.bowler))
      and (@stages.has(matchup.stage) or not (old @stages).has(matchup.stage))
  }

  // No other stage's restrictions are touched, and setting a field touches none at all.
  claim every stage, rules in old @stages {
    change.names_restrictions(stage) or @stages.get(stage) == rules
  }

  claim if change is :drop_own_field(_) {
    identical(@stages, old @stages) and identical(@bowlers, old @bowlers)
  }

  // No other field is touched.
  claim every bowler: Name, stage: Name {
    change.names_field(bowler, stage)
      or @saved_field(bowler, stage) == (old self).saved_field(bowler, stage)
  }

  claim every matchup: Matchup {
    change.names_own_field(matchup) or @own_fields.get(matchup) == (old @own_fields).get(matchup)
  }

  match change {
    :set_field(entry) => {
      if not @stages.has(entry.stage) { @stages[entry.stage] = entry.restrictions }
      @bowlers.get_or_insert(entry.bowler, Map()).put(entry.stage, entry.field)
    }
    :set_own_field(batter, entry) => {
      if not @stages.has(entry.stage) { @stages[entry.stage] = entry.restrictions }
      if not @bowlers.has(entry.bowler) { @bowlers[entry.bowler] = Map() }
      @own_fields[entry.against(batter)] = entry.field
    }
    :drop_own_field(matchup) => @own_fields.swap_remove(matchup)
    :set_restrictions(stage, rules) => @stages[stage] = rules
    :remove_bowler(bowler) => if @bowlers.size > 1 {
      @bowlers.retain((name, _) => name != bowler)
      @own_fields.retain((matchup, _) => matchup.bowler != bowler)
    }
    :remove_stage(stage) => if @stages.size > 1 {
      @stages.retain((name, _) => name != stage)
      for _, edit fields in @bowlers { fields.swap_remove(stage) }
      @own_fields.retain((matchup, _) => matchup.stage != stage)
    }
  }
}

// Earlier versions saved own fields under keys that told more spellings apart. If that leaves two
// for one batter, bowler and stage, the first counts.
pub fn Book.rekey_batters(edit self) {
  var rekeyed = Map<Matchup, Field>()
  for matchup, setting in @own_fields {
    current = Matchup { ..matchup, batter: shots.name_key(matchup.batter) }
    if not rekeyed.has(current) { rekeyed[current] = setting }
  }

  @own_fields = rekeyed
}

// Names with the same key are the same name.
pub fn listed_as(name: Name, names: [Name]) -> Name? {
  key = shots.name_key(name)
  copy try names.first_where(other => shots.name_key(other) == key)
}

// Returns the change, which was made in `source`, with its names as this book spells them. Another
// copy of the program may have added the same bowler or stage in another spelling.
pub fn Book.respelled(self, change: Change, source: Book) -> Change {
  match change {
    :set_field(entry) => :set_field(@respelled_entry(entry, source))
    :set_own_field(batter, entry) => :set_own_field(batter, @respelled_entry(entry, source))
    :drop_own_field(matchup) => {
      :drop_own_field(Matchup {
        ..matchup,
        bowler: @bowler_name(matchup.bowler, source),
        stage: @stage_name(matchup.stage, source),
      })
    }
    :set_restrictions(stage, rules) => :set_restrictions(@stage_name(stage, source), rules)
    :remove_bowler(bowler) => :remove_bowler(@bowler_name(bowler, source))
    :remove_stage(stage) => :remove_stage(@stage_name(stage, source))
  }
}

fn Book.respelled_entry(self, entry: Entry, source: Book) -> Entry {
  Entry {
    ..entry,
    bowler: @bowler_name(entry.bowler, source),
    stage: @stage_name(entry.stage, source),
  }
}

pub fn Book.bowler_name(self, name: Name, source: Book) -> Name {
  respelled_among(name, @bowlers.keys(), source.bowlers.keys())
}

pub fn Book.stage_name(self, name: Name, source: Book) -> Name {
  respelled_among(name, @stages.keys(), source.stages.keys())
}

// A book may have two spellings of a name, if an earlier version wrote it or it was edited by hand.
// Each has its own fields, so one that the source lists too never stands in for the other.
fn respelled_among(name: Name, names: [Name], in_source: [Name]) -> Name {
  if names.has(name) { return name }
  listed_as(name, names.filter(other => not in_source.has(other))) else name
}
