// The captain's book: the restrictions for each stage of the match, and each bowler's fields for
// it.
import json { Json }
import ./field { Field }
import ./names { Name, NameKey, name_key }
import ./restrictions { Restrictions }

// Says which of the book's fields is meant: this batter's own, or with no batter, the usual one.
pub data Slot { batter: NameKey?, bowler: Name, stage: Name }

// What an own field is saved under. The file can't have one with no batter, so this isn't a Slot.
pub data Matchup { batter: NameKey, bowler: Name, stage: Name }

fn Slot.matchup(self) -> Matchup? {
  Matchup { batter: try @batter, bowler: @bowler, stage: @stage }
}

pub type Book {
  pub readonly stages: Map<Name, Restrictions>,
  // Each bowler's usual fields, by stage.
  pub readonly bowlers: Map<Name, Map<Name, Field>>,
  // A batter who has no field here gets the usual one.
  pub readonly own_fields: Map<Matchup, Field> = Map(),
}
  claim @stages.size > 0 and @bowlers.size > 0

pub Book is Json { is_saved = true }

// Setting something for a bowler or a stage that isn't in the book adds them. So a change can be
// made to any book, and making it twice does no harm.
pub type Change =
  // A field comes with the restrictions that it was set under, in case its stage is missing.
  | set_field(Slot, Field, Restrictions)
  | drop_own_field(Slot)
  | set_restrictions(stage: Name, Restrictions)
  | remove_bowler(Name)
  | remove_stage(Name)

// The stages of a one-day match, for the captain to adjust.
pub fn Book.starter() -> Book {
  var stages = Map<Name, Restrictions>(), bowlers = Map<Name, Map<Name, Field>>()
  stages["Powerplay"] = one_day(2)
  stages["Middle overs"] = one_day(4)
  stages["Final overs"] = one_day(5)
  bowlers["Anyone"] = Map()
  Book { stages, bowlers }
}

fn one_day(most_outside_circle: restrictions.Limit) -> Restrictions {
  Restrictions { most_outside_circle, most_on_leg_side: 5, most_behind_square_leg: 2 }
}

pub fn Book.saved_field(self, bowler: Str, stage: Str) -> Field? {
  (try @bowlers.get(bowler)).get(stage)
}

pub fn Book.field_for(self, bowler: Str, stage: Str) -> Field {
  @saved_field(bowler, stage) else Field.standard()
}

// With no batter, there's only the usual field.
pub fn Book.own_field(self, slot: Slot) -> Field? { @own_fields.get(try slot.matchup()) }

// Returns the field that the batter gets: their own if they have one, and otherwise the usual one.
pub fn Book.field_against(self, slot: Slot) -> Field {
  claim result
    == (@stored_field(slot) else @stored_field(Slot { ..slot, batter: none }) else Field.standard())

  @own_field(slot) else @field_for(slot.bowler, slot.stage)
}

// What has been set in just this slot, with no falling back on the usual field or the standard one.
pub spec fn Book.stored_field(self, slot: Slot) -> Field? {
  if slot.batter is some(batter) {
    @own_fields.get(Matchup { batter, bowler: slot.bowler, stage: slot.stage })
  } else {
    @saved_field(slot.bowler, slot.stage)
  }
}

// Since `before`, no stage's restrictions have changed, and nor has any field but this one.
pub spec fn Book.keeps_all_but(self, before: Book, slot: Slot) -> Bool {
  keeps_restrictions = every name, rules in before.stages { @stages.get(name) == rules }
  keeps_restrictions and every other: Slot {
    other == slot or @stored_field(other) == before.stored_field(other)
  }
}

spec fn Change.names_field(self, slot: Slot) -> Bool {
  match self {
    :set_field(named, _, _) => named == slot
    :drop_own_field(named) => named == slot and slot.batter is not none
    :set_restrictions(_, _) => false
    :remove_bowler(name) => name == slot.bowler
    :remove_stage(name) => name == slot.stage
  }
}

spec fn Change.names_restrictions(self, stage: Str) -> Bool {
  match self {
    :set_restrictions(name, _) | :remove_stage(name) => name == stage
    :set_field(_, _, _) | :drop_own_field(_) | :remove_bowler(_) => false
  }
}

// The last bowler and the last stage aren't removed.
pub fn Book.apply(edit self, change: Change) {
  claim if change is :set_field(slot, setting, _) { @stored_field(slot) == setting }
  claim if change is :drop_own_field(slot) { slot.batter is none or @stored_field(slot) is none }

  claim if change is :set_restrictions(stage, rules) { @stages.get(stage) == rules }

  // A bowler or a stage that goes leaves no batter's field behind.
  claim every matchup, _ in @own_fields {
    (@bowlers.has(matchup.bowler) or not (old @bowlers).has(matchup.bowler))
      and (@stages.has(matchup.stage) or not (old @stages).has(matchup.stage))
  }

  // No other stage's restrictions are touched, and setting a field touches none at all.
  claim every stage, rules in old @stages {
    change.names_restrictions(stage) or @stages.get(stage) == rules
  }

  claim if change is :drop_own_field(_) {
    identical(@stages, old @stages) and identical(@bowlers, old @bowlers)
  }

  // No other field is touched.
  claim every slot: Slot {
    change.names_field(slot) or @stored_field(slot) == (old self).stored_field(slot)
  }

  match change {
    :set_field(slot, setting, rules) => {
      if not @stages.has(slot.stage) { @stages[slot.stage] = rules }
      edit usual_fields = @bowlers.get_or_insert(slot.bowler, Map())
      if slot.matchup() is some(matchup) {
        @own_fields[matchup] = setting
      } else {
        usual_fields.put(slot.stage, setting)
      }
    }
    :drop_own_field(slot) => if slot.matchup() is some(matchup) { @own_fields.swap_remove(matchup) }
    :set_restrictions(stage, rules) => @stages[stage] = rules
    :remove_bowler(bowler) => if @bowlers.size > 1 {
      @bowlers.retain((name, _) => name != bowler)
      @own_fields.retain((matchup, _) => matchup.bowler != bowler)
    }
    :remove_stage(stage) => if @stages.size > 1 {
      @stages.retain((name, _) => name != stage)
      for _, edit fields in @bowlers { fields.swap_remove(stage) }
      @own_fields.retain((matchup, _) => matchup.stage != stage)
    }
  }
}

// Earlier versions saved own fields under keys that told more spellings apart. If that leaves two
// for one batter, bowler and stage, the first counts.
pub fn Book.rekey_batters(edit self) {
  var rekeyed = Map<Matchup, Field>()
  for matchup, setting in @own_fields {
    current = Matchup { ..matchup, batter: name_key(matchup.batter) }
    if not rekeyed.has(current) { rekeyed[current] = setting }
  }

  @own_fields = rekeyed
}

// Returns the change, which was made in `source`, with its names as this book spells them.
pub fn Book.respelled(self, change: Change, source: Book) -> Change {
  match change {
    :set_field(slot, setting, rules) => :set_field(@respelled_slot(slot, source), setting, rules)
    :drop_own_field(slot) => :drop_own_field(@respelled_slot(slot, source))
    :set_restrictions(stage, rules) => :set_restrictions(@respelled_stage(stage, source), rules)
    :remove_bowler(bowler) => :remove_bowler(@respelled_bowler(bowler, source))
    :remove_stage(stage) => :remove_stage(@respelled_stage(stage, source))
  }
}

fn Book.respelled_slot(self, slot: Slot, source: Book) -> Slot {
  Slot {
    ..slot,
    bowler: @respelled_bowler(slot.bowler, source),
    stage: @respelled_stage(slot.stage, source),
  }
}

pub fn Book.respelled_bowler(self, name: Name, source: Book) -> Name {
  names.respelled(name, source.bowlers.keys(), @bowlers.keys())
}

pub fn Book.respelled_stage(self, name: Name, source: Book) -> Name {
  names.respelled(name, source.stages.keys(), @stages.keys())
}
