// The book, the bowler and the stage that it's open at, and the board for them.
import unicode
import ./batting { Scope }
import ./board { Board }
import ./book { Book, Change, Name, Slot }
import ./field { Field, Player }
import ./history { History }
import ./restrictions { Limit, Restrictions, Zone, umpire_accepts }
import ./shots { NameKey, Sheet }
import ./suggestion { Obstacle, Suggestion }

// The book's two lists of names.
pub table Index | title: Str {
  bowler        | "Bowlers"
  stage         | "Stages of the match"
}

pub type Plan {
  pub readonly book: Book,
  pub readonly bowler: Name,
  pub readonly stage: Name,
  pub readonly board: Board,
  // The changes to the book that aren't in its file yet.
  pub readonly unsaved: List<Change> = [],
  history: History = History.new(),
}
  // The board always has the field that this batter gets from this bowler, and the restrictions
  // that were entered for this stage.
  claim @book.stages.get(@stage) == @board.restrictions
  claim @board.field == @book.field_against(Slot {
    batter: @board.batting.scope.owner(@board.batting.sheet),
    bowler: @bowler,
    stage: @stage,
  })
  claim @book.bowlers.has(@bowler)
  // If just one bowler's shots are being judged, they're this bowler's.
  claim @board.batting.scope.bowler is none or @board.batting.scope.bowler == @bowler

pub fn Plan.new(take opened: Book, take sheet: Sheet) -> Plan {
  claim identical(result.board.batting.sheet, old sheet)
  claim identical(result.board.batting.rows, old sheet.rows)
  claim (result.board.batting.scope.batter is none) == old sheet.names_batters

  bowler = copy opened.bowlers.key_at(0)
  stage = copy opened.stages.key_at(0)
  scope = Scope.at_start(sheet)
  current = Board.new(sheet, scope, opened.field_for(bowler, stage), opened.stages[stage])
  Plan { book: opened, bowler, stage, board: current }
}

pub fn Plan.scope(self) -> Scope { @board.batting.scope }
pub fn Plan.owner(self) -> NameKey? { @scope().owner(@board.batting.sheet) }

// Returns the slot that a change to the field on the board goes to.
pub fn Plan.slot(self) -> Slot { @slot_at(@stage) }

fn Plan.slot_at(self, stage: Name) -> Slot { Slot { batter: @owner(), bowler: @bowler, stage } }

pub fn Plan.has_own_field(self) -> Bool { @book.own_field(@slot()) is not none }

// Returns the field that this batter gets from this bowler at a stage.
pub fn Plan.field_at(self, stage: Name) -> Field { @book.field_against(@slot_at(stage)) }

// Every change that the captain makes to the book comes through here, so none misses the file.
fn Plan.make(edit self, change: Change) {
  @book.apply(change)
  @unsaved.push(change)
  (@bowler, @stage) = lay_out(edit @board, @book, @bowler, @stage)
}

fn Plan.turn_to(edit self, bowler: Name, stage: Name) {
  (@bowler, @stage) = lay_out(edit @board, @book, bowler, stage)
}

// Puts what the book has for this bowler and stage on the board, and returns their names. One that
// the book doesn't have is replaced by its first. This isn't a method, since a Plan's claims don't
// hold until it has run.
fn lay_out(edit current: Board, opened: Book, bowler: Name, stage: Name) -> (Name, Name) {
  slot = Slot {
    batter: current.batting.scope.owner(current.batting.sheet),
    bowler: if opened.bowlers.has(bowler) { bowler } else { opened.bowlers.key_at(0) },
    stage: if opened.stages.has(stage) { stage } else { opened.stages.key_at(0) },
  }

  var scope = copy current.batting.scope
  if scope.bowler is not none { scope.bowler = slot.bowler }
  current.set(scope, opened.field_against(slot), opened.stages[slot.stage])
  (slot.bowler, slot.stage)
}

// Changes a field, with nothing to undo. A new stage takes the restrictions on the board.
fn Plan.put_field(edit self, slot: Slot, setting: Field) {
  claim @bowler == old @bowler
    and @stage == old @stage
    and identical(@board.batting, old @board.batting)
  claim @book.keeps_all_but(old @book, slot) and @book.stored_field(slot) == setting

  @make(:set_field(slot, setting, @book.stages.get(slot.stage) else @board.restrictions))
}

fn Plan.follow_usual_field(edit self) {
  claim @bowler == old @bowler and @stage == old @stage
  claim @book.keeps_all_but(old @book, (old self).slot())

  @make(:drop_own_field(@slot()))
}

// Since `before`, it's still open at the same place, and just the field for that place has changed.
spec fn Plan.changed_only_here(self, before: Plan) -> Bool {
  @bowler == before.bowler
    and @stage == before.stage
    and identical(@board.batting, before.board.batting)
    and @book.keeps_all_but(before.book, before.slot())
}

// Whatever was done for one of a side, everyone else walks out to the field that they'd have had,
// and so does "All batters".
spec fn Plan.spares_other_batters(self, before: Plan) -> Bool {
  chosen = before.board.batting.scope.batter else return true
  not before.board.batting.sheet.names_batters or every slot: Slot {
    slot.batter == chosen or @book.field_against(slot) == before.book.field_against(slot)
  }
}

// With a batter chosen from a side, this sets their own field. Otherwise it sets the usual one.
pub fn Plan.set_field(edit self, setting: Field) {
  claim @changed_only_here(old self) and @spares_other_batters(old self)
  claim @board.field == setting and @board.restrictions == old @board.restrictions
  claim @book.stored_field(@slot()) == setting

  @history.remember(@slot(), @book)
  @put_field(@slot(), setting)
}

// Returns false if the chosen batter has no field of their own here.
pub fn Plan.drop_own_field(edit self) -> Bool {
  claim @changed_only_here(old self) and @spares_other_batters(old self)
  claim result == (old self).has_own_field() and not @has_own_field()
  claim @board.field == (old @book).field_for(@bowler, @stage)

  if not @has_own_field() { return false }
  @history.remember(@slot(), @book)
  @follow_usual_field()
  true
}

// Takes back the last change that was made for this batter, bowler and stage. Returns false if
// there's none.
pub fn Plan.undo(edit self) -> Bool {
  claim @changed_only_here(old self) and @spares_other_batters(old self)

  past = @history.take_last(@slot()) else return false
  if past.field is some(setting) { @put_field(@slot(), setting) } else { @follow_usual_field() }
  true
}

pub fn Plan.previous_stage(self) -> Name? {
  position = try @book.stages.position(@stage)
  if position > 0 { @book.stages.key_at(position - 1) } else { none }
}

pub fn Plan.set_limit(edit self, zone: Zone, limit: Limit) {
  claim @stage == old @stage
  claim @book.stages[@stage] == (old @book.stages[@stage]).with_limit(zone, limit)

  // No other stage's restrictions change, and nor does any field.
  claim every stage, rules in old @book.stages {
    stage == @stage or @book.stages.get(stage) == rules
  }

  claim every bowler: Name, stage: Name {
    @book.saved_field(bowler, stage) == (old @book).saved_field(bowler, stage)
  }

  claim @book.own_fields == old @book.own_fields

  rules = @board.restrictions.with_limit(zone, limit)
  @make(:set_restrictions(@stage, rules))
}

// Takes the book that's in the file now, which another copy of the program may have changed.
// Returns false if it keeps the one that it had.
pub fn Plan.catch_up(edit self, take latest: Book) -> Bool {
  // A change that's still to be saved is never dropped.
  claim @book == if old @unsaved.is_empty() { old latest } else { old @book }
  claim @unsaved == old @unsaved

  if not @unsaved.is_empty() or latest == @book { return false }

  @history.forget_changed(@book, latest)
  (bowler, stage) = (latest.bowler_name(@bowler, @book), latest.stage_name(@stage, @book))
  @book = latest
  (@bowler, @stage) = lay_out(edit @board, @book, bowler, stage)
  true
}

pub fn Plan.mark_saved(edit self) { @unsaved.clear() }
pub fn Plan.drop_suggestion(edit self) { @board.drop_suggestion() }

pub fn Plan.mirror(edit self) {
  claim (@board.batting.hand() != old @board.batting.hand())
    == (@board.batting.scope.batter is not none)
  claim identical(@book, old @book)

  @board.mirror()
}

pub fn Plan.suggest(edit self, only: Player?) {
  // It's the best move for the field that this batter gets, within the book's restrictions for this
  // stage.
  claim suggestion.is_best(
    @board.suggestion,
    old @board.batting.flights,
    (old self).field_at(old @stage),
    old @book.stages[@stage],
    only,
  )

  claim if @board.suggestion is some(move) and only is some(player) { move.player == player }

  @board.suggest(only)
}

pub fn Plan.accept_suggestion(edit self) {
  // The field that goes in the book is within the restrictions that the book has for this stage.
  claim if old @board.suggestion is some(move) {
    @book.field_against((old self).slot()) == move.field
      and umpire_accepts(@book.stages[old @stage], move.field)
  }

  claim @changed_only_here(old self) and @spares_other_batters(old self)
  claim if old @board.suggestion is some(move) { @book.stored_field(@slot()) == move.field }

  // The total goes up by what was promised.
  claim if old @board.suggestion is some(move) {
    @board.report.shares.sum(share => share.saved)
      == old @board.report.shares.sum(share => share.saved) + move.gain
  }

  if @board.suggestion is some(move) { @set_field(move.field) }
}

// Since `before`, it's still open at the same place, and just the fields for this batter and bowler
// have changed.
spec fn Plan.changed_only_stages(self, before: Plan) -> Bool {
  keeps_fields = every slot: Slot {
    (slot.batter == before.owner() and slot.bowler == before.bowler)
      or @book.stored_field(slot) == before.book.stored_field(slot)
  }

  keeps_restrictions = every name, rules in before.book.stages { @book.stages.get(name) == rules }
  @bowler == before.bowler
    and @stage == before.stage
    and identical(@board.batting, before.board.batting)
    and keeps_fields
    and keeps_restrictions
}

// Since `before`, the move has been made at this stage, unless it couldn't be and the stage was
// skipped.
spec fn Plan.has_made(self, before: Plan, move: Suggestion, stage: Name, is_skipped: Bool) -> Bool {
  rules = before.book.stages.get(stage) else return false
  slot = before.slot_at(stage)
  if is_skipped {
    suggestion.cannot_be_made(move, before.field_at(stage), rules)
      and @book.stored_field(slot) == before.book.stored_field(slot)
  } else {
    @book.stored_field(slot) is some(after)
      and suggestion.is_made(move, before.field_at(stage), after, rules)
  }
}

// Makes the suggested move in every stage that it can. Returns those that it skipped, in the book's
// order.
pub fn Plan.accept_in_every_stage(edit self) -> Map<Name, Obstacle> {
  claim @changed_only_stages(old self) and @spares_other_batters(old self)
  claim if old @board.suggestion is some(move) {
    @board.field == move.field
      and every stage, _ in old @book.stages { @has_made(old self, move, stage, result.has(stage)) }
  } else {
    identical(self, old self)
  }

  // Whoever bats, whoever bowls and whenever, nobody else has moved, and nor has anyone at all for
  // another bowler.
  claim if old @board.suggestion is some(move) {
    every slot: Slot {
      every player in 0..11 {
        (player == move.player and slot.bowler == @bowler)
          or @book.field_against(slot).spots[player]
            == (old @book).field_against(slot).spots[player]
      }
    }
  }

  // The umpire has no new cause to object, at any stage.
  claim every stage, rules in old @book.stages {
    @field_at(stage) == (old self).field_at(stage) or umpire_accepts(rules, @field_at(stage))
  }

  var skipped = Map<Name, Obstacle>()
  move = @board.suggestion else return skipped
  stages = copy @book.stages
  for stage, rules in stages {
    invariant @changed_only_stages(old self)
    invariant every other: Name {
      if other != @stage and (old @book.stages).has(other) and not _rest.has(other) {
        @has_made(old self, move, other, skipped.has(other))
      } else {
        @book.stored_field(@slot_at(other)) == (old @book).stored_field(@slot_at(other))
          and not skipped.has(other)
      }
    }

    if stage == @stage { continue }
    setting = move.made_in(@field_at(stage), rules) catch obstacle {
      skipped[stage] = obstacle
      continue
    }

    @history.remember(@slot_at(stage), @book)
    @put_field(@slot_at(stage), setting)
  }

  @set_field(move.field)
  skipped
}

pub fn Plan.names(self, index: Index) -> List<Name> {
  match index {
    :bowler => @book.bowlers.keys()
    :stage => @book.stages.keys()
  }
}

pub fn Plan.current(self, index: Index) -> Name {
  match index {
    :bowler => @bowler
    :stage => @stage
  }
}

pub fn Plan.choose(edit self, index: Index, name: Name) {
  match index {
    :bowler => @turn_to(name, @stage)
    :stage => @turn_to(@bowler, name)
  }
}

// `batter` is none for "All batters".
pub fn Plan.choose_batter(edit self, batter: NameKey?) {
  claim @scope() == Scope { ..(old self).scope(), batter } and identical(@book, old @book)

  scope = Scope { ..@scope(), batter }
  setting = @book.field_against(Slot { ..@slot(), batter: scope.owner(@board.batting.sheet) })
  @board.set(scope, setting, @board.restrictions)
}

// Switches between all the shots, and only those off this bowler.
pub fn Plan.switch_bowler_only(edit self) {
  claim (@scope().bowler is none) != ((old self).scope().bowler is none)
  claim @scope().batter == (old self).scope().batter and identical(@book, old @book)

  scope = Scope { ..@scope(), bowler: if @scope().bowler is none { @bowler } else { none } }
  @board.set(scope, @board.field, @board.restrictions)
}

pub table NameRefusal | message: Str {
  blank               | "Type a name."
  taken               | "That name is already in the list."
}

// A new bowler or stage takes the field on the board as its usual one, and a stage takes the
// restrictions too.
pub fn Plan.add(edit self, index: Index, typed: Str) {
  name = Name.of(unicode.trim(typed)) else fail NameRefusal.blank
  if book.listed_as(name, @names(index)) is not none { fail NameRefusal.taken }

  slot = match index {
    :bowler => Slot { batter: none, bowler: name, stage: @stage }
    :stage => Slot { batter: none, bowler: @bowler, stage: name }
  }

  @put_field(slot, @board.field)
  @turn_to(slot.bowler, slot.stage)
}

pub fn Plan.remove(edit self, index: Index, name: Name) {
  match index {
    :bowler => {
      @history.forget_bowler(name)
      @make(:remove_bowler(name))
    }
    :stage => {
      @history.forget_stage(name)
      @make(:remove_stage(name))
    }
  }
}
