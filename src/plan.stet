// The book, the bowler and the stage that it's open at, and the board for them.
part plan/fields, plan/lists, plan/moves

import unicode
import ./batting { Scope }
import ./board { Board }
import ./book { Book, Change, Slot }
import ./field { Field, Player }
import ./history { History }
import ./names { Name, NameKey, listed_as }
import ./restrictions { Limit, Restrictions, Zone, umpire_accepts }
import ./shots { Sheet }
import ./suggestion { Obstacle, Suggestion }

pub type Plan {
  pub readonly book: Book,
  pub readonly bowler: Name,
  pub readonly stage: Name,
  pub readonly board: Board,
  // The changes to the book that aren't in its file yet.
  pub readonly unsaved: List<Change> = [],
  history: History = History.new(),
}
  // The board always has the field that this batter gets from this bowler, and the restrictions
  // that were entered for this stage.
  claim @book.stages.get(@stage) == @board.restrictions
  claim @board.field == @book.field_against(Slot {
    batter: @board.batting.scope.owner(@board.batting.sheet),
    bowler: @bowler,
    stage: @stage,
  })
  claim @book.bowlers.has(@bowler)
  // If just one bowler's shots are being judged, they're this bowler's.
  claim @board.batting.scope.bowler_name is none or @board.batting.scope.bowler_name == @bowler

pub fn Plan.new(take opened: Book, take sheet: Sheet) -> Plan {
  claim identical(result.board.batting.sheet, old sheet)
  claim identical(result.board.batting.rows, old sheet.rows)
  claim (result.board.batting.scope.batter is none) == old sheet.names_batters

  bowler = copy opened.bowlers.key_at(0)
  stage = copy opened.stages.key_at(0)
  scope = Scope.at_start(sheet)
  current = Board.new(sheet, scope, opened.field_for(bowler, stage), opened.stages[stage])
  Plan { book: opened, bowler, stage, board: current }
}

pub fn Plan.scope(self) -> Scope { @board.batting.scope }
pub fn Plan.owner(self) -> NameKey? { @scope().owner(@board.batting.sheet) }

// Returns the slot that a change to the field on the board goes to.
pub fn Plan.slot(self) -> Slot { @slot_at(@stage) }

fn Plan.slot_at(self, stage: Name) -> Slot { Slot { batter: @owner(), bowler: @bowler, stage } }

pub fn Plan.has_own_field(self) -> Bool { @book.own_field(@slot()) is not none }

// Returns the field that this batter gets from this bowler at a stage.
pub fn Plan.field_at(self, stage: Name) -> Field { @book.field_against(@slot_at(stage)) }

// Every change that the captain makes to the book comes through here, so none misses the file.
fn Plan.make(edit self, change: Change) {
  @book.apply(change)
  @unsaved.push(change)
  (@bowler, @stage) = lay_out(edit @board, @book, @bowler, @stage)
}

fn Plan.turn_to(edit self, bowler: Name, stage: Name) {
  (@bowler, @stage) = lay_out(edit @board, @book, bowler, stage)
}

// Puts what the book has for this bowler and stage on the board, and returns their names. One that
// the book doesn't have is replaced by its first. This isn't a method, since a Plan's claims don't
// hold until it has run.
fn lay_out(edit current: Board, opened: Book, bowler: Name, stage: Name) -> (Name, Name) {
  slot = Slot {
    batter: current.batting.scope.owner(current.batting.sheet),
    bowler: if opened.bowlers.has(bowler) { bowler } else { opened.bowlers.key_at(0) },
    stage: if opened.stages.has(stage) { stage } else { opened.stages.key_at(0) },
  }

  var scope = copy current.batting.scope
  if scope.bowler_name is not none { scope.bowler_name = slot.bowler }
  current.set(scope, opened.field_against(slot), opened.stages[slot.stage])
  (slot.bowler, slot.stage)
}

pub fn Plan.set_limit(edit self, zone: Zone, limit: Limit) {
  claim @stage == old @stage
  claim @book.stages[@stage] == (old @book.stages[@stage]).with_limit(zone, limit)

  // No other stage's restrictions change, and nor does any field.
  claim every stage, rules in old @book.stages {
    stage == @stage or @book.stages.get(stage) == rules
  }

  claim every bowler: Name, stage: Name {
    @book.saved_field(bowler, stage) == (old @book).saved_field(bowler, stage)
  }

  claim @book.own_fields == old @book.own_fields

  rules = @board.restrictions.with_limit(zone, limit)
  @make(:set_restrictions(@stage, rules))
}

// `batter` is none for "All batters".
pub fn Plan.choose_batter(edit self, batter: NameKey?) {
  claim @scope() == Scope { ..(old self).scope(), batter } and identical(@book, old @book)

  scope = Scope { ..@scope(), batter }
  setting = @book.field_against(Slot { ..@slot(), batter: scope.owner(@board.batting.sheet) })
  @board.set(scope, setting, @board.restrictions)
}

// Switches between all the shots, and only those off this bowler.
pub fn Plan.switch_bowler_only(edit self) {
  claim (@scope().bowler_name is none) != ((old self).scope().bowler_name is none)
  claim @scope().batter == (old self).scope().batter and identical(@book, old @book)

  scope = Scope {
    ..@scope(),
    bowler_name: if @scope().bowler_name is none { @bowler } else { none },
  }

  @board.set(scope, @board.field, @board.restrictions)
}

pub fn Plan.mirror(edit self) {
  claim (@board.batting.hand() != old @board.batting.hand())
    == (@board.batting.scope.batter is not none)
  claim identical(@book, old @book)

  @board.mirror()
}

// Takes the book that's in the file now, which another copy of the program may have changed.
// Returns false if it keeps the one that it had.
pub fn Plan.catch_up(edit self, take latest: Book) -> Bool {
  // A change that's still to be saved is never dropped.
  claim @book == if old @unsaved.is_empty() { old latest } else { old @book }
  claim @unsaved == old @unsaved

  if not @unsaved.is_empty() or latest == @book { return false }

  @history.forget_changed(@book, latest)
  bowler = latest.respelled_bowler(@bowler, @book)
  stage = latest.respelled_stage(@stage, @book)
  @book = latest
  (@bowler, @stage) = lay_out(edit @board, @book, bowler, stage)
  true
}

pub fn Plan.mark_saved(edit self) { @unsaved.clear() }
