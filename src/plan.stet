// The book, the bowler and the stage that it's open at, and the board for them.
import unicode
import ./batting { Scope }
import ./board { Board }
import ./book { Book, Change, Entry, Name }
import ./field { Field, Player }
import ./restrictions { Limit, Restrictions, Zone, umpire_accepts }
import ./shots { NameKey, Sheet }
import ./suggestion

// The book's two lists of names.
pub table Index | title: Str {
  bowler        | "Bowlers"
  stage         | "Stages of the match"
}

type Replaced { bowler: Name, stage: Name, field: Field }

pub type Plan {
  pub readonly book: Book,
  pub readonly bowler: Name,
  pub readonly stage: Name,
  pub readonly board: Board,
  // The changes to the book that aren't in its file yet.
  pub readonly unsaved: List<Change> = [],
  // The fields that have been replaced since the program started, oldest first.
  history: List<Replaced> = [],
}
  // The board always has this bowler's field, and the restrictions that were entered for this
  // stage.
  claim @book.stages.get(@stage) == @board.restrictions
  claim @board.field == @book.field_for(@bowler, @stage)

pub fn Plan.new(take opened: Book, take sheet: Sheet) -> Plan {
  claim identical(result.board.batting.sheet, old sheet)
  claim identical(result.board.batting.rows, old sheet.rows)

  bowler = copy opened.bowlers.key_at(0)
  stage = copy opened.stages.key_at(0)
  scope = Scope.at_start(sheet)
  current = Board.new(sheet, scope, opened.field_for(bowler, stage), opened.stages[stage])
  Plan { book: opened, bowler, stage, board: current }
}

pub fn Plan.scope(self) -> Scope { @board.batting.scope }

// Every change that the captain makes to the book or the page comes through here.
fn Plan.turn_to(edit self, bowler: Name, stage: Name, change: Change? = none) {
  var changed = @book
  if change is some(made) {
    changed.apply(made)
    @unsaved.push(made)
  }

  @open(changed, bowler, stage)
}

// A name that the book doesn't have is replaced by its first.
fn Plan.open(edit self, take opened: Book, bowler: Name, stage: Name) {
  @book = opened
  @bowler = if @book.bowlers.has(bowler) { bowler } else { @book.bowlers.key_at(0) }
  @stage = if @book.stages.has(stage) { stage } else { @book.stages.key_at(0) }
  @board.set(@scope(), @book.field_for(@bowler, @stage), @book.stages[@stage])
}

fn Plan.put_field(edit self, bowler: Name, stage: Name, setting: Field) {
  entry = Entry { bowler, stage, field: setting, restrictions: @board.restrictions }
  @turn_to(bowler, stage, :set_field(entry))
}

pub fn Plan.set_field(edit self, setting: Field) {
  claim @bowler == old @bowler and @stage == old @stage
  claim @book.saved_field(@bowler, @stage) == setting
    and @board.restrictions == old @board.restrictions

  // No stage's restrictions change, and nor does any other field.
  claim every stage, rules in old @book.stages { @book.stages.get(stage) == rules }
  claim every bowler: Name, stage: Name {
    (bowler == @bowler and stage == @stage)
      or @book.saved_field(bowler, stage) == (old @book).saved_field(bowler, stage)
  }

  @history.push(Replaced { bowler: @bowler, stage: @stage, field: @board.field })
  @put_field(@bowler, @stage, setting)
}

// Takes back the last change to the field on the board. Returns false if there's none.
pub fn Plan.undo(edit self) -> Bool {
  last = @history.find_last_where(past => past.bowler == @bowler and past.stage == @stage)
    else return false
  past = @history.remove(last)
  @put_field(@bowler, @stage, past.field)
  true
}

pub fn Plan.previous_stage(self) -> Name? {
  position = try @book.stages.position(@stage)
  if position > 0 { @book.stages.key_at(position - 1) } else { none }
}

pub fn Plan.set_limit(edit self, zone: Zone, limit: Limit) {
  claim @stage == old @stage
  claim @book.stages[@stage] == (old @book.stages[@stage]).with_limit(zone, limit)

  // No other stage's restrictions change, and nor does any field.
  claim every stage, rules in old @book.stages {
    stage == @stage or @book.stages.get(stage) == rules
  }

  claim every bowler: Name, stage: Name {
    @book.saved_field(bowler, stage) == (old @book).saved_field(bowler, stage)
  }

  rules = @board.restrictions.with_limit(zone, limit)
  @turn_to(@bowler, @stage, :set_restrictions(@stage, rules))
}

// Takes the book that's in the file now, which another copy of the program may have changed.
// Returns false if it keeps the one that it had.
pub fn Plan.catch_up(edit self, take latest: Book) -> Bool {
  // A change that's still to be saved is never dropped.
  claim @book == if old @unsaved.is_empty() { old latest } else { old @book }
  claim @unsaved == old @unsaved

  if not @unsaved.is_empty() or latest == @book { return false }

  // Undo would wipe out what the other copy did to a field.
  @history.retain(past => {
    latest.saved_field(past.bowler, past.stage) == @book.saved_field(past.bowler, past.stage)
  })

  (bowler, stage) = (latest.bowler_name(@bowler), latest.stage_name(@stage))
  @open(latest, bowler, stage)
  true
}

pub fn Plan.mark_saved(edit self) { @unsaved.clear() }
pub fn Plan.drop_suggestion(edit self) { @board.drop_suggestion() }

pub fn Plan.mirror(edit self) {
  claim (@board.batting.hand() != old @board.batting.hand())
    == (@board.batting.scope.batter is not none)
  claim identical(@book, old @book)

  @board.mirror()
}

pub fn Plan.suggest(edit self, only: Player?) {
  // It's the best move for this bowler's field, within the book's restrictions for this stage.
  claim suggestion.is_best(
    @board.suggestion,
    old @board.batting.flights,
    (old @book).field_for(old @bowler, old @stage),
    old @book.stages[@stage],
    only,
  )

  claim if @board.suggestion is some(move) and only is some(player) { move.player == player }

  @board.suggest(only)
}

pub fn Plan.accept_suggestion(edit self) {
  // The field that goes in the book is within the restrictions that the book has for this stage.
  claim if old @board.suggestion is some(move) {
    @book.saved_field(old @bowler, old @stage) == move.field
      and umpire_accepts(@book.stages[old @stage], move.field)
  }

  // The total goes up by what was promised.
  claim if old @board.suggestion is some(move) {
    @board.report.shares.sum(share => share.saved)
      == old @board.report.shares.sum(share => share.saved) + move.gain
  }

  if @board.suggestion is some(move) { @set_field(move.field) }
}

pub fn Plan.names(self, index: Index) -> List<Name> {
  match index {
    :bowler => @book.bowlers.keys()
    :stage => @book.stages.keys()
  }
}

pub fn Plan.current(self, index: Index) -> Name {
  match index {
    :bowler => @bowler
    :stage => @stage
  }
}

pub fn Plan.choose(edit self, index: Index, name: Name) {
  match index {
    :bowler => @turn_to(name, @stage)
    :stage => @turn_to(@bowler, name)
  }
}

// `batter` is none for "All batters".
pub fn Plan.choose_batter(edit self, batter: NameKey?) {
  claim @scope().batter == batter and identical(@book, old @book)

  @board.set(Scope { ..@scope(), batter }, @board.field, @board.restrictions)
}

pub table NameRefusal | message: Str {
  blank               | "Type a name."
  taken               | "That name is already in the list."
}

// A new bowler or stage starts with the field on the board, and a stage with its restrictions too.
pub fn Plan.add(edit self, index: Index, typed: Str) {
  name = Name.of(unicode.trim(typed)) else fail NameRefusal.blank
  if book.listed_as(name, @names(index)) is not none { fail NameRefusal.taken }

  match index {
    :bowler => @put_field(name, @stage, @board.field)
    :stage => @put_field(@bowler, name, @board.field)
  }
}

pub fn Plan.remove(edit self, index: Index, name: Name) {
  @history.retain(past => name != if index is :bowler { past.bowler } else { past.stage })
  match index {
    :bowler => @turn_to(@bowler, @stage, :remove_bowler(name))
    :stage => @turn_to(@bowler, @stage, :remove_stage(name))
  }
}
