// Setting one field, dropping it and undoing either.
part of plan

// With a batter chosen from a side, this sets their own field. Otherwise it sets the usual one.
pub fn Plan.set_field(edit self, setting: Field) {
  claim @changed_only_here(old self) and @spares_other_batters(old self)
  claim @board.field == setting and @board.restrictions == old @board.restrictions
  claim @stored_field(@stage) == setting

  @replace_field(@stage, setting)
}

// Returns false if the chosen batter has no field of their own here.
pub fn Plan.drop_own_field(edit self) -> Bool {
  claim @changed_only_here(old self) and @spares_other_batters(old self)
  claim result == (old self).has_own_field() and not @has_own_field()
  claim @board.field == (old @book).field_for(@bowler, @stage)

  if not @has_own_field() { return false }
  @history.remember(@slot(), @book)
  @follow_usual_field()
  true
}

// Takes back the last change that was made for this batter, bowler and stage. Returns false if
// there's none.
pub fn Plan.undo(edit self) -> Bool {
  claim @changed_only_here(old self) and @spares_other_batters(old self)

  past = @history.take_last(@slot()) else return false
  if past.field is some(setting) { @put_field(@slot(), setting) } else { @follow_usual_field() }
  true
}

// Sets this batter's field from this bowler at any stage, so that it can be undone there.
fn Plan.replace_field(edit self, stage: Name, setting: Field) {
  claim @bowler == old @bowler and @stage == old @stage
  claim identical(@board.batting, old @board.batting)
  claim @book.keeps_all_but(old @book, Slot { batter: @owner(), bowler: @bowler, stage })
  claim @stored_field(stage) == setting

  slot = @slot_at(stage)
  @history.remember(slot, @book)
  @put_field(slot, setting)
}

// Changes a field, with nothing to undo. A new stage takes the restrictions on the board.
fn Plan.put_field(edit self, slot: Slot, setting: Field) {
  claim @bowler == old @bowler and @stage == old @stage
  claim identical(@board.batting, old @board.batting)
  claim @book.keeps_all_but(old @book, slot) and @book.stored_field(slot) == setting

  @make(:set_field(slot, setting, @book.stages.get(slot.stage) else @board.restrictions))
}

fn Plan.follow_usual_field(edit self) {
  claim @bowler == old @bowler and @stage == old @stage
  claim @book.keeps_all_but(old @book, (old self).slot())

  @make(:drop_own_field(@slot()))
}

// Since `before`, it's still open at the same place, and just the field for that place has changed.
spec fn Plan.changed_only_here(self, before: Plan) -> Bool {
  @bowler == before.bowler
    and @stage == before.stage
    and identical(@board.batting, before.board.batting)
    and @book.keeps_all_but(before.book, Slot {
      batter: before.owner(),
      bowler: before.bowler,
      stage: before.stage,
    })
}

// Whatever was done for one of a side, everyone else walks out to the field that they'd have had,
// and so does "All batters".
spec fn Plan.spares_other_batters(self, before: Plan) -> Bool {
  chosen = before.board.batting.scope.batter else return true
  not before.board.batting.sheet.names_batters or every slot: Slot {
    slot.batter == chosen or @book.field_against(slot) == before.book.field_against(slot)
  }
}

// This is what a change at that stage goes to: the chosen batter's own field, or else the usual
// one. The claims spell a slot out, so that a slip in `slot_at` can't get past them.
spec fn Plan.stored_field(self, stage: Name) -> Field? {
  @book.stored_field(Slot { batter: @owner(), bowler: @bowler, stage })
}
