// The book's two lists of names: choosing, adding and deleting a bowler or a stage.
part of plan

pub table Index | title: Str {
  bowler        | "Bowlers"
  stage         | "Stages of the match"
}

pub fn Plan.names(self, index: Index) -> List<Name> {
  match index {
    :bowler => @book.bowlers.keys()
    :stage => @book.stages.keys()
  }
}

pub fn Plan.current(self, index: Index) -> Name {
  match index {
    :bowler => @bowler
    :stage => @stage
  }
}

pub fn Plan.previous_stage(self) -> Name? {
  position = try @book.stages.position(@stage)
  if position > 0 { @book.stages.key_at(position - 1) } else { none }
}

pub fn Plan.choose(edit self, index: Index, name: Name) {
  match index {
    :bowler => @turn_to(name, @stage)
    :stage => @turn_to(@bowler, name)
  }
}

pub table NameRefusal | message: Str {
  blank               | "Type a name."
  taken               | "That name is already in the list."
}

// A new bowler or stage takes the field on the board as its usual one, and a stage takes the
// restrictions too.
pub fn Plan.add(edit self, index: Index, typed: Str) {
  name = Name.of(unicode.trim(typed)) else fail NameRefusal.blank
  if listed_as(name, @names(index)) is not none { fail NameRefusal.taken }

  slot = match index {
    :bowler => Slot { batter: none, bowler: name, stage: @stage }
    :stage => Slot { batter: none, bowler: @bowler, stage: name }
  }

  @put_field(slot, @board.field)
  @turn_to(slot.bowler, slot.stage)
}

pub fn Plan.remove(edit self, index: Index, name: Name) {
  match index {
    :bowler => {
      @history.forget_bowler(name)
      @make(:remove_bowler(name))
    }
    :stage => {
      @history.forget_stage(name)
      @make(:remove_stage(name))
    }
  }
}
