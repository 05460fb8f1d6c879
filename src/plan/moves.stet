// Suggesting a move, and making it in this stage or in every one.
part of plan

pub fn Plan.suggest(edit self, only: Player?) {
  // It's the best move for the field that this batter gets, within the book's restrictions for this
  // stage.
  claim suggestion.is_best(
    @board.suggestion,
    old @board.batting.flights,
    (old self).field_at(old @stage),
    old @book.stages[@stage],
    only,
  )

  claim if @board.suggestion is some(move) and only is some(player) { move.player == player }

  @board.suggest(only)
}

pub fn Plan.drop_suggestion(edit self) { @board.drop_suggestion() }

pub fn Plan.accept_suggestion(edit self) {
  // The field that goes in the book is within the restrictions that the book has for this stage.
  claim if old @board.suggestion is some(move) {
    @book.field_against((old self).slot()) == move.field
      and umpire_accepts(@book.stages[old @stage], move.field)
  }

  claim @changed_only_here(old self) and @spares_other_batters(old self)
  claim if old @board.suggestion is some(move) { @stored_field(@stage) == move.field }

  // The total goes up by what was promised.
  claim if old @board.suggestion is some(move) {
    @board.report.shares.sum(share => share.saved)
      == old @board.report.shares.sum(share => share.saved) + move.gain
  }

  if @board.suggestion is some(move) { @set_field(move.field) }
}

// Makes the suggested move in every stage that it can. Returns those that it skipped, in the book's
// order.
pub fn Plan.accept_in_every_stage(edit self) -> Map<Name, Obstacle> {
  claim @changed_only_stages(old self) and @spares_other_batters(old self)
  claim if old @board.suggestion is some(move) {
    @board.field == move.field
      and every stage, _ in old @book.stages { @has_made(old self, move, stage, result.has(stage)) }
  } else {
    identical(self, old self)
  }

  // Whoever bats, whoever bowls and whenever, nobody else has moved, and nor has anyone at all for
  // another bowler.
  claim if old @board.suggestion is some(move) {
    every slot: Slot {
      every player in 0..11 {
        (player == move.player and slot.bowler == @bowler)
          or @book.field_against(slot).spots[player]
            == (old @book).field_against(slot).spots[player]
      }
    }
  }

  // The umpire has no new cause to object, at any stage.
  claim every stage, rules in old @book.stages {
    @field_at(stage) == (old self).field_at(stage) or umpire_accepts(rules, @field_at(stage))
  }

  var skipped = Map<Name, Obstacle>()
  move = @board.suggestion else return skipped
  stages = copy @book.stages
  for stage, rules in stages {
    invariant @changed_only_stages(old self)
    invariant every other: Name {
      if other != @stage and (old @book.stages).has(other) and not _rest.has(other) {
        @has_made(old self, move, other, skipped.has(other))
      } else {
        @stored_field(other) == (old self).stored_field(other) and not skipped.has(other)
      }
    }

    if stage == @stage { continue }
    prove @field_at(stage) == (old self).field_at(stage)
    setting = move.made_in(@field_at(stage), rules) catch obstacle {
      skipped[stage] = obstacle
      continue
    }

    @replace_field(stage, setting)
  }

  @set_field(move.field)
  skipped
}

// Since `before`, it's still open at the same place, and just the fields for this batter and bowler
// have changed.
spec fn Plan.changed_only_stages(self, before: Plan) -> Bool {
  keeps_fields = every slot: Slot {
    (slot.batter == before.owner() and slot.bowler == before.bowler)
      or @book.stored_field(slot) == before.book.stored_field(slot)
  }

  keeps_restrictions = every name, rules in before.book.stages { @book.stages.get(name) == rules }
  @bowler == before.bowler
    and @stage == before.stage
    and identical(@board.batting, before.board.batting)
    and keeps_fields
    and keeps_restrictions
}

// Since `before`, the move has been made at this stage, unless it couldn't be and the stage was
// skipped.
spec fn Plan.has_made(self, before: Plan, move: Suggestion, stage: Name, is_skipped: Bool) -> Bool {
  rules = before.book.stages.get(stage) else return false
  if is_skipped {
    suggestion.cannot_be_made(move, before.field_at(stage), rules)
      and @stored_field(stage) == before.stored_field(stage)
  } else {
    @stored_field(stage) is some(after)
      and suggestion.is_made(move, before.field_at(stage), after, rules)
  }
}
