// The fields that have been replaced since the program started, so that undo can bring them back.
import ./book { Book, Slot }
import ./field { Field }
import ./names { Name }

// What a slot had before a change. `field` is none if its batter was following the usual field.
pub data Replaced { slot: Slot, field: Field? }

// The oldest comes first.
pub type History { replaced: List<Replaced> = [] }

pub fn History.new() -> History { History {} }

// Notes what the slot has in `current`, which is about to be changed.
pub fn History.remember(edit self, slot: Slot, current: Book) {
  setting: Field? = if slot.batter is none {
    current.field_against(slot)
  } else {
    current.own_field(slot)
  }

  @replaced.push(Replaced { slot, field: setting })
}

pub fn History.take_last(edit self, slot: Slot) -> Replaced? {
  @replaced.remove(try @replaced.find_last_where(past => past.slot == slot))
}

pub fn History.forget_bowler(edit self, name: Name) {
  @replaced.retain(past => past.slot.bowler != name)
}

pub fn History.forget_stage(edit self, name: Name) {
  @replaced.retain(past => past.slot.stage != name)
}

// Forgets each slot that another window has changed or deleted, since undo would wipe out what it
// did.
pub fn History.forget_changed(edit self, known: Book, latest: Book) {
  @replaced.retain(past => is_untouched(past.slot, known, latest))
}

fn is_untouched(slot: Slot, known: Book, latest: Book) -> Bool {
  Slot { batter, bowler, stage } = slot
  if not latest.bowlers.has(bowler) or not latest.stages.has(stage) { return false }
  if batter is none {
    latest.saved_field(bowler, stage) == known.saved_field(bowler, stage)
  } else {
    latest.own_field(slot) == known.own_field(slot)
  }
}
