import ./ground { Spot }

fn new_plan() -> Plan { Plan.new(Book.starter(), [], :right) }

fn sweeper(metres: Int) -> Field {
  Field.standard().moved(2, Spot { off: metres, forward: 0 }) else panic("the spot is free")
}

test "a new bowler starts with the field on the board, and then has their own" {
  var plan = new_plan()
  plan.set_field(sweeper(40))
  plan.add(:bowler, " Patel ")
  expect plan.bowler == "Patel" and plan.board.field == sweeper(40)

  plan.set_field(sweeper(50))
  plan.choose(:bowler, "Anyone")
  expect plan.board.field == sweeper(40)
}

test "a new stage starts with the restrictions on the board, and then has its own" {
  var plan = new_plan()
  plan.add(:stage, "Super over")
  expect plan.board.restrictions.most_outside_circle == 2

  plan.set_limit(:outside_circle, 6)
  plan.choose(:stage, "Powerplay")
  expect plan.board.restrictions.most_outside_circle == 2
  plan.choose(:stage, "Super over")
  expect plan.board.restrictions.most_outside_circle == 6
}

test "a name can't be blank or taken" {
  var plan = new_plan()
  expect plan.add(:bowler, " \u{a0}") fails :blank
  expect plan.add(:bowler, "ANYONE") fails :taken
  expect plan.add(:stage, "powerplay ") fails :taken
}

test "removing the open stage turns to the first" {
  var plan = new_plan()
  plan.remove(:stage, "Powerplay")
  expect plan.stage == "Middle overs" and plan.board.restrictions.most_outside_circle == 4
}

test "undo takes back changes to the field on the board, and to no other" {
  var plan = new_plan()
  plan.set_field(sweeper(40))
  plan.set_field(sweeper(45))
  plan.choose(:stage, "Final overs")
  plan.set_field(sweeper(50))
  plan.choose(:stage, "Powerplay")

  expect plan.undo() and plan.board.field == sweeper(40)
  expect plan.undo() and plan.board.field == Field.standard()
  expect not plan.undo() and plan.book.field_for("Anyone", "Final overs") == sweeper(50)
}

test "a deleted bowler's moves can't be undone under a new one of that name" {
  var plan = new_plan()
  plan.add(:bowler, "Patel")
  plan.set_field(sweeper(40))
  plan.remove(:bowler, "Patel")
  plan.add(:bowler, "Patel")
  expect not plan.undo()
}
