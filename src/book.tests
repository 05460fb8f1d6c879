import ./testing/books { book_after, setting, slot }
import ./testing/fields { sweeper }

test "the standard field is allowed at every stage of a new book" {
  expect Book.starter().stages.all((_, rules) => rules.allow(Field.standard()))
}

test "a new book has the three stages of a one-day match" {
  stages = Book.starter().stages
  expect stages.map((_, rules) => rules.most_outside_circle) == [2, 4, 5]
  expect stages.all((_, rules) => rules.most_on_leg_side == 5 and rules.most_behind_square_leg == 2)
}

test "each bowler has a field for each stage, which starts as the standard one" {
  book = book_after([
    setting("Patel", "Powerplay", sweeper(40)),
    setting("Patel", "Final overs", sweeper(50)),
    setting("Anyone", "Powerplay", sweeper(55)),
  ])
  expect book.field_for("Patel", "Powerplay") == sweeper(40)
  expect book.field_for("Patel", "Final overs") == sweeper(50)
  expect book.field_for("Anyone", "Powerplay") == sweeper(55)
  expect book.field_for("Patel", "Middle overs") == Field.standard()
  expect book.stages == Book.starter().stages
}

test "removing a stage removes its fields, and keeps the others in order" {
  book = book_after([setting("Patel", "Powerplay", sweeper(40)), :remove_stage("Powerplay")])
  expect book.stages.keys() == ["Middle overs", "Final overs"]
  expect book.saved_field("Patel", "Powerplay") is none
}

test "a field for a stage that has gone brings the stage back" {
  expect book_after([:remove_stage("Powerplay"), setting("Patel", "Powerplay", sweeper(40))]).stages
    .has("Powerplay")
}

test "the last bowler and the last stage stay" {
  book = book_after([
    :remove_bowler("Anyone"),
    :remove_stage("Powerplay"),
    :remove_stage("Middle overs"),
    :remove_stage("Final overs"),
  ])
  expect book.bowlers.keys() == ["Anyone"] and book.stages.keys() == ["Final overs"]
}

test "a batter gets the usual field, except where they have their own" {
  var book = book_after([
    setting("Anyone", "Powerplay", sweeper(40), batter: "singh"),
    setting("Anyone", "Powerplay", sweeper(50)),
  ])
  expect book.field_against(slot("singh", "Anyone", "Powerplay")) == sweeper(40)
  expect book.field_against(slot("singh", "Anyone", "Final overs")) == Field.standard()
  expect book.field_against(slot("reid", "Anyone", "Powerplay")) == sweeper(50)
  expect book.field_against(slot(none, "Anyone", "Powerplay")) == sweeper(50)

  book.apply(:drop_own_field(slot("singh", "Anyone", "Powerplay")))
  expect book.field_against(slot("singh", "Anyone", "Powerplay")) == sweeper(50)
}

test "removing a bowler or a stage removes every batter's field for it, and no other" {
  book = book_after([
    setting("Patel", "Final overs", sweeper(40), batter: "singh"),
    setting("Patel", "Final overs", sweeper(41), batter: "reid"),
    setting("Anyone", "Powerplay", sweeper(42), batter: "singh"),
    each(:remove_bowler("Patel"), :remove_stage("Final overs")),
  ])
  expect book.own_fields.values() == [sweeper(42)]
}

test "the last bowler and the last stage keep their batters' fields" {
  book = book_after([
    setting("Anyone", "Final overs", sweeper(40), batter: "singh"),
    :remove_bowler("Anyone"),
    :remove_stage("Powerplay"),
    :remove_stage("Middle overs"),
    :remove_stage("Final overs"),
  ])
  expect book.own_fields.size == 1
}

test "an own field for a bowler and a stage that have gone brings them back" {
  book = book_after([setting("Patel", "Super over", sweeper(40), batter: "singh")])
  expect book.bowlers.has("Patel") and book.stages.has("Super over")
  expect book.saved_field("Patel", "Super over") is none
}
