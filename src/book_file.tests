import sim
import system { FakeDisk }
import tasks
import ./book { Matchup }
import ./field { Player }
import ./ground { Spot }
import ./names { Name, listed_as, name_key }
import ./restrictions { Restrictions }
import ./testing/books { book_after, load, setting, slot }
import ./testing/fields { sweeper }

with Fs, Disk, FileInfo, FileControl = FakeDisk.new()

// Saves one field, from a copy of the program that started before there was a file.
fn save_sweeper(bowler: Name, metres: Int) {
  change = setting(bowler, "Powerplay", sweeper(metres))
  save("fields.json", book_after([change]), [change])
}

// The book of a copy that has none of the usual names, as they're usually spelled.
fn other_spellings() -> Book {
  var other = book_after([setting("ANYONE", "POWERPLAY", sweeper(40)), :remove_bowler("Anyone")])
  for stage in Book.starter().stages.keys() { other.apply(:remove_stage(stage)) }
  other
}

// A generated field is never a valid one, so fields are made by moving a fielder.
type Edit =
  | move(bowler: Name, stage: Name, Player, Spot)
  | move_own(Matchup, Player, Spot)
  | drop_own(nth: u8)
  | restrict(stage: Name, Restrictions)
  | remove_bowler(Name)
  | remove_stage(Name)

// The program refuses a new name that is a listed one in another spelling.
fn Edit.as_listed_in(self, current: Book) -> Edit {
  (bowlers, stages) = (current.bowlers.keys(), current.stages.keys())
  match self {
    :move(bowler, stage, player, spot) =>
      :move(listed(bowler, bowlers), listed(stage, stages), player, spot)
    :move_own(Matchup { batter, bowler, stage }, player, spot) => {
      matchup = Matchup { batter, bowler: listed(bowler, bowlers), stage: listed(stage, stages) }
      :move_own(matchup, player, spot)
    }
    :drop_own(nth) => :drop_own(nth)
    :restrict(stage, rules) => :restrict(listed(stage, stages), rules)
    :remove_bowler(name) => :remove_bowler(listed(name, bowlers))
    :remove_stage(name) => :remove_stage(listed(name, stages))
  }
}

fn listed(name: Name, names: [Name]) -> Name { listed_as(name, names) else name }

fn Edit.change(self, current: Book) -> Change? {
  match self {
    :move(bowler, stage, player, spot) => {
      after = try current.field_for(bowler, stage).moved(player % 9, spot)
      setting(bowler, stage, after)
    }
    :move_own(Matchup { batter: name, bowler, stage }, player, spot) => {
      batter = name_key(name)
      after = try current.field_against(slot(batter, bowler, stage)).moved(player % 9, spot)
      setting(bowler, stage, after, batter)
    }
    :drop_own(nth) => {
      Matchup { batter, bowler, stage } = try current.own_fields.keys().get(nth % 4)
      :drop_own_field(slot(batter, bowler, stage))
    }
    :restrict(stage, rules) => :set_restrictions(stage, rules)
    :remove_bowler(name) => :remove_bowler(name)
    :remove_stage(name) => :remove_stage(name)
  }
}

test "any book reads back as it was, in the same order" (edits: List<Edit>) {
  var current = Book.starter(), changes = List<Change>()
  if each(true, false) { save("fields.json", current, []) }
  for step in edits {
    change = step.as_listed_in(current).change(current) else continue
    current.apply(change)
    changes.push(change)
  }

  save("fields.json", current, changes)
  loaded = load("fields.json")
  expect loaded == current
  expect loaded.stages.keys() == current.stages.keys()
  expect loaded.bowlers.keys() == current.bowlers.keys()
}

test "copies of the program that save at once keep each other's fields" {
  bowlers: List<Name> = ["Patel", "Reid", "Zhou"]
  _ = tasks.map(bowlers, bowler => save_sweeper(bowler, 40))
  expect bowlers.all(bowler => load("fields.json").field_for(bowler, "Powerplay") == sweeper(40))
}

test "copies that add one bowler, in different cases, save one bowler" {
  bowlers: List<Name> = ["Patel", "patel", "PATEL"]
  _ = tasks.map(bowlers, bowler => save_sweeper(bowler, 40))
  expect load("fields.json").bowlers.size == 2
}

test "every kind of change finds a name that another copy saved in another case" {
  save_sweeper("Patel", 45)
  tight = Restrictions { most_outside_circle: 1 }
  changes: List<Change> = [
    setting("PATEL", "powerplay", sweeper(40)),
    :set_restrictions("middle OVERS", tight),
    :remove_stage("final overs"),
    :remove_bowler("anyone"),
  ]

  save("fields.json", other_spellings(), changes)
  saved = load("fields.json")
  expect saved.bowlers.keys() == ["Patel"] and saved.stages.keys() == ["Powerplay", "Middle overs"]
  expect saved.field_for("Patel", "Powerplay") == sweeper(40)
  expect saved.stages["Middle overs"] == tight
}

fn save_own_sweeper(batter: Text, bowler: Name, stage: Name) {
  save("fields.json", other_spellings(), [setting(bowler, stage, sweeper(50), batter)])
}

test "copies that save at once keep each batter's own field, however they spell the bowler" {
  save_sweeper("Patel", 45)
  batters: List<Text> = ["singh", "reid", "okafor"]
  _ = tasks.map(batters, batter => save_own_sweeper(batter, "PATEL", "powerplay"))
  dropped = slot("reid", "patel", "POWERPLAY")
  save("fields.json", other_spellings(), [:drop_own_field(dropped)])

  saved = load("fields.json")
  expect batters.map(batter => saved.field_against(slot(batter, "Patel", "Powerplay")))
    == [sweeper(50), sweeper(45), sweeper(50)]
}

test "fields that were saved before there were own fields open as usual ones" {
  io.save(
    "fields.json",
    """
      \{"stages": \{"Powerplay": \{"most_outside_circle": 2, "most_on_leg_side": 5,
          "most_behind_square_leg": 2, "fewest_close": 0}},
        "bowlers": \{"Anyone": \{}, "Patel": \{"Powerplay": {json.encode(sweeper(40))}}}}
      """,
  )

  saved = load("fields.json")
  expect saved.field_against(slot("singh", "Patel", "Powerplay")) == sweeper(40)
  expect saved.own_fields.is_empty()
}

test "if a file has a name in two cases already, saving one doesn't harm the other" {
  both = book_after([
    setting("Patel", "Powerplay", sweeper(40)),
    setting("patel", "Powerplay", sweeper(40)),
  ])
  save("fields.json", both, [])
  save_sweeper("patel", 50)
  expect load("fields.json").field_for("Patel", "Powerplay") == sweeper(40)
  expect load("fields.json").field_for("patel", "Powerplay") == sweeper(50)
}

test "a crash or a failing disk leaves the old field or the new one, and harms no other" {
  save_sweeper("Patel", 40)
  save_sweeper("Reid", 45)
  simulate(() => sim.with_crashes(() => {
    save_sweeper("Patel", 50) catch _ {}
  }))

  Disk.restart(Sim.below(9))

  saved = load("fields.json")
  expect [sweeper(40), sweeper(50)].has(saved.field_for("Patel", "Powerplay"))
  expect saved.field_for("Reid", "Powerplay") == sweeper(45)
}

test "a file that was edited into an impossible field is refused" {
  save_sweeper("Patel", 40)
  good = json.encode(load("fields.json"))
  sweeper_json = `{"off":40,"forward":0},`
  io.save(
    "fields.json",
    good.replace(
      sweeper_json,
      each(
        "",                                                // ten players
        `{"off":40,"forward":0},{"off":41,"forward":0},`,  // twelve
        `{"off":70,"forward":0},`,                         // over the rope
        `{"off":23,"forward":15},`,                        // on top of cover
      ),
    ),
  )
  expect load("fields.json") fails json.Error { .. }
  expect save_sweeper("Reid", 45) fails json.Error { .. }
}

test "a book with no stages is refused" {
  io.save("fields.json", `{"stages":{},"bowlers":{"Patel":{}}}`)
  expect load("fields.json") fails json.Error { .. }
}
