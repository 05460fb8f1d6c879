import random
import ./ground { Spot }
import ./shots { Shot }
import ./testing/books { slot }
import ./testing/fields { sweeper }
import ./testing/sheets { one_batter, side }

fn new_plan() -> Plan { Plan.new(Book.starter(), one_batter([])) }

test "a new bowler starts with the field on the board, and then has their own" {
  var plan = new_plan()
  plan.set_field(sweeper(40))
  plan.add(:bowler, " Patel ")
  expect plan.bowler == "Patel" and plan.board.field == sweeper(40)

  plan.set_field(sweeper(50))
  plan.choose(:bowler, "Anyone")
  expect plan.board.field == sweeper(40)
}

test "a new stage starts with the restrictions on the board, and then has its own" {
  var plan = new_plan()
  plan.add(:stage, "Super over")
  expect plan.board.restrictions.most_outside_circle == 2

  plan.set_limit(:outside_circle, 6)
  plan.choose(:stage, "Powerplay")
  expect plan.board.restrictions.most_outside_circle == 2
  plan.choose(:stage, "Super over")
  expect plan.board.restrictions.most_outside_circle == 6
}

test "a name can't be blank or taken" {
  var plan = new_plan()
  expect plan.add(:bowler, " \u{a0}") fails :blank
  expect plan.add(:bowler, "ANYONE") fails :taken
  expect plan.add(:stage, "powerplay ") fails :taken
}

test "removing the open stage turns to the first" {
  var plan = new_plan()
  plan.remove(:stage, "Powerplay")
  expect plan.stage == "Middle overs" and plan.board.restrictions.most_outside_circle == 4
}

test "undo takes back changes to the field on the board, and to no other" {
  var plan = new_plan()
  plan.set_field(sweeper(40))
  plan.set_field(sweeper(45))
  plan.choose(:stage, "Final overs")
  plan.set_field(sweeper(50))
  plan.choose(:stage, "Powerplay")

  expect plan.undo() and plan.board.field == sweeper(40)
  expect plan.undo() and plan.board.field == Field.standard()
  expect not plan.undo() and plan.book.field_for("Anyone", "Final overs") == sweeper(50)
}

test "a deleted bowler's moves can't be undone under a new one of that name" {
  var plan = new_plan()
  plan.add(:bowler, "Patel")
  plan.set_field(sweeper(40))
  plan.remove(:bowler, "Patel")
  plan.add(:bowler, "Patel")
  expect not plan.undo()
}

// A plain model of what README.md and NOTES.md say of batters, bowlers, stages and undo. It keeps a
// log of every field that was set or dropped, so a field is the last one there. A batter of none is
// "All batters".
data Logged { batter: NameKey?, bowler: Name, stage: Name, field: Field?, can_undo: Bool }

data Model {
  bowlers: List<Name> = ["Anyone"],
  stages: List<Name> = ["Powerplay", "Middle overs", "Final overs"],
  rules: Map<Name, Restrictions> = Book.starter().stages,
  log: List<Logged> = [],
  batter: NameKey? = none,
  bowler: Name = "Anyone",
  stage: Name = "Powerplay",
}

fn Model.last_logged(self, batter: NameKey?, bowler: Str, stage: Str) -> Int? {
  @log.find_last_where(entry => {
    entry.batter == batter and entry.bowler == bowler and entry.stage == stage
  })
}

fn Model.logged_field(self, batter: NameKey?, bowler: Str, stage: Str) -> Field? {
  @log[try @last_logged(batter, bowler, stage)].field
}

fn Model.field_for(self, batter: NameKey?, bowler: Str, stage: Str) -> Field {
  @logged_field(batter, bowler, stage) else @logged_field(none, bowler, stage) else Field.standard()
}

fn Model.has_own_field(self) -> Bool {
  @batter is not none and @logged_field(@batter, @bowler, @stage) is not none
}

fn Model.put(edit self, setting: Field?) {
  @log.push(Logged {
    batter: @batter,
    bowler: @bowler,
    stage: @stage,
    field: setting,
    can_undo: true,
  })
}

fn Model.drop_own_field(edit self) -> Bool {
  if not @has_own_field() { return false }
  @put(none)
  true
}

// Goes to each stage in turn, and makes the move there by hand if it can be made.
fn Model.move_in_every_stage(edit self, player: Player, spot: Spot) -> Map<Name, Obstacle> {
  var skipped = Map<Name, Obstacle>()
  on_screen = copy @stage
  for stage in copy @stages {
    @stage = stage
    before = @field_for(@batter, @bowler, stage)
    if before.spots.find(spot) is some(occupant) {
      skipped[stage] = if occupant == player { :already_there } else { :spot_taken }
      continue
    }

    after = before.moved(player, spot) else panic("the spot is free")
    if @rules[stage].allow(after) { @put(after) } else { skipped[stage] = :not_allowed }
  }

  @stage = on_screen
  skipped
}

fn Model.undo(edit self) -> Bool {
  last = @last_logged(@batter, @bowler, @stage) else return false
  if not @log[last].can_undo { return false }
  @log.remove(last)
  true
}

fn Model.names(self, index: Index) -> List<Name> {
  if index is :bowler { @bowlers } else { @stages }
}

fn Model.choose(edit self, index: Index, name: Name) {
  if index is :bowler { @bowler = name } else { @stage = name }
}

fn Model.add(edit self, index: Index, name: Name) {
  on_screen = @field_for(@batter, @bowler, @stage)
  if index is :bowler {
    @bowlers.push(name)
  } else {
    @stages.push(name)
    @rules[name] = @rules[@stage]
  }

  @choose(index, name)
  @log.push(Logged {
    batter: none,
    bowler: @bowler,
    stage: @stage,
    field: on_screen,
    can_undo: false,
  })
}

fn Model.remove(edit self, index: Index, name: Name) {
  if index is :bowler {
    @bowlers.retain(other => other != name)
    if @bowler == name { @bowler = @bowlers[0] }
  } else {
    @stages.retain(other => other != name)
    if @stage == name { @stage = @stages[0] }
  }

  @log.retain(entry => @bowlers.has(entry.bowler) and @stages.has(entry.stage))
}

// Bowlers and stages share these, so that mixing up the two lists would show.
const new_names: List<Name> = ["Ash", "Bell", "Cox"]

fn batters() -> List<NameKey?> { [none, "okafor", "singh", "reid"] }

fn take_random_step(edit rng: random.Rng, edit plan: Plan, edit model: Model) {
  index = Index.all[rng.below(2)]
  names = model.names(index)
  listed = names[rng.below(names.size)]
  match rng.below(13) {
    0..=2 => {
      setting = sweeper(30 + rng.below(25))
      plan.set_field(setting)
      model.put(setting)
    }
    3 | 4 => expect plan.undo() == model.undo()
    5 | 6 => {
      plan.choose(index, listed)
      model.choose(index, listed)
    }
    7 => {
      name = new_names[rng.below(3)]
      if names.has(name) { return }
      plan.add(index, name)
      model.add(index, name)
    }
    8 => if names.size > 1 and rng.below(2) == 0 {
      plan.remove(index, listed)
      model.remove(index, listed)
    }
    9 | 10 => if plan.board.batting.sheet.names_batters {
      model.batter = batters()[rng.below(4)]
      plan.choose_batter(model.batter)
    }
    11 => expect plan.drop_own_field() == model.drop_own_field()
    else => {
      (zone, limit) = (Zone.all[rng.below(4)], rng.below(10))
      plan.set_limit(zone, limit)
      model.rules[model.stage] = model.rules[model.stage].with_limit(zone, limit)
    }
  }
}

// Returns why stages were skipped. The fielder varies, so that one may find another on the spot.
fn move_in_every_stage(edit rng: random.Rng, edit plan: Plan, edit model: Model) -> List<Obstacle> {
  plan.suggest(rng.below(9))
  move = copy plan.board.suggestion else return []
  skipped = plan.accept_in_every_stage()
  expect skipped == model.move_in_every_stage(move.player, move.spot())
  expect plan.board.field == move.field and plan.board.suggestion is none
  skipped.values()
}

fn check_against_model(current: Book, model: Model) {
  expect current.bowlers.keys() == model.bowlers and current.stages.keys() == model.stages
  for stage in model.stages {
    expect current.stages[stage] == model.rules[stage]
    for bowler in model.bowlers {
      for batter in batters() {
        expect current.field_against(slot(batter, bowler, stage))
          == model.field_for(batter, bowler, stage)
      }
    }
  }
}

test "the book, and the changes that are left to save, agree with a plain log" {
  set_time_limit(120s)
  var rng = random.new(each(0..20)), model = Model {}, saved = Book.starter()
  var plan = if each(true, false) { new_plan() } else { Plan.new(Book.starter(), side()) }
  for _ in 0..400 {
    take_random_step(edit rng, edit plan, edit model)
    expect plan.bowler == model.bowler and plan.stage == model.stage
    expect plan.board.field == model.field_for(model.batter, model.bowler, model.stage)
    expect plan.has_own_field() == model.has_own_field()
    expect plan.previous_stage() == model.stages.get((model.stages.find(model.stage) else 0) - 1)
    check_against_model(plan.book, model)

    if rng.below(4) > 0 { continue }
    for change in plan.unsaved { saved.apply(change) }
    plan.mark_saved()
    check_against_model(saved, model)
  }

  reopened = Plan.new(plan.book, one_batter([]))
  expect reopened.bowler == model.bowlers[0] and reopened.stage == model.stages[0]
}

test "a move in every stage, and undoing it, agree with making it by hand in each" {
  set_time_limit(120s)
  cut = Shot { direction: 110.0, distance: 70.0, height: 0.0 }
  sheet = if each(true, false) { one_batter([cut]) } else { side() }
  var obstacles = Set<Obstacle>()
  for seed in 0..20 {
    var rng = random.new(seed), model = Model {}, saved = Book.starter()
    var plan = Plan.new(Book.starter(), sheet)
    for _ in 0..100 {
      if rng.below(5) == 0 {
        obstacles.extend(move_in_every_stage(edit rng, edit plan, edit model))
      } else {
        take_random_step(edit rng, edit plan, edit model)
      }

      expect plan.bowler == model.bowler and plan.stage == model.stage
      expect plan.has_own_field() == model.has_own_field()
      check_against_model(plan.book, model)
    }

    for change in plan.unsaved { saved.apply(change) }
    expect saved == plan.book
  }

  expect obstacles == Set.of(Obstacle.all)
}

test "a move in every stage saves each with its own restrictions, in case the stage has gone" {
  var plan = Plan.new(Book.starter(), side()), saved = Book.starter()
  plan.choose_batter(each(none, "singh"))
  plan.suggest(none)
  expect plan.accept_in_every_stage().is_empty()

  saved.apply(:remove_stage("Final overs"))
  for change in plan.unsaved { saved.apply(change) }
  expect saved == plan.book
}
