// Compares the server's replies with those of src/model.tests.
import server/scenarios { kill, move_clock, start }
import /src/main { with_server }
import /src/model { Edit, Question, Read, RecipeBody, StepBody, UnitBody }
import ./client { get, march_days, shown_in }
import ./plants { edit_both }

with main

// By their bytes, these tags sort neither as they're added nor as a dictionary has them.
const drawn_tags: List<Text> = ["a", "R2", "_x", "R10", "B"]
const drawn_recipes: List<Text> = ["wax", "Wax"]

table DrawnScale | millionths: Int {
  same           | 1_000_000
  just_over      | 1_000_001
  half           | 500_000
  third          | 333_333
  more           | 1_500_000
}

type UnitIndex = Int where 0 <= it < 5
type RecipeIndex = Int where 0 <= it < 2
type Small = Int where 0 <= it <= 3

// Drawn values tend to be small or false, which here gives units that fit many steps.
data DrawnUnit { cannot: [Bool; 2], least_ml: Small, smaller_by: Small, lacks_pipe: [Bool; 5] }
data DrawnStep { needs: [Bool; 2], extra_ml: Small }
type DrawnSteps = List<DrawnStep> where 1 <= it.size <= 4

type Action =
  | put_unit(UnitIndex, DrawnUnit)
  | put_unit_with_pipe(UnitIndex, DrawnUnit, UnitIndex)  // That may lead nowhere, or to itself.
  | delete_unit(UnitIndex)
  | put_recipe(RecipeIndex, Small, DrawnSteps)
  | delete_recipe(RecipeIndex)
  | restart
  | put_outage(UnitIndex, Small, Small)  // Its first day and its last, which may come before that.
  | delete_outage(UnitIndex)
  | next_day

type DrawnAvoid = List<UnitIndex> where it.size <= 2
type DrawnPins = List<(Small, UnitIndex)> where it.size <= 2

type Actions = List<Action> where it.size <= 8

fn drawn_capabilities(has: [Bool; 2]) -> List<Text> {
  var capabilities = List<Text>()
  if has[0] { capabilities.push("stir") }
  if has[1] { capabilities.push("heat") }
  capabilities
}

fn DrawnUnit.body(self, modeled: model.Plant, at: UnitIndex) -> UnitBody {
  var connections = List<Text>()
  for other, tag in drawn_tags {
    if other != at and modeled.units.has(tag) and not @lacks_pipe[other] { connections.push(tag) }
  }

  UnitBody {
    capabilities: drawn_capabilities([not @cannot[0], not @cannot[1]]),
    min_volume_ml: @least_ml,
    max_volume_ml: 5 - @smaller_by,
    connections,
  }
}

fn take_action(edit modeled: model.Plant, action: Action) {
  change: Edit = match action {
    :put_unit(at, unit) => :put_unit(drawn_tags[at], unit.body(modeled, at))
    :put_unit_with_pipe(at, unit, other) => {
      var body = unit.body(modeled, at)
      body.connections.push(drawn_tags[other])
      :put_unit(drawn_tags[at], body)
    }
    :delete_unit(at) => :delete_unit(drawn_tags[at])
    :put_recipe(at, version, drawn) => {
      steps = List.filled_by(drawn.size, i => StepBody {
        name: "Stage {version + i}",
        capabilities: drawn_capabilities(drawn[i].needs),
        volume_ml: 1 + drawn[i].extra_ml,
      })

      :put_recipe(drawn_recipes[at], RecipeBody { name: "Version {version}", steps })
    }
    :delete_recipe(at) => :delete_recipe(drawn_recipes[at])
    :restart => {
      kill()
      return start([])
    }
    :put_outage(at, first, last) => :put_outage(drawn_tags[at], march_days(first + 1, last + 1))
    :delete_outage(at) => :delete_outage(drawn_tags[at])
    :next_day => {
      modeled.day += 1
      return move_clock(24h)  // Unlike waiting, this lets no kept answer expire.
    }
  }

  edit_both(edit modeled, change)
}

// The same questions are asked after each action, so an answer that it should drop is always kept.
test "every reply agrees with a plain model, over drawn edits and questions" (
  first_units: [DrawnUnit; 4],
  first_steps: DrawnSteps,
  scales: [DrawnScale; 2],
  avoid: DrawnAvoid,
  pins: DrawnPins,
  actions: Actions,
) {
  set_time_limit(5m)
  var reads = [Read.units] + drawn_tags.map(tag => Read.unit(tag))
  for recipe in drawn_recipes {
    reads.push(:recipe(recipe))
    for scale in scales {
      question = Question { recipe, millionths: scale.millionths }
      reads.append([:trains(question), :sheet(question)])
    }
  }

  whole = Question { recipe: drawn_recipes[0], millionths: scales[0].millionths }
  avoiding = Question { ..whole, avoid: avoid.map(at => drawn_tags[at]) }
  pinning = Question { ..whole, pins: pins.map(((step, at)) => (step + 1, drawn_tags[at])) }
  both = Question { ..avoiding, pins: pinning.pins }
  reads.append([:trains(avoiding), :trains(pinning), :trains(both), :sheet(both)])
  for question in [whole, avoiding, pinning, both] {
    reads.append([
      :shortlist(question, 2),
      :shortlist(question, 100),
      :shortlist_sheet(question, 2),
    ])
  }

  with_server(() => {
    var modeled = model.Plant {}
    for at, unit in first_units { take_action(edit modeled, :put_unit(at, unit)) }

    for action in [Action.put_recipe(0, 0, first_steps)] + actions {
      take_action(edit modeled, action)
      for what in reads { expect shown_in(get(what.path())) == modeled.show(what) }
    }
  })
}
