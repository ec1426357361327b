// The routes that answer which trains can run a scaled recipe.
import csv
import error
import json { Json }
import server/cached
import server/db { Tx }
import server/http
import server/sheets
import server/verbs { Verbs }
import ./access { Plant, Viewer }
import ./fit { Scale }
import ./plant { Name, Recipe, Tag }
import ./recipes
import ./search { TooLarge, Train }
import ./units

pub fn add_routes(edit router: http.Router<Text>) {
  // The search and the reply are bounded by the limits below, which need more than the usual time.
  router.with(http.Options { cpu: 5s }, group => {
    group.query("GET /recipes/:tag/trains", list_trains)
    group.query("GET /recipes/:tag/trains.csv", export_trains)
  })
}

// ## Working out answers, and keeping them

const max_steps_in_answer = 500_000  // Its trains times the recipe's steps.
const max_tries = 100_000_000

// A train's numbers are positions in `unit_tags`.
data Found { unit_tags: List<Tag>, trains: List<Train> }

fn Found.tags_of(self, positions: [Size]) -> List<Tag> { positions.map(at => @unit_tags[at]) }

// A refusal is kept too, since it takes the longest to reach.
type Answer = found(Found) | refused(TooLarge)
Answer is Json

// The question holds the whole recipe, and not just its tag. So once a recipe is edited, nobody can
// ask what its old answers answered, and other recipes keep theirs.
data Question is Json { recipe: Recipe, scale: Scale }

Question is cached.Question<Plant> {
  name = "trains"
  ttl = 1h
  ends_at_changes = false  // Only `drop_answers` ends them early.

  fn answer(self, plant: Plant, edit tx: Tx) -> Answer {
    all_units = units.load_all(edit tx, plant)
    limits = search.Limits { trains: max_steps_in_answer / @recipe.steps.size, tries: max_tries }
    trains = search.find_trains(all_units, @recipe.steps, @scale, limits) catch e {
      return :refused(e)
    }

    :found(Found { unit_tags: all_units.map(unit => unit.tag), trains })
  }
}

// Drops every answer when `tx` commits, on every copy of the server. A change to a unit touches
// them all, since it can also make new trains for an answer that never named that unit.
pub fn drop_answers(edit tx: Tx, plant: Plant) { cached.forget<Question, Plant>(edit tx, plant) }

fn trains_for(edit tx: Tx, plant: Plant, recipe: Recipe, scale: Scale) -> Found {
  match cached.get(edit tx, plant, Question { recipe, scale }) {
    :found(found) => found
    :refused(reason) => fail refusal(reason)
  }
}

fn refusal(reason: TooLarge) -> error.Error {
  match reason {
    :too_many_trains => error.new(422, "there are too many trains to list", code: "too_many_trains")
    :search_too_long =>
      error.new(422, "there are too many routes to search", code: "search_too_long")
  }
}

// ## As JSON

data Scaled is http.Query { scale: Scale }

data ScaledStep { name: Name, volume_ml: Int }

data ListedTrain {
  units: List<Tag>,       // The vessels, in the order that the batch goes through them.
  step_units: List<Tag>,  // The one that each step runs in.
}

data Listing is Json {
  recipe: Tag,
  scale: Scale,
  steps: List<ScaledStep>,
  trains: List<ListedTrain>,
}

fn scaled_steps(recipe: Recipe, scale: Scale) -> List<ScaledStep> {
  recipe.steps.map(step => ScaledStep {
    name: step.name,
    volume_ml: fit.scaled_volume_ml(step.volume_ml, scale),
  })
}

fn list_trains(viewer: Viewer, edit tx: Tx, tag: Tag, asked: Scaled) -> Listing {
  recipe = recipes.load(edit tx, viewer.plant, tag)
  found = trains_for(edit tx, viewer.plant, recipe, asked.scale)
  trains = found.trains.map(train => ListedTrain {
    units: found.tags_of(search.vessels(train)),
    step_units: found.tags_of(train),
  })

  Listing { recipe: tag, scale: asked.scale, steps: scaled_steps(recipe, asked.scale), trains }
}

// ## As CSV

// The sheet has a row for each train, and a column for each step.
fn export_trains(viewer: Viewer, edit tx: Tx, tag: Tag, asked: Scaled) -> http.Response {
  recipe = recipes.load(edit tx, viewer.plant, tag)
  found = trains_for(edit tx, viewer.plant, recipe, asked.scale)

  var sheet = csv.Writer.for_people(',', List.filled(1 + recipe.steps.size, csv.ColumnFormat.words))
  sheet.write_cell("Train")
  for index, step in scaled_steps(recipe, asked.scale) {
    sheet.write_cell("Step {index + 1}: {step.name} ({step.volume_ml} mL)")
  }

  sheet.end_row()
  for index, train in found.trains {
    sheet.write_cell("{index + 1}")
    for unit in found.tags_of(train) { sheet.write_cell(unit) }

    sheet.end_row()
  }

  sheets.download("{tag}-x{asked.scale.text().without_trailing_zeros()}-trains.csv", sheet)
}
