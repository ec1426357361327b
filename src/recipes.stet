// The routes for master recipes. A recipe and its steps are changed together, as one locked group.
import error
import json { Json }
import sql { Row }
import server/db { Page, Tx }
import server/db_group
import server/http
import server/owned
import server/verbs { Verbs }
import ./access { Bearer, Editor, Plant, Viewer }
import ./plant { Capabilities, Name, Recipe, Step, StepVolume, Steps, Tag }

pub fn add_routes(edit router: http.Router<Bearer>) {
  router.query("GET /recipes", list_recipes)
  router.query("GET /recipes/:tag", show_recipe)
  router.change("PUT /recipes/:tag", put_recipe)
  router.change("DELETE /recipes/:tag", delete_recipe)
}

// A group can't hold an array column, so a step's capabilities are kept as JSON.
data StepRow is Row { name: Name, capabilities: json.AsText<Capabilities>, volume_ml: StepVolume }

fn StepRow.from_step(step: Step) -> StepRow {
  StepRow {
    name: step.name,
    capabilities: json.AsText(step.capabilities),
    volume_ml: step.volume_ml,
  }
}

fn StepRow.step(self) -> Step {
  Step { name: @name, capabilities: @capabilities.value, volume_ml: @volume_ml }
}

// ## Reading

data Summary is Json, Row { tag: Tag, name: Name }

fn list_recipes(viewer: Viewer, edit tx: Tx, paging: owned.Wanted<100>) -> Page<Summary> {
  tx.page<Summary>(access.recipes(viewer.plant), "tag", paging.page())
}

fn show_recipe(viewer: Viewer, edit tx: Tx, tag: Tag) -> Recipe { load(edit tx, viewer.plant, tag) }

// Fails with 404 if there's no such recipe.
pub fn load(edit tx: Tx, plant: Plant, tag: Tag) -> Recipe {
  name = error.found(tx.one<Name>("select name from {access.recipes(plant)} where tag = {tag}"))
  rows = tx.all<StepRow>("""
    select name, capabilities, volume_ml from {access.recipe_steps(plant)}
    where recipe_tag = {tag} order by position
    """)

  steps = Steps.of(rows.map(StepRow.step)) else panic("a recipe is saved with 1 to 100 steps")
  Recipe { tag, name, steps }
}

// ## Changing

data Heading is Row { name: Name }

// A step's key is its position, counted from 1.
data Group { heading: Heading? = none, steps: Map<Int, StepRow> = Map() }

fn Group.tables(edit self, edit tables: db_group.Tables) {
  tables.row("recipe (plant_id, tag)", edit @heading)
  tables.rows("recipe_step (plant_id, recipe_tag, position)", edit @steps)
}

// A recipe has steps, with no gaps between them, and there are no steps without a recipe.
fn Group.is_whole(self) -> Bool {
  (@heading is none) == @steps.is_empty()
    and @steps.all((position, _) => 1 <= position <= @steps.size)
}

// Makes `wanted` all that's stored under `tag`. Returns whether there was a recipe before.
fn replace_group(edit tx: Tx, editor: Editor, tag: Tag, wanted: Group) -> Bool {
  key = access.recipe_to_edit(editor, tag)
  (existed, _) = db_group.update(edit tx, key, Group {}, Group.tables, Group.is_whole, group => {
    replace(edit group, wanted).heading is not none
  })

  existed
}

data RecipeBody is Json { name: Name, steps: Steps }

fn put_recipe(editor: Editor, edit tx: Tx, tag: Tag, body: RecipeBody) -> http.Response {
  var wanted = Group { heading: Heading { name: body.name } }
  for index, step in body.steps { wanted.steps[index + 1] = StepRow.from_step(step) }

  existed = replace_group(edit tx, editor, tag, wanted)
  http.empty(if existed { 204 } else { 201 })
}

fn delete_recipe(editor: Editor, edit tx: Tx, tag: Tag) {
  if not replace_group(edit tx, editor, tag, Group {}) { fail error.not_found() }
}
