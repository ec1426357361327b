// A plain model of the service, written from SPEC.md and NOTES.md. It shares no code with the
// service, keeps no answers, and finds trains by trying every way to give each step a unit.
import json { Json }

// ## What's sent and shown

pub data UnitBody {
  capabilities: List<Text>,
  min_volume_ml: Int,
  max_volume_ml: Int,
  connections: List<Text>,
}

pub UnitBody is Json

pub data OutageBody { from: Text, until: Text }
pub OutageBody is Json

pub data StepBody { name: Text, capabilities: List<Text>, volume_ml: Int }
pub StepBody is Json

pub data RecipeBody { name: Text, steps: List<StepBody> }
pub RecipeBody is Json

pub type Edit =
  | put_unit(Text, UnitBody)
  | delete_unit(Text)
  | put_outage(Text, OutageBody)
  | delete_outage(Text)
  | put_recipe(Text, RecipeBody)
  | delete_recipe(Text)

pub data Question {
  recipe: Text,
  millionths: Int,
  avoid: List<Text> = [],
  pins: List<(Int, Text)> = [],  // Steps count from 1.
}

pub fn Question.scale(self) -> Text {
  "{@millionths / 1_000_000}.{(@millionths % 1_000_000).zero_pad(6)}"
}

fn Question.query(self) -> Text {
  var query = "scale={@scale()}"
  if not @avoid.is_empty() { query.add("&avoid={@avoid.join(",")}") }
  if not @pins.is_empty() {
    query.add("&pin={@pins.map(((step, tag)) => "{step}:{tag}").join(",")}")
  }

  query
}

// A reply's status, and its body if that's 200. A sheet is given as its cells, in JSON.
pub data Shown { status: Int, body: Text = "" }

// ## The plant

pub data Plant {
  units: Map<Text, UnitBody> = Map(),  // Their own connections are ignored.
  pipes: Set<(Text, Text)> = Set(),    // Each is there in both directions.
  recipes: Map<Text, RecipeBody> = Map(),
  outages: Map<Text, OutageBody> = Map(),
  day: Int = 1,  // It's just after 09:00 on this day of March 2027.
}

// Times are compared as text, so this is only for those that are well formed.
fn Plant.is_in_service(self, tag: Text) -> Bool {
  outage = @outages.get(tag) else return true
  now = "2027-03-{@day.zero_pad(2)}T09:00:00Z"
  now < outage.from or outage.until <= now
}

// Returns the status that the edit should get.
pub fn Plant.apply(edit self, change: Edit) -> Int {
  match change {
    :put_unit(tag, unit) => {
      if unit.min_volume_ml > unit.max_volume_ml { return 400 }
      if unit.connections.any(other => other == tag or not @units.has(other)) { return 400 }
      existed = @remove_unit(tag)
      @units[tag] = unit
      for other in unit.connections { @pipes.extend([(tag, other), (other, tag)]) }

      if existed { 204 } else { 201 }
    }
    :delete_unit(tag) => {
      _ = @outages.swap_remove(tag)
      if @remove_unit(tag) { 204 } else { 404 }
    }
    :put_outage(tag, outage) => {
      if outage.until <= outage.from { return 400 }
      if not @units.has(tag) { return 404 }
      @outages[tag] = outage
      204
    }
    :delete_outage(tag) => {
      _ = @outages.swap_remove(tag)
      if @units.has(tag) { 204 } else { 404 }
    }
    :put_recipe(tag, recipe) => {
      existed = @recipes.has(tag)
      @recipes[tag] = recipe
      if existed { 204 } else { 201 }
    }
    :delete_recipe(tag) => if @recipes.swap_remove(tag) is none { 404 } else { 204 }
  }
}

fn Plant.remove_unit(edit self, tag: Str) -> Bool {
  @pipes.retain(((from, to)) => from != tag and to != tag)
  @units.swap_remove(tag) is not none
}

// ## Its trains

fn scaled_ml(step: StepBody, question: Question) -> Int {
  (step.volume_ml * question.millionths + 999_999) / 1_000_000
}

fn vessels(step_units: [Text]) -> List<Text> {
  var chain = copy step_units
  chain.dedup()
  chain
}

fn fits(unit: UnitBody, step: StepBody, question: Question) -> Bool {
  unit.min_volume_ml <= scaled_ml(step, question) <= unit.max_volume_ml
    and step.capabilities.all(needed => unit.capabilities.has(needed))
}

fn Plant.trains(self, steps: [StepBody], question: Question) -> List<List<Text>> {
  var ways: List<List<Text>> = [[]]
  for step in steps {
    fitting = @units.keys().filter(tag => fits(@units[tag], step, question) and @is_in_service(tag))
    ways = ways.flat_map(way => fitting.map(tag => way + [tag]))
  }

  ways.filter(way => @is_passable(vessels(way)) and question.keeps(way)).sorted()
}

fn Question.keeps(self, way: [Text]) -> Bool {
  not way.any(tag => @avoid.has(tag)) and @pins.all(((step, tag)) => way[step - 1] == tag)
}

// What's wrong with the question itself is refused before its recipe is looked for.
fn Plant.status_of(self, question: Question) -> Int {
  for (step, tag) in question.pins {
    if question.avoid.has(tag) or question.pins.count(pin => pin.0 == step) > 1 { return 400 }
  }

  recipe = @recipes.get(question.recipe) else return 404
  if not question.avoid.all(tag => @units.has(tag)) { return 400 }
  if not question.pins.all(((step, tag)) => 1 <= step <= recipe.steps.size and @units.has(tag)) {
    return 400
  }

  200
}

fn Plant.is_passable(self, chain: [Text]) -> Bool {
  for i in 1..chain.size {
    if not @pipes.has((chain[i - 1], chain[i])) { return false }
  }

  Set.of(chain).size == chain.size
}

// ## Its shortlist

fn transfers(way: [Text]) -> List<Int> {
  List.filled_by(way.size - 1, i => i + 1).filter(step => way[step] != way[step - 1])
}

fn Plant.capacity_ml(self, way: [Text]) -> Int {
  vessels(way).sum(tag => @units[tag].max_volume_ml)
}

// A train for every chain, best first.
fn Plant.ranked_trains(self, steps: [StepBody], question: Question) -> List<List<Text>> {
  var latest = Map<List<Text>, List<Text>>()
  for way in @trains(steps, question).sorted_by(way => transfers(way)) {
    latest[vessels(way)] = way
  }

  latest.values().sorted_by(way => (vessels(way).size, @capacity_ml(way), vessels(way)))
}

fn Plant.candidates(self, number: Int, step: StepBody, question: Question) -> List<Text> {
  @units.keys().sorted().filter(tag => {
    fits(@units[tag], step, question)
      and @is_in_service(tag)
      and not question.avoid.has(tag)
      and question.pins.all(pin => pin.0 != number or pin.1 == tag)
  })
}

// ## Its replies

// Something to GET.
pub type Read =
  | units
  | unit(Text)
  | recipe(Text)
  | trains(Question)
  | sheet(Question)
  | shortlist(Question, Int)  // The number is its limit.
  | shortlist_sheet(Question, Int)

pub fn Read.path(self) -> Text {
  match self {
    :units => "/units"
    :unit(tag) => "/units/{tag}"
    :recipe(tag) => "/recipes/{tag}"
    :trains(question) => "/recipes/{question.recipe}/trains?{question.query()}"
    :sheet(question) => "/recipes/{question.recipe}/trains.csv?{question.query()}"
    :shortlist(question, limit) =>
      "/recipes/{question.recipe}/shortlist?{question.query()}&limit={limit}"
    :shortlist_sheet(question, limit) =>
      "/recipes/{question.recipe}/shortlist.csv?{question.query()}&limit={limit}"
  }
}

pub fn Plant.show(self, what: Read) -> Shown {
  if what is :trains(question)
        | :sheet(question)
        | :shortlist(question, _)
        | :shortlist_sheet(question, _)
      and @status_of(question) != 200 {
    return Shown { status: @status_of(question) }
  }

  body = match what {
    :units => some(@units_json())
    :unit(tag) => @unit_json(tag)
    :recipe(tag) => @recipe_json(tag)
    :trains(question) => @trains_json(question)
    :sheet(question) => @sheet_cells(question)
    :shortlist(question, limit) => @shortlist_json(question, limit)
    :shortlist_sheet(question, limit) => @shortlist_cells(question, limit)
  }

  Shown { status: 200, body: body else return Shown { status: 404 } }
}

// They all fit on one page.
fn Plant.units_json(self) -> Text {
  items = @units.keys().sorted().filter_map(tag => @unit_json(tag))
  "\{\"items\":[{items.join(",")}]\}"
}

fn Plant.unit_json(self, tag: Text) -> Text? {
  unit = try @units.get(tag)
  var shown = json.object()
    .put("tag", tag)
    .put("capabilities", unit.capabilities)
    .put("min_volume_ml", unit.min_volume_ml)
    .put("max_volume_ml", unit.max_volume_ml)
    .put("connections", @units.keys().filter(other => @pipes.has((tag, other))).sorted())
  if @outages.get(tag) is some(outage) { shown = shown.put("outage", outage) }
  shown.finish()
}

fn Plant.recipe_json(self, tag: Text) -> Text? {
  recipe = try @recipes.get(tag)
  json.object().put("tag", tag).put("name", recipe.name).put("steps", recipe.steps).finish()
}

data ShownStep is Json { name: Text, volume_ml: Int }
data ShownTrain is Json { units: List<Text>, step_units: List<Text> }

fn Plant.trains_json(self, question: Question) -> Text? {
  recipe = try @recipes.get(question.recipe)
  steps =
    recipe.steps.map(step => ShownStep { name: step.name, volume_ml: scaled_ml(step, question) })
  trains =
    @trains(recipe.steps, question).map(way => ShownTrain { units: vessels(way), step_units: way })
  json.object()
    .put("recipe", question.recipe)
    .put("scale", json.decode<json.RawJson>(question.scale()))
    .put("steps", steps)
    .put("trains", trains)
    .finish()
}

data ShortlistStep is Json { name: Text, volume_ml: Int, candidates: List<Text> }
data ShortlistTrain is Json { units: List<Text>, step_units: List<Text>, capacity_ml: Int }

fn Plant.shortlist_json(self, question: Question, limit: Int) -> Text? {
  recipe = try @recipes.get(question.recipe)
  steps = List.filled_by(recipe.steps.size, i => ShortlistStep {
    name: recipe.steps[i].name,
    volume_ml: scaled_ml(recipe.steps[i], question),
    candidates: @candidates(i + 1, recipe.steps[i], question),
  })

  ranked = @ranked_trains(recipe.steps, question)
  trains = ranked.first_items(limit).map(way => ShortlistTrain {
    units: vessels(way),
    step_units: way,
    capacity_ml: @capacity_ml(way),
  })

  json.object()
    .put("recipe", question.recipe)
    .put("scale", json.decode<json.RawJson>(question.scale()))
    .put("steps", steps)
    .put("trains", trains)
    .put("more", ranked.size > limit)
    .finish()
}

fn step_headings(steps: [StepBody], question: Question) -> List<Text> {
  List.filled_by(
    steps.size,
    i => "Step {i + 1}: {steps[i].name} ({scaled_ml(steps[i], question)} mL)",
  )
}

// These two are only for tags that need no ' before them.
fn Plant.sheet_cells(self, question: Question) -> Text? {
  recipe = try @recipes.get(question.recipe)
  var rows: List<List<Text>> = [["Train"] + step_headings(recipe.steps, question)]
  for i, way in @trains(recipe.steps, question) { rows.push(["{i + 1}"] + way) }

  json.encode(rows)
}

fn Plant.shortlist_cells(self, question: Question, limit: Int) -> Text? {
  recipe = try @recipes.get(question.recipe)
  var rows: List<List<Text>> = [
    ["Train", "Vessels", "Capacity (mL)"] + step_headings(recipe.steps, question),
  ]
  for i, way in @ranked_trains(recipe.steps, question).first_items(limit) {
    rows.push(["{i + 1}", "{vessels(way).size}", "{@capacity_ml(way)}"] + way)
  }

  json.encode(rows)
}
