// The routes that answer which trains can run a scaled recipe.
import csv
import error
import json { Json }
import server/cached
import server/db { Tx }
import server/http
import server/sheets
import server/verbs { Verbs }
import ./access { Bearer, Plant, Viewer }
import ./answers { Answer, Found, Limit, Listing, Shortlist, Shortlisted }
import ./fit { Batch, Narrowing, Scale }
import ./outages
import ./parameters
import ./plant { Recipe, Tag }
import ./recipes
import ./search { TooLarge }
import ./units

pub fn add_routes(edit router: http.Router<Bearer>) {
  // The limits in src/answers.stet allow a search and a reply more than the usual time.
  router.with(http.Options { cpu: 5s }, group => {
    group.query("GET /recipes/:tag/trains", list_trains)
    group.query("GET /recipes/:tag/trains.csv", export_trains)
  })

  // A shortlist may take several searches.
  router.with(http.Options { cpu: 10s }, group => {
    group.query("GET /recipes/:tag/shortlist", show_shortlist)
    group.query("GET /recipes/:tag/shortlist.csv", export_shortlist)
  })
}

// ## Keeping answers

// The question holds the whole recipe, and not just its tag. So once a recipe is edited, nobody can
// ask what its old answers answered, and other recipes keep theirs.
//
// In the same way, its narrowing avoids the units that are out of service. Nothing is written when
// an outage begins or ends, so nothing could drop an answer that read the outages itself.
//
// Shortlists share the full lists' cache, so that a copy of the server that's too old to know of
// them still drops them.
data Question is Json {
  recipe: Recipe,
  scale: Scale,
  narrowing: Narrowing,
  limit: Limit? = none,  // It's none for the full list.
}

Question is cached.Question<Plant> {
  name = "trains"
  ttl = 1h
  ends_at_changes = false  // Only `drop_answers` ends them early.

  fn answer(self, plant: Plant, edit tx: Tx) -> Answer {
    batch = Batch { steps: @recipe.steps, scale: @scale, narrowing: @narrowing }
    all_units = units.load_all(edit tx, plant)
    limit = @limit else return answers.work_out(all_units, batch)
    answers.work_out_shortlist(all_units, batch, limit)
  }
}

// The cache keeps both as JSON, so nothing may be lost in writing them.
pub proof fn different_questions_have_different_keys(a: Question, b: Question) {
  claim if json.encode(a) == json.encode(b) {
    json.try_decode<Question>(json.encode(a)) == a and a == b
  }
}

pub proof fn a_kept_answer_reads_back(answer: Answer) {
  claim json.try_decode<Answer>(json.encode(answer)) == answer
}

// Drops every answer when `tx` commits, on every copy of the server. A change to a unit touches
// them all, since it can also make new trains for an answer that never named that unit.
pub fn drop_answers(edit tx: Tx, plant: Plant) {
  claim any cached.forget<Question, Plant>(_, owner) returned _ { owner == plant }

  cached.forget<Question, Plant>(edit tx, plant)
}

fn trains_for(edit tx: Tx, plant: Plant, question: Question) -> Found {
  match cached.get(edit tx, plant, question) {
    :found(found) => found
    :shortlisted(_) => panic("a question with no limit gets the full list")
    :refused(reason) => fail refusal(reason)
  }
}

fn shortlist_for(edit tx: Tx, plant: Plant, question: Question, limit: Limit) -> Shortlisted {
  match cached.get(edit tx, plant, Question { ..question, limit }) {
    :found(_) => panic("a question with a limit gets a shortlist")
    :shortlisted(best) => best
    :refused(reason) => fail refusal(reason)
  }
}

fn refusal(reason: TooLarge) -> error.Error {
  match reason {
    :too_many_trains => error.new(422, "there are too many trains to list", code: "too_many_trains")
    :search_too_long =>
      error.new(422, "there are too many routes to search", code: "search_too_long")
  }
}

// ## Reading a question

data Asked is http.Query { scale: Scale, avoid: Text = "", pin: Text = "" }
data Limited is http.Query { limit: Limit = 10 }

const list_parameters: [Str] = ["scale", "avoid", "pin"]
const shortlist_parameters: [Str] = ["scale", "avoid", "pin", "limit"]

fn Asked.question(self, edit tx: Tx, plant: Plant, tag: Tag) -> Question {
  claim if succeeds {
    any outages.out_of_service(_, owner) returned found {
      owner == plant and every unit in found { result.narrowing.avoided.has(unit) }
    }
  }

  narrowing = parameters.narrowing(@avoid, @pin)
  recipe = recipes.load(edit tx, plant, tag)
  existing = units.existing(edit tx, plant, narrowing.avoided.keys() + narrowing.pins.values())
  parameters.refuse_missing(narrowing, recipe.steps.size, existing)

  // These are added after the checks, since it's no error to pin one.
  unavailable = outages.out_of_service(edit tx, plant)
  Question { recipe, scale: @scale, narrowing: narrowing.also_avoiding(unavailable) }
}

// ## As JSON

fn list_trains(
  viewer: Viewer,
  edit tx: Tx,
  tag: Tag,
  asked: Asked,
  request: http.Request,
) -> Listing {
  parameters.refuse_all_but(list_parameters, request)
  question = asked.question(edit tx, viewer.plant, tag)
  found = trains_for(edit tx, viewer.plant, question)
  answers.listing(question.recipe, asked.scale, found)
}

pub proof fn a_listing_reads_back(listing: Listing) {
  claim json.try_decode<Listing>(json.encode(listing)) == listing
}

fn show_shortlist(
  viewer: Viewer,
  edit tx: Tx,
  tag: Tag,
  asked: Asked,
  limited: Limited,
  request: http.Request,
) -> Shortlist {
  parameters.refuse_all_but(shortlist_parameters, request)
  question = asked.question(edit tx, viewer.plant, tag)
  best = shortlist_for(edit tx, viewer.plant, question, limited.limit)
  answers.shortlist(question.recipe, asked.scale, best)
}

pub proof fn a_shortlist_reads_back(shortlist: Shortlist) {
  claim json.try_decode<Shortlist>(json.encode(shortlist)) == shortlist
}

// ## As CSV

fn export_trains(
  viewer: Viewer,
  edit tx: Tx,
  tag: Tag,
  asked: Asked,
  request: http.Request,
) -> http.Response {
  parameters.refuse_all_but(list_parameters, request)
  question = asked.question(edit tx, viewer.plant, tag)
  found = trains_for(edit tx, viewer.plant, question)
  download(question, "trains", found, [])
}

fn export_shortlist(
  viewer: Viewer,
  edit tx: Tx,
  tag: Tag,
  asked: Asked,
  limited: Limited,
  request: http.Request,
) -> http.Response {
  parameters.refuse_all_but(shortlist_parameters, request)
  question = asked.question(edit tx, viewer.plant, tag)
  best = shortlist_for(edit tx, viewer.plant, question, limited.limit)
  download(question, "shortlist", best.found, [
    Figures {
      heading: "Vessels",
      values: best.found.trains.map(train => search.vessels(train).size),
    },
    Figures { heading: "Capacity (mL)", values: best.capacities_ml },
  ])
}

// A column that has a number for each train.
data Figures { heading: Text, values: List<Int> }

// The sheet has a row for each train. Its columns are the figures, and then one for each step.
fn download(question: Question, kind: Str, found: Found, figures: [Figures]) -> http.Response {
  var sheet = csv.Writer.for_people(',')
  sheet.write_cell("Train")
  for column in figures { sheet.write_cell(column.heading) }

  for index, step in answers.scaled_steps(question.recipe, question.scale) {
    sheet.write_cell("Step {index + 1}: {step.name} ({step.volume_ml} mL)")
  }

  sheet.end_row()
  number_formats = List.filled(1 + figures.size, csv.ColumnFormat.general)
  tag_formats = found.unit_tags.map(tag_format)
  for index, train in found.trains {
    numbers: List<Text> = ["{index + 1}"] + figures.map(column => "{column.values[index]}")

    // This is the writer's only call that takes a format for each cell, and not for a whole column.
    sheet.write_row_with_nulls(
      numbers + found.tags_of(train),
      nulls: [],
      kinds: copy number_formats + train.map(unit => tag_formats[unit]),
    )
  }

  scale = question.scale.text()
  sheets.download("{question.recipe.tag}-x{scale.without_trailing_zeros()}-{kind}.csv", sheet)
}

// :words doesn't mark a tag that would be shown as a date. :codes does, but it also marks ordinary
// tags such as R-101, so it's only used for a tag that needs it.
fn tag_format(tag: Tag) -> csv.ColumnFormat {
  if looks_like_a_date(tag) { :codes } else { :words }
}

const months: Str =
  "january february march april may june july august september october november december"

const digits_and_hyphens = ascii_set("0123456789-")

// A month's name, or at least three letters of it, with a number, as in SEP-1 or 2DEC.
fn looks_like_a_date(tag: Tag) -> Bool {
  word = tag.trim_chars(digits_and_hyphens).lower_ascii()
  word.size >= 3
    and months.words().any(month => month.starts_with(word))
    and tag.bytes.any(c => c.is_digit())
}
