// The routes that answer which trains can run a scaled recipe.
import error
import json
import server/db { Tx }
import server/http
import server/verbs { Verbs }
import ./access { Bearer, Plant, Viewer }
import ./answers { Listing, Shortlist }
import ./kept_answers { Question }
import ./outages
import ./parameters { Asked, Common, Limited }
import ./plant { Tag }
import ./recipes
import ./search { TooLarge }
import ./spreadsheets
import ./units

pub fn add_routes(edit router: http.Router<Bearer>) {
  // The limits in src/answers.stet allow a search and a reply more than the usual time.
  router.with(http.Options { cpu: 5s }, group => {
    group.query("GET /recipes/:tag/trains", list_trains)
    group.query("GET /recipes/:tag/trains.csv", export_trains)
  })

  // A shortlist may take several searches.
  router.with(http.Options { cpu: 10s }, group => {
    group.query("GET /recipes/:tag/shortlist", show_shortlist)
    group.query("GET /recipes/:tag/shortlist.csv", export_shortlist)
  })
}

fn list_trains(
  viewer: Viewer,
  edit tx: Tx,
  tag: Tag,
  common: Common,
  request: http.Request,
) -> http.Response {
  respond(edit tx, viewer.plant, tag, parameters.for_full_list(request, common), :json)
}

fn export_trains(
  viewer: Viewer,
  edit tx: Tx,
  tag: Tag,
  common: Common,
  request: http.Request,
) -> http.Response {
  respond(edit tx, viewer.plant, tag, parameters.for_full_list(request, common), :sheet)
}

fn show_shortlist(
  viewer: Viewer,
  edit tx: Tx,
  tag: Tag,
  common: Common,
  limited: Limited,
  request: http.Request,
) -> http.Response {
  respond(edit tx, viewer.plant, tag, parameters.for_shortlist(request, common, limited), :json)
}

fn export_shortlist(
  viewer: Viewer,
  edit tx: Tx,
  tag: Tag,
  common: Common,
  limited: Limited,
  request: http.Request,
) -> http.Response {
  respond(edit tx, viewer.plant, tag, parameters.for_shortlist(request, common, limited), :sheet)
}

// ## Answering

type Form = json | sheet

fn respond(edit tx: Tx, plant: Plant, tag: Tag, asked: Asked, form: Form) -> http.Response {
  question = question_for(edit tx, plant, tag, asked)
  match (kept_answers.answer_to(edit tx, plant, question), form) {
    (:found(found), :json) =>
      http.json(200, json.encode(answers.listing(question.recipe, asked.scale, found)))
    (:found(found), :sheet) => spreadsheets.full_list(question.recipe, asked.scale, found)
    (:shortlisted(best), :json) =>
      http.json(200, json.encode(answers.shortlist(question.recipe, asked.scale, best)))
    (:shortlisted(best), :sheet) => spreadsheets.shortlist(question.recipe, asked.scale, best)
    (:refused(reason), _) => fail refusal(reason)
  }
}

fn question_for(edit tx: Tx, plant: Plant, tag: Tag, asked: Asked) -> Question {
  claim if succeeds {
    any outages.out_of_service(_, owner) returned found {
      owner == plant and every unit in found { result.narrowing.avoided.has(unit) }
    }
  }

  narrowing = asked.narrowing
  recipe = recipes.load(edit tx, plant, tag)
  existing = units.existing(edit tx, plant, narrowing.avoided.keys() + narrowing.pins.values())
  parameters.refuse_missing(narrowing, recipe.steps.size, existing)

  // These are added after the checks, since it's no error to pin one.
  unavailable = outages.out_of_service(edit tx, plant)
  Question {
    recipe,
    scale: asked.scale,
    narrowing: narrowing.also_avoiding(unavailable),
    wanted: asked.wanted,
  }
}

fn refusal(reason: TooLarge) -> error.Error {
  match reason {
    :too_many_trains => error.new(422, "there are too many trains to list", code: "too_many_trains")
    :search_too_long =>
      error.new(422, "there are too many routes to search", code: "search_too_long")
  }
}

pub proof fn a_listing_reads_back(listing: Listing) {
  claim json.try_decode<Listing>(json.encode(listing)) == listing
}

pub proof fn a_shortlist_reads_back(shortlist: Shortlist) {
  claim json.try_decode<Shortlist>(json.encode(shortlist)) == shortlist
}
