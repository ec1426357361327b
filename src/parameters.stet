// Reads the query string of a question about trains. Each refusal is a 400 that names a parameter.
import format
import url
import server/http
import ./answers { Limit }
import ./fit { Narrowing, Scale }
import ./kept_answers { Wanted }
import ./plant { Tag }
import ./refusals { bad_field }

// Every question takes these, and a shortlist takes a limit too.
pub data Common { scale: Scale, avoid: Text = "", pin: Text = "" }
pub Common is http.Query

pub data Limited { limit: Limit = 10 }
pub Limited is http.Query

const common_names = format.names_of<Common, http.InQuery>()
const shortlist_names = common_names + format.names_of<Limited, http.InQuery>()

// What a request asks for. Its narrowing hasn't been checked against the plant or the recipe yet.
pub data Asked { scale: Scale, narrowing: Narrowing, wanted: Wanted }

pub fn for_full_list(request: http.Request, common: Common) -> Asked {
  refuse_all_but(common_names, request)
  common.asking_for(:every_train)
}

pub fn for_shortlist(request: http.Request, common: Common, limited: Limited) -> Asked {
  refuse_all_but(shortlist_names, request)
  common.asking_for(:best(limited.limit))
}

fn Common.asking_for(self, wanted: Wanted) -> Asked {
  Asked { scale: @scale, narrowing: parse_narrowing(@avoid, @pin), wanted }
}

// The library would ignore the others, and then a misspelt `avoid` would book a busy unit.
fn refuse_all_but(known: [Str], request: http.Request) {
  (_, query) = request.target().cut('?')
  for parameter in url.parse_query(query else return) {
    if not known.has(parameter.name) { fail bad_field(parameter.name, "isn't a parameter here") }
  }
}

// Reads values such as "R-1,F-2" and "2:R-1,4:F-1". However one narrowing is spelled, its entries
// come out in the same order, so that it has one kept answer.
fn parse_narrowing(avoid: Str, pin: Str) -> Narrowing {
  avoided = Set.of(items(avoid).map(parse_avoided).sorted())
  var pins = Map<Int, Tag>()
  for (step, tag) in items(pin).map(parse_pin).sorted() {
    if pins.has(step) { fail bad_field("pin", "names a step twice") }
    if avoided.has(tag) { fail bad_field("pin", "names an avoided unit") }
    pins[step] = tag
  }

  Narrowing { avoided, pins }
}

fn items(value: Str) -> List<Str> {
  if value.is_empty() { [] } else { value.split(',').list() }
}

fn parse_avoided(item: Str) -> Tag {
  Tag.of(item) else fail bad_field("avoid", "must be units' tags, as in R-1,F-2")
}

// A user counts steps from 1, and a Narrowing from 0.
fn parse_pin(item: Str) -> (Int, Tag) {
  (before, after) = item.cut(':')
  if before.bytes.parse_digits(10) is some(number)
      and after is some(unit)
      and Tag.of(unit) is some(tag) {
    return (number - 1, tag)
  }

  fail bad_field("pin", "must be steps with their units' tags, as in 2:R-1,4:F-1")
}

// `existing` has those of the narrowing's units that the plant has.
pub fn refuse_missing(narrowed: Narrowing, step_count: Size, existing: Set<Tag>) {
  if not existing.has_all(narrowed.avoided) {
    fail bad_field("avoid", "names a unit that doesn't exist")
  }

  for step, tag in narrowed.pins {
    if not (0 <= step < step_count) { fail bad_field("pin", "names a step that the recipe lacks") }
    if not existing.has(tag) { fail bad_field("pin", "names a unit that doesn't exist") }
  }
}
