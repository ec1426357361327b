// How the scenes call the server, and read its replies.
import csv
import json { Json }
import server/scenarios { Reply, TestClient, as_user }
import /src/main { admin_token }
import /src/model { Edit, OutageBody, RecipeBody, Shown, StepBody, UnitBody }

// ## Callers

pub fn with_token(name: Str, token: Str) -> TestClient {
  as_user(name).with_header("authorization", "Bearer {token}")
}

pub fn admin() -> TestClient { with_token("admin", admin_token) }

pub fn post_account(name: Str, role: Str) -> Reply {
  admin().post("/accounts", json.object().text("name", name).text("role", role).finish())
}

pub fn add_account(name: Str, role: Str) -> TestClient {
  id = post_account(name, role).int_at("id")
  with_token(name, admin().post("/accounts/{id}/token", "").text_at("token"))
}

// ## Edits

pub fn send_as(client: TestClient, change: Edit) -> Reply {
  match change {
    :put_unit(tag, unit) => client.put("/units/{tag}", json.encode(unit))
    :delete_unit(tag) => client.delete("/units/{tag}")
    :put_outage(tag, outage) => client.put("/units/{tag}/outage", json.encode(outage))
    :delete_outage(tag) => client.delete("/units/{tag}/outage")
    :put_recipe(tag, recipe) => client.put("/recipes/{tag}", json.encode(recipe))
    :delete_recipe(tag) => client.delete("/recipes/{tag}")
  }
}

pub fn send(change: Edit) -> Reply { send_as(admin(), change) }

pub fn unit_body(
  capabilities: List<Text>,
  min_ml: Int = 100,
  max_ml: Int = 1000,
  pipes: List<Text> = [],
) -> UnitBody {
  UnitBody { capabilities, min_volume_ml: min_ml, max_volume_ml: max_ml, connections: pipes }
}

pub fn put_unit(tag: Str, unit: UnitBody) -> Reply { send(:put_unit(tag, unit)) }

// A step that's named after the one capability that it needs.
pub fn step(capability: Str, volume_ml: Int = 500) -> StepBody {
  StepBody { name: capability, capabilities: [capability], volume_ml }
}

pub fn recipe_body(steps: List<StepBody>, name: Str = "Resin") -> RecipeBody {
  RecipeBody { name, steps }
}

pub fn put_recipe(tag: Str, steps: List<StepBody>) -> Reply {
  send(:put_recipe(tag, recipe_body(steps)))
}

pub const long_outage = OutageBody { from: "2020-01-01T00:00:00Z", until: "2099-01-01T00:00:00Z" }

pub fn march_days(first: Int, last: Int) -> OutageBody {
  OutageBody {
    from: "2027-03-{first.zero_pad(2)}T00:00:00Z",
    until: "2027-03-{(last + 1).zero_pad(2)}T00:00:00Z",
  }
}

pub fn put_outage(tag: Str, outage: OutageBody) -> Reply { send(:put_outage(tag, outage)) }

// ## Reads

pub fn get(path: Str) -> Reply { admin().get(path) }

pub fn connections(tag: Str) -> Text { get("/units/{tag}").json_at("connections") }

pub fn outage_of(tag: Str) -> OutageBody {
  json.decode_strict<OutageBody>(get("/units/{tag}").json_at("outage"))
}

pub fn has_outage(tag: Str) -> Bool {
  reply = get("/units/{tag}")
  expect reply.status() == 200
  reply.body.contains("outage")
}

// ## Questions

pub const train_routes: [Str] = ["trains", "trains.csv", "shortlist", "shortlist.csv"]

// Asks about a recipe, as in "resin/shortlist?scale=1". The functions that end in _in read a reply.
pub fn ask(question: Str) -> Reply { get("/recipes/{question}") }

pub fn expect_refused(target: Str, field: Str) {
  reply = ask(target)
  expect (target, reply.status(), reply.text_at("field")) == (target, 400, field)
}

data SeenTrain is Json { step_units: List<Text> }

// Each train as its steps' units, as in "R1 R1 F1".
pub fn trains_in(reply: Reply) -> List<Text> {
  json.decode<List<SeenTrain>>(reply.json_at("trains")).map(train => train.step_units.join(" "))
}

pub data RankedTrain is Json { step_units: List<Text>, capacity_ml: Int }
pub data RankedStep is Json { candidates: List<Text> }
pub data Ranked is Json { steps: List<RankedStep>, trains: List<RankedTrain>, more: Bool }

pub fn shortlist_in(reply: Reply) -> Ranked { json.decode<Ranked>(reply.body) }

// Each train as in "R-2 R-2 R-2 F-1 (3500)".
pub fn Ranked.spelled(self) -> List<Text> {
  @trains.map(train => "{train.step_units.join(" ")} ({train.capacity_ml})")
}

pub fn Ranked.candidates(self) -> List<Text> { @steps.map(each => each.candidates.join(" ")) }

pub fn rows_in(reply: Reply) -> List<List<Text>> { csv.rows(reply.body, ',') }

pub fn shown_in(reply: Reply) -> Shown {
  if reply.status() != 200 { return Shown { status: reply.status() } }
  is_sheet = reply.header("content-type").starts_with("text/csv")
  Shown { status: 200, body: if is_sheet { json.encode(rows_in(reply)) } else { reply.body } }
}
