// These tests run the real server beside an empty database, on a simulated network and clock.
import csv
import json { Json }
import keys { FakeKeys }
import sql
import tasks
import time
import server/access_test { Customer }
import server/db { Schema }
import server/scenarios { Reply, TestClient, anonymous, as_user, kill, move_clock, start, wait }
import server/test_db
import ./model { Edit, OutageBody, Question, Read, RecipeBody, Shown, StepBody, UnitBody }

with scenarios

const admin_token: Str = "the admin's token for tests"

// The test database accepts any client, so its password is empty.
with Keys, KeyChecks =
  FakeKeys.with_keys([("DATABASE_URL", "".bytes), ("ADMIN_TOKEN", admin_token.bytes)])

fn with_server(scene: fn()) { test_db.run(main, database.Migrations.steps, scene) }

// Starts the server on a database that has these rows already.
fn with_rows(inserts: [Sql], scene: fn()) {
  test_db.run(main, database.Migrations.steps, inserts: inserts, scene)
}

// Starts it on a database that an older build made, and that has these rows.
fn after_upgrading(build: Size, inserts: [Sql], scene: fn()) {
  test_db.run(main, database.Migrations.steps[..build], inserts: inserts, scene)
}

fn with_token(name: Str, token: Str) -> TestClient {
  as_user(name).with_header("authorization", "Bearer {token}")
}

fn admin() -> TestClient { with_token("admin", admin_token) }

fn add_account(name: Str, role: Str) -> TestClient {
  body = json.object().text("name", name).text("role", role).finish()
  id = admin().post("/accounts", body).int_at("id")
  with_token(name, admin().post("/accounts/{id}/token", "").text_at("token"))
}

fn get(path: Str) -> Reply { admin().get(path) }

// Asks about a recipe, as in "resin/shortlist?scale=1". The functions that end in _in read a reply.
fn ask(question: Str) -> Reply { get("/recipes/{question}") }

fn rows_in(reply: Reply) -> List<List<Text>> { csv.rows(reply.body, ',') }

fn send_as(client: TestClient, change: Edit) -> Reply {
  match change {
    :put_unit(tag, unit) => client.put("/units/{tag}", json.encode(unit))
    :delete_unit(tag) => client.delete("/units/{tag}")
    :put_outage(tag, outage) => client.put("/units/{tag}/outage", json.encode(outage))
    :delete_outage(tag) => client.delete("/units/{tag}/outage")
    :put_recipe(tag, recipe) => client.put("/recipes/{tag}", json.encode(recipe))
    :delete_recipe(tag) => client.delete("/recipes/{tag}")
  }
}

fn send(change: Edit) -> Reply { send_as(admin(), change) }

fn unit_body(
  capabilities: List<Text>,
  min_ml: Int = 100,
  max_ml: Int = 1000,
  pipes: List<Text> = [],
) -> UnitBody {
  UnitBody { capabilities, min_volume_ml: min_ml, max_volume_ml: max_ml, connections: pipes }
}

fn put_unit(tag: Str, unit: UnitBody) -> Reply { send(:put_unit(tag, unit)) }

// A step that's named after the one capability that it needs.
fn step(capability: Str, volume_ml: Int = 500) -> StepBody {
  StepBody { name: capability, capabilities: [capability], volume_ml }
}

fn recipe_body(steps: List<StepBody>, name: Str = "Resin") -> RecipeBody {
  RecipeBody { name, steps }
}

fn put_recipe(tag: Str, steps: List<StepBody>) -> Reply {
  send(:put_recipe(tag, recipe_body(steps)))
}

const long_outage = OutageBody { from: "2020-01-01T00:00:00Z", until: "2099-01-01T00:00:00Z" }

fn put_outage(tag: Str, outage: OutageBody) -> Reply { send(:put_outage(tag, outage)) }

// ## Accounts

test "only the admin hands out tokens, and a new token ends the last one" {
  with_server(() => {
    ann = add_account("ann", "engineer")
    expect send_as(ann, :put_unit("R1", unit_body([]))).status() == 201
    expect ann.post("/accounts", `{"name":"bo","role":"admin"}`).status() == 403
    expect ann.post("/accounts/2/token", "").status() == 403
    expect admin().post("/accounts/2/token", "").status() == 201
    expect send_as(ann, :put_unit("R1", unit_body([]))).status() == 401
  })
}

test "the first admin isn't given a second token, since that couldn't end ADMIN_TOKEN" {
  with_server(() => {
    refused = admin().post("/accounts/1/token", "")
    expect refused.status() == 409 and refused.text_at("code") == "token_is_a_setting"
  })
}

test "an upgrade ends a token that was stored for the first admin, and nobody else's" {
  inserts: List<Sql> = [
    "update account set token_hash = sha256('first')",
    "insert into account values (2, 1, 'bo', 'admin', sha256('second'))",
  ]

  after_upgrading(before_one_admin_token, inserts, () => {
    expect with_token("first", "first").get("/units").status() == 401
    expect with_token("second", "second").get("/units").status() == 200
    expect get("/units").status() == 200
    expect not is_accepted("update account set token_hash = sha256('first') where id = 1")
  })
}

test "each account has just one token that works, whichever are replaced" {
  set_time_limit(2m)
  ids = [each(1..=4), each(1..=4)]
  with_server(() => {
    // Account 1 is the first. Each list has that account's tokens, with the newest last.
    var holders: List<List<TestClient>> = [[admin()]]
    for role in ["scheduler", "engineer", "admin"] { holders.push([add_account(role, role)]) }

    for id in ids {
      reply = admin().post("/accounts/{id}/token", "")
      if id > 1 { expect reply.status() == 201 }
      if reply.status() == 201 {
        holders[id - 1].push(with_token("new", reply.text_at("token")))
      }

      for clients in holders {
        expect clients.map(client => client.get("/units").status())
          == List.filled(clients.size - 1, 401) + [200]
      }
    }
  })
}

test "a stolen token can't make an account once it has been replaced" {
  with_server(() => {
    thief = add_account("bo", "admin").with_slow_body(1s)
    _ = tasks.all(
      () => expect thief.post("/accounts", `{"name":"eve","role":"admin"}`).status() == 401,
      () => {
        wait(500ms)
        expect admin().post("/accounts/2/token", "").status() == 201
      },
    )

    expect test_db.rows("select name from account order by id") == [["admin"], ["bo"]]
  })
}

fn everything_stored() -> List<List<Text?>> {
  test_db.rows("""
    select account::text from account
    union all select unit::text from unit
    union all select pipe::text from pipe
    union all select outage::text from outage
    union all select recipe::text from recipe
    union all select recipe_step::text from recipe_step
    order by 1
    """)
}

test "once a token's replacement is confirmed, nothing more is saved with the old one" {
  set_time_limit(5m)
  (method, path, body) = each(
    ("PUT", "/units/R1", json.encode(unit_body([]))),
    ("DELETE", "/units/R1", ""),
    ("PUT", "/units/R1/outage", json.encode(long_outage)),
    ("DELETE", "/units/R2/outage", ""),
    ("PUT", "/recipes/wax", json.encode(recipe_body([step("drying")]))),
    ("DELETE", "/recipes/wax", ""),
    ("POST", "/accounts", `{"name":"eve","role":"admin"}`),
    ("POST", "/accounts/2/token", ""),
  )

  with_server(() => {
    set_up_wax_plant()
    expect put_outage("R2", long_outage).status() == 204
    thief = add_account("bo", "admin")
    ((token, when_confirmed), status) = simulate(
      only: [],
      () => tasks.all(
        () => (admin().post("/accounts/2/token", "").text_at("token"), everything_stored()),
        () => thief.call(method, path, body).status(),
      ),
    )

    expect everything_stored() == when_confirmed
    expect status < 300 or status == 401
    expect with_token("bo", token).get("/units").status() == 200
  })
}

// ## Units

test "an engineer stores a unit and replaces it, and nobody else does" {
  with_server(() => {
    (ann, sam) = (add_account("ann", "engineer"), add_account("sam", "scheduler"))
    expect send_as(ann, :put_unit("R1", unit_body(["heating"]))).status() == 201
    expect send_as(ann, :put_unit("R1", unit_body(["cooling"], 0, 5))).status() == 204
    expect send_as(sam, :put_unit("R1", unit_body([]))).status() == 403
    expect send_as(anonymous(), :put_unit("R1", unit_body([]))).status() == 401
    expect test_db.rows("select tag, capabilities[1], max_volume_ml from unit")
      == [["R1", "cooling", "5"]]
  })
}

test "a unit that makes no sense is refused" {
  with_server(() => {
    expect put_unit("R1", unit_body([], 11, 10)).text_at("field") == "min_volume_ml"
    for body in [
      unit_body([], 11, 10),
      unit_body([], -1, 10),
      unit_body([], 0, 1_000_000_001),
      unit_body(["Heating"]),
      unit_body([""]),
    ] {
      expect put_unit("R1", body).status() == 400
    }

    expect put_unit("R%201", unit_body([])).status() == 404
    expect put_unit("R1", unit_body([], 10, 10)).status() == 201
  })
}

test "a tag, a capability and a list of them may each reach its limit" {
  with_server(() => {
    for (extra, status, tag_status) in [(1, 400, 404), (0, 201, 201)] {
      expect put_unit("T".repeat(32 + extra), unit_body([])).status() == tag_status
      expect put_unit("R1", unit_body(["c".repeat(40 + extra)])).status() == status
      expect put_unit("R2", unit_body(List.filled_by(32 + extra, i => "c{i}"))).status() == status
      expect put_unit("R3", unit_body([], 0, 1_000_000_000 + extra)).status() == status
    }
  })
}

test "of two units that are added at once, only one gets the last place" {
  with_rows(
    ["insert into unit select 1, 'U' || n, '\{}', 0, 1 from generate_series(1, 999) n"],
    () => {
      statuses = tasks.map_index(2, i => put_unit("R{i}", unit_body([])).status())
      expect statuses.sorted() == [201, 409]
      expect put_unit("U1", unit_body(["heating"])).status() == 204
    },
  )
}

test "a scheduler reads units, a page at a time, until they're deleted" {
  with_server(() => {
    sam = add_account("sam", "scheduler")
    for tag in ["R2", "F1", "R1"] { expect put_unit(tag, unit_body(["heating"])).status() == 201 }

    shown = sam.get("/units/R1")
    expect shown.text_at("tag") == "R1" and shown.json_at("capabilities") == `["heating"]`
    expect shown.int_at("min_volume_ml") == 100 and shown.int_at("max_volume_ml") == 1000

    page = sam.get("/units?limit=2")
    expect page.text_at("items.0.tag") == "F1" and page.text_at("items.1.tag") == "R1"
    expect sam.get("/units?after={page.text_at("next")}").text_at("items.0.tag") == "R2"

    expect sam.delete("/units/R1").status() == 403
    expect admin().delete("/units/R1").status() == 204
    expect admin().delete("/units/R1").status() == 404
    expect sam.get("/units/R1").status() == 404
    expect sam.get("/units").int_at("items.size") == 2
  })
}

// ## Pipes

fn connections(tag: Str) -> Text { get("/units/{tag}").json_at("connections") }

test "a pipe shows on both of its units, and either can remove it" {
  with_server(() => {
    for tag in ["a", "C"] { expect put_unit(tag, unit_body([])).status() == 201 }

    expect put_unit("D", unit_body([], pipes: ["a", "C", "a"])).status() == 201
    expect connections("D") == `["C","a"]`
    expect connections("a") == `["D"]` and connections("C") == `["D"]`

    expect put_unit("a", unit_body([], pipes: ["C"])).status() == 204
    expect connections("D") == `["C"]` and connections("C") == `["D","a"]`

    expect admin().delete("/units/C").status() == 204
    expect connections("D") == "[]" and connections("a") == "[]"
  })
}

test "a pipe to nowhere or to the same unit is refused, and changes nothing" {
  with_server(() => {
    expect put_unit("A", unit_body([])).status() == 201
    expect put_unit("B", unit_body([], pipes: ["A"])).status() == 201
    before = get("/units").body

    for other in ["B", "missing"] {
      refused = put_unit("B", unit_body(["heating"], pipes: [other]))
      expect refused.status() == 400 and refused.text_at("field") == "connections"
    }

    without_connections = `{"capabilities":[],"min_volume_ml":0,"max_volume_ml":1}`
    expect admin().put("/units/B", without_connections).status() == 400
    expect get("/units").body == before
  })
}

test "a pipe that's added as its other unit is deleted isn't left hanging" {
  with_server(() => {
    expect put_unit("A", unit_body([])).status() == 201
    expect put_unit("B", unit_body([])).status() == 201
    statuses = tasks.map_index(2, i => {
      if i == 0 {
        put_unit("B", unit_body([], pipes: ["A"])).status()
      } else {
        admin().delete("/units/A").status()
      }
    })

    expect statuses == [204, 204] or statuses == [400, 204]
    expect connections("B") == "[]"
  })
}

// The limit is only met after the unit has been saved and its old pipes have been removed.
test "of two edits that want the last pipe, the one that's refused changes nothing" {
  with_rows(
    [
      "insert into unit select 1, 'U' || n, '\{}', 0, 1 from generate_series(1, 317) n",
      """
        insert into pipe select 1, low.tag, high.tag from unit low, unit high
        where low.tag < high.tag order by 2, 3 limit 49997
        """,
    ],
    () => {
      tags = ["A", "B"]
      for tag in tags {
        expect put_unit(tag, unit_body([], pipes: ["U1"])).status() == 201
      }

      before = tags.map(tag => get("/units/{tag}").body)
      replies = tasks.map(tags, tag => put_unit(tag, unit_body(["heating"], pipes: ["U2", "U3"])))
      expect replies.map(reply => reply.status()).sorted() == [204, 409]
      refused = if replies[0].status() == 409 { 0 } else { 1 }
      expect replies[refused].text_at("code") == "too_many_pipes"
      expect get("/units/{tags[refused]}").body == before[refused]
      expect connections(tags[1 - refused]) == `["U2","U3"]`
    },
  )
}

// Whether the database lets a statement through that doesn't come from the server.
fn is_accepted(statement: sql.Statement) -> Bool {
  with db.Pool = db.new_pool(), db.Db = test_db.of_scene() {
    db.transaction(tx => tx.execute(statement)) catch _ { return false }
    true
  }
}

test "the database itself refuses a pipe to a missing unit, and a backward working range" {
  with_server(() => {
    for tag in ["B", "C"] { expect put_unit(tag, unit_body([], 10, 20)).status() == 201 }

    expect not is_accepted("insert into pipe values (1, 'A', 'B')")
    expect not is_accepted("insert into pipe values (1, 'C', 'D')")
    expect is_accepted("insert into pipe values (1, 'B', 'C')")
    expect not is_accepted("update unit set min_volume_ml = 21")
    expect is_accepted("update unit set min_volume_ml = 20")
  })
}

// ## Recipes

fn steps_of(tag: Str) -> List<StepBody> {
  json.decode<List<StepBody>>(get("/recipes/{tag}").json_at("steps"))
}

test "a recipe keeps its steps in order as it grows and shrinks, until it's deleted" {
  with_server(() => {
    expect put_recipe("other", [step("drying")]).status() == 201
    expect put_recipe("resin", [step("heating"), step("filtration")]).status() == 201
    for steps in [List.filled_by(12, i => step("c{i}", 100 - i)), [step("cooling")]] {
      expect put_recipe("resin", steps).status() == 204
      expect steps_of("resin") == steps
    }

    expect get("/recipes").json_at("items")
      == `[{"tag":"other","name":"Resin"},{"tag":"resin","name":"Resin"}]`

    expect admin().delete("/recipes/resin").status() == 204
    expect admin().delete("/recipes/resin").status() == 404
    expect get("/recipes/resin").status() == 404
    expect test_db.rows("select recipe_tag from recipe_step") == [["other"]]
  })
}

test "a recipe that makes no sense is refused, and the last one stays" {
  with_server(() => {
    expect put_recipe("resin", [step("heating")]).status() == 201
    for steps in [
      List<StepBody>(),
      [step("heating", 0)],
      [step("heating", 1_000_000_001)],
      [step("cooling"), step("Heating")],
      [step("cooling"), StepBody { ..step("heating"), name: "a\u{0}b" }],
      List.filled(101, step("heating")),
    ] {
      expect put_recipe("resin", steps).status() == 400
    }

    expect steps_of("resin") == [step("heating")]
  })
}

test "recipes that are saved at once are never mixed, even for someone who reads meanwhile" {
  versions = List.filled_by(4, i => RecipeBody {
    name: "Version {i}",
    steps: List.filled(i + 1, step("c{i}")),
  })

  with_server(() => {
    expect send(:put_recipe("resin", versions[0])).status() == 201
    _ = simulate(only: [], () => tasks.map_index(8, i => {
      if i % 2 == 0 {
        expect send(:put_recipe("resin", versions[i / 2])).status() == 204
      }

      expect versions.has(json.decode<RecipeBody>(get("/recipes/resin").body))
    }))
  })
}

test "a retry under the same key doesn't undo a later edit" {
  with_server(() => {
    retrying = admin().with_header("idempotency-key", "k")
    expect send_as(retrying, :put_recipe("resin", recipe_body([step("heating")]))).status() == 201
    expect put_recipe("resin", [step("cooling")]).status() == 204
    expect send_as(retrying, :put_recipe("resin", recipe_body([step("heating")]))).status() == 201
    expect steps_of("resin") == [step("cooling")]
  })
}

test "a retry under the same key doesn't bring a unit back, or delete its successor" {
  with_server(() => {
    adding = admin().with_header("idempotency-key", "add")
    deleting = admin().with_header("idempotency-key", "delete")
    expect send_as(adding, :put_unit("R1", unit_body([]))).status() == 201
    expect deleting.delete("/units/R1").status() == 204
    expect send_as(adding, :put_unit("R1", unit_body([]))).status() == 201
    expect get("/units/R1").status() == 404

    expect put_unit("R1", unit_body([])).status() == 201
    expect deleting.delete("/units/R1").status() == 204
    expect get("/units/R1").status() == 200
  })
}

// ## Trains

// A small reactor and a large one, each with a pipe to a filter. Wax is heated, cooled and
// filtered.
fn set_up_wax_plant() {
  expect put_unit("F1", unit_body(["filtration"], 100, 5000)).status() == 201
  expect put_unit("R1", unit_body(["heating", "cooling"], 100, 1000, ["F1"])).status() == 201
  expect put_unit("R2", unit_body(["heating", "cooling"], 500, 5000, ["F1"])).status() == 201
  expect put_recipe("wax", [step("heating"), step("cooling", 501), step("filtration")]).status()
    == 201
}

data SeenTrain is Json { step_units: List<Text> }

// Each train as its steps' units, as in "R1 R1 F1".
fn trains_in(reply: Reply) -> List<Text> {
  json.decode<List<SeenTrain>>(reply.json_at("trains")).map(train => train.step_units.join(" "))
}

test "the trains that can run a recipe depend on its scale" {
  with_server(() => {
    set_up_wax_plant()
    expect trains_in(ask("wax/trains?scale=1")) == ["R1 R1 F1", "R2 R2 F1"]
    expect trains_in(ask("wax/trains?scale=0.5")) == ["R1 R1 F1"]
    expect trains_in(ask("wax/trains?scale=10")).is_empty()

    // At these two scales, 501 mL becomes 999.996 and 1000.497.
    expect trains_in(ask("wax/trains?scale=1.996")) == ["R1 R1 F1", "R2 R2 F1"]
    expect trains_in(ask("wax/trains?scale=1.997")) == ["R2 R2 F1"]

    reply = add_account("sam", "scheduler").get("/recipes/wax/trains?scale=0.5")
    expect reply.json_at("trains") == `[{"units":["R1","F1"],"step_units":["R1","R1","F1"]}]`
    expect reply.json_at("steps.1") == `{"name":"cooling","volume_ml":251}`
    expect reply.text_at("recipe") == "wax"
  })
}

test "a recipe that starts and ends in the one vacuum reactor gets its train" {
  with_server(() => {
    var tags: List<Text> = ["R"]
    expect put_unit("R", unit_body(["vacuum", "agitation"])).status() == 201
    for n in 0..12 {
      expect put_unit("T{n}", unit_body(["agitation"], pipes: tags)).status() == 201
      tags.push("T{n}")
    }

    steps = [step("vacuum")] + List.filled(7, step("agitation")) + [step("vacuum")]
    expect put_recipe("resin", steps).status() == 201
    expect ask("resin/trains?scale=1").status() == 200
    expect trains_in(ask("resin/trains?scale=1")) == ["R R R R R R R R R"]
  })
}

test "a scale is refused if it's out of range or would have to be rounded" {
  with_server(() => {
    set_up_wax_plant()
    for scale in ["", "0", "-1", "x", "NaN", "1.0000001", "1000000.000001", "9".repeat(30)] {
      expect ask("wax/trains?scale={scale}").status() == 400
    }

    expect ask("wax/trains").status() == 400
    expect trains_in(ask("wax/trains?scale=0.000001")).is_empty()
      and trains_in(ask("wax/trains?scale=1000000")).is_empty()
    expect ask("missing/trains?scale=1").status() == 404
  })
}

// ## CSV

test "a sheet has a row for each train, and follows changes as the list does" {
  with_server(() => {
    set_up_wax_plant()
    reply = add_account("sam", "scheduler").get("/recipes/wax/trains.csv?scale=1.5")
    expect reply.header("content-type") == "text/csv; charset=utf-8"
    expect reply.header("content-disposition").contains("wax-x1.5-trains.csv")
    expect rows_in(ask("wax/trains.csv?scale=1.5")) == [
      [
        "Train",
        "Step 1: heating (750 mL)",
        "Step 2: cooling (752 mL)",
        "Step 3: filtration (750 mL)",
      ],
      ["1", "R1", "R1", "F1"],
      ["2", "R2", "R2", "F1"],
    ]

    expect admin().delete("/units/R1").status() == 204
    expect rows_in(ask("wax/trains.csv?scale=1.5"))[1..] == [["1", "R2", "R2", "F1"]]
    expect rows_in(ask("wax/trains.csv?scale=100")).size == 1
    expect ask("missing/trains.csv?scale=1").status() == 404
  })
}

test "a spreadsheet can't split a step's name" {
  with_server(() => {
    expect put_recipe("resin", [StepBody { ..step("heating"), name: `Heat, "gently"` }]).status()
      == 201
    expect rows_in(ask("resin/trains.csv?scale=1"))
      == [["Train", `Step 1: Heat, "gently" (500 mL)`]]
  })
}

// A spreadsheet that's set to another separator could begin a cell there.
test "a formula after a separator in a step's name can't run" {
  with_server(() => {
    expect put_recipe("resin", [StepBody { ..step("heating"), name: "Heat;=1+1" }]).status() == 201
    expect rows_in(ask("resin/trains.csv?scale=1")) == [["Train", "Step 1: Heat;'=1+1 (500 mL)"]]
  })
}

// Each tag, and the cell that it gets in any sheet.
table SheetTag  | tag: Text      | cell: Text {
  reactor       | "R-101"        | "R-101"
  date          | "SEP-1"        | "'SEP-1"
  number        | "12"           | "12"
  formula       | "-A1"          | "'-A1"
  day_first     | "2dec"         | "'2dec"
  letters       | "MAY"          | "MAY"
  zeros         | "007"          | "'007"
  near_date     | "SEPX-1"       | "SEPX-1"
  long_number   | "123456789012" | "'123456789012"
  truth         | "true"         | "'true"
  exponent      | "1E5"          | "'1E5"
  day_and_month | "3-4"          | "'3-4"
  decanter      | "DEC-2"        | "'DEC-2"
  padded_date   | "SEP-01"       | "'SEP-01"
  joined_date   | "SEP1"         | "'SEP1"
  initial       | "S-2"          | "S-2"
}

// The cell that a unit gets in a sheet where it's the only one.
fn cell_for(tag: Str) -> Text {
  expect put_unit(tag, unit_body(["heating"])).status() == 201
  cell = copy rows_in(ask("resin/trains.csv?scale=1"))[1][1]
  expect admin().delete("/units/{tag}").status() == 204
  cell
}

test "a tag is marked in a sheet just if a spreadsheet would run it or change it" {
  with_server(() => {
    expect put_recipe("resin", [step("heating")]).status() == 201
    for one in SheetTag.all { expect cell_for(one.tag) == one.cell }
  })
}

test "no tag changes another in either sheet, or a heading" {
  reactor = SheetTag.reactor
  separators = SheetTag.all.filter(one => one != reactor).sorted_by(one => one.tag)
  with_server(() => {
    expect put_unit(reactor.tag, unit_body(["heat"], 0, 2000)).status() == 201
    for one in separators {
      expect put_unit(one.tag, unit_body(["separate"], 0, 1000, [reactor.tag])).status() == 201
    }

    expect put_recipe("resin", [step("heat"), step("separate")]).status() == 201
    for (target, headings, figures) in [
      ("trains.csv?scale=1", "", ""),
      ("shortlist.csv?scale=1&limit=100", "Vessels,Capacity (mL),", "2,3000,"),
    ] {
      rows = rows_in(ask("resin/{target}")).map(row => row.join(","))
      expect rows[0] == "Train,{headings}Step 1: heat (500 mL),Step 2: separate (500 mL)"
      expect rows[1..] == List<Text>.filled_by(
        separators.size,
        i => "{i + 1},{figures}{reactor.cell},{separators[i].cell}",
      )
    }
  })
}

test "an ordinary tag stays as it is when another scale brings in one like a date" {
  (reactor, date) = (SheetTag.reactor, SheetTag.date)
  with_server(() => {
    expect put_unit(reactor.tag, unit_body(["heating"])).status() == 201
    expect put_unit(date.tag, unit_body(["heating"], 1000, 2000)).status() == 201
    expect put_recipe("resin", [step("heating")]).status() == 201
    expect rows_in(ask("resin/trains.csv?scale=1"))
      == [["Train", "Step 1: heating (500 mL)"], ["1", reactor.cell]]
    expect rows_in(ask("resin/trains.csv?scale=2"))
      == [["Train", "Step 1: heating (1000 mL)"], ["1", reactor.cell], ["2", date.cell]]
  })
}

const months: Str =
  "January February March April May June July August September October November December"

test "a month with a number is marked however it's written, and other tags are left as they are" {
  set_time_limit(2m)
  month = each(months.words().list())
  with_server(() => {
    expect put_recipe("resin", [step("heating")]).status() == 201
    for word in [month[..3].upper_ascii(), month.first_bytes(4).lower_ascii(), Text(month)] {
      for tag in ["{word}1", "{word}-01", "{word}-2027", "1{word}", "1-{word}", "1-{word}-27"] {
        expect cell_for(tag) == "'{tag}"
      }

      for tag in [word, "{word[..2]}-1", "{word}_1", "{word}X-1", "R-{word}-1"] {
        expect cell_for(tag) == tag
      }
    }
  })
}

type SheetTags = List<SheetTag> where 1 <= it.size <= 4

// Each pair of the tags shares a row, in both orders, and each tag is in both columns.
test "a tag's cell and the headings are the same whichever tags share the sheet" (
  drawn: SheetTags,
) {
  set_time_limit(2m)
  present = Set.of(drawn).keys().sorted_by(one => one.tag)
  with_server(() => {
    for i, one in present {
      earlier = present[..i].map(other => other.tag)
      expect put_unit(one.tag, unit_body(["mix"], pipes: earlier)).status() == 201
    }

    expect put_recipe("resin", [step("mix"), step("mix")]).status() == 201
    pairs = present.flat_map(first => present.map(second => "{first.cell},{second.cell}"))
    for target in ["trains.csv?scale=1", "shortlist.csv?scale=1&limit=100"] {
      rows = rows_in(ask("resin/{target}")).map(row => row.last_items(2).join(","))
      expect rows[0] == "Step 1: mix (500 mL),Step 2: mix (500 mL)"
      expect rows[1..].sorted() == pairs.sorted()
    }
  })
}

// ## Narrowing

// Five units, on which resin has 21 trains over 15 chains. It's charged, stirred, reacted and
// filtered.
fn set_up_resin_plant() {
  expect put_unit("T-1", unit_body(["mix"], 0, 1000)).status() == 201
  expect put_unit("R-1", unit_body(["mix", "heat"], 0, 4000, ["T-1"])).status() == 201
  expect put_unit("R-2", unit_body(["mix", "heat"], 0, 2000, ["T-1", "R-1"])).status() == 201
  expect put_unit("F-1", unit_body(["filter"], 0, 1500, ["R-1", "R-2"])).status() == 201
  expect put_unit("F-2", unit_body(["filter"], 0, 3500, ["R-2"])).status() == 201
  steps: List<StepBody> = [
    StepBody { ..step("mix", 500), name: "Charge" },
    StepBody { ..step("mix", 800), name: "Stir" },
    StepBody { ..step("heat", 1000), name: "React" },
    StepBody { ..step("filter", 900), name: "Filter" },
  ]

  expect put_recipe("resin", steps).status() == 201
}

const train_routes: [Str] = ["trains", "trains.csv", "shortlist", "shortlist.csv"]

test "a list leaves out avoided units and keeps pins, and an empty value narrows nothing" {
  with_server(() => {
    set_up_resin_plant()
    for avoid in ["avoid=R-2", "avoid=R-2%2CR-2", "%61void=R-2"] {
      expect trains_in(ask("resin/trains?scale=1&{avoid}"))
        == ["R-1 R-1 R-1 F-1", "T-1 R-1 R-1 F-1", "T-1 T-1 R-1 F-1"]
    }

    expect trains_in(ask("resin/trains?scale=1&pin=4:F-2,2:R-1"))
      == ["R-1 R-1 R-2 F-2", "T-1 R-1 R-2 F-2"]
    expect trains_in(ask("resin/trains?scale=1&pin=3:T-1")).is_empty()
    expect trains_in(ask("resin/trains?scale=1&avoid=&pin=")).size == 21
    expect rows_in(ask("resin/trains.csv?scale=1&avoid=R-2&pin=2:T-1"))[1..]
      == [["1", "T-1", "T-1", "R-1", "F-1"]]
  })
}

fn expect_refused(target: Str, field: Str) {
  reply = ask(target)
  expect (target, reply.status(), reply.text_at("field")) == (target, 400, field)
}

test "a narrowing that makes no sense is refused, and so is an unknown parameter" {
  with_server(() => {
    set_up_resin_plant()
    for route in train_routes {
      for avoid in [
        "R-9", "r-1", "R-1,,F-1", "R-1,", ",", "R-1,+F-1", "%00", "%FF", "R-1&avoid=F-1",
        "&avoid=F-1",
      ] {
        expect_refused("resin/{route}?scale=1&avoid={avoid}", "avoid")
      }

      for pin in [
        "0:R-1", "5:R-1", "R-1", "2:R-9", "2:R-1,2:R-1", "2:R-1,02:R-2", "3:R-1&avoid=R-1", "2",
        "2:", ":R-1", "-1:R-1", "%2B2:R-1", "2:R-1:R-2", "2:R-1,", "99999999999999999999:R-1",
        "2:R-1&pin=3:R-1",
      ] {
        expect_refused("resin/{route}?scale=1&pin={pin}", "pin")
      }

      for name in ["aviod", "Avoid", "avoid[]"] {
        for value in ["=R-1", "=", ""] {
          expect_refused("resin/{route}?scale=1&{name}{value}", name)
        }
      }
    }

    for route in ["trains", "trains.csv"] {
      expect_refused("resin/{route}?scale=1&limit=5", "limit")
    }
  })
}

test "a narrowing is refused once its unit or its step has gone, though its answer was kept" {
  route = each(train_routes)
  with_server(() => {
    set_up_resin_plant()
    expect ask("resin/{route}?scale=1&avoid=F-2").status() == 200
    expect admin().delete("/units/F-2").status() == 204
    expect_refused("resin/{route}?scale=1&avoid=F-2", "avoid")

    expect ask("resin/{route}?scale=1&pin=4:F-1").status() == 200
    expect put_recipe("resin", [step("mix")]).status() == 204
    expect_refused("resin/{route}?scale=1&pin=4:F-1", "pin")
  })
}

// ## The shortlist

data RankedTrain is Json { step_units: List<Text>, capacity_ml: Int }
data RankedStep is Json { candidates: List<Text> }
data Ranked is Json { steps: List<RankedStep>, trains: List<RankedTrain>, more: Bool }

fn shortlist_in(reply: Reply) -> Ranked { json.decode<Ranked>(reply.body) }

// Each train as in "R-2 R-2 R-2 F-1 (3500)".
fn Ranked.spelled(self) -> List<Text> {
  @trains.map(train => "{train.step_units.join(" ")} ({train.capacity_ml})")
}

fn Ranked.candidates(self) -> List<Text> { @steps.map(each => each.candidates.join(" ")) }

test "a shortlist has the best chains, and says whether there are more" {
  with_server(() => {
    set_up_resin_plant()
    reply = add_account("sam", "scheduler").get("/recipes/resin/shortlist?scale=1&limit=4")
    best = shortlist_in(reply)
    expect best.more
      and best.spelled() == [
        "R-2 R-2 R-2 F-1 (3500)",
        "R-1 R-1 R-1 F-1 (5500)",
        "R-2 R-2 R-2 F-2 (5500)",
        "T-1 T-1 R-2 F-1 (4500)",
      ]

    expect best.candidates() == ["R-1 R-2 T-1", "R-1 R-2 T-1", "R-1 R-2", "F-1 F-2"]
    expect shortlist_in(ask("resin/shortlist?scale=1")).spelled()[9..] == ["R-1 T-1 R-2 F-1 (8500)"]
    expect shortlist_in(ask("resin/shortlist?scale=1&limit=14")).more
      and not shortlist_in(ask("resin/shortlist?scale=1&limit=15")).more
    expect shortlist_in(ask("resin/shortlist?scale=1&limit=100")).trains.size == 15
    for limit in ["0", "101", "-1", "1.5", "x", ""] {
      expect_refused("resin/shortlist?scale=1&limit={limit}", "limit")
      expect_refused("resin/shortlist.csv?scale=1&limit={limit}", "limit")
    }
  })
}

test "a shortlist is narrowed, and an empty one shows each step's candidates" {
  with_server(() => {
    set_up_resin_plant()
    avoiding = shortlist_in(ask("resin/shortlist?scale=1&avoid=R-2,R-2"))
    expect avoiding.spelled() == ["R-1 R-1 R-1 F-1 (5500)", "T-1 T-1 R-1 F-1 (6500)"]
    expect not avoiding.more

    pinned = shortlist_in(ask("resin/shortlist?scale=1&avoid=F-1&pin=1:T-1,2:R-2"))
    expect pinned.spelled() == ["T-1 R-2 R-2 F-2 (6500)"]
    expect pinned.candidates() == ["T-1", "R-2", "R-1 R-2", "F-2"]

    unsuited = shortlist_in(ask("resin/shortlist?scale=1&pin=3:T-1"))
    expect unsuited.trains.is_empty() and not unsuited.more
    expect unsuited.candidates() == ["R-1 R-2 T-1", "R-1 R-2 T-1", "", "F-1 F-2"]

    unpiped = shortlist_in(ask("resin/shortlist?scale=3"))
    expect unpiped.trains.is_empty() and unpiped.candidates() == ["R-1 R-2", "R-1", "R-1", "F-2"]
  })
}

test "a shortlist's sheet has each train's vessels and capacity" {
  with_server(() => {
    set_up_resin_plant()
    reply = ask("resin/shortlist.csv?scale=2&limit=2")
    expect reply.header("content-disposition").contains("resin-x2-shortlist.csv")
    expect rows_in(reply).map(row => row.join(",")) == [
      "Train,Vessels,Capacity (mL),Step 1: Charge (1000 mL),Step 2: Stir (1600 mL),Step 3: React (2000 mL),Step 4: Filter (1800 mL)",
      "1,2,5500,R-2,R-2,R-2,F-2",
      "2,3,6500,T-1,R-2,R-2,F-2",
    ]

    expect rows_in(ask("resin/shortlist.csv?scale=100")).size == 1
  })
}

const every_pipe: Sql =
  "insert into pipe select 1, low.tag, high.tag from unit low, unit high where low.tag < high.tag"

test "a shortlist's sheet marks tags as the full list's does, and never its figures" {
  inserts: List<Sql> = [
    "insert into unit select 1, 'SEP-' || n, array['c' || n], 0, 1e9 from generate_series(1, 100) n",
    every_pipe,
  ]

  with_rows(inserts, () => {
    expect put_recipe("resin", List.filled_by(100, i => step("c{i + 1}"))).status() == 201
    rows = rows_in(ask("resin/shortlist.csv?scale=1"))
    expect rows[0][..4] == ["Train", "Vessels", "Capacity (mL)", "Step 1: c1 (500 mL)"]
    expect rows[1][..4] == ["1", "100", "100000000000", "'SEP-1"]
  })
}

test "a shortlist is kept for its limit, until a unit changes" {
  with_server(() => {
    set_up_resin_plant()
    expect shortlist_in(ask("resin/shortlist?scale=1&limit=1")).spelled()
      == ["R-2 R-2 R-2 F-1 (3500)"]
    smaller = unit_body(["mix", "heat"], 0, 1200, ["T-1", "R-2", "F-1"])
    expect put_unit("R-1", smaller).status() == 204
    expect shortlist_in(ask("resin/shortlist?scale=1&limit=1")).spelled()
      == ["R-1 R-1 R-1 F-1 (2700)"]

    remove_pipes_secretly()
    expect shortlist_in(ask("resin/shortlist?scale=1&limit=1")).spelled()
      == ["R-1 R-1 R-1 F-1 (2700)"]
    expect shortlist_in(ask("resin/shortlist?scale=1&limit=2")).trains.is_empty()
    expect shortlist_in(ask("resin/shortlist?scale=1&limit=1&avoid=F-2")).trains.is_empty()
    expect trains_in(ask("resin/trains?scale=1")).is_empty()
  })
}

// A01 to A20, and so on to E20. The higher a unit's number, the smaller it is.
const ordinary_units: Sql = """
  insert into unit
  select 1, upper(letter) || lpad(n::text, 2, '0'), array[letter], 0, (21 - n) * 1000
  from unnest(array['a', 'b', 'c', 'd', 'e']) letter, generate_series(1, 20) n
  """

test "a plant with too many trains to list still gets its shortlist" {
  with_rows([ordinary_units, every_pipe], () => {
    steps = ["a", "b", "c", "d", "e"].flat_map(letter => List.filled(5, step(letter)))
    expect put_recipe("resin", steps).status() == 201
    expect ask("resin/trains?scale=1").text_at("code") == "too_many_trains"

    reply = ask("resin/shortlist?scale=1&limit=3")
    expect reply.json_at("trains.0.units") == `["A20","B20","C20","D20","E20"]`
    expect reply.json_at("trains.1.units") == `["A19","B20","C20","D20","E20"]`
    expect reply.json_at("trains.2.units") == `["A20","B19","C20","D20","E20"]`
    best = shortlist_in(reply)
    expect best.more and best.trains.map(train => train.capacity_ml) == [5000, 6000, 6000]
  })
}

// They need a, b, c, d and e, and then the same again.
fn cycled_steps(count: Size) -> List<StepBody> {
  List.filled_by(count, i => step("abcde"[i % 5..i % 5 + 1]))
}

// Each train is written as its units, with its capacity in brackets.
fn expect_first_of_many(steps: List<StepBody>, narrowing: Str, first: [Text]) {
  expect put_recipe("resin", steps).status() < 300
  for (limit, count) in [("", 10), ("&limit=1", 1)] {
    reply = ask("resin/shortlist?scale=1{narrowing}{limit}")
    expect reply.status() == 200
    expect reply.int_at("trains.size") == count and reply.json_at("more") == "true"
    for i, train in first.first_items(count) {
      chain = json.decode<List<Text>>(reply.json_at("trains.{i}.units")).join(" ")
      expect "{chain} ({reply.int_at("trains.{i}.capacity_ml")})" == train
    }
  }
}

test "an ordinary plant keeps its shortlist when a unit with two capabilities is added" {
  set_time_limit(2m)
  two_purpose: Sql = "insert into unit values (1, 'X01', '\{a,b}', 0, 20000)"
  with_rows([ordinary_units, two_purpose, every_pipe], () => {
    expect_first_of_many(cycled_steps(12), "", [
      "A19 B19 C19 D19 E19 A20 B20 C20 D20 E20 X01 (35000)",
      "A19 B19 C19 D19 E19 X01 C20 D20 E20 A20 B20 (35000)",
    ])
    expect_first_of_many(cycled_steps(15), "", [
      "A19 B19 C18 D18 E18 A20 B20 C19 D19 E19 X01 C20 D20 E20 (44000)",
    ])
  })
}

test "an ordinary plant keeps its shortlist when three pipes are removed" {
  set_time_limit(2m)
  removal: Sql = "delete from pipe where low_tag = 'A20' and high_tag in ('B18', 'B19', 'B20')"
  with_rows([ordinary_units, every_pipe, removal], () => {
    expect_first_of_many(cycled_steps(25), "", [
      "A16 B16 C16 D16 E16 A17 B18 C17 D17 E17 A18 B19 C18 D18 E18 A19 B20 C19 D19 E19 A20 B17 C20 D20 E20 (75000)",
    ])
  })
}

test "an ordinary plant keeps its shortlist when a step is pinned" {
  set_time_limit(2m)
  with_rows([ordinary_units, every_pipe], () => {
    expect_first_of_many(cycled_steps(15), "&pin=1:A01", [
      "A01 B18 C18 D18 E18 A19 B19 C19 D19 E19 A20 B20 C20 D20 E20 (47000)",
      "A01 B18 C18 D18 E18 A19 B19 C19 D19 E20 A20 B20 C20 D20 E19 (47000)",
    ])
    expect_first_of_many(cycled_steps(25), "&pin=25:E20", [
      "A16 B16 C16 D16 E16 A17 B17 C17 D17 E17 A18 B18 C18 D18 E18 A19 B19 C19 D19 E19 A20 B20 C20 D20 E20 (75000)",
    ])
  })
}

test "an ordinary plant keeps its shortlist when one step is larger" {
  set_time_limit(2m)
  with_rows([ordinary_units, every_pipe], () => {
    expect_first_of_many([step("a", 10_000)] + cycled_steps(15)[1..], "", [
      "A11 B18 C18 D18 E18 A19 B19 C19 D19 E19 A20 B20 C20 D20 E20 (37000)",
    ])
  })
}

test "a plant that's a filter short has no trains, and still shows its candidates" {
  set_time_limit(2m)
  inserts: List<Sql> = [
    "insert into unit select 1, 'M' || to_char(n, 'FM00'), '\{mix}', 0, 1000 from generate_series(1, 10) n",
    "insert into unit select 1, 'F' || n, '\{filter}', 0, 1000 from generate_series(1, 3) n",
    every_pipe,
  ]

  with_rows(inserts, () => {
    steps = List.filled_by(12, i => step(if i % 4 == 3 { "filter" } else { "mix" }))
    expect put_recipe("resin", steps).status() == 201
    expect shortlist_in(ask("resin/shortlist?scale=1&limit=1")).spelled()
      == ["M01 M01 M01 F1 M02 M02 M02 F2 M03 M03 M03 F3 (6000)"]

    avoiding = ask("resin/shortlist?scale=1&limit=1&avoid=F3")
    expect avoiding.status() == 200
    short = shortlist_in(avoiding)
    expect short.trains.is_empty() and not short.more
    mixers = "M01 M02 M03 M04 M05 M06 M07 M08 M09 M10"
    expect short.candidates()
      == List<Text>.filled_by(12, i => if i % 4 == 3 { "F1 F2" } else { mixers })

    expect put_outage("F3", long_outage).status() == 204
    for query in ["scale=1&limit=1", "scale=1"] {
      expect shortlist_in(ask("resin/shortlist?{query}")) == short
    }

    expect rows_in(ask("resin/shortlist.csv?scale=1")).map(row => copy row[0]) == ["Train"]
  })
}

// ## Kept answers

// The server doesn't know of this, so its answers only change if it searches again.
fn remove_pipes_secretly() {
  with db.Pool = db.new_pool(), db.Db = test_db.of_scene() {
    db.transaction(tx => tx.execute("delete from pipe"))
  }
}

test "an answer is kept for its recipe and scale, until that recipe is edited" {
  with_server(() => {
    set_up_wax_plant()
    expect put_recipe("soap", [step("heating"), step("filtration")]).status() == 201
    expect trains_in(ask("wax/trains?scale=1")).size == 2
      and trains_in(ask("soap/trains?scale=1")).size == 2

    remove_pipes_secretly()
    expect trains_in(ask("wax/trains?scale=1.00")).size == 2
    expect trains_in(ask("wax/trains?scale=1.01")).is_empty()

    expect put_recipe("wax", [step("cooling"), step("filtration")]).status() == 204
    expect trains_in(ask("wax/trains?scale=1")).is_empty()
    expect trains_in(ask("soap/trains?scale=1")).size == 2

    // A change that's refused drops nothing.
    expect put_unit("R3", unit_body([], pipes: ["missing"])).status() == 400
    expect trains_in(ask("soap/trains?scale=1")).size == 2

    wait(61m)
    expect trains_in(ask("soap/trains?scale=1")).is_empty()
  })
}

test "a narrowed list is kept for its narrowing, however that's spelled, until a unit changes" {
  with_server(() => {
    set_up_resin_plant()
    asked = "resin/trains?scale=1&avoid=R-2,F-2&pin=1:T-1,3:R-1"
    expect trains_in(ask(asked)).size == 2

    remove_pipes_secretly()
    expect trains_in(ask("resin/trains?pin=3:R-1,1:T-1&avoid=F-2,R-2,F-2&scale=1")).size == 2
    expect trains_in(ask("resin/trains?scale=1&avoid=R-2&pin=1:T-1,3:R-1")).is_empty()
    expect trains_in(ask("resin/trains?scale=1&avoid=R-2,F-2&pin=1:T-1,2:R-1")).is_empty()

    expect put_unit("X-1", unit_body([])).status() == 201
    expect trains_in(ask(asked)).is_empty()
  })
}

test "each kind of change shows in the very next answer" {
  with_server(() => {
    set_up_wax_plant()
    expect trains_in(ask("wax/trains?scale=1")) == ["R1 R1 F1", "R2 R2 F1"]

    // A unit loses a capability.
    expect put_unit("R1", unit_body(["heating"], 100, 1000, ["F1"])).status() == 204
    expect trains_in(ask("wax/trains?scale=1")) == ["R2 R2 F1"]

    // A unit that the answer doesn't name gains a pipe.
    expect put_unit("R1", unit_body(["heating"], 100, 1000, ["F1", "R2"])).status() == 204
    expect trains_in(ask("wax/trains?scale=1")) == ["R1 R2 F1", "R2 R2 F1"]

    // A unit is added.
    expect put_unit("F2", unit_body(["filtration"], pipes: ["R2"])).status() == 201
    expect trains_in(ask("wax/trains?scale=1")) == ["R1 R2 F1", "R1 R2 F2", "R2 R2 F1", "R2 R2 F2"]

    // A working range shrinks.
    expect put_unit("R1", unit_body(["heating"], 100, 499, ["F1", "R2"])).status() == 204
    expect trains_in(ask("wax/trains?scale=1")) == ["R2 R2 F1", "R2 R2 F2"]

    expect admin().delete("/units/F1").status() == 204
    expect trains_in(ask("wax/trains?scale=1")) == ["R2 R2 F2"]

    expect put_recipe("wax", [step("heating", 100)]).status() == 204
    expect trains_in(ask("wax/trains?scale=1")) == ["R1"]

    expect admin().delete("/recipes/wax").status() == 204
    expect ask("wax/trains?scale=1").status() == 404
    expect put_recipe("wax", [step("filtration")]).status() == 201
    expect trains_in(ask("wax/trains?scale=1")) == ["F2"]
  })
}

test "engineers who edit at once each see their own change" {
  with_server(() => {
    set_up_wax_plant()
    _ = tasks.map_index(6, i => {
      expect not trains_in(ask("wax/trains?scale=1")).has("N{i} N{i} F1")
      expect put_unit("N{i}", unit_body(["heating", "cooling"], pipes: ["F1"])).status() == 201
      expect trains_in(ask("wax/trains?scale=1")).has("N{i} N{i} F1")
      expect admin().delete("/units/N{i}").status() == 204
      expect not trains_in(ask("wax/trains?scale=1")).has("N{i} N{i} F1")
    })
  })
}

// ## Outages

fn outage_of(tag: Str) -> OutageBody {
  json.decode_strict<OutageBody>(get("/units/{tag}").json_at("outage"))
}

fn has_outage(tag: Str) -> Bool {
  reply = get("/units/{tag}")
  expect reply.status() == 200
  reply.body.contains("outage")
}

// As it follows the other fields of a unit.
const long_outage_field: Text = ",\"outage\":{json.encode(long_outage)}"

test "an engineer sets an outage and removes it, and nothing else about any unit changes" {
  with_server(() => {
    set_up_resin_plant()
    ann = add_account("ann", "engineer")
    before = get("/units").body
    expect send_as(ann, :put_outage("R-2", long_outage)).status() == 204
    expect outage_of("R-2") == long_outage and connections("R-2") == `["F-1","F-2","R-1","T-1"]`
    expect not has_outage("F-2") and connections("F-2") == `["R-2"]`
    expect get("/units").json_at("items.3.outage") == json.encode(long_outage)
    expect get("/units").body.replace(long_outage_field, "") == before

    for _ in 0..2 {
      expect ann.delete("/units/R-2/outage").status() == 204
      expect get("/units").body == before
    }
  })
}

test "an outage replaces the last one, and is shown as it was sent, whenever it is" {
  with_server(() => {
    expect put_unit("R1", unit_body([])).status() == 201
    for (from, until) in [
      ("2098-01-01T00:00:00Z", "2099-01-01T00:00:00Z"),
      ("2024-02-29T23:59:59Z", "2024-03-01T00:00:00Z"),
      ("1582-10-10T01:02:03Z", "1969-12-31T23:59:59Z"),
      ("0000-01-01T00:00:00Z", "9999-12-31T23:59:59Z"),
      ("0000-02-29T00:00:00Z", "0001-01-01T00:00:00Z"),
    ] {
      outage = OutageBody { from, until }
      expect put_outage("R1", outage).status() == 204
      expect get("/units/R1").json_at("outage") == json.encode(outage)
    }
  })
}

test "an outage outlasts replacing its unit, and is deleted with it" {
  with_server(() => {
    expect put_unit("R1", unit_body([])).status() == 201
    expect put_outage("R1", long_outage).status() == 204
    expect put_unit("R1", unit_body(["heating"])).status() == 204
    expect outage_of("R1") == long_outage
    with_outage = json.encode(unit_body([])).replace("}", long_outage_field + "}")
    expect admin().put("/units/R1", with_outage).status() == 400

    expect admin().delete("/units/R1").status() == 204
    expect put_unit("R1", unit_body([])).status() == 201
    expect not has_outage("R1")
  })
}

fn expect_outage_refused(body: Str, field: Str) {
  reply = admin().put("/units/R-1/outage", body)
  expect (body, reply.status(), reply.text_at("field")) == (body, 400, field)
}

test "an outage whose times make no sense is refused, and saves nothing" {
  (from, until) = ("2020-01-01T00:00:00Z", "2099-01-01T00:00:00Z")
  with_server(() => {
    set_up_resin_plant()
    before = everything_stored()
    for bad in [
      "2020-01-01",
      "2020-02-30T00:00:00Z",
      "2020-01-01T00:00:00+01:00",
      "tomorrow",
      "",
      "2030-01-01T00:00:00+00:00",
      "2030-01-01T00:00:00.000Z",
      "2030-01-01t00:00:00z",
      "2030-01-01 00:00:00Z",
      "2030-01-01T00:00:00",
      "2030-01-01T00:00Z",
      "2030-1-1T00:00:00Z",
      "2030-01-01T24:00:00Z",
      "2030-12-31T23:59:60Z",
      "2030-02-29T00:00:00Z",
      "12030-01-01T00:00:00Z",
      " 2030-01-01T00:00:00Z",
      "2030-01-01T00:00:00Z\n",
    ] {
      expect_outage_refused(json.encode(OutageBody { from: bad, until }), "from")
      expect_outage_refused(json.encode(OutageBody { from, until: bad }), "until")
    }

    for early in [from, "2019-12-31T23:59:59Z"] {
      expect_outage_refused(json.encode(OutageBody { from, until: early }), "until")
    }

    expect_outage_refused(json.object().text("until", until).finish(), "from")
    expect_outage_refused(json.object().text("from", from).finish(), "until")
    for value in ["null", "1577836800"] {
      expect_outage_refused(json.encode(long_outage).replace(json.quote(from), value), "from")
      expect_outage_refused(json.encode(long_outage).replace(json.quote(until), value), "until")
    }

    expect everything_stored() == before
  })
}

test "an outage needs a unit, and someone who may edit it" {
  with_server(() => {
    set_up_resin_plant()
    sam = add_account("sam", "scheduler")
    for (method, body) in [("PUT", json.encode(long_outage)), ("DELETE", "")] {
      expect admin().call(method, "/units/R-9/outage", body).status() == 404
      expect sam.call(method, "/units/R-1/outage", body).status() == 403
      expect anonymous().call(method, "/units/R-1/outage", body).status() == 401
    }
  })
}

test "an outage that's set as its unit is deleted isn't left behind" {
  with_server(() => {
    expect put_unit("R1", unit_body([])).status() == 201
    statuses = simulate(
      only: [],
      () => tasks.all(
        () => put_outage("R1", long_outage).status(),
        () => admin().delete("/units/R1").status(),
      ),
    )

    expect statuses == (204, 204) or statuses == (404, 204)
    expect put_unit("R1", unit_body([])).status() == 201
    expect not has_outage("R1")
  })
}

test "the database itself refuses an outage of a missing unit, or one that takes no time" {
  with_server(() => {
    expect put_unit("R1", unit_body([])).status() == 201
    expect not is_accepted("insert into outage values (1, 'R2', now(), now() + interval '1 s')")
    expect is_accepted("insert into outage values (1, 'R1', now(), now() + interval '1 s')")
    expect not is_accepted("update outage set ends_at = starts_at")
  })
}

test "units from before outages have none, and can be given one" {
  inserts: List<Sql> = ["insert into unit values (1, 'R1', '\{heating}', 0, 1)"]
  after_upgrading(before_outages, inserts, () => {
    expect get("/units/R1").body
      == `{"tag":"R1","capabilities":["heating"],"min_volume_ml":0,"max_volume_ml":1,"connections":[]}`
    expect put_outage("R1", long_outage).status() == 204
    expect outage_of("R1") == long_outage
  })
}

// ## Going back to an older build

// A build is known by how many of the migrations it has.
const before_one_admin_token = 8
const before_outages = 9
const this_build = 10

// Only subtract from this for a new migration that's `.ignorable()`. Give any other
// `.block_rollback()`.
const oldest_that_keeps_every_rule = this_build

// A type's parameter can't be worked out from the list.
expect this_build == database.Migrations.steps.size

type Build<count> {}
Build<count> is Schema { steps = copy database.Migrations.steps[..count] }

// Whether that build gets past `migrate` on the scene's database, as it has to before it serves.
fn would_start<count>() -> Bool {
  var opened = test_db.of_scene()
  with db.Pool = db.new_pool() {
    opened.migrate<Build<count>>() catch _ { return false }
    true
  }
}

test "a build from before outages refuses to start on a new database" {
  with_server(() => expect not would_start<before_outages>())
}

test "only a build that keeps every rule starts on a database, whichever build had it before" {
  had = each(0, before_one_admin_token, before_outages, this_build)
  after_upgrading(had, [], () => {
    expect not would_start<before_one_admin_token>() and not would_start<before_outages>()
    expect not would_start<oldest_that_keeps_every_rule - 1>()
    expect would_start<oldest_that_keeps_every_rule>()
  })
}

test "a database that has an outage already keeps it, and shuts older builds out from then on" {
  with_server(() => {
    set_up_resin_plant()
    expect put_outage("R-2", long_outage).status() == 204
    kill()

    // This is how the first builds that had outages left it.
    expect is_accepted("update st_step set blocks_rollback = false where name = 'create_outage'")
    expect would_start<before_outages>()

    start([])
    expect outage_of("R-2") == long_outage
      and trains_in(ask("resin/trains?scale=1")) == trains_without_r2
    expect not would_start<before_outages>()
  })
}

// ## Units that are out of service

const trains_without_r2: List<Text> = ["R-1 R-1 R-1 F-1", "T-1 R-1 R-1 F-1", "T-1 T-1 R-1 F-1"]

test "a unit that's out of service is left out, as if everyone had avoided it" {
  with_server(() => {
    set_up_resin_plant()
    avoiding = train_routes.map(route => ask("resin/{route}?scale=1&avoid=R-2").body)
    for i, route in train_routes { expect ask("resin/{route}?scale=1").body != avoiding[i] }

    expect put_outage("R-2", long_outage).status() == 204
    sam = add_account("sam", "scheduler")
    expect trains_in(sam.get("/recipes/resin/trains?scale=1")) == trains_without_r2
    best = shortlist_in(ask("resin/shortlist?scale=1"))
    expect best.spelled() == ["R-1 R-1 R-1 F-1 (5500)", "T-1 T-1 R-1 F-1 (6500)"] and not best.more
    expect best.candidates() == ["R-1 T-1", "R-1 T-1", "R-1", "F-1 F-2"]
    expect train_routes.map(route => ask("resin/{route}?scale=1").body) == avoiding
  })
}

test "a unit that's out of service may be pinned or avoided, but not both" {
  with_server(() => {
    set_up_resin_plant()
    expect put_outage("R-2", long_outage).status() == 204
    pinned = shortlist_in(ask("resin/shortlist?scale=1&pin=3:R-2"))
    expect pinned.trains.is_empty() and not pinned.more
    expect pinned.candidates() == ["R-1 T-1", "R-1 T-1", "", "F-1 F-2"]
    expect trains_in(ask("resin/trains?scale=1&pin=3:R-2")).is_empty()
    expect trains_in(ask("resin/trains?scale=1&avoid=R-2")) == trains_without_r2
    expect rows_in(ask("resin/trains.csv?scale=1&avoid=T-1"))[1..]
      == [["1", "R-1", "R-1", "R-1", "F-1"]]

    for route in train_routes {
      expect ask("resin/{route}?scale=1&pin=3:R-2").status() == 200
      expect_refused("resin/{route}?scale=1&avoid=R-2&pin=3:R-2", "pin")
    }
  })
}

test "a unit that's replaced stays out of service, until its outage is removed" {
  with_server(() => {
    set_up_resin_plant()
    expect put_outage("R-2", long_outage).status() == 204
    smaller = unit_body(["mix", "heat"], 0, 1500, ["T-1", "R-1", "F-1", "F-2"])
    expect put_unit("R-2", smaller).status() == 204
    expect outage_of("R-2") == long_outage
      and trains_in(ask("resin/trains?scale=1")) == trains_without_r2

    for _ in 0..2 { expect send(:delete_outage("R-2")).status() == 204 }

    expect trains_in(ask("resin/trains?scale=1")).size == 21
    expect shortlist_in(ask("resin/shortlist?scale=1&limit=1")).spelled()
      == ["R-2 R-2 R-2 F-1 (3000)"]
  })
}

test "an outage that's over or still to come leaves its unit in service" {
  with_server(() => {
    set_up_resin_plant()
    for (from, until) in [(2098, 2099), (2020, 2021)] {
      outage = OutageBody { from: "{from}-01-01T00:00:00Z", until: "{until}-01-01T00:00:00Z" }
      expect put_outage("F-1", outage).status() == 204
      expect get("/units").json_at("items.0.outage") == json.encode(outage)
      expect trains_in(ask("resin/trains?scale=1")).size == 21
    }

    expect put_outage("F-1", long_outage).status() == 204
    expect trains_in(ask("resin/trains?scale=1")).size == 7
      and trains_in(ask("resin/trains?scale=1")).all(train => train.ends_with("F-2"))

    expect admin().delete("/units/F-1").status() == 204
    expect put_unit("F-1", unit_body(["filter"], 0, 1500, ["R-1", "R-2"])).status() == 201
    expect not has_outage("F-1") and trains_in(ask("resin/trains?scale=1")).size == 21
  })
}

// A scene begins just after 09:00 on this day.
fn today_at(time_of_day: Str) -> Text { "2027-03-01T{time_of_day}Z" }

fn wait_until(time_of_day: Str) {
  wait((time.parse(today_at(time_of_day)) else panic("it's a time")) - Clock.now())
}

test "an outage begins and ends on time, though answers are kept across both" {
  route = each(train_routes)
  with_server(() => {
    set_up_resin_plant()
    (whole, avoiding) =
      (ask("resin/{route}?scale=1").body, ask("resin/{route}?scale=1&avoid=R-2").body)
    outage = OutageBody { from: today_at("09:10:00"), until: today_at("09:20:00") }
    expect put_outage("R-2", outage).status() == 204
    for (time_of_day, is_out) in [
      ("09:09:59", false),
      ("09:10:00", true),
      ("09:19:59", true),
      ("09:20:00", false),
    ] {
      wait_until(time_of_day)
      expect ask("resin/{route}?scale=1").body == if is_out { avoiding } else { whole }
    }
  })
}

// A request takes some milliseconds to reach the database, so none can be timed this finely.
test "an outage includes the very instant of its `from`, and not that of its `until`" {
  with_server(() => {
    under_way = test_db.rows("""
      select name from (values
        ('about to begin', now() + interval '1 microsecond', now() + interval '1 hour'),
        ('beginning', now(), now() + interval '1 hour'),
        ('about to end', now() - interval '1 hour', now() + interval '1 microsecond'),
        ('ending', now() - interval '1 hour', now())) planned (name, starts_at, ends_at)
      where {outages.is_under_way} order by starts_at desc
      """)

    expect under_way == [["beginning"], ["about to end"]]
  })
}

test "answers are still kept while a unit is out of service, and when another's outage is planned" {
  with_server(() => {
    set_up_resin_plant()
    expect put_outage("R-2", long_outage).status() == 204
    expect trains_in(ask("resin/trains?scale=1")) == trains_without_r2
    expect trains_in(ask("resin/trains?scale=1&avoid=T-1")).size == 1

    remove_pipes_secretly()
    tomorrow = OutageBody { from: "2027-03-02T00:00:00Z", until: "2027-03-03T00:00:00Z" }
    expect put_outage("R-1", tomorrow).status() == 204
    wait(59m)
    expect trains_in(ask("resin/trains?scale=1")) == trains_without_r2
    expect trains_in(ask("resin/trains?scale=1&avoid=T-1,R-2")).size == 1

    wait(2m)
    expect trains_in(ask("resin/trains?scale=1")).is_empty()
  })
}

// ## Against a model

fn shown_in(reply: Reply) -> Shown {
  if reply.status() != 200 { return Shown { status: reply.status() } }
  is_sheet = reply.header("content-type").starts_with("text/csv")
  Shown { status: 200, body: if is_sheet { json.encode(rows_in(reply)) } else { reply.body } }
}

fn edit_both(edit modeled: model.Plant, change: Edit) {
  expect send(change).status() == modeled.apply(change)
}

// By their bytes, these tags sort neither as they're added nor as a dictionary has them.
const drawn_tags: List<Text> = ["a", "R2", "_x", "R10", "B"]
const drawn_recipes: List<Text> = ["wax", "Wax"]

table DrawnScale | millionths: Int {
  same           | 1_000_000
  just_over      | 1_000_001
  half           | 500_000
  third          | 333_333
  more           | 1_500_000
}

type UnitIndex = Int where 0 <= it < 5
type RecipeIndex = Int where 0 <= it < 2
type Small = Int where 0 <= it <= 3

// Drawn values tend to be small or false, which here gives units that fit many steps.
data DrawnUnit { cannot: [Bool; 2], least_ml: Small, smaller_by: Small, lacks_pipe: [Bool; 5] }
data DrawnStep { needs: [Bool; 2], extra_ml: Small }
type DrawnSteps = List<DrawnStep> where 1 <= it.size <= 4

type Action =
  | put_unit(UnitIndex, DrawnUnit)
  | put_unit_with_pipe(UnitIndex, DrawnUnit, UnitIndex)  // That may lead nowhere, or to itself.
  | delete_unit(UnitIndex)
  | put_recipe(RecipeIndex, Small, DrawnSteps)
  | delete_recipe(RecipeIndex)
  | restart
  | put_outage(UnitIndex, Small, Small)  // Its first day and its last, which may come before that.
  | delete_outage(UnitIndex)
  | next_day

type DrawnAvoid = List<UnitIndex> where it.size <= 2
type DrawnPins = List<(Small, UnitIndex)> where it.size <= 2

type Actions = List<Action> where it.size <= 8

fn drawn_capabilities(has: [Bool; 2]) -> List<Text> {
  var capabilities = List<Text>()
  if has[0] { capabilities.push("stir") }
  if has[1] { capabilities.push("heat") }
  capabilities
}

fn DrawnUnit.body(self, modeled: model.Plant, at: UnitIndex) -> UnitBody {
  var connections = List<Text>()
  for other, tag in drawn_tags {
    if other != at and modeled.units.has(tag) and not @lacks_pipe[other] { connections.push(tag) }
  }

  UnitBody {
    capabilities: drawn_capabilities([not @cannot[0], not @cannot[1]]),
    min_volume_ml: @least_ml,
    max_volume_ml: 5 - @smaller_by,
    connections,
  }
}

fn march_days(first: Int, last: Int) -> OutageBody {
  OutageBody {
    from: "2027-03-{first.zero_pad(2)}T00:00:00Z",
    until: "2027-03-{(last + 1).zero_pad(2)}T00:00:00Z",
  }
}

fn take_action(edit modeled: model.Plant, action: Action) {
  change: Edit = match action {
    :put_unit(at, unit) => :put_unit(drawn_tags[at], unit.body(modeled, at))
    :put_unit_with_pipe(at, unit, other) => {
      var body = unit.body(modeled, at)
      body.connections.push(drawn_tags[other])
      :put_unit(drawn_tags[at], body)
    }
    :delete_unit(at) => :delete_unit(drawn_tags[at])
    :put_recipe(at, version, drawn) => {
      steps = List.filled_by(drawn.size, i => StepBody {
        name: "Stage {version + i}",
        capabilities: drawn_capabilities(drawn[i].needs),
        volume_ml: 1 + drawn[i].extra_ml,
      })

      :put_recipe(drawn_recipes[at], RecipeBody { name: "Version {version}", steps })
    }
    :delete_recipe(at) => :delete_recipe(drawn_recipes[at])
    :restart => {
      kill()
      return start([])
    }
    :put_outage(at, first, last) => :put_outage(drawn_tags[at], march_days(first + 1, last + 1))
    :delete_outage(at) => :delete_outage(drawn_tags[at])
    :next_day => {
      modeled.day += 1
      return move_clock(24h)  // Unlike waiting, this lets no kept answer expire.
    }
  }

  edit_both(edit modeled, change)
}

// The same questions are asked after each action, so an answer that it should drop is always kept.
test "every reply agrees with a plain model, over drawn edits and questions" (
  first_units: [DrawnUnit; 4],
  first_steps: DrawnSteps,
  scales: [DrawnScale; 2],
  avoid: DrawnAvoid,
  pins: DrawnPins,
  actions: Actions,
) {
  set_time_limit(5m)
  var reads = [Read.units] + drawn_tags.map(tag => Read.unit(tag))
  for recipe in drawn_recipes {
    reads.push(:recipe(recipe))
    for scale in scales {
      question = Question { recipe, millionths: scale.millionths }
      reads.append([:trains(question), :sheet(question)])
    }
  }

  whole = Question { recipe: drawn_recipes[0], millionths: scales[0].millionths }
  avoiding = Question { ..whole, avoid: avoid.map(at => drawn_tags[at]) }
  pinning = Question { ..whole, pins: pins.map(((step, at)) => (step + 1, drawn_tags[at])) }
  both = Question { ..avoiding, pins: pinning.pins }
  reads.append([:trains(avoiding), :trains(pinning), :trains(both), :sheet(both)])
  for question in [whole, avoiding, pinning, both] {
    reads.append([
      :shortlist(question, 2),
      :shortlist(question, 100),
      :shortlist_sheet(question, 2),
    ])
  }

  with_server(() => {
    var modeled = model.Plant {}
    for at, unit in first_units { take_action(edit modeled, :put_unit(at, unit)) }

    for action in [Action.put_recipe(0, 0, first_steps)] + actions {
      take_action(edit modeled, action)
      for what in reads { expect shown_in(get(what.path())) == modeled.show(what) }
    }
  })
}

// ## Changes that overlap a search

// R1 and R2 each have a pipe to F1, and none leads to F2. Syrup is heated and filtered. This
// returns the model of all that.
fn set_up_syrup_plant() -> model.Plant {
  var modeled = model.Plant {}
  for tag in ["F1", "F2"] {
    edit_both(edit modeled, :put_unit(tag, unit_body(["filtration"])))
  }

  for tag in ["R1", "R2"] {
    edit_both(edit modeled, :put_unit(tag, unit_body(["heating"], pipes: ["F1"])))
  }

  steps = [step("heating"), step("filtration")]
  edit_both(edit modeled, :put_recipe("syrup", RecipeBody { name: "Syrup", steps }))
  modeled
}

// A fault may leave a request with no reply, or with a 5xx.
fn was_answered(reply: Reply) -> Bool { reply.end is :status(status) and status < 500 }

// Each run puts the requests in another order, or loses a reply, or kills the server.
fn expect_no_answer_outlives(change: Edit, read_for: fn(Question) -> Read) {
  kept = read_for(Question { recipe: "syrup", millionths: 1_000_000 })
  new = read_for(Question { recipe: "syrup", millionths: 1_500_000 })
  stored: Read = match change {
    :put_unit(tag, _) | :delete_unit(tag) | :put_outage(tag, _) | :delete_outage(tag) => :unit(tag)
    :put_recipe(tag, _) | :delete_recipe(tag) => :recipe(tag)
  }

  with_server(() => {
    before = set_up_syrup_plant()
    var after = copy before
    status = after.apply(change)
    expect [kept, new, stored].all(what => before.show(what) != after.show(what))
    expect shown_in(get(kept.path())) == before.show(kept)

    (was_confirmed, _) = simulate(
      () => tasks.all(
        () => {
          reply = send(change)
          if not was_answered(reply) { return false }
          expect reply.status() == status

          // The other search may still be running, and this mustn't be given its answer.
          next = get(new.path())
          if was_answered(next) { expect shown_in(next) == after.show(new) }
          true
        },
        () => tasks.map([kept, new], what => {
          reply = get(what.path())
          if was_answered(reply) {
            expect [before.show(what), after.show(what)].has(shown_in(reply))
          }
        }),
      )
    )

    // A change that wasn't confirmed may still have been saved, but only as a whole.
    was_saved = was_confirmed or shown_in(get(stored.path())) != before.show(stored)
    now = if was_saved { after } else { before }
    for what in [stored, kept, new] { expect shown_in(get(what.path())) == now.show(what) }
  })
}

test "no answer outlives deleting a unit, whatever fails" {
  set_time_limit(5m)
  expect_no_answer_outlives(:delete_unit("R1"), Read.trains)
}

test "no answer outlives replacing a unit, whatever fails" {
  set_time_limit(5m)
  expect_no_answer_outlives(
    :put_unit("R1", unit_body(["heating"], max_ml: 499, pipes: ["F1"])),
    Read.trains,
  )
}

test "no answer outlives adding a pipe to a unit that it didn't name, whatever fails" {
  set_time_limit(5m)
  expect_no_answer_outlives(:put_unit("F2", unit_body(["filtration"], pipes: ["R2"])), Read.trains)
}

test "no answer outlives taking a unit out of service, whatever fails" {
  set_time_limit(5m)
  expect_no_answer_outlives(:put_outage("R1", march_days(1, 1)), Read.trains)
}

test "no answer outlives editing its recipe, whatever fails" {
  set_time_limit(5m)
  steps = [step("filtration"), step("heating", 600)]
  expect_no_answer_outlives(
    :put_recipe("syrup", RecipeBody { name: "Reversed", steps }),
    Read.trains,
  )
}

test "no narrowed shortlist outlives a change to a unit's capacity, whatever fails" {
  set_time_limit(5m)
  expect_no_answer_outlives(
    :put_unit("R2", unit_body(["heating"], max_ml: 900, pipes: ["F1"])),
    question => :shortlist(Question { ..question, avoid: ["F2"], pins: [(2, "F1")] }, 1),
  )
}

// ## Reads that overlap a change

// Makes the changes in turn, while others read again and again. Each reply has to show the plant as
// one of the changes left it, and can't be older than the last that had been confirmed.
fn expect_only_whole_edits(changes: [Edit], reads: [Read]) {
  with_server(() => {
    var modeled = set_up_syrup_plant()
    var versions: List<model.Plant> = [copy modeled]
    for change in changes {
      expect modeled.apply(change) < 300
      versions.push(copy modeled)
    }

    _ = simulate(
      only: [],
      () => tasks.all(
        () => for change in changes {
          expect send(change).status() < 300
          Progress.confirm()
        },
        () => tasks.map(reads + reads, what => {
          while Progress.confirmed() < changes.size {
            oldest = Progress.confirmed()
            seen = shown_in(get(what.path()))
            expect versions[oldest..].map(version => version.show(what)).has(seen)
          }
        }),
      ),
    )

    for what in reads { expect shown_in(get(what.path())) == modeled.show(what) }
  })
}

type Tally { count: Size = 0 }

fn Tally.confirm(edit self) { @count += 1 }

fn Tally.confirmed(self) -> Size { @count }

// How many of the changes have been confirmed.
shared port Progress = Tally { confirm, confirmed }

with Progress = Tally {}

const syrup_as_written = Question { recipe: "syrup", millionths: 1_000_000 }

test "nobody sees a unit without its pipes, or with another version's" {
  set_time_limit(5m)
  expect_only_whole_edits(
    [
      :put_unit("R1", unit_body(["heating", "cooling"], pipes: ["F2", "R2"])),
      :put_unit("R1", unit_body(["filtration"], max_ml: 2000, pipes: ["F1", "F2"])),
      :delete_unit("R1"),
      :put_unit("R1", unit_body(["heating"], pipes: ["F1", "F2"])),
    ],
    [:unit("R1"), :units, :trains(syrup_as_written), :shortlist(syrup_as_written, 5)],
  )
}

test "everyone sees a unit go out of service and come back, with its pipes" {
  set_time_limit(5m)
  expect_only_whole_edits(
    [
      :put_outage("R1", march_days(1, 1)),
      :put_unit("R1", unit_body(["heating"], pipes: ["F1", "F2"])),
      :put_outage("R1", march_days(2, 3)),
      :put_outage("R2", march_days(1, 2)),
      :delete_outage("R2"),
    ],
    [:units, :trains(syrup_as_written), :shortlist(syrup_as_written, 5)],
  )
}

test "nobody sees a recipe's name without its steps, or with another version's" {
  set_time_limit(5m)
  expect_only_whole_edits(
    [
      :put_recipe("syrup", RecipeBody { name: "Longer", steps: List.filled(3, step("heating")) }),
      :put_recipe("syrup", RecipeBody { name: "Shorter", steps: [step("filtration")] }),
      :delete_recipe("syrup"),
      :put_recipe("syrup", RecipeBody { name: "Again", steps: [step("heating", 200)] }),
      :delete_recipe("syrup"),
    ],
    [:recipe("syrup"), :trains(syrup_as_written), :sheet(syrup_as_written)],
  )
}

// ## Roles

fn set_up_people(name: Str) -> Customer {
  engineer = add_account("{name}-engineer", "engineer")
  scheduler = add_account("{name}-scheduler", "scheduler")
  others: List<Text> = ["{name}-1", "{name}-2"]
  for other in others {
    expect send_as(engineer, :put_unit("{other}", unit_body([]))).status() == 201
  }

  reactor = unit_body(["heating", "cooling"], pipes: others)
  expect send_as(engineer, :put_unit("{name}", reactor)).status() == 201
  expect send_as(engineer, :put_outage("{name}-1", long_outage)).status() == 204
  expect send_as(engineer, :put_recipe("{name}", recipe_body([step("heating")], name))).status()
    == 201
  for list in train_routes {
    expect scheduler.get("/recipes/{name}/{list}?scale=1").status() == 200
  }

  Customer {
    people: [engineer, scheduler],
    staff: [admin()],
    staff_only: ["/accounts/*"],
    refused: [(scheduler, "POST PUT PATCH DELETE /*")],
  }
}

// This finds each route by itself, including any that are added later. Everyone works at one plant,
// so all of its data is shared.
test "each route refuses the roles that it should" {
  set_time_limit(5m)
  access_test.run(with_server, set_up_people, [:shared("/*")])
}

test "a stranger sees nothing" {
  with_server(() => {
    set_up_wax_plant()
    for stranger in [anonymous(), with_token("eve", "a token that was never issued")] {
      for path in [
        "/units",
        "/units/R1",
        "/recipes",
        "/recipes/wax",
        "/recipes/wax/trains?scale=1",
        "/recipes/wax/trains.csv?scale=1",
        "/recipes/wax/shortlist?scale=1",
        "/recipes/wax/shortlist.csv?scale=1",
      ] {
        expect get(path).status() == 200 and stranger.get(path).status() == 401
      }
    }
  })
}
