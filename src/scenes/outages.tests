// Setting and removing outages. What they do to answers is in out_of_service.tests.
import json
import tasks
import server/scenarios { anonymous }
import /src/main { with_server }
import /src/model { OutageBody }
import ./client {
  add_account, admin, connections, get, has_outage, long_outage, outage_of, put_outage, put_unit,
  send_as, unit_body,
}
import ./plants { set_up_resin_plant }
import ./stored { everything_stored, is_accepted }

with main

// As it follows the other fields of a unit.
const long_outage_field: Text = ",\"outage\":{json.encode(long_outage)}"

test "an engineer sets an outage and removes it, and nothing else about any unit changes" {
  with_server(() => {
    set_up_resin_plant()
    ann = add_account("ann", "engineer")
    before = get("/units").body
    expect send_as(ann, :put_outage("R-2", long_outage)).status() == 204
    expect outage_of("R-2") == long_outage and connections("R-2") == `["F-1","F-2","R-1","T-1"]`
    expect not has_outage("F-2") and connections("F-2") == `["R-2"]`
    expect get("/units").json_at("items.3.outage") == json.encode(long_outage)
    expect get("/units").body.replace(long_outage_field, "") == before

    for _ in 0..2 {
      expect ann.delete("/units/R-2/outage").status() == 204
      expect get("/units").body == before
    }
  })
}

test "an outage replaces the last one, and is shown as it was sent, whenever it is" {
  with_server(() => {
    expect put_unit("R1", unit_body([])).status() == 201
    for (from, until) in [
      ("2098-01-01T00:00:00Z", "2099-01-01T00:00:00Z"),
      ("2024-02-29T23:59:59Z", "2024-03-01T00:00:00Z"),
      ("1582-10-10T01:02:03Z", "1969-12-31T23:59:59Z"),
      ("0000-01-01T00:00:00Z", "9999-12-31T23:59:59Z"),
      ("0000-02-29T00:00:00Z", "0001-01-01T00:00:00Z"),
    ] {
      outage = OutageBody { from, until }
      expect put_outage("R1", outage).status() == 204
      expect get("/units/R1").json_at("outage") == json.encode(outage)
    }
  })
}

test "an outage outlasts replacing its unit, and is deleted with it" {
  with_server(() => {
    expect put_unit("R1", unit_body([])).status() == 201
    expect put_outage("R1", long_outage).status() == 204
    expect put_unit("R1", unit_body(["heating"])).status() == 204
    expect outage_of("R1") == long_outage
    with_outage = json.encode(unit_body([])).replace("}", long_outage_field + "}")
    expect admin().put("/units/R1", with_outage).status() == 400

    expect admin().delete("/units/R1").status() == 204
    expect put_unit("R1", unit_body([])).status() == 201
    expect not has_outage("R1")
  })
}

fn expect_outage_refused(body: Str, field: Str) {
  reply = admin().put("/units/R-1/outage", body)
  expect (body, reply.status(), reply.text_at("field")) == (body, 400, field)
}

test "an outage whose times make no sense is refused, and saves nothing" {
  (from, until) = ("2020-01-01T00:00:00Z", "2099-01-01T00:00:00Z")
  with_server(() => {
    set_up_resin_plant()
    before = everything_stored()
    for bad in [
      "2020-01-01",
      "2020-02-30T00:00:00Z",
      "2020-01-01T00:00:00+01:00",
      "tomorrow",
      "",
      "2030-01-01T00:00:00+00:00",
      "2030-01-01T00:00:00.000Z",
      "2030-01-01t00:00:00z",
      "2030-01-01 00:00:00Z",
      "2030-01-01T00:00:00",
      "2030-01-01T00:00Z",
      "2030-1-1T00:00:00Z",
      "2030-01-01T24:00:00Z",
      "2030-12-31T23:59:60Z",
      "2030-02-29T00:00:00Z",
      "12030-01-01T00:00:00Z",
      " 2030-01-01T00:00:00Z",
      "2030-01-01T00:00:00Z\n",
    ] {
      expect_outage_refused(json.encode(OutageBody { from: bad, until }), "from")
      expect_outage_refused(json.encode(OutageBody { from, until: bad }), "until")
    }

    for early in [from, "2019-12-31T23:59:59Z"] {
      expect_outage_refused(json.encode(OutageBody { from, until: early }), "until")
    }

    expect_outage_refused(json.object().text("until", until).finish(), "from")
    expect_outage_refused(json.object().text("from", from).finish(), "until")
    for value in ["null", "1577836800"] {
      expect_outage_refused(json.encode(long_outage).replace(json.quote(from), value), "from")
      expect_outage_refused(json.encode(long_outage).replace(json.quote(until), value), "until")
    }

    expect everything_stored() == before
  })
}

test "an outage needs a unit, and someone who may edit it" {
  with_server(() => {
    set_up_resin_plant()
    sam = add_account("sam", "scheduler")
    for (method, body) in [("PUT", json.encode(long_outage)), ("DELETE", "")] {
      expect admin().call(method, "/units/R-9/outage", body).status() == 404
      expect sam.call(method, "/units/R-1/outage", body).status() == 403
      expect anonymous().call(method, "/units/R-1/outage", body).status() == 401
    }
  })
}

test "an outage that's set as its unit is deleted isn't left behind" {
  with_server(() => {
    expect put_unit("R1", unit_body([])).status() == 201
    statuses = simulate(
      only: [],
      () => tasks.all(
        () => put_outage("R1", long_outage).status(),
        () => admin().delete("/units/R1").status(),
      ),
    )

    expect statuses == (204, 204) or statuses == (404, 204)
    expect put_unit("R1", unit_body([])).status() == 201
    expect not has_outage("R1")
  })
}

test "the database itself refuses an outage of a missing unit, or one that takes no time" {
  with_server(() => {
    expect put_unit("R1", unit_body([])).status() == 201
    expect not is_accepted("insert into outage values (1, 'R2', now(), now() + interval '1 s')")
    expect is_accepted("insert into outage values (1, 'R1', now(), now() + interval '1 s')")
    expect not is_accepted("update outage set ends_at = starts_at")
  })
}
