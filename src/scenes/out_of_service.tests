// What an outage does to answers, and when.
import json
import time
import server/scenarios { wait }
import server/test_db
import /src/outages
import /src/main { with_server }
import /src/model { OutageBody }
import ./client {
  add_account, admin, ask, expect_refused, get, has_outage, long_outage, outage_of, put_outage,
  put_unit, rows_in, send, shortlist_in, train_routes, trains_in, unit_body,
}
import ./plants { set_up_resin_plant, trains_without_r2 }

with main

test "a unit that's out of service is left out, as if everyone had avoided it" {
  with_server(() => {
    set_up_resin_plant()
    avoiding = train_routes.map(route => ask("resin/{route}?scale=1&avoid=R-2").body)
    for i, route in train_routes { expect ask("resin/{route}?scale=1").body != avoiding[i] }

    expect put_outage("R-2", long_outage).status() == 204
    sam = add_account("sam", "scheduler")
    expect trains_in(sam.get("/recipes/resin/trains?scale=1")) == trains_without_r2
    best = shortlist_in(ask("resin/shortlist?scale=1"))
    expect best.spelled() == ["R-1 R-1 R-1 F-1 (5500)", "T-1 T-1 R-1 F-1 (6500)"] and not best.more
    expect best.candidates() == ["R-1 T-1", "R-1 T-1", "R-1", "F-1 F-2"]
    expect train_routes.map(route => ask("resin/{route}?scale=1").body) == avoiding
  })
}

test "a unit that's out of service may be pinned or avoided, but not both" {
  with_server(() => {
    set_up_resin_plant()
    expect put_outage("R-2", long_outage).status() == 204
    pinned = shortlist_in(ask("resin/shortlist?scale=1&pin=3:R-2"))
    expect pinned.trains.is_empty() and not pinned.more
    expect pinned.candidates() == ["R-1 T-1", "R-1 T-1", "", "F-1 F-2"]
    expect trains_in(ask("resin/trains?scale=1&pin=3:R-2")).is_empty()
    expect trains_in(ask("resin/trains?scale=1&avoid=R-2")) == trains_without_r2
    expect rows_in(ask("resin/trains.csv?scale=1&avoid=T-1"))[1..]
      == [["1", "R-1", "R-1", "R-1", "F-1"]]

    for route in train_routes {
      expect ask("resin/{route}?scale=1&pin=3:R-2").status() == 200
      expect_refused("resin/{route}?scale=1&avoid=R-2&pin=3:R-2", "pin")
    }
  })
}

test "a unit that's replaced stays out of service, until its outage is removed" {
  with_server(() => {
    set_up_resin_plant()
    expect put_outage("R-2", long_outage).status() == 204
    smaller = unit_body(["mix", "heat"], 0, 1500, ["T-1", "R-1", "F-1", "F-2"])
    expect put_unit("R-2", smaller).status() == 204
    expect outage_of("R-2") == long_outage
      and trains_in(ask("resin/trains?scale=1")) == trains_without_r2

    for _ in 0..2 { expect send(:delete_outage("R-2")).status() == 204 }

    expect trains_in(ask("resin/trains?scale=1")).size == 21
    expect shortlist_in(ask("resin/shortlist?scale=1&limit=1")).spelled()
      == ["R-2 R-2 R-2 F-1 (3000)"]
  })
}

test "an outage that's over or still to come leaves its unit in service" {
  with_server(() => {
    set_up_resin_plant()
    for (from, until) in [(2098, 2099), (2020, 2021)] {
      outage = OutageBody { from: "{from}-01-01T00:00:00Z", until: "{until}-01-01T00:00:00Z" }
      expect put_outage("F-1", outage).status() == 204
      expect get("/units").json_at("items.0.outage") == json.encode(outage)
      expect trains_in(ask("resin/trains?scale=1")).size == 21
    }

    expect put_outage("F-1", long_outage).status() == 204
    expect trains_in(ask("resin/trains?scale=1")).size == 7
      and trains_in(ask("resin/trains?scale=1")).all(train => train.ends_with("F-2"))

    expect admin().delete("/units/F-1").status() == 204
    expect put_unit("F-1", unit_body(["filter"], 0, 1500, ["R-1", "R-2"])).status() == 201
    expect not has_outage("F-1") and trains_in(ask("resin/trains?scale=1")).size == 21
  })
}

test "entering a unit's next outage ends the one that it's in" {
  with_server(() => {
    set_up_resin_plant()
    expect put_outage("R-2", long_outage).status() == 204
    expect trains_in(ask("resin/trains?scale=1")).size == 3
    next = OutageBody { from: "2098-01-01T00:00:00Z", until: "2099-01-01T00:00:00Z" }
    expect put_outage("R-2", next).status() == 204
    expect trains_in(ask("resin/trains?scale=1")).size == 21
  })
}

// A scene begins just after 09:00 on this day.
fn today_at(time_of_day: Str) -> Text { "2027-03-01T{time_of_day}Z" }

fn wait_until(time_of_day: Str) {
  wait((time.parse(today_at(time_of_day)) else panic("it's a time")) - Clock.now())
}

test "an outage begins and ends on time, though answers are kept across both" {
  route = each(train_routes)
  with_server(() => {
    set_up_resin_plant()
    (whole, avoiding) =
      (ask("resin/{route}?scale=1").body, ask("resin/{route}?scale=1&avoid=R-2").body)
    outage = OutageBody { from: today_at("09:10:00"), until: today_at("09:20:00") }
    expect put_outage("R-2", outage).status() == 204
    for (time_of_day, is_out) in [
      ("09:09:59", false),
      ("09:10:00", true),
      ("09:19:59", true),
      ("09:20:00", false),
    ] {
      wait_until(time_of_day)
      expect ask("resin/{route}?scale=1").body == if is_out { avoiding } else { whole }
    }
  })
}

// A request takes some milliseconds to reach the database, so none can be timed this finely.
test "an outage includes the very instant of its `from`, and not that of its `until`" {
  with_server(() => {
    under_way = test_db.rows("""
      select name from (values
        ('about to begin', now() + interval '1 microsecond', now() + interval '1 hour'),
        ('beginning', now(), now() + interval '1 hour'),
        ('about to end', now() - interval '1 hour', now() + interval '1 microsecond'),
        ('ending', now() - interval '1 hour', now())) planned (name, starts_at, ends_at)
      where {outages.is_under_way} order by starts_at desc
      """)

    expect under_way == [["beginning"], ["about to end"]]
  })
}
