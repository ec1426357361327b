// Which answers are kept, and what drops them.
import tasks
import server/scenarios { wait }
import /src/main { with_server }
import /src/model { OutageBody }
import ./client {
  admin, ask, long_outage, put_outage, put_recipe, put_unit, shortlist_in, step, trains_in,
  unit_body,
}
import ./plants { set_up_resin_plant, set_up_wax_plant, trains_without_r2 }
import ./stored { remove_pipes_secretly }

with main

test "an answer is kept for its recipe and scale, until that recipe is edited" {
  with_server(() => {
    set_up_wax_plant()
    expect put_recipe("soap", [step("heating"), step("filtration")]).status() == 201
    expect trains_in(ask("wax/trains?scale=1")).size == 2
      and trains_in(ask("soap/trains?scale=1")).size == 2

    remove_pipes_secretly()
    expect trains_in(ask("wax/trains?scale=1.00")).size == 2
    expect trains_in(ask("wax/trains?scale=1.01")).is_empty()

    expect put_recipe("wax", [step("cooling"), step("filtration")]).status() == 204
    expect trains_in(ask("wax/trains?scale=1")).is_empty()
    expect trains_in(ask("soap/trains?scale=1")).size == 2

    // A change that's refused drops nothing.
    expect put_unit("R3", unit_body([], pipes: ["missing"])).status() == 400
    expect trains_in(ask("soap/trains?scale=1")).size == 2

    wait(61m)
    expect trains_in(ask("soap/trains?scale=1")).is_empty()
  })
}

test "a narrowed list is kept for its narrowing, however that's spelled, until a unit changes" {
  with_server(() => {
    set_up_resin_plant()
    asked = "resin/trains?scale=1&avoid=R-2,F-2&pin=1:T-1,3:R-1"
    expect trains_in(ask(asked)).size == 2

    remove_pipes_secretly()
    expect trains_in(ask("resin/trains?pin=3:R-1,1:T-1&avoid=F-2,R-2,F-2&scale=1")).size == 2
    expect trains_in(ask("resin/trains?scale=1&avoid=R-2&pin=1:T-1,3:R-1")).is_empty()
    expect trains_in(ask("resin/trains?scale=1&avoid=R-2,F-2&pin=1:T-1,2:R-1")).is_empty()

    expect put_unit("X-1", unit_body([])).status() == 201
    expect trains_in(ask(asked)).is_empty()
  })
}

test "a shortlist is kept for its limit, until a unit changes" {
  with_server(() => {
    set_up_resin_plant()
    expect shortlist_in(ask("resin/shortlist?scale=1&limit=1")).spelled()
      == ["R-2 R-2 R-2 F-1 (3500)"]
    smaller = unit_body(["mix", "heat"], 0, 1200, ["T-1", "R-2", "F-1"])
    expect put_unit("R-1", smaller).status() == 204
    expect shortlist_in(ask("resin/shortlist?scale=1&limit=1")).spelled()
      == ["R-1 R-1 R-1 F-1 (2700)"]

    remove_pipes_secretly()
    expect shortlist_in(ask("resin/shortlist?scale=1&limit=1")).spelled()
      == ["R-1 R-1 R-1 F-1 (2700)"]
    expect shortlist_in(ask("resin/shortlist?scale=1&limit=2")).trains.is_empty()
    expect shortlist_in(ask("resin/shortlist?scale=1&limit=1&avoid=F-2")).trains.is_empty()
    expect trains_in(ask("resin/trains?scale=1")).is_empty()
  })
}

test "answers are still kept while a unit is out of service, and when another's outage is planned" {
  with_server(() => {
    set_up_resin_plant()
    expect put_outage("R-2", long_outage).status() == 204
    expect trains_in(ask("resin/trains?scale=1")) == trains_without_r2
    expect trains_in(ask("resin/trains?scale=1&avoid=T-1")).size == 1

    remove_pipes_secretly()
    tomorrow = OutageBody { from: "2027-03-02T00:00:00Z", until: "2027-03-03T00:00:00Z" }
    expect put_outage("R-1", tomorrow).status() == 204
    wait(59m)
    expect trains_in(ask("resin/trains?scale=1")) == trains_without_r2
    expect trains_in(ask("resin/trains?scale=1&avoid=T-1,R-2")).size == 1

    wait(2m)
    expect trains_in(ask("resin/trains?scale=1")).is_empty()
  })
}

test "each kind of change shows in the very next answer" {
  with_server(() => {
    set_up_wax_plant()
    expect trains_in(ask("wax/trains?scale=1")) == ["R1 R1 F1", "R2 R2 F1"]

    // A unit loses a capability.
    expect put_unit("R1", unit_body(["heating"], 100, 1000, ["F1"])).status() == 204
    expect trains_in(ask("wax/trains?scale=1")) == ["R2 R2 F1"]

    // A unit that the answer doesn't name gains a pipe.
    expect put_unit("R1", unit_body(["heating"], 100, 1000, ["F1", "R2"])).status() == 204
    expect trains_in(ask("wax/trains?scale=1")) == ["R1 R2 F1", "R2 R2 F1"]

    // A unit is added.
    expect put_unit("F2", unit_body(["filtration"], pipes: ["R2"])).status() == 201
    expect trains_in(ask("wax/trains?scale=1")) == ["R1 R2 F1", "R1 R2 F2", "R2 R2 F1", "R2 R2 F2"]

    // A working range shrinks.
    expect put_unit("R1", unit_body(["heating"], 100, 499, ["F1", "R2"])).status() == 204
    expect trains_in(ask("wax/trains?scale=1")) == ["R2 R2 F1", "R2 R2 F2"]

    expect admin().delete("/units/F1").status() == 204
    expect trains_in(ask("wax/trains?scale=1")) == ["R2 R2 F2"]

    expect put_recipe("wax", [step("heating", 100)]).status() == 204
    expect trains_in(ask("wax/trains?scale=1")) == ["R1"]

    expect admin().delete("/recipes/wax").status() == 204
    expect ask("wax/trains?scale=1").status() == 404
    expect put_recipe("wax", [step("filtration")]).status() == 201
    expect trains_in(ask("wax/trains?scale=1")) == ["F2"]
  })
}

test "engineers who edit at once each see their own change" {
  with_server(() => {
    set_up_wax_plant()
    _ = tasks.map_index(6, i => {
      expect not trains_in(ask("wax/trains?scale=1")).has("N{i} N{i} F1")
      expect put_unit("N{i}", unit_body(["heating", "cooling"], pipes: ["F1"])).status() == 201
      expect trains_in(ask("wax/trains?scale=1")).has("N{i} N{i} F1")
      expect admin().delete("/units/N{i}").status() == 204
      expect not trains_in(ask("wax/trains?scale=1")).has("N{i} N{i} F1")
    })
  })
}
