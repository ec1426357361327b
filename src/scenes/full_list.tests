// The list of every train, at a given scale.
import /src/main { with_server }
import ./client { add_account, ask, put_recipe, put_unit, step, trains_in, unit_body }
import ./plants { set_up_wax_plant }

with main

test "the trains that can run a recipe depend on its scale" {
  with_server(() => {
    set_up_wax_plant()
    expect trains_in(ask("wax/trains?scale=1")) == ["R1 R1 F1", "R2 R2 F1"]
    expect trains_in(ask("wax/trains?scale=0.5")) == ["R1 R1 F1"]
    expect trains_in(ask("wax/trains?scale=10")).is_empty()

    // At these two scales, 501 mL becomes 999.996 and 1000.497.
    expect trains_in(ask("wax/trains?scale=1.996")) == ["R1 R1 F1", "R2 R2 F1"]
    expect trains_in(ask("wax/trains?scale=1.997")) == ["R2 R2 F1"]

    reply = add_account("sam", "scheduler").get("/recipes/wax/trains?scale=0.5")
    expect reply.json_at("trains") == `[{"units":["R1","F1"],"step_units":["R1","R1","F1"]}]`
    expect reply.json_at("steps.1") == `{"name":"cooling","volume_ml":251}`
    expect reply.text_at("recipe") == "wax"
  })
}

test "a recipe that starts and ends in the one vacuum reactor gets its train" {
  with_server(() => {
    var tags: List<Text> = ["R"]
    expect put_unit("R", unit_body(["vacuum", "agitation"])).status() == 201
    for n in 0..12 {
      expect put_unit("T{n}", unit_body(["agitation"], pipes: tags)).status() == 201
      tags.push("T{n}")
    }

    steps = [step("vacuum")] + List.filled(7, step("agitation")) + [step("vacuum")]
    expect put_recipe("resin", steps).status() == 201
    expect ask("resin/trains?scale=1").status() == 200
    expect trains_in(ask("resin/trains?scale=1")) == ["R R R R R R R R R"]
  })
}

test "a scale is refused if it's out of range or would have to be rounded" {
  with_server(() => {
    set_up_wax_plant()
    for scale in ["", "0", "-1", "x", "NaN", "1.0000001", "1000000.000001", "9".repeat(30)] {
      expect ask("wax/trains?scale={scale}").status() == 400
    }

    expect ask("wax/trains").status() == 400
    expect trains_in(ask("wax/trains?scale=0.000001")).is_empty()
      and trains_in(ask("wax/trains?scale=1000000")).is_empty()
    expect ask("missing/trains?scale=1").status() == 404
  })
}
