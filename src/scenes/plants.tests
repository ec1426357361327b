// The plants that several scenes start from. Each has one recipe, which its set-up is named for.
import sql
import /src/model { Edit, RecipeBody, StepBody }
import ./client { put_recipe, put_unit, send, step, unit_body }

// A small reactor and a large one, each with a pipe to a filter. Wax is heated, cooled and
// filtered.
pub fn set_up_wax_plant() {
  expect put_unit("F1", unit_body(["filtration"], 100, 5000)).status() == 201
  expect put_unit("R1", unit_body(["heating", "cooling"], 100, 1000, ["F1"])).status() == 201
  expect put_unit("R2", unit_body(["heating", "cooling"], 500, 5000, ["F1"])).status() == 201
  expect put_recipe("wax", [step("heating"), step("cooling", 501), step("filtration")]).status()
    == 201
}

// Five units, on which resin has 21 trains over 15 chains. It's charged, stirred, reacted and
// filtered.
pub fn set_up_resin_plant() {
  expect put_unit("T-1", unit_body(["mix"], 0, 1000)).status() == 201
  expect put_unit("R-1", unit_body(["mix", "heat"], 0, 4000, ["T-1"])).status() == 201
  expect put_unit("R-2", unit_body(["mix", "heat"], 0, 2000, ["T-1", "R-1"])).status() == 201
  expect put_unit("F-1", unit_body(["filter"], 0, 1500, ["R-1", "R-2"])).status() == 201
  expect put_unit("F-2", unit_body(["filter"], 0, 3500, ["R-2"])).status() == 201
  steps: List<StepBody> = [
    StepBody { ..step("mix", 500), name: "Charge" },
    StepBody { ..step("mix", 800), name: "Stir" },
    StepBody { ..step("heat", 1000), name: "React" },
    StepBody { ..step("filter", 900), name: "Filter" },
  ]

  expect put_recipe("resin", steps).status() == 201
}

pub const trains_without_r2: List<Text> = ["R-1 R-1 R-1 F-1", "T-1 R-1 R-1 F-1", "T-1 T-1 R-1 F-1"]

// R1 and R2 each have a pipe to F1, and none leads to F2. Syrup is heated and filtered. This
// returns the model of all that.
pub fn set_up_syrup_plant() -> model.Plant {
  var modeled = model.Plant {}
  for tag in ["F1", "F2"] {
    edit_both(edit modeled, :put_unit(tag, unit_body(["filtration"])))
  }

  for tag in ["R1", "R2"] {
    edit_both(edit modeled, :put_unit(tag, unit_body(["heating"], pipes: ["F1"])))
  }

  steps = [step("heating"), step("filtration")]
  edit_both(edit modeled, :put_recipe("syrup", RecipeBody { name: "Syrup", steps }))
  modeled
}

pub fn edit_both(edit modeled: model.Plant, change: Edit) {
  expect send(change).status() == modeled.apply(change)
}

pub const every_pipe: Sql =
  "insert into pipe select 1, low.tag, high.tag from unit low, unit high where low.tag < high.tag"
