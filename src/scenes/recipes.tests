// Storing recipes, and retrying an edit.
import json
import tasks
import server/test_db
import /src/main { with_server }
import /src/model { RecipeBody, StepBody }
import ./client { admin, get, put_recipe, put_unit, recipe_body, send, send_as, step, unit_body }

with main

fn steps_of(tag: Str) -> List<StepBody> {
  json.decode<List<StepBody>>(get("/recipes/{tag}").json_at("steps"))
}

test "a recipe keeps its steps in order as it grows and shrinks, until it's deleted" {
  with_server(() => {
    expect put_recipe("other", [step("drying")]).status() == 201
    expect put_recipe("resin", [step("heating"), step("filtration")]).status() == 201
    for steps in [List.filled_by(12, i => step("c{i}", 100 - i)), [step("cooling")]] {
      expect put_recipe("resin", steps).status() == 204
      expect steps_of("resin") == steps
    }

    expect get("/recipes").json_at("items")
      == `[{"tag":"other","name":"Resin"},{"tag":"resin","name":"Resin"}]`

    expect admin().delete("/recipes/resin").status() == 204
    expect admin().delete("/recipes/resin").status() == 404
    expect get("/recipes/resin").status() == 404
    expect test_db.rows("select recipe_tag from recipe_step") == [["other"]]
  })
}

test "a recipe that makes no sense is refused, and the last one stays" {
  with_server(() => {
    expect put_recipe("resin", [step("heating")]).status() == 201
    for steps in [
      List<StepBody>(),
      [step("heating", 0)],
      [step("heating", 1_000_000_001)],
      [step("cooling"), step("Heating")],
      [step("cooling"), StepBody { ..step("heating"), name: "a\u{0}b" }],
      List.filled(101, step("heating")),
    ] {
      expect put_recipe("resin", steps).status() == 400
    }

    expect steps_of("resin") == [step("heating")]
  })
}

test "recipes are listed a page at a time, in order of their tags' bytes" {
  with_server(() => {
    for tag in ["resin", "Wax", "wax"] { expect put_recipe(tag, [step("heating")]).status() == 201 }

    first = get("/recipes?limit=2")
    expect first.json_at("items") == `[{"tag":"Wax","name":"Resin"},{"tag":"resin","name":"Resin"}]`
    expect get("/recipes?limit=2&after={first.text_at("next")}").body
      == `{"items":[{"tag":"wax","name":"Resin"}]}`
    for query in ["limit=0", "limit=101", "after=zz"] {
      expect get("/recipes?{query}").status() == 400
    }
  })
}

test "the name of a recipe or a step has 1 to 100 characters" {
  with_server(() => {
    longest = "é".repeat(100)
    named_step = StepBody { ..step("heating"), name: longest }
    expect send(:put_recipe("resin", recipe_body([named_step], longest))).status() == 201
    for name in [longest + "é", ""] {
      for (recipe, field) in [
        (recipe_body([named_step], name), "name"),
        (recipe_body([StepBody { ..named_step, name }]), "steps[0].name"),
      ] {
        reply = send(:put_recipe("resin", recipe))
        expect reply.status() == 400 and reply.text_at("field") == field
      }
    }
  })
}

test "recipes that are saved at once are never mixed, even for someone who reads meanwhile" {
  versions = List.filled_by(4, i => RecipeBody {
    name: "Version {i}",
    steps: List.filled(i + 1, step("c{i}")),
  })

  with_server(() => {
    expect send(:put_recipe("resin", versions[0])).status() == 201
    _ = simulate(only: [], () => tasks.map_index(8, i => {
      if i % 2 == 0 {
        expect send(:put_recipe("resin", versions[i / 2])).status() == 204
      }

      expect versions.has(json.decode<RecipeBody>(get("/recipes/resin").body))
    }))
  })
}

test "a retry under the same key doesn't undo a later edit" {
  with_server(() => {
    retrying = admin().with_header("idempotency-key", "k")
    expect send_as(retrying, :put_recipe("resin", recipe_body([step("heating")]))).status() == 201
    expect put_recipe("resin", [step("cooling")]).status() == 204
    expect send_as(retrying, :put_recipe("resin", recipe_body([step("heating")]))).status() == 201
    expect steps_of("resin") == [step("cooling")]
  })
}

test "a retry under the same key doesn't bring a unit back, or delete its successor" {
  with_server(() => {
    adding = admin().with_header("idempotency-key", "add")
    deleting = admin().with_header("idempotency-key", "delete")
    expect send_as(adding, :put_unit("R1", unit_body([]))).status() == 201
    expect deleting.delete("/units/R1").status() == 204
    expect send_as(adding, :put_unit("R1", unit_body([]))).status() == 201
    expect get("/units/R1").status() == 404

    expect put_unit("R1", unit_body([])).status() == 201
    expect deleting.delete("/units/R1").status() == 204
    expect get("/units/R1").status() == 200
  })
}
