// Who may call each route.
import server/access_test { Customer }
import server/scenarios { anonymous }
import /src/main { with_server }
import ./client {
  add_account, admin, get, long_outage, recipe_body, send_as, step, train_routes, unit_body,
  with_token,
}
import ./plants { set_up_wax_plant }

with main

fn set_up_people(name: Str) -> Customer {
  engineer = add_account("{name}-engineer", "engineer")
  scheduler = add_account("{name}-scheduler", "scheduler")
  others: List<Text> = ["{name}-1", "{name}-2"]
  for other in others {
    expect send_as(engineer, :put_unit("{other}", unit_body([]))).status() == 201
  }

  reactor = unit_body(["heating", "cooling"], pipes: others)
  expect send_as(engineer, :put_unit("{name}", reactor)).status() == 201
  expect send_as(engineer, :put_outage("{name}-1", long_outage)).status() == 204
  expect send_as(engineer, :put_recipe("{name}", recipe_body([step("heating")], name))).status()
    == 201
  for list in train_routes {
    expect scheduler.get("/recipes/{name}/{list}?scale=1").status() == 200
  }

  Customer {
    people: [engineer, scheduler],
    staff: [admin()],
    staff_only: ["/accounts/*"],
    refused: [(scheduler, "POST PUT PATCH DELETE /*")],
  }
}

// This finds each route by itself, including any that are added later. Everyone works at one plant,
// so all of its data is shared.
test "each route refuses the roles that it should" {
  set_time_limit(5m)
  access_test.run(with_server, set_up_people, [:shared("/*")])
}

test "a stranger sees nothing" {
  with_server(() => {
    set_up_wax_plant()
    for stranger in [anonymous(), with_token("eve", "a token that was never issued")] {
      for path in [
        "/units",
        "/units/R1",
        "/recipes",
        "/recipes/wax",
        "/recipes/wax/trains?scale=1",
        "/recipes/wax/trains.csv?scale=1",
        "/recipes/wax/shortlist?scale=1",
        "/recipes/wax/shortlist.csv?scale=1",
      ] {
        expect get(path).status() == 200 and stranger.get(path).status() == 401
      }
    }
  })
}
