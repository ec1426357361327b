// Adding accounts, and replacing their tokens.
import json
import tasks
import server/scenarios { TestClient, wait }
import server/test_db
import /src/main { with_server }
import ./client {
  add_account, admin, long_outage, post_account, put_outage, recipe_body, send_as, step, unit_body,
  with_token,
}
import ./plants { set_up_wax_plant }
import ./stored { everything_stored }

with main

test "an account needs a name of 1 to 100 characters and a known role, and a token needs an account" {
  with_server(() => {
    longest = "é".repeat(100)
    expect post_account(longest, "scheduler").status() == 201
    for (reply, field) in [
      (post_account(longest + "é", "scheduler"), "name"),
      (post_account("", "scheduler"), "name"),
      (post_account("ann", "operator"), "role"),
    ] {
      expect reply.status() == 400 and reply.text_at("field") == field
    }

    expect admin().post("/accounts/999/token", "").status() == 404
  })
}

test "only the admin hands out tokens, and a new token ends the last one" {
  with_server(() => {
    ann = add_account("ann", "engineer")
    expect send_as(ann, :put_unit("R1", unit_body([]))).status() == 201
    expect ann.post("/accounts", `{"name":"bo","role":"admin"}`).status() == 403
    expect ann.post("/accounts/2/token", "").status() == 403
    expect admin().post("/accounts/2/token", "").status() == 201
    expect send_as(ann, :put_unit("R1", unit_body([]))).status() == 401
  })
}

test "the first admin isn't given a second token, since that couldn't end ADMIN_TOKEN" {
  with_server(() => {
    refused = admin().post("/accounts/1/token", "")
    expect refused.status() == 409 and refused.text_at("code") == "token_is_a_setting"
  })
}

test "each account has just one token that works, whichever are replaced" {
  set_time_limit(2m)
  ids = [each(1..=4), each(1..=4)]
  with_server(() => {
    // Account 1 is the first. Each list has that account's tokens, with the newest last.
    var holders: List<List<TestClient>> = [[admin()]]
    for role in ["scheduler", "engineer", "admin"] { holders.push([add_account(role, role)]) }

    for id in ids {
      reply = admin().post("/accounts/{id}/token", "")
      if id > 1 { expect reply.status() == 201 }
      if reply.status() == 201 {
        holders[id - 1].push(with_token("new", reply.text_at("token")))
      }

      for clients in holders {
        expect clients.map(client => client.get("/units").status())
          == List.filled(clients.size - 1, 401) + [200]
      }
    }
  })
}

test "a stolen token can't make an account once it has been replaced" {
  with_server(() => {
    thief = add_account("bo", "admin").with_slow_body(1s)
    _ = tasks.all(
      () => expect thief.post("/accounts", `{"name":"eve","role":"admin"}`).status() == 401,
      () => {
        wait(500ms)
        expect admin().post("/accounts/2/token", "").status() == 201
      },
    )

    expect test_db.rows("select name from account order by id") == [["admin"], ["bo"]]
  })
}

test "once a token's replacement is confirmed, nothing more is saved with the old one" {
  set_time_limit(5m)
  (method, path, body) = each(
    ("PUT", "/units/R1", json.encode(unit_body([]))),
    ("DELETE", "/units/R1", ""),
    ("PUT", "/units/R1/outage", json.encode(long_outage)),
    ("DELETE", "/units/R2/outage", ""),
    ("PUT", "/recipes/wax", json.encode(recipe_body([step("drying")]))),
    ("DELETE", "/recipes/wax", ""),
    ("POST", "/accounts", `{"name":"eve","role":"admin"}`),
    ("POST", "/accounts/2/token", ""),
  )

  with_server(() => {
    set_up_wax_plant()
    expect put_outage("R2", long_outage).status() == 204
    thief = add_account("bo", "admin")
    ((token, when_confirmed), status) = simulate(
      only: [],
      () => tasks.all(
        () => (admin().post("/accounts/2/token", "").text_at("token"), everything_stored()),
        () => thief.call(method, path, body).status(),
      ),
    )

    expect everything_stored() == when_confirmed
    expect status < 300 or status == 401
    expect with_token("bo", token).get("/units").status() == 200
  })
}
