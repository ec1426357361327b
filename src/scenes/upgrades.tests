// Databases that another build has used.
import sql
import server/db { Schema }
import server/scenarios { kill, start }
import server/test_db
import /src/database
import /src/main { after_upgrading, with_server }
import ./client { ask, get, long_outage, outage_of, put_outage, trains_in, with_token }
import ./plants { set_up_resin_plant, trains_without_r2 }
import ./stored { is_accepted }

with main

// A build is known by how many of the migrations it has.
const before_one_admin_token = 8
const before_outages = 9
const this_build = 10

// A type's parameter can't be worked out from the list.
expect this_build == database.Migrations.steps.size

// ## Going on to this build

test "an upgrade ends a token that was stored for the first admin, and nobody else's" {
  inserts: List<Sql> = [
    "update account set token_hash = sha256('first')",
    "insert into account values (2, 1, 'bo', 'admin', sha256('second'))",
  ]

  after_upgrading(before_one_admin_token, inserts, () => {
    expect with_token("first", "first").get("/units").status() == 401
    expect with_token("second", "second").get("/units").status() == 200
    expect get("/units").status() == 200
    expect not is_accepted("update account set token_hash = sha256('first') where id = 1")
  })
}

test "units from before outages have none, and can be given one" {
  inserts: List<Sql> = ["insert into unit values (1, 'R1', '\{heating}', 0, 1)"]
  after_upgrading(before_outages, inserts, () => {
    expect get("/units/R1").body
      == `{"tag":"R1","capabilities":["heating"],"min_volume_ml":0,"max_volume_ml":1,"connections":[]}`
    expect put_outage("R1", long_outage).status() == 204
    expect outage_of("R1") == long_outage
  })
}

// ## Going back to an older build

// Only subtract from this for a new migration that's `.ignorable()`. Give any other
// `.block_rollback()`.
const oldest_that_keeps_every_rule = this_build

type Build<count> {}
Build<count> is Schema { steps = copy database.Migrations.steps[..count] }

// Whether that build gets past `migrate` on the scene's database, as it has to before it serves.
fn would_start<count>() -> Bool {
  var opened = test_db.of_scene()
  with db.Pool = db.new_pool() {
    opened.migrate<Build<count>>() catch _ { return false }
    true
  }
}

test "a build from before outages refuses to start on a new database" {
  with_server(() => expect not would_start<before_outages>())
}

test "only a build that keeps every rule starts on a database, whichever build had it before" {
  had = each(0, before_one_admin_token, before_outages, this_build)
  after_upgrading(had, [], () => {
    expect not would_start<before_one_admin_token>() and not would_start<before_outages>()
    expect not would_start<oldest_that_keeps_every_rule - 1>()
    expect would_start<oldest_that_keeps_every_rule>()
  })
}

test "a database that has an outage already keeps it, and shuts older builds out from then on" {
  with_server(() => {
    set_up_resin_plant()
    expect put_outage("R-2", long_outage).status() == 204
    kill()

    // This is how the first builds that had outages left it.
    expect is_accepted("update st_step set blocks_rollback = false where name = 'create_outage'")
    expect would_start<before_outages>()

    start([])
    expect outage_of("R-2") == long_outage
      and trains_in(ask("resin/trains?scale=1")) == trains_without_r2
    expect not would_start<before_outages>()
  })
}
