// Reads and writes the scene's database behind the server's back.
import sql
import server/db
import server/test_db

pub fn everything_stored() -> List<List<Text?>> {
  test_db.rows("""
    select account::text from account
    union all select unit::text from unit
    union all select pipe::text from pipe
    union all select outage::text from outage
    union all select recipe::text from recipe
    union all select recipe_step::text from recipe_step
    order by 1
    """)
}

// Whether the database lets a statement through that doesn't come from the server.
pub fn is_accepted(statement: sql.Statement) -> Bool {
  with db.Pool = db.new_pool(), db.Db = test_db.of_scene() {
    db.transaction(tx => tx.execute(statement)) catch _ { return false }
    true
  }
}

// The server doesn't know of this, so its answers only change if it searches again.
pub fn remove_pipes_secretly() {
  with db.Pool = db.new_pool(), db.Db = test_db.of_scene() {
    db.transaction(tx => tx.execute("delete from pipe"))
  }
}
