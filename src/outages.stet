// The routes that take a unit out of service for a time.
import error
import sql
import server/db { Tx }
import server/http
import server/verbs { Verbs }
import ./access { Bearer, Editor, Plant }
import ./plant { Outage, Tag }
import ./refusals { bad_field }
import ./units

pub fn add_routes(edit router: http.Router<Bearer>) {
  router.change("PUT /units/:tag/outage", put_outage)
  router.change("DELETE /units/:tag/outage", delete_outage)
}

// This goes by the database's clock, so that every copy of the server agrees.
pub const is_under_way: Sql = "starts_at <= now() and now() < ends_at"

pub fn out_of_service(edit tx: Tx, plant: Plant) -> List<Tag> {
  tx.all<Tag>("select unit_tag from {access.outages(plant)} where {is_under_way}")
}

fn refuse_missing_unit(edit tx: Tx, plant: Plant, tag: Tag) {
  if not units.exists(edit tx, plant, tag) { fail error.not_found() }
}

fn put_outage(editor: Editor, edit tx: Tx, tag: Tag, outage: Outage) {
  claim never uses access.equipment_to_edit  // Rule 7 of NOTES.md.

  if outage.until.moment <= outage.from.moment {
    fail bad_field("until", "until has to be after from")
  }

  refuse_missing_unit(edit tx, editor.plant, tag)
  tx.execute("""
    insert into {access.outages_to_edit(editor)} (unit_tag, starts_at, ends_at)
    values ({tag}, {outage.from.moment}, {outage.until.moment})
    on conflict (plant_id, unit_tag) do update set
      starts_at = excluded.starts_at,
      ends_at = excluded.ends_at
    """)
}

fn delete_outage(editor: Editor, edit tx: Tx, tag: Tag) {
  claim never uses access.equipment_to_edit

  refuse_missing_unit(edit tx, editor.plant, tag)
  tx.execute("delete from {access.outages_to_edit(editor)} where unit_tag = {tag}")
}
