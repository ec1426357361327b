// The routes for the plant's units.
import error
import json { Json }
import sql
import server/db { Page, Tx }
import server/http
import server/owned
import server/row
import server/verbs { Verbs }
import ./access { Editor, Plant, Viewer }
import ./plant { Capabilities, Millilitres, Tag, Unit, max_units }

pub fn add_routes(edit router: http.Router<Text>) {
  router.query("GET /units", list_units)
  router.query("GET /units/:tag", show_unit)
  router.change("PUT /units/:tag", put_unit)
  router.change("DELETE /units/:tag", delete_unit)
}

fn unit_rows(plant: Plant) -> sql.Rows<Unit> {
  "select tag, capabilities, min_volume_ml, max_volume_ml from {access.units(plant)}"
}

fn list_units(viewer: Viewer, edit tx: Tx, paging: owned.Wanted<100>) -> Page<Unit> {
  tx.page<Unit>(unit_rows(viewer.plant), "tag", paging.page())
}

fn show_unit(viewer: Viewer, edit tx: Tx, tag: Tag) -> Unit {
  error.found(tx.one<Unit>("select * from {unit_rows(viewer.plant).where("tag = {tag}")}"))
}

data UnitBody is Json {
  capabilities: Capabilities,
  min_volume_ml: Millilitres,
  max_volume_ml: Millilitres,
}

fn put_unit(editor: Editor, edit tx: Tx, tag: Tag, body: UnitBody) -> http.Response {
  if body.min_volume_ml > body.max_volume_ml {
    fail error.with_field(error.bad_request("min_volume_ml is over max_volume_ml"), "min_volume_ml")
  }

  units = access.units_to_edit(editor)
  is_new = tx.one<Text>("select tag from {units} where tag = {tag}") is none
  if is_new and row.required(tx.one<Int>("select count(*) from {units}")) >= max_units {
    fail error.conflict("the plant has as many units as it may", code: "too_many_units")
  }

  tx.execute("""
    insert into {units} (tag, capabilities, min_volume_ml, max_volume_ml)
    values ({tag}, {body.capabilities}::text[], {body.min_volume_ml}, {body.max_volume_ml})
    on conflict (plant_id, tag) do update set
      capabilities = excluded.capabilities,
      min_volume_ml = excluded.min_volume_ml,
      max_volume_ml = excluded.max_volume_ml
    """)

  http.empty(if is_new { 201 } else { 204 })
}

fn delete_unit(editor: Editor, edit tx: Tx, tag: Tag) {
  tx.must_change("delete from {access.units_to_edit(editor)} where tag = {tag}")
}
