// The routes for the plant's units.
import error
import json { Json }
import server/db { Tx }
import server/http
import server/row
import server/verbs { Verbs }
import ./access { Editor }
import ./plant { Capabilities, Millilitres, Tag, max_units }

pub fn add_routes(edit router: http.Router<Text>) { router.change("PUT /units/:tag", put_unit) }

data UnitBody is Json {
  capabilities: Capabilities,
  min_volume_ml: Millilitres,
  max_volume_ml: Millilitres,
}

fn put_unit(editor: Editor, edit tx: Tx, tag: Tag, body: UnitBody) -> http.Response {
  if body.min_volume_ml > body.max_volume_ml {
    fail error.with_field(error.bad_request("min_volume_ml is over max_volume_ml"), "min_volume_ml")
  }

  units = access.units_to_edit(editor)
  is_new = tx.one<Text>("select tag from {units} where tag = {tag}") is none
  if is_new and row.required(tx.one<Int>("select count(*) from {units}")) >= max_units {
    fail error.conflict("the plant has as many units as it may", code: "too_many_units")
  }

  tx.execute("""
    insert into {units} (tag, capabilities, min_volume_ml, max_volume_ml)
    values ({tag}, {body.capabilities}::text[], {body.min_volume_ml}, {body.max_volume_ml})
    on conflict (plant_id, tag) do update set
      capabilities = excluded.capabilities,
      min_volume_ml = excluded.min_volume_ml,
      max_volume_ml = excluded.max_volume_ml
    """)

  http.empty(if is_new { 201 } else { 204 })
}
