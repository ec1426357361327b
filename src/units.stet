// The routes for the plant's units, and the pipes between them.
import error
import format
import json { Json }
import sql
import server/db { Page, Tx }
import server/http
import server/owned
import server/row
import server/verbs { Verbs }
import ./access { Bearer, Editor, Pipes, Plant, Viewer }
import ./plant { Capabilities, Millilitres, Outage, Tag, Unit, UtcTime, max_pipes, max_units }
import ./refusals { bad_field }

pub fn add_routes(edit router: http.Router<Bearer>) {
  router.query("GET /units", list_units)
  router.query("GET /units/:tag", show_unit)
  router.change("PUT /units/:tag", put_unit)
  router.change("DELETE /units/:tag", delete_unit)
}

fn unit_rows(plant: Plant) -> sql.Rows<Unit> {
  pipes = access.pipes(plant)
  """
    select tag, capabilities, min_volume_ml, max_volume_ml,
      array(
        select low_tag from {pipes} where high_tag = unit.tag
        union all
        select high_tag from {pipes} where low_tag = unit.tag
        order by 1) as connections
    from {access.units(plant)}
    """
}

pub fn load_all(edit tx: Tx, plant: Plant) -> List<Unit> {
  tx.all<Unit>("select * from {unit_rows(plant)} order by tag")
}

// Returns those of `tags` that name a unit.
pub fn existing(edit tx: Tx, plant: Plant, tags: [Tag]) -> Set<Tag> {
  if tags.is_empty() { return Set() }
  Set.of(tx.all<Tag>("select tag from {access.units(plant)} where tag = any({tags}::text[])"))
}

pub fn exists(edit tx: Tx, plant: Plant, tag: Tag) -> Bool {
  existing(edit tx, plant, [tag]).has(tag)
}

// A unit, with the times of any outage that it has.
data ShownRow is sql.Row { unit: Unit, starts_at: Moment?, ends_at: Moment? }
data ShownUnit is Json { unit: format.Flat<Unit>, outage: Outage? }

fn shown_rows(plant: Plant) -> sql.Rows<ShownRow> {
  """
    select tag, capabilities, min_volume_ml, max_volume_ml, connections, starts_at, ends_at
    from {unit_rows(plant)} left join {access.outages(plant)} on unit_tag = tag
    """
}

fn ShownRow.outage(self) -> Outage? {
  Outage { from: UtcTime { moment: try @starts_at }, until: UtcTime { moment: try @ends_at } }
}

fn ShownRow.shown(self) -> ShownUnit { ShownUnit { unit: format.Flat(@unit), outage: @outage() } }

fn list_units(viewer: Viewer, edit tx: Tx, paging: owned.Wanted<100>) -> Page<ShownUnit> {
  page = tx.page<ShownRow>(shown_rows(viewer.plant), "tag", paging.page())
  Page { items: page.items.map(ShownRow.shown), next: page.next }
}

fn show_unit(viewer: Viewer, edit tx: Tx, tag: Tag) -> ShownUnit {
  found = tx.one<ShownRow>("select * from {shown_rows(viewer.plant).where("tag = {tag}")}")
  error.found(found).shown()
}

data UnitBody is Json {
  capabilities: Capabilities,
  min_volume_ml: Millilitres,
  max_volume_ml: Millilitres,
  connections: List<Tag>,  // It has no default, so that leaving it out can't remove the pipes.
}

fn put_unit(editor: Editor, edit tx: Tx, tag: Tag, body: UnitBody) -> http.Response {
  if body.min_volume_ml > body.max_volume_ml {
    fail bad_field("min_volume_ml", "min_volume_ml is over max_volume_ml")
  }

  (units, pipes) = access.equipment_to_edit(edit tx, editor)
  known = existing(edit tx, editor.plant, body.connections)
  if body.connections.has(tag) or not known.has_all(Set.of(body.connections)) {
    fail bad_field("connections", "a pipe has to lead to another unit")
  }

  is_new = not exists(edit tx, editor.plant, tag)
  if is_new and row.required(tx.one<Int>("select count(*) from {units}")) >= max_units {
    fail error.conflict("the plant has as many units as it may", code: "too_many_units")
  }

  tx.execute("""
    insert into {units} (tag, capabilities, min_volume_ml, max_volume_ml)
    values ({tag}, {body.capabilities}::text[], {body.min_volume_ml}, {body.max_volume_ml})
    on conflict (plant_id, tag) do update set
      capabilities = excluded.capabilities,
      min_volume_ml = excluded.min_volume_ml,
      max_volume_ml = excluded.max_volume_ml
    """)

  replace_pipes(edit tx, pipes, tag, known.keys())
  http.empty(if is_new { 201 } else { 204 })
}

data Pipe is sql.Row { low_tag: Tag, high_tag: Tag }

fn replace_pipes(edit tx: Tx, pipes: sql.Writable<Pipes>, tag: Tag, others: [Tag]) {
  tx.execute("delete from {pipes} where low_tag = {tag} or high_tag = {tag}")
  if row.required(tx.one<Int>("select count(*) from {pipes}")) + others.size > max_pipes {
    fail error.conflict("the plant has as many pipes as it may", code: "too_many_pipes")
  }

  _ = tx.insert_all(pipes, others.map(other => {
    if tag < other {
      Pipe { low_tag: tag, high_tag: other }
    } else {
      Pipe { low_tag: other, high_tag: tag }
    }
  }))
}

// Its pipes and its outage go with it.
fn delete_unit(editor: Editor, edit tx: Tx, tag: Tag) {
  (units, _) = access.equipment_to_edit(edit tx, editor)
  tx.must_change("delete from {units} where tag = {tag}")
}
