// Storing units, and the pipes between them.
import tasks
import server/scenarios { anonymous }
import server/test_db
import /src/main { with_rows, with_server }
import ./client { add_account, admin, connections, get, put_unit, send_as, unit_body }
import ./stored { is_accepted }

with main

test "an engineer stores a unit and replaces it, and nobody else does" {
  with_server(() => {
    (ann, sam) = (add_account("ann", "engineer"), add_account("sam", "scheduler"))
    expect send_as(ann, :put_unit("R1", unit_body(["heating"]))).status() == 201
    expect send_as(ann, :put_unit("R1", unit_body(["cooling"], 0, 5))).status() == 204
    expect send_as(sam, :put_unit("R1", unit_body([]))).status() == 403
    expect send_as(anonymous(), :put_unit("R1", unit_body([]))).status() == 401
    expect test_db.rows("select tag, capabilities[1], max_volume_ml from unit")
      == [["R1", "cooling", "5"]]
  })
}

test "a unit that makes no sense is refused" {
  with_server(() => {
    expect put_unit("R1", unit_body([], 11, 10)).text_at("field") == "min_volume_ml"
    for body in [
      unit_body([], 11, 10),
      unit_body([], -1, 10),
      unit_body([], 0, 1_000_000_001),
      unit_body(["Heating"]),
      unit_body([""]),
    ] {
      expect put_unit("R1", body).status() == 400
    }

    expect put_unit("R%201", unit_body([])).status() == 404
    expect put_unit("R1", unit_body([], 10, 10)).status() == 201
  })
}

test "a tag, a capability and a list of them may each reach its limit" {
  with_server(() => {
    for (extra, status, tag_status) in [(1, 400, 404), (0, 201, 201)] {
      expect put_unit("T".repeat(32 + extra), unit_body([])).status() == tag_status
      expect put_unit("R1", unit_body(["c".repeat(40 + extra)])).status() == status
      expect put_unit("R2", unit_body(List.filled_by(32 + extra, i => "c{i}"))).status() == status
      expect put_unit("R3", unit_body([], 0, 1_000_000_000 + extra)).status() == status
    }
  })
}

test "of two units that are added at once, only one gets the last place" {
  with_rows(
    ["insert into unit select 1, 'U' || n, '\{}', 0, 1 from generate_series(1, 999) n"],
    () => {
      statuses = tasks.map_index(2, i => put_unit("R{i}", unit_body([])).status())
      expect statuses.sorted() == [201, 409]
      expect put_unit("U1", unit_body(["heating"])).status() == 204
    },
  )
}

test "a scheduler reads units, a page at a time, until they're deleted" {
  with_server(() => {
    sam = add_account("sam", "scheduler")
    for tag in ["R2", "F1", "R1"] { expect put_unit(tag, unit_body(["heating"])).status() == 201 }

    shown = sam.get("/units/R1")
    expect shown.text_at("tag") == "R1" and shown.json_at("capabilities") == `["heating"]`
    expect shown.int_at("min_volume_ml") == 100 and shown.int_at("max_volume_ml") == 1000

    page = sam.get("/units?limit=2")
    expect page.text_at("items.0.tag") == "F1" and page.text_at("items.1.tag") == "R1"
    expect sam.get("/units?after={page.text_at("next")}").text_at("items.0.tag") == "R2"

    expect sam.delete("/units/R1").status() == 403
    expect admin().delete("/units/R1").status() == 204
    expect admin().delete("/units/R1").status() == 404
    expect sam.get("/units/R1").status() == 404
    expect sam.get("/units").int_at("items.size") == 2
  })
}

// ## Pipes

test "a pipe shows on both of its units, and either can remove it" {
  with_server(() => {
    for tag in ["a", "C"] { expect put_unit(tag, unit_body([])).status() == 201 }

    expect put_unit("D", unit_body([], pipes: ["a", "C", "a"])).status() == 201
    expect connections("D") == `["C","a"]`
    expect connections("a") == `["D"]` and connections("C") == `["D"]`

    expect put_unit("a", unit_body([], pipes: ["C"])).status() == 204
    expect connections("D") == `["C"]` and connections("C") == `["D","a"]`

    expect admin().delete("/units/C").status() == 204
    expect connections("D") == "[]" and connections("a") == "[]"
  })
}

test "a pipe to nowhere or to the same unit is refused, and changes nothing" {
  with_server(() => {
    expect put_unit("A", unit_body([])).status() == 201
    expect put_unit("B", unit_body([], pipes: ["A"])).status() == 201
    before = get("/units").body

    for other in ["B", "missing"] {
      refused = put_unit("B", unit_body(["heating"], pipes: [other]))
      expect refused.status() == 400 and refused.text_at("field") == "connections"
    }

    without_connections = `{"capabilities":[],"min_volume_ml":0,"max_volume_ml":1}`
    expect admin().put("/units/B", without_connections).status() == 400
    expect get("/units").body == before
  })
}

test "a pipe that's added as its other unit is deleted isn't left hanging" {
  with_server(() => {
    expect put_unit("A", unit_body([])).status() == 201
    expect put_unit("B", unit_body([])).status() == 201
    statuses = tasks.map_index(2, i => {
      if i == 0 {
        put_unit("B", unit_body([], pipes: ["A"])).status()
      } else {
        admin().delete("/units/A").status()
      }
    })

    expect statuses == [204, 204] or statuses == [400, 204]
    expect connections("B") == "[]"
  })
}

// The limit is only met after the unit has been saved and its old pipes have been removed.
test "of two edits that want the last pipe, the one that's refused changes nothing" {
  with_rows(
    [
      "insert into unit select 1, 'U' || n, '\{}', 0, 1 from generate_series(1, 317) n",
      """
        insert into pipe select 1, low.tag, high.tag from unit low, unit high
        where low.tag < high.tag order by 2, 3 limit 49997
        """,
    ],
    () => {
      tags = ["A", "B"]
      for tag in tags {
        expect put_unit(tag, unit_body([], pipes: ["U1"])).status() == 201
      }

      before = tags.map(tag => get("/units/{tag}").body)
      replies = tasks.map(tags, tag => put_unit(tag, unit_body(["heating"], pipes: ["U2", "U3"])))
      expect replies.map(reply => reply.status()).sorted() == [204, 409]
      refused = if replies[0].status() == 409 { 0 } else { 1 }
      expect replies[refused].text_at("code") == "too_many_pipes"
      expect get("/units/{tags[refused]}").body == before[refused]
      expect connections(tags[1 - refused]) == `["U2","U3"]`
    },
  )
}

test "the database itself refuses a pipe to a missing unit, and a backward working range" {
  with_server(() => {
    for tag in ["B", "C"] { expect put_unit(tag, unit_body([], 10, 20)).status() == 201 }

    expect not is_accepted("insert into pipe values (1, 'A', 'B')")
    expect not is_accepted("insert into pipe values (1, 'C', 'D')")
    expect is_accepted("insert into pipe values (1, 'B', 'C')")
    expect not is_accepted("update unit set min_volume_ml = 21")
    expect is_accepted("update unit set min_volume_ml = 20")
  })
}
