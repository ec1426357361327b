// Both lists as CSV.
import sql
import /src/main { with_rows, with_server }
import /src/model { StepBody }
import ./client { add_account, admin, ask, put_recipe, put_unit, rows_in, step, unit_body }
import ./plants { every_pipe, set_up_resin_plant, set_up_wax_plant }

with main

test "a sheet has a row for each train, and follows changes as the list does" {
  with_server(() => {
    set_up_wax_plant()
    reply = add_account("sam", "scheduler").get("/recipes/wax/trains.csv?scale=1.5")
    expect reply.header("content-type") == "text/csv; charset=utf-8"
    expect reply.header("content-disposition").contains("wax-x1.5-trains.csv")
    expect rows_in(ask("wax/trains.csv?scale=1.5")) == [
      [
        "Train",
        "Step 1: heating (750 mL)",
        "Step 2: cooling (752 mL)",
        "Step 3: filtration (750 mL)",
      ],
      ["1", "R1", "R1", "F1"],
      ["2", "R2", "R2", "F1"],
    ]

    expect admin().delete("/units/R1").status() == 204
    expect rows_in(ask("wax/trains.csv?scale=1.5"))[1..] == [["1", "R2", "R2", "F1"]]
    expect rows_in(ask("wax/trains.csv?scale=100")).size == 1
    expect ask("missing/trains.csv?scale=1").status() == 404
  })
}

test "a shortlist's sheet has each train's vessels and capacity" {
  with_server(() => {
    set_up_resin_plant()
    reply = ask("resin/shortlist.csv?scale=2&limit=2")
    expect reply.header("content-disposition").contains("resin-x2-shortlist.csv")
    expect rows_in(reply).map(row => row.join(",")) == [
      "Train,Vessels,Capacity (mL),Step 1: Charge (1000 mL),Step 2: Stir (1600 mL),Step 3: React (2000 mL),Step 4: Filter (1800 mL)",
      "1,2,5500,R-2,R-2,R-2,F-2",
      "2,3,6500,T-1,R-2,R-2,F-2",
    ]

    expect rows_in(ask("resin/shortlist.csv?scale=100")).size == 1
  })
}

test "a sheet is named for its question, and has a byte order mark and CR LF" {
  with_server(() => {
    set_up_resin_plant()
    best = ask("resin/shortlist.csv?scale=1.50&limit=1")
    expect best.header("content-disposition").contains(`"resin-x1.5-shortlist.csv"`)
    expect best.body.starts_with("\u{feff}Train,")
    expect best.body.split_text("\r\n").list()[1..] == ["1,2,3500,R-2,R-2,R-2,F-1", ""]

    empty = ask("resin/trains.csv?scale=10")
    expect empty.header("content-disposition").contains(`"resin-x10-trains.csv"`)
    expect rows_in(empty).map(row => copy row[0]) == ["Train"]
  })
}

test "a spreadsheet can't split a step's name" {
  with_server(() => {
    expect put_recipe("resin", [StepBody { ..step("heating"), name: `Heat, "gently"` }]).status()
      == 201
    expect rows_in(ask("resin/trains.csv?scale=1"))
      == [["Train", `Step 1: Heat, "gently" (500 mL)`]]
  })
}

// A spreadsheet that's set to another separator could begin a cell there.
test "a formula after a separator in a step's name can't run" {
  with_server(() => {
    expect put_recipe("resin", [StepBody { ..step("heating"), name: "Heat;=1+1" }]).status() == 201
    expect rows_in(ask("resin/trains.csv?scale=1")) == [["Train", "Step 1: Heat;'=1+1 (500 mL)"]]
  })
}

// ## Marked tags

// Each tag, and the cell that it gets in any sheet.
table SheetTag  | tag: Text      | cell: Text {
  reactor       | "R-101"        | "R-101"
  date          | "SEP-1"        | "'SEP-1"
  number        | "12"           | "12"
  formula       | "-A1"          | "'-A1"
  day_first     | "2dec"         | "'2dec"
  letters       | "MAY"          | "MAY"
  zeros         | "007"          | "'007"
  near_date     | "SEPX-1"       | "SEPX-1"
  long_number   | "123456789012" | "'123456789012"
  truth         | "true"         | "'true"
  exponent      | "1E5"          | "'1E5"
  day_and_month | "3-4"          | "'3-4"
  decanter      | "DEC-2"        | "'DEC-2"
  padded_date   | "SEP-01"       | "'SEP-01"
  joined_date   | "SEP1"         | "'SEP1"
  initial       | "S-2"          | "S-2"
}

// The cell that a unit gets in a sheet where it's the only one.
fn cell_for(tag: Str) -> Text {
  expect put_unit(tag, unit_body(["heating"])).status() == 201
  cell = copy rows_in(ask("resin/trains.csv?scale=1"))[1][1]
  expect admin().delete("/units/{tag}").status() == 204
  cell
}

test "a tag is marked in a sheet just if a spreadsheet would run it or change it" {
  with_server(() => {
    expect put_recipe("resin", [step("heating")]).status() == 201
    for one in SheetTag.all { expect cell_for(one.tag) == one.cell }
  })
}

test "no tag changes another in either sheet, or a heading" {
  reactor = SheetTag.reactor
  separators = SheetTag.all.filter(one => one != reactor).sorted_by(one => one.tag)
  with_server(() => {
    expect put_unit(reactor.tag, unit_body(["heat"], 0, 2000)).status() == 201
    for one in separators {
      expect put_unit(one.tag, unit_body(["separate"], 0, 1000, [reactor.tag])).status() == 201
    }

    expect put_recipe("resin", [step("heat"), step("separate")]).status() == 201
    for (target, headings, figures) in [
      ("trains.csv?scale=1", "", ""),
      ("shortlist.csv?scale=1&limit=100", "Vessels,Capacity (mL),", "2,3000,"),
    ] {
      rows = rows_in(ask("resin/{target}")).map(row => row.join(","))
      expect rows[0] == "Train,{headings}Step 1: heat (500 mL),Step 2: separate (500 mL)"
      expect rows[1..] == List<Text>.filled_by(
        separators.size,
        i => "{i + 1},{figures}{reactor.cell},{separators[i].cell}",
      )
    }
  })
}

test "an ordinary tag stays as it is when another scale brings in one like a date" {
  (reactor, date) = (SheetTag.reactor, SheetTag.date)
  with_server(() => {
    expect put_unit(reactor.tag, unit_body(["heating"])).status() == 201
    expect put_unit(date.tag, unit_body(["heating"], 1000, 2000)).status() == 201
    expect put_recipe("resin", [step("heating")]).status() == 201
    expect rows_in(ask("resin/trains.csv?scale=1"))
      == [["Train", "Step 1: heating (500 mL)"], ["1", reactor.cell]]
    expect rows_in(ask("resin/trains.csv?scale=2"))
      == [["Train", "Step 1: heating (1000 mL)"], ["1", reactor.cell], ["2", date.cell]]
  })
}

const months: Str =
  "January February March April May June July August September October November December"

test "a month with a number is marked however it's written, and other tags are left as they are" {
  set_time_limit(2m)
  month = each(months.words().list())
  with_server(() => {
    expect put_recipe("resin", [step("heating")]).status() == 201
    for word in [month[..3].upper_ascii(), month.first_bytes(4).lower_ascii(), Text(month)] {
      for tag in ["{word}1", "{word}-01", "{word}-2027", "1{word}", "1-{word}", "1-{word}-27"] {
        expect cell_for(tag) == "'{tag}"
      }

      for tag in [word, "{word[..2]}-1", "{word}_1", "{word}X-1", "R-{word}-1"] {
        expect cell_for(tag) == tag
      }
    }
  })
}

type SheetTags = List<SheetTag> where 1 <= it.size <= 4

// Each pair of the tags shares a row, in both orders, and each tag is in both columns.
test "a tag's cell and the headings are the same whichever tags share the sheet" (
  drawn: SheetTags,
) {
  set_time_limit(2m)
  present = Set.of(drawn).keys().sorted_by(one => one.tag)
  with_server(() => {
    for i, one in present {
      earlier = present[..i].map(other => other.tag)
      expect put_unit(one.tag, unit_body(["mix"], pipes: earlier)).status() == 201
    }

    expect put_recipe("resin", [step("mix"), step("mix")]).status() == 201
    pairs = present.flat_map(first => present.map(second => "{first.cell},{second.cell}"))
    for target in ["trains.csv?scale=1", "shortlist.csv?scale=1&limit=100"] {
      rows = rows_in(ask("resin/{target}")).map(row => row.last_items(2).join(","))
      expect rows[0] == "Step 1: mix (500 mL),Step 2: mix (500 mL)"
      expect rows[1..].sorted() == pairs.sorted()
    }
  })
}

test "a shortlist's sheet marks tags as the full list's does, and never its figures" {
  inserts: List<Sql> = [
    "insert into unit select 1, 'SEP-' || n, array['c' || n], 0, 1e9 from generate_series(1, 100) n",
    every_pipe,
  ]

  with_rows(inserts, () => {
    expect put_recipe("resin", List.filled_by(100, i => step("c{i + 1}"))).status() == 201
    rows = rows_in(ask("resin/shortlist.csv?scale=1"))
    expect rows[0][..4] == ["Train", "Vessels", "Capacity (mL)", "Step 1: c1 (500 mL)"]
    expect rows[1][..4] == ["1", "100", "100000000000", "'SEP-1"]
  })
}
