// The best few chains.
import json
import sql
import server/scenarios { Reply }
import /src/main { with_rows, with_server }
import /src/model { StepBody }
import ./client {
  add_account, ask, expect_refused, long_outage, put_outage, put_recipe, rows_in, shortlist_in,
  step,
}
import ./plants { every_pipe, set_up_resin_plant }

with main

test "a shortlist has the best chains, and says whether there are more" {
  with_server(() => {
    set_up_resin_plant()
    reply = add_account("sam", "scheduler").get("/recipes/resin/shortlist?scale=1&limit=4")
    best = shortlist_in(reply)
    expect best.more
      and best.spelled() == [
        "R-2 R-2 R-2 F-1 (3500)",
        "R-1 R-1 R-1 F-1 (5500)",
        "R-2 R-2 R-2 F-2 (5500)",
        "T-1 T-1 R-2 F-1 (4500)",
      ]

    expect best.candidates() == ["R-1 R-2 T-1", "R-1 R-2 T-1", "R-1 R-2", "F-1 F-2"]
    expect shortlist_in(ask("resin/shortlist?scale=1")).spelled()[9..] == ["R-1 T-1 R-2 F-1 (8500)"]
    expect shortlist_in(ask("resin/shortlist?scale=1&limit=14")).more
      and not shortlist_in(ask("resin/shortlist?scale=1&limit=15")).more
    expect shortlist_in(ask("resin/shortlist?scale=1&limit=100")).trains.size == 15
    for limit in ["0", "101", "-1", "1.5", "x", ""] {
      expect_refused("resin/shortlist?scale=1&limit={limit}", "limit")
      expect_refused("resin/shortlist.csv?scale=1&limit={limit}", "limit")
    }
  })
}

test "a shortlist is narrowed, and an empty one shows each step's candidates" {
  with_server(() => {
    set_up_resin_plant()
    avoiding = shortlist_in(ask("resin/shortlist?scale=1&avoid=R-2,R-2"))
    expect avoiding.spelled() == ["R-1 R-1 R-1 F-1 (5500)", "T-1 T-1 R-1 F-1 (6500)"]
    expect not avoiding.more

    pinned = shortlist_in(ask("resin/shortlist?scale=1&avoid=F-1&pin=1:T-1,2:R-2"))
    expect pinned.spelled() == ["T-1 R-2 R-2 F-2 (6500)"]
    expect pinned.candidates() == ["T-1", "R-2", "R-1 R-2", "F-2"]

    unsuited = shortlist_in(ask("resin/shortlist?scale=1&pin=3:T-1"))
    expect unsuited.trains.is_empty() and not unsuited.more
    expect unsuited.candidates() == ["R-1 R-2 T-1", "R-1 R-2 T-1", "", "F-1 F-2"]

    unpiped = shortlist_in(ask("resin/shortlist?scale=3"))
    expect unpiped.trains.is_empty() and unpiped.candidates() == ["R-1 R-2", "R-1", "R-1", "F-2"]
  })
}

// ## Where the full list is refused

// A01 to A20, and so on to E20. The higher a unit's number, the smaller it is.
const ordinary_units: Sql = """
  insert into unit
  select 1, upper(letter) || lpad(n::text, 2, '0'), array[letter], 0, (21 - n) * 1000
  from unnest(array['a', 'b', 'c', 'd', 'e']) letter, generate_series(1, 20) n
  """

const two_purpose_unit: Sql = "insert into unit values (1, 'X01', '\{a,b}', 0, 20000)"

const three_pipes_removed: Sql =
  "delete from pipe where low_tag = 'A20' and high_tag in ('B18', 'B19', 'B20')"

test "a plant with too many trains to list still gets its shortlist" {
  with_rows([ordinary_units, every_pipe], () => {
    steps = ["a", "b", "c", "d", "e"].flat_map(letter => List.filled(5, step(letter)))
    expect put_recipe("resin", steps).status() == 201
    expect ask("resin/trains?scale=1").text_at("code") == "too_many_trains"

    reply = ask("resin/shortlist?scale=1&limit=3")
    expect reply.json_at("trains.0.units") == `["A20","B20","C20","D20","E20"]`
    expect reply.json_at("trains.1.units") == `["A19","B20","C20","D20","E20"]`
    expect reply.json_at("trains.2.units") == `["A20","B19","C20","D20","E20"]`
    best = shortlist_in(reply)
    expect best.more and best.trains.map(train => train.capacity_ml) == [5000, 6000, 6000]
  })
}

// They need a, b, c, d and e, and then the same again.
fn cycled_steps(count: Size) -> List<StepBody> {
  List.filled_by(count, i => step("abcde"[i % 5..i % 5 + 1]))
}

// One train's units, with its capacity in brackets.
fn chain_in(reply: Reply, at: Size) -> Text {
  chain = json.decode<List<Text>>(reply.json_at("trains.{at}.units")).join(" ")
  "{chain} ({reply.int_at("trains.{at}.capacity_ml")})"
}

fn expect_first_of_many(steps: List<StepBody>, narrowing: Str, first: [Text]) {
  expect put_recipe("resin", steps).status() < 300
  for (limit, count) in [("", 10), ("&limit=1", 1)] {
    reply = ask("resin/shortlist?scale=1{narrowing}{limit}")
    expect reply.status() == 200
    expect reply.int_at("trains.size") == count and reply.json_at("more") == "true"
    for i, train in first.first_items(count) { expect chain_in(reply, i) == train }
  }
}

test "an ordinary plant keeps its shortlist when a unit with two capabilities is added" {
  set_time_limit(2m)
  with_rows([ordinary_units, two_purpose_unit, every_pipe], () => {
    expect_first_of_many(cycled_steps(12), "", [
      "A19 B19 C19 D19 E19 A20 B20 C20 D20 E20 X01 (35000)",
      "A19 B19 C19 D19 E19 X01 C20 D20 E20 A20 B20 (35000)",
    ])
    expect_first_of_many(cycled_steps(15), "", [
      "A19 B19 C18 D18 E18 A20 B20 C19 D19 E19 X01 C20 D20 E20 (44000)",
    ])
  })
}

test "an ordinary plant keeps its shortlist when three pipes are removed" {
  set_time_limit(2m)
  with_rows([ordinary_units, every_pipe, three_pipes_removed], () => {
    expect_first_of_many(cycled_steps(25), "", [
      "A16 B16 C16 D16 E16 A17 B18 C17 D17 E17 A18 B19 C18 D18 E18 A19 B20 C19 D19 E19 A20 B17 C20 D20 E20 (75000)",
    ])
  })
}

test "an ordinary plant keeps its shortlist when a step is pinned" {
  set_time_limit(2m)
  with_rows([ordinary_units, every_pipe], () => {
    expect_first_of_many(cycled_steps(15), "&pin=1:A01", [
      "A01 B18 C18 D18 E18 A19 B19 C19 D19 E19 A20 B20 C20 D20 E20 (47000)",
      "A01 B18 C18 D18 E18 A19 B19 C19 D19 E20 A20 B20 C20 D20 E19 (47000)",
    ])
    expect_first_of_many(cycled_steps(25), "&pin=25:E20", [
      "A16 B16 C16 D16 E16 A17 B17 C17 D17 E17 A18 B18 C18 D18 E18 A19 B19 C19 D19 E19 A20 B20 C20 D20 E20 (75000)",
    ])
  })
}

test "an ordinary plant keeps its shortlist when one step is larger" {
  set_time_limit(2m)
  with_rows([ordinary_units, every_pipe], () => {
    expect_first_of_many([step("a", 10_000)] + cycled_steps(15)[1..], "", [
      "A11 B18 C18 D18 E18 A19 B19 C19 D19 E19 A20 B20 C20 D20 E20 (37000)",
    ])
  })
}

test "an ordinary plant keeps its shortlist with a new unit, missing pipes, an outage and a pin" {
  set_time_limit(2m)
  with_rows([ordinary_units, two_purpose_unit, every_pipe, three_pipes_removed], () => {
    expect put_outage("C20", long_outage).status() == 204
    expect put_recipe("resin", cycled_steps(15)).status() == 201
    reply = ask("resin/shortlist?scale=1&pin=5:E01&limit=2")
    expect reply.int_at("trains.size") == 2 and reply.json_at("more") == "true"
    expect chain_in(reply, 0) == "A18 B19 C17 D18 E01 A19 B20 C18 D19 E19 X01 C19 D20 E20 (66000)"
    expect chain_in(reply, 1) == "A18 B19 C17 D18 E01 A19 B20 C18 D19 E20 X01 C19 D20 E19 (66000)"
  })
}

test "a plant that's a filter short has no trains, and still shows its candidates" {
  set_time_limit(2m)
  inserts: List<Sql> = [
    "insert into unit select 1, 'M' || to_char(n, 'FM00'), '\{mix}', 0, 1000 from generate_series(1, 10) n",
    "insert into unit select 1, 'F' || n, '\{filter}', 0, 1000 from generate_series(1, 3) n",
    every_pipe,
  ]

  with_rows(inserts, () => {
    steps = List.filled_by(12, i => step(if i % 4 == 3 { "filter" } else { "mix" }))
    expect put_recipe("resin", steps).status() == 201
    expect shortlist_in(ask("resin/shortlist?scale=1&limit=1")).spelled()
      == ["M01 M01 M01 F1 M02 M02 M02 F2 M03 M03 M03 F3 (6000)"]

    avoiding = ask("resin/shortlist?scale=1&limit=1&avoid=F3")
    expect avoiding.status() == 200
    short = shortlist_in(avoiding)
    expect short.trains.is_empty() and not short.more
    mixers = "M01 M02 M03 M04 M05 M06 M07 M08 M09 M10"
    expect short.candidates()
      == List<Text>.filled_by(12, i => if i % 4 == 3 { "F1 F2" } else { mixers })

    expect put_outage("F3", long_outage).status() == 204
    for query in ["scale=1&limit=1", "scale=1"] {
      expect shortlist_in(ask("resin/shortlist?{query}")) == short
    }

    expect rows_in(ask("resin/shortlist.csv?scale=1")).map(row => copy row[0]) == ["Train"]
  })
}
