// Avoiding units and pinning steps, and refusing a question's bad parameters.
import /src/main { with_server }
import ./client {
  admin, ask, expect_refused, put_recipe, rows_in, shortlist_in, step, train_routes, trains_in,
}
import ./plants { set_up_resin_plant }

with main

test "a list leaves out avoided units and keeps pins, and an empty value narrows nothing" {
  with_server(() => {
    set_up_resin_plant()
    for avoid in ["avoid=R-2", "avoid=R-2%2CR-2", "%61void=R-2"] {
      expect trains_in(ask("resin/trains?scale=1&{avoid}"))
        == ["R-1 R-1 R-1 F-1", "T-1 R-1 R-1 F-1", "T-1 T-1 R-1 F-1"]
    }

    expect trains_in(ask("resin/trains?scale=1&pin=4:F-2,2:R-1"))
      == ["R-1 R-1 R-2 F-2", "T-1 R-1 R-2 F-2"]
    expect trains_in(ask("resin/trains?scale=1&pin=3:T-1")).is_empty()
    expect trains_in(ask("resin/trains?scale=1&avoid=&pin=")).size == 21
    expect rows_in(ask("resin/trains.csv?scale=1&avoid=R-2&pin=2:T-1"))[1..]
      == [["1", "T-1", "T-1", "R-1", "F-1"]]
  })
}

test "pins that would send the batch back to a unit leave no trains" {
  with_server(() => {
    set_up_resin_plant()
    query = "scale=1&pin=1:R-1,2:T-1,3:R-1"
    expect trains_in(ask("resin/trains?{query}")).is_empty()
    best = shortlist_in(ask("resin/shortlist?{query}"))
    expect best.trains.is_empty() and not best.more
    expect best.candidates() == ["R-1", "T-1", "R-1", "F-1 F-2"]
  })
}

test "a narrowing that makes no sense is refused, and so is an unknown parameter" {
  with_server(() => {
    set_up_resin_plant()
    for route in train_routes {
      for avoid in [
        "R-9", "r-1", "R-1,,F-1", "R-1,", ",", "R-1,+F-1", "%00", "%FF", "R-1&avoid=F-1",
        "&avoid=F-1",
      ] {
        expect_refused("resin/{route}?scale=1&avoid={avoid}", "avoid")
      }

      for pin in [
        "0:R-1", "5:R-1", "R-1", "2:R-9", "2:R-1,2:R-1", "2:R-1,02:R-2", "3:R-1&avoid=R-1", "2",
        "2:", ":R-1", "-1:R-1", "%2B2:R-1", "2:R-1:R-2", "2:R-1,", "99999999999999999999:R-1",
        "2:R-1&pin=3:R-1",
      ] {
        expect_refused("resin/{route}?scale=1&pin={pin}", "pin")
      }

      for name in ["aviod", "Avoid", "avoid[]"] {
        for value in ["=R-1", "=", ""] {
          expect_refused("resin/{route}?scale=1&{name}{value}", name)
        }
      }
    }

    for route in ["trains", "trains.csv"] {
      expect_refused("resin/{route}?scale=1&limit=5", "limit")
    }
  })
}

test "each route picks among several mistakes in the same way" {
  with_server(() => {
    set_up_resin_plant()
    for route in train_routes {
      (missing, resin) = ("missing/{route}?scale=1", "resin/{route}?scale=1")
      expect_refused("{missing}&aviod=R-1", "aviod")
      expect_refused("{missing}&pin=R-1", "pin")
      expect_refused("{missing}&pin=2:R-1,2:R-2", "pin")
      expect_refused("{missing}&limit=0", "limit")
      expect ask("{missing}&avoid=R-9").status() == 404
      expect ask("{missing}&pin=9:R-1").status() == 404
      expect_refused("{resin}&pin=9:R-1&avoid=R-9", "avoid")
      expect_refused("{resin}&pin=R-1&aviod=R-1", "aviod")
    }
  })
}

test "a narrowing is refused once its unit or its step has gone, though its answer was kept" {
  route = each(train_routes)
  with_server(() => {
    set_up_resin_plant()
    expect ask("resin/{route}?scale=1&avoid=F-2").status() == 200
    expect admin().delete("/units/F-2").status() == 204
    expect_refused("resin/{route}?scale=1&avoid=F-2", "avoid")

    expect ask("resin/{route}?scale=1&pin=4:F-1").status() == 200
    expect put_recipe("resin", [step("mix")]).status() == 204
    expect_refused("resin/{route}?scale=1&pin=4:F-1", "pin")
  })
}
