// Runs changes at the same time as searches and reads, in many orders and with faults.
import tasks
import server/scenarios { Reply }
import /src/main { with_server }
import /src/model { Edit, Question, Read, RecipeBody }
import ./client { get, march_days, send, shown_in, step, unit_body }
import ./plants { set_up_syrup_plant }

with main

// ## Changes that overlap a search

// A fault may leave a request with no reply, or with a 5xx.
fn was_answered(reply: Reply) -> Bool { reply.end is :status(status) and status < 500 }

// Each run puts the requests in another order, or loses a reply, or kills the server.
fn expect_no_answer_outlives(change: Edit, read_for: fn(Question) -> Read) {
  kept = read_for(Question { recipe: "syrup", millionths: 1_000_000 })
  new = read_for(Question { recipe: "syrup", millionths: 1_500_000 })
  stored: Read = match change {
    :put_unit(tag, _) | :delete_unit(tag) | :put_outage(tag, _) | :delete_outage(tag) => :unit(tag)
    :put_recipe(tag, _) | :delete_recipe(tag) => :recipe(tag)
  }

  with_server(() => {
    before = set_up_syrup_plant()
    var after = copy before
    status = after.apply(change)
    expect [kept, new, stored].all(what => before.show(what) != after.show(what))
    expect shown_in(get(kept.path())) == before.show(kept)

    (was_confirmed, _) = simulate(
      () => tasks.all(
        () => {
          reply = send(change)
          if not was_answered(reply) { return false }
          expect reply.status() == status

          // The other search may still be running, and this mustn't be given its answer.
          next = get(new.path())
          if was_answered(next) { expect shown_in(next) == after.show(new) }
          true
        },
        () => tasks.map([kept, new], what => {
          reply = get(what.path())
          if was_answered(reply) {
            expect [before.show(what), after.show(what)].has(shown_in(reply))
          }
        }),
      )
    )

    // A change that wasn't confirmed may still have been saved, but only as a whole.
    was_saved = was_confirmed or shown_in(get(stored.path())) != before.show(stored)
    now = if was_saved { after } else { before }
    for what in [stored, kept, new] { expect shown_in(get(what.path())) == now.show(what) }
  })
}

test "no answer outlives deleting a unit, whatever fails" {
  set_time_limit(5m)
  expect_no_answer_outlives(:delete_unit("R1"), Read.trains)
}

test "no answer outlives replacing a unit, whatever fails" {
  set_time_limit(5m)
  expect_no_answer_outlives(
    :put_unit("R1", unit_body(["heating"], max_ml: 499, pipes: ["F1"])),
    Read.trains,
  )
}

test "no answer outlives adding a pipe to a unit that it didn't name, whatever fails" {
  set_time_limit(5m)
  expect_no_answer_outlives(:put_unit("F2", unit_body(["filtration"], pipes: ["R2"])), Read.trains)
}

test "no answer outlives taking a unit out of service, whatever fails" {
  set_time_limit(5m)
  expect_no_answer_outlives(:put_outage("R1", march_days(1, 1)), Read.trains)
}

test "no answer outlives editing its recipe, whatever fails" {
  set_time_limit(5m)
  steps = [step("filtration"), step("heating", 600)]
  expect_no_answer_outlives(
    :put_recipe("syrup", RecipeBody { name: "Reversed", steps }),
    Read.trains,
  )
}

test "no narrowed shortlist outlives a change to a unit's capacity, whatever fails" {
  set_time_limit(5m)
  expect_no_answer_outlives(
    :put_unit("R2", unit_body(["heating"], max_ml: 900, pipes: ["F1"])),
    question => :shortlist(Question { ..question, avoid: ["F2"], pins: [(2, "F1")] }, 1),
  )
}

// ## Reads that overlap a change

// Makes the changes in turn, while others read again and again. Each reply has to show the plant as
// one of the changes left it, and can't be older than the last that had been confirmed.
fn expect_only_whole_edits(changes: [Edit], reads: [Read]) {
  with_server(() => {
    var modeled = set_up_syrup_plant()
    var versions: List<model.Plant> = [copy modeled]
    for change in changes {
      expect modeled.apply(change) < 300
      versions.push(copy modeled)
    }

    _ = simulate(
      only: [],
      () => tasks.all(
        () => for change in changes {
          expect send(change).status() < 300
          Progress.confirm()
        },
        () => tasks.map(reads + reads, what => {
          while Progress.confirmed() < changes.size {
            oldest = Progress.confirmed()
            seen = shown_in(get(what.path()))
            expect versions[oldest..].map(version => version.show(what)).has(seen)
          }
        }),
      ),
    )

    for what in reads { expect shown_in(get(what.path())) == modeled.show(what) }
  })
}

type Tally { count: Size = 0 }

fn Tally.confirm(edit self) { @count += 1 }

fn Tally.confirmed(self) -> Size { @count }

// How many of the changes have been confirmed.
shared port Progress = Tally { confirm, confirmed }

with Progress = Tally {}

const syrup_as_written = Question { recipe: "syrup", millionths: 1_000_000 }

test "nobody sees a unit without its pipes, or with another version's" {
  set_time_limit(5m)
  expect_only_whole_edits(
    [
      :put_unit("R1", unit_body(["heating", "cooling"], pipes: ["F2", "R2"])),
      :put_unit("R1", unit_body(["filtration"], max_ml: 2000, pipes: ["F1", "F2"])),
      :delete_unit("R1"),
      :put_unit("R1", unit_body(["heating"], pipes: ["F1", "F2"])),
    ],
    [:unit("R1"), :units, :trains(syrup_as_written), :shortlist(syrup_as_written, 5)],
  )
}

test "everyone sees a unit go out of service and come back, with its pipes" {
  set_time_limit(5m)
  expect_only_whole_edits(
    [
      :put_outage("R1", march_days(1, 1)),
      :put_unit("R1", unit_body(["heating"], pipes: ["F1", "F2"])),
      :put_outage("R1", march_days(2, 3)),
      :put_outage("R2", march_days(1, 2)),
      :delete_outage("R2"),
    ],
    [:units, :trains(syrup_as_written), :shortlist(syrup_as_written, 5)],
  )
}

test "nobody sees a recipe's name without its steps, or with another version's" {
  set_time_limit(5m)
  expect_only_whole_edits(
    [
      :put_recipe("syrup", RecipeBody { name: "Longer", steps: List.filled(3, step("heating")) }),
      :put_recipe("syrup", RecipeBody { name: "Shorter", steps: [step("filtration")] }),
      :delete_recipe("syrup"),
      :put_recipe("syrup", RecipeBody { name: "Again", steps: [step("heating", 200)] }),
      :delete_recipe("syrup"),
    ],
    [:recipe("syrup"), :trains(syrup_as_written), :sheet(syrup_as_written)],
  )
}
