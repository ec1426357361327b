// Each text is a step, and has the digits of the units that it may use.
fn table_of(steps: [Str]) -> List<List<Bool>> {
  steps.map(units => List.filled_by(3, unit => units.contains("{unit}")))
}

test "a batch stays in each vessel for as long as it can" {
  expect latest_train(table_of(["01", "01", "012", "12", "12"]), [0, 1, 2]) == [0, 0, 0, 1, 2]
  expect latest_train(table_of(["2", "2"]), [2]) == [2, 2]
}

test "a batch leaves a vessel early if the next one would have no step to run" {
  expect latest_train(table_of(["0", "01", "02", "02"]), [0, 1, 2]) == [0, 1, 2, 2]
}

test "a vessel that could run either of two steps that are apart gets the later" {
  expect latest_train(table_of(["0", "01", "02", "012", "2"]), [0, 1, 2]) == [0, 0, 0, 1, 2]
}

type Barred = List<[Bool; 3]> where 1 <= it.size <= 7

test "a chain's reach and latest train are those found by trying everything" (barred: Barred) {
  usable = barred.map(row => row.map(is_barred => not is_barred))
  chain: Chain = [0, 1, 2]
  var reach = empty_reach(usable)
  for unit in chain { reach = extended_reach(usable, reach, unit) }

  // The last that fits has the latest first transfer, and then the latest second.
  var latest: Train? = none
  for first in 1..usable.size {
    for second in first + 1..usable.size {
      train: Train = List.filled_by(usable.size, step => {
        if step < first { 0 } else if step < second { 1 } else { 2 }
      })

      if List.filled_by(usable.size, step => usable[step][train[step]]).all(fits => fits) {
        latest = train
      }
    }
  }

  expect reach[usable.size] == (latest is not none)
  if latest is some(train) { expect latest_train(usable, chain) == train }
}
