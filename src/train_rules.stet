// What a train is, and what its chain is. Both searches are proved against these definitions.
import ./fit { Batch }
import ./plant { Unit }

// The unit that each step is given, as a position in the list of units.
pub type Train = List<Size>

// Rules 1 to 3 of NOTES.md, within the batch's narrowing.
pub spec fn is_train(units: [Unit], batch: Batch, train: [Size]) -> Bool {
  train.size == batch.steps.size and begins_a_train(units, batch, train)
}

// Whether the first steps break no rule in these units. There may be no way to go on from them.
pub spec fn begins_a_train(units: [Unit], batch: Batch, path: [Size]) -> Bool {
  every i in 0..path.size { path[i] < units.size and batch.may_use(units[path[i]], i) }
    and every i in 1..path.size {
      path[i] == path[i - 1] or units[path[i - 1]].connections.has(units[path[i]].tag)
    }
    and never_returns(path)
}

// A unit that has run an earlier step can only run this one if the batch is still in it.
pub spec fn never_returns(train: [Size]) -> Bool {
  every i in 1..train.size {
    every earlier in 0..i {
      if train[earlier] == train[i] { train[i - 1] == train[i] }
    }
  }
}

// Where a batch that's in `from` can be for its next step.
pub spec fn reachable(units: [Unit], from: Size) -> [Size] {
  reachable_below(units, from, units.size)
}

pub spec fn reachable_below(units: [Unit], from: Size, end: Int) -> [Size] {
  if from >= units.size or not (0 < end <= units.size) { return [] }
  to = end - 1
  earlier = reachable_below(units, from, to)
  if to == from or units[from].connections.has(units[to].tag) { earlier + [to] } else { earlier }
}

// ## Its chain

spec fn first_step_in(train: [Size], unit: Size) -> Int { train.find(unit) else train.size }

// Whether the batch leaves `from` for `to` between two consecutive steps.
spec fn is_transfer(train: [Size], from: Size, to: Size) -> Bool {
  from != to and any i in 1..train.size { train[i - 1] == from and train[i] == to }
}

// Whether `chain` has the units that the batch goes through, and it goes straight from each to the
// next. Unless it goes back to one, they're each there once, in the order that it reaches them.
pub spec fn are_vessels_of(train: [Size], chain: [Size]) -> Bool {
  every unit: Size { chain.has(unit) == train.has(unit) }
    and every i in 1..chain.size { is_transfer(train, chain[i - 1], chain[i]) }
    and if never_returns(train) {
      every unit in chain { chain.count(each => each == unit) == 1 } and every i in 0..chain.size {
        every earlier in 0..i {
          first_step_in(train, chain[earlier]) < first_step_in(train, chain[i])
        }
      }
    }
}

// The units of a train or of its first steps, with each stay in one counted once.
pub spec fn chain_of(path: [Size]) -> [Size] {
  claim result.size <= path.size and result.last() == path.last()

  unit = path.last() else return []
  earlier = chain_of(path[..path.size - 1])
  if earlier.last() == unit { earlier } else { earlier + [unit] }
}

pub fn vessels(train: Train) -> List<Size> {
  claim are_vessels_of(train, result)
  claim result == chain_of(train)

  var chain = List<Size>()
  for step, unit in train {
    invariant if never_returns(train) {
      every seen in chain { chain.count(each => each == seen) == 1 }
    }

    invariant if never_returns(train) {
      every i in 0..chain.size {
        every earlier in 0..i {
          first_step_in(train, chain[earlier]) < first_step_in(train, chain[i])
        }
      }
    }

    invariant chain == chain_of(train[..step])
    invariant if step > 0 { chain.last() == train[step - 1] } else { chain.is_empty() }
    invariant every i in 1..chain.size { is_transfer(train, chain[i - 1], chain[i]) }

    if step == 0 or unit != train[step - 1] { chain.push(unit) }
  }

  chain
}
