// A chain is a train's vessels, in order. Many trains can share one, so this works out what a chain
// can run without listing them. In `usable`, each step has a row that says which units it may use.
part chains_proofs

import ./choices { Choices }
import ./train_rules { Train, chain_of }

pub type Chain = List<Size>

// For each number of steps, from none to all, whether a chain can run just that many. Each of its
// vessels has to run at least one.
pub type Reach = List<Bool>

pub spec fn is_reach_of(usable: [List<Bool>], chain: [Size], reach: [Bool]) -> Bool {
  reach.size == usable.size + 1
    and every done in 0..reach.size { reach[done] == can_reach(usable, chain, done) }
}

// Whether the chain can run just the first `done` steps.
pub spec fn can_reach(usable: [List<Bool>], chain: [Size], done: Int) -> Bool {
  decreases max(done, 0)
  claim if result { chain.size <= done <= usable.size }

  unit = chain.last() else return done == 0
  0 < done <= usable.size
    and usable[done - 1].get(unit) == true
    and (can_reach(usable, chain, done - 1) or can_reach(usable, chain[..chain.size - 1], done - 1))
}

// Whether each of the path's steps is in a unit that it may use.
pub spec fn fits(usable: [List<Bool>], path: [Size]) -> Bool {
  path.size <= usable.size and every step in 0..path.size { usable[step].get(path[step]) == true }
}

// Whether `a` has never made more transfers than `b`, at any step. So if they share a chain, each
// of its transfers comes at least as late.
pub spec fn transfers_no_sooner(a: [Size], b: [Size]) -> Bool {
  a.size == b.size
    and every done in 0..=a.size { chain_of(a[..done]).size <= chain_of(b[..done]).size }
}

pub spec fn has_no_repeats(chain: [Size]) -> Bool {
  every i in 0..chain.size {
    every earlier in 0..i { chain[earlier] != chain[i] }
  }
}

// Whether the pipes let a batch go along it, without going back to a unit.
pub spec fn is_passable(choices: Choices, chain: [Size]) -> Bool {
  every unit in chain { unit < choices.moves.size }
    and every i in 1..chain.size { choices.moves[chain[i - 1]].has(chain[i]) }
    and has_no_repeats(chain)
}

pub fn empty_reach(usable: [List<Bool>]) -> Reach {
  claim is_reach_of(usable, [], result)

  List.filled_by(usable.size + 1, done => done == 0)
}

// The reach of a chain once `unit` is added to it.
pub fn extended_reach(usable: [List<Bool>], reach: Reach, unit: Size) -> Reach {
  claim result.size == usable.size + 1
  claim every chain: [Size] {
    if is_reach_of(usable, chain, reach) { is_reach_of(usable, chain + [unit], result) }
  }

  var extended: Reach = [false]
  for step, row in usable {
    invariant extended.size == step + 1
    invariant every chain: [Size] {
      if is_reach_of(usable, chain, reach) {
        every done in 0..=step { extended[done] == can_reach(usable, chain + [unit], done) }
      }
    }

    extended.push(row[unit] and (reach[step] or extended[step]))
  }

  extended
}

pub fn reach_of(usable: [List<Bool>], chain: Chain) -> Reach {
  claim is_reach_of(usable, chain, result)

  var reach = empty_reach(usable)
  for unit in chain { reach = extended_reach(usable, reach, unit) }

  reach
}

pub spec fn is_latest_of(usable: [List<Bool>], chain: [Size], train: [Size]) -> Bool {
  train.size == usable.size
    and fits(usable, train)
    and chain_of(train) == chain
    and every other: Train {
      if other.size == usable.size and fits(usable, other) and chain_of(other) == chain {
        transfers_no_sooner(train, other)
      }
    }
}

// Of the trains that share a chain, returns the one whose transfers come latest. Keeping the batch
// in each vessel for as long as it can stay might leave the next one no step to run. So this works
// back from the end, and hands the earlier steps to the earlier vessels as soon as they can run
// them.
pub fn latest_train(usable: [List<Bool>], chain: Chain) -> Train {
  claim if has_no_repeats(chain) and can_reach(usable, chain, usable.size) {
    is_latest_of(usable, chain, result)
  }

  var reaches: List<Reach> = [empty_reach(usable)]
  for at, unit in chain {
    invariant reaches.size == at + 1
      and every i in 0..=at { is_reach_of(usable, chain[..i], reaches[i]) }

    reaches.push(extended_reach(usable, reaches[at], unit))
  }

  var train = List.filled(usable.size, Size(0)), vessels = chain.size
  for step in reverse 0..usable.size {
    invariant latest_path(usable, chain[..vessels], step) + train[step..]
      == latest_path(usable, chain, usable.size)

    train[step] = chain[vessels - 1]
    if reaches[vessels - 1][step] { vessels -= 1 }
  }

  prove if has_no_repeats(chain) and can_reach(usable, chain, usable.size) {
    is_latest_of(usable, chain, train)
  } by {
    latest_path_runs(usable, chain, usable.size)
    prove every other: Train {
      if other.size == usable.size and fits(usable, other) and chain_of(other) == chain {
        transfers_no_sooner(train, other)
      }
    } by {
      latest_path_is_latest(usable, chain, other)
    }
  }

  train
}
