// Works out which units each step may have, and where a batch can go from each. Both the full
// list's search and the shortlist's read these choices, and never the units themselves.
import ./fit { Batch }
import ./plant { Unit }
import ./train_rules { Train, is_train, never_returns, reachable, reachable_below }

pub data Choices {
  starts: List<Size>,
  moves: List<List<Size>>,   // For each unit, where a batch that's in it can be for the next step.
  usable: List<List<Bool>>,  // For each step, whether each unit is worth trying.
  needed_until: List<Size>,  // For each unit, the first step that a batch can leave it for.
}

pub fn Choices.new(units: [Unit], batch: Batch) -> Choices {
  // What a search may walk to the end is just what the rules call a train.
  claim every train: Train { result.completes([], train) == is_train(units, batch, train) }

  // A path needn't be checked for leaving a unit too soon, once it has run every step.
  claim every train: Train {
    if result.can_follow(train) { is_train(units, batch, train) }
  }

  claim result.is_well_formed()
    and result.usable.size == batch.steps.size
    and result.starts.size == units.size

  moves = List.filled_by(units.size, from => moves_from(units, from))
  usable = usable_units(units, batch, moves)
  choices = Choices {
    starts: List.filled_by(units.size, unit => unit),
    needed_until: List.filled_by(units.size, unit => needed_until(usable, unit)),
    usable,
    moves,
  }

  // No train leaves a unit while it's needed, since it would have to go back.
  prove every train: Train {
    if is_train(units, batch, train) { choices.waits_while_needed(train) }
  } by {
    if is_train(units, batch, train) { a_train_waits_while_needed(choices, train) }
  }

  choices
}

// ## The paths that they allow
// `allows` is what a search goes by. `can_follow` and `follows_moves` each leave out a part of it,
// for a proof that can't know that part.

// Whether these are positions among `count` units, in rising order.
pub spec fn are_rising(positions: [Size], count: Int) -> Bool {
  every i in 0..positions.size {
    positions[i] < count and every earlier in 0..i { positions[earlier] < positions[i] }
  }
}

pub spec fn Choices.is_well_formed(self) -> Bool {
  @starts.size == @moves.size
    and @starts.size == @needed_until.size
    and every unit in 0..@starts.size {
      @starts[unit] == unit and are_rising(@moves[unit], @starts.size)
    }
    and every row in @usable { row.size == @starts.size }
}

// Whether a search may take this path, which needn't be a whole train yet. Besides breaking a rule,
// it may not leave a unit that a later step needs, since that's a dead end.
pub spec fn Choices.allows(self, path: [Size]) -> Bool {
  path.size <= @usable.size
    and every i in 0..path.size { path[i] < @moves.size and @usable[i].get(path[i]) == true }
    and every i in 1..path.size { @moves[path[i - 1]].has(path[i]) }
    and @waits_while_needed(path)
    and never_returns(path)
}

pub spec fn Choices.waits_while_needed(self, path: [Size]) -> Bool {
  every i in 1..path.size {
    path[i] == path[i - 1] or (@needed_until.get(path[i - 1]) is some(until) and until <= i)
  }
}

// Whether a search may carry on from `path` to all of `train`.
pub spec fn Choices.completes(self, path: [Size], train: [Size]) -> Bool {
  train.size == @usable.size
    and @allows(train)
    and path.size <= train.size
    and every i in 0..path.size { train[i] == path[i] }
}

// This is only for a whole train, and doesn't ask whether it leaves a unit too soon. The shortlist
// needs it because it shares the steps among a chain's vessels without looking at `needed_until`.
// `Choices.new` claims that what comes of that is still a train.
pub spec fn Choices.can_follow(self, train: [Size]) -> Bool {
  train.size == @usable.size
    and every i in 0..train.size { train[i] < @moves.size and @usable[i].get(train[i]) == true }
    and every i in 1..train.size {
      train[i] == train[i - 1] or @moves[train[i - 1]].has(train[i])
    }
    and never_returns(train)
}

// This is for working out `usable`, so it can't read that, and asks the batch which units a step
// may use. It even lets the batch go back to a unit, since `usable_units` looks only one step
// ahead.
spec fn follows_moves(units: [Unit], batch: Batch, moves: [List<Size>], train: [Size]) -> Bool {
  train.size == batch.steps.size
    and moves.size == units.size
    and every i in 0..train.size { train[i] < units.size and batch.may_use(units[train[i]], i) }
    and every i in 1..train.size { moves[train[i - 1]].has(train[i]) }
}

// ## Working them out

// A batch can stay where it is, or go through a pipe.
fn moves_from(units: [Unit], from: Size) -> List<Size> {
  require from < units.size
  claim result == reachable(units, from)
  claim are_rising(result, units.size)
  claim every to in 0..units.size {
    result.has(to) == (to == from or units[from].connections.has(units[to].tag))
  }

  piped = Set.of(units[from].connections)
  var moves = List<Size>()
  for to, unit in units {
    invariant moves == reachable_below(units, from, to)

    if to == from or piped.has(unit.tag) { moves.push(to) }
  }

  moves
}

// Works back from the last step, and keeps a unit only if it can run its step and leads on to one
// that was kept for the next. So a search only meets a dead end where it would have to go back to
// a unit that it has left.
fn usable_units(units: [Unit], batch: Batch, moves: [List<Size>]) -> List<List<Bool>> {
  proved require moves.size == units.size and every row in moves { are_rising(row, units.size) }
  claim result.size == batch.steps.size and every row in result { row.size == units.size }

  // Only units that their step may use are kept, and none is left out that a train needs.
  claim every step in 0..batch.steps.size {
    every unit in 0..units.size {
      if result[step][unit] { batch.may_use(units[unit], step) }
    }
  }

  claim every train: Train {
    if follows_moves(units, batch, moves, train) {
      every step in 0..batch.steps.size { result[step][train[step]] }
    }
  }

  var usable = List.filled(batch.steps.size, List<Bool>())
  for step in reverse 0..batch.steps.size {
    invariant usable.size == batch.steps.size
      and every done in step..batch.steps.size { usable[done].size == units.size }

    invariant every train: Train {
      if follows_moves(units, batch, moves, train) {
        every done in step..batch.steps.size { usable[done][train[done]] }
      }
    }

    usable[step] = List.filled_by(units.size, unit => {
      (step + 1 == batch.steps.size or moves[unit].any(next => usable[step + 1][next]))
        and batch.is_candidate(units[unit], step)
    })
  }

  usable
}

// Returns the step after the last one that no other unit is usable for. A batch that left the unit
// any sooner would have to go back to it.
fn needed_until(usable: [List<Bool>], unit: Size) -> Size {
  proved require every row in usable { unit < row.size }
  claim result <= usable.size
  claim if result > 0 { not has_another(usable[result - 1], unit) }
  claim every later in result..usable.size { has_another(usable[later], unit) }

  last = usable.find_last_where(row => not row[..unit].has(true) and not row[unit + 1..].has(true))
  (last else return 0) + 1
}

pub spec fn has_another(row: [Bool], unit: Size) -> Bool {
  any other in 0..row.size { other != unit and row[other] }
}

proof fn a_train_waits_while_needed(choices: Choices, train: [Size]) {
  require never_returns(train) and train.size == choices.usable.size
  require every i in 0..train.size {
    train[i] < choices.needed_until.size and choices.usable[i].get(train[i]) == true
  }

  require every unit, until in choices.needed_until {
    until <= train.size and (until == 0 or not has_another(choices.usable[until - 1], unit))
  }

  claim choices.waits_while_needed(train)

  prove every i in 1..train.size {
    train[i] == train[i - 1] or choices.needed_until[train[i - 1]] <= i
  } by {
    until = choices.needed_until[train[i - 1]]
    if until > i { stays_between(train, i, until - 1) }
  }
}

proof fn stays_between(train: [Size], step: Size, later: Size) {
  require never_returns(train) and 1 <= step <= later < train.size
  require train[later] == train[step - 1]
  claim train[step] == train[step - 1]

  if later > step { stays_between(train, step, later - 1) }
}
