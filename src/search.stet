// Finds every train of units that can run a scaled recipe.
part search_tries

import ./fit { Batch }
import ./plant { Unit }

// The unit that each step is given, as a position in the list of units.
pub type Train = List<Size>

// Trains can be exponentially many, and so can the dead ends on the way to them.
pub data Limits {
  trains: Size,
  tries: Size,  // How many times a unit may be considered for a step.
}

pub type TooLarge = too_many_trains | search_too_long

// ## What a train is

// Rules 1 to 3 of NOTES.md, within the batch's narrowing.
pub spec fn is_train(units: [Unit], batch: Batch, train: [Size]) -> Bool {
  train.size == batch.steps.size and begins_a_train(units, batch, train)
}

// Whether the first steps break no rule in these units. There may be no way to go on from them.
spec fn begins_a_train(units: [Unit], batch: Batch, path: [Size]) -> Bool {
  every i in 0..path.size { path[i] < units.size and batch.may_use(units[path[i]], i) }
    and every i in 1..path.size {
      path[i] == path[i - 1] or units[path[i - 1]].connections.has(units[path[i]].tag)
    }
    and never_returns(path)
}

// A unit that has run an earlier step can only run this one if the batch is still in it.
pub spec fn never_returns(train: [Size]) -> Bool {
  every i in 1..train.size {
    every earlier in 0..i {
      if train[earlier] == train[i] { train[i - 1] == train[i] }
    }
  }
}

spec fn first_step_in(train: [Size], unit: Size) -> Int { train.find(unit) else train.size }

// Whether the batch leaves `from` for `to` between two consecutive steps.
spec fn is_transfer(train: [Size], from: Size, to: Size) -> Bool {
  from != to and any i in 1..train.size { train[i - 1] == from and train[i] == to }
}

// Whether `chain` has the units that the batch goes through, and it goes straight from each to the
// next. Unless it goes back to one, they're each there once, in the order that it reaches them.
pub spec fn are_vessels_of(train: [Size], chain: [Size]) -> Bool {
  every unit: Size { chain.has(unit) == train.has(unit) }
    and every i in 1..chain.size { is_transfer(train, chain[i - 1], chain[i]) }
    and if never_returns(train) {
      every unit in chain { chain.count(each => each == unit) == 1 } and every i in 0..chain.size {
        every earlier in 0..i {
          first_step_in(train, chain[earlier]) < first_step_in(train, chain[i])
        }
      }
    }
}

// The units of a train or of its first steps, with each stay in one counted once.
pub spec fn chain_of(path: [Size]) -> [Size] {
  claim result.size <= path.size and result.last() == path.last()

  unit = path.last() else return []
  earlier = chain_of(path[..path.size - 1])
  if earlier.last() == unit { earlier } else { earlier + [unit] }
}

pub fn vessels(train: Train) -> List<Size> {
  claim are_vessels_of(train, result)
  claim result == chain_of(train)

  var chain = List<Size>()
  for step, unit in train {
    invariant if never_returns(train) {
      every seen in chain { chain.count(each => each == seen) == 1 }
    }

    invariant if never_returns(train) {
      every i in 0..chain.size {
        every earlier in 0..i {
          first_step_in(train, chain[earlier]) < first_step_in(train, chain[i])
        }
      }
    }

    invariant chain == chain_of(train[..step])
    invariant if step > 0 { chain.last() == train[step - 1] } else { chain.is_empty() }
    invariant every i in 1..chain.size { is_transfer(train, chain[i - 1], chain[i]) }

    if step == 0 or unit != train[step - 1] { chain.push(unit) }
  }

  chain
}

// Nobody who follows a train's list of vessels comes to a missing pipe.
pub proof fn vessels_are_connected(units: [Unit], batch: Batch, train: Train) {
  require is_train(units, batch, train)
  claim {
    chain = vessels(train)
    every i in 1..chain.size { units[chain[i - 1]].connections.has(units[chain[i]].tag) }
  }
}

// ## The search

// It fails rather than leave any train out.
pub fn find_trains(units: [Unit], batch: Batch, limits: Limits) -> List<Train> {
  // Every train is listed exactly once, and nothing else is listed.
  claim if succeeds {
    every train: Train {
      times_listed(result, train) == if is_train(units, batch, train) { 1 } else { 0 }
    }
  }

  // They're in order of their first step's unit, then their second's, and so on.
  claim if succeeds { are_in_order(result) }

  // An answer is within the limit on trains, and a question is only refused for that if it's over.
  claim if succeeds { result.size <= limits.trains }
  claim if fails :too_many_trains { has_more_trains_than(limits.trains, units, batch) }

  // It only gives up where a plain search would be over the limit on tries too.
  claim if fails :search_too_long { plain_tries(units, batch) > limits.tries }

  choices = Choices(units, batch)

  prove every start: [Size] {
    if choices.allows(start) { is_worth_extending(units, batch, start) }
  } by {
    if choices.allows(start) { allows_no_more_than_plain(units, batch, choices, start) }
  }

  proof tries_no_more_than_plain(units, batch, choices, [], choices.starts)

  var search = Search { is_visited: List.filled(units.size, false), left: limits }
  search.extend(choices)
  take search.found
}

pub spec fn times_listed(trains: [Train], train: Train) -> Int {
  trains.count(each => each == train)
}

// Whether `a` has the earlier unit at the first step where the two differ.
pub spec fn comes_before(a: [Size], b: [Size]) -> Bool {
  any step in 0..min(a.size, b.size) {
    a[step] < b[step] and every earlier in 0..step { a[earlier] == b[earlier] }
  }
}

pub spec fn are_in_order(trains: [Train]) -> Bool {
  every i in 1..trains.size { comes_before(trains[i - 1], trains[i]) }
}

// Whether more than `count` different trains can run the recipe.
pub spec fn has_more_trains_than(count: Int, units: [Unit], batch: Batch) -> Bool {
  any trains: List<Train> {
    trains.size > count and every train: Train {
      times_listed(trains, train) <= if is_train(units, batch, train) { 1 } else { 0 }
    }
  }
}

// Whether these are positions among `count` units, in rising order.
pub spec fn are_rising(positions: [Size], count: Int) -> Bool {
  every i in 0..positions.size {
    positions[i] < count and every earlier in 0..i { positions[earlier] < positions[i] }
  }
}

pub data Choices {
  starts: List<Size>,
  moves: List<List<Size>>,   // For each unit, where a batch that's in it can be for the next step.
  usable: List<List<Bool>>,  // For each step, whether each unit is worth trying.
  needed_until: List<Size>,  // For each unit, the first step that a batch can leave it for.
}

pub fn Choices.new(units: [Unit], batch: Batch) -> Choices {
  // What a search may walk to the end is just what the rules call a train.
  claim every train: Train { result.completes([], train) == is_train(units, batch, train) }

  // A path needn't be checked for leaving a unit too soon, once it has run every step.
  claim every train: Train {
    if result.can_follow(train) { is_train(units, batch, train) }
  }

  claim result.is_well_formed()
    and result.usable.size == batch.steps.size
    and result.starts.size == units.size

  moves = List.filled_by(units.size, from => moves_from(units, from))
  usable = usable_units(units, batch, moves)
  choices = Choices {
    starts: List.filled_by(units.size, unit => unit),
    needed_until: List.filled_by(units.size, unit => needed_until(usable, unit)),
    usable,
    moves,
  }

  // No train leaves a unit while it's needed, since it would have to go back.
  prove every train: Train {
    if is_train(units, batch, train) { choices.waits_while_needed(train) }
  } by {
    if is_train(units, batch, train) { a_train_waits_while_needed(choices, train) }
  }

  choices
}

pub spec fn Choices.is_well_formed(self) -> Bool {
  @starts.size == @moves.size
    and @starts.size == @needed_until.size
    and every unit in 0..@starts.size {
      @starts[unit] == unit and are_rising(@moves[unit], @starts.size)
    }
    and every row in @usable { row.size == @starts.size }
}

// Whether the search may take this path, which needn't be a whole train yet.
pub spec fn Choices.allows(self, path: [Size]) -> Bool {
  path.size <= @usable.size
    and every i in 0..path.size { path[i] < @moves.size and @usable[i].get(path[i]) == true }
    and every i in 1..path.size { @moves[path[i - 1]].has(path[i]) }
    and @waits_while_needed(path)
    and never_returns(path)
}

pub spec fn Choices.waits_while_needed(self, path: [Size]) -> Bool {
  every i in 1..path.size {
    path[i] == path[i - 1] or (@needed_until.get(path[i - 1]) is some(until) and until <= i)
  }
}

pub spec fn Choices.can_follow(self, train: [Size]) -> Bool {
  train.size == @usable.size
    and every i in 0..train.size { train[i] < @moves.size and @usable[i].get(train[i]) == true }
    and every i in 1..train.size {
      train[i] == train[i - 1] or @moves[train[i - 1]].has(train[i])
    }
    and never_returns(train)
}

// Whether the search may carry on from `path` to all of `train`.
pub spec fn Choices.completes(self, path: [Size], train: [Size]) -> Bool {
  train.size == @usable.size
    and @allows(train)
    and path.size <= train.size
    and every i in 0..path.size { train[i] == path[i] }
}

// A batch can stay where it is, or go through a pipe.
fn moves_from(units: [Unit], from: Size) -> List<Size> {
  require from < units.size
  claim result == reachable(units, from)
  claim are_rising(result, units.size)
  claim every to in 0..units.size {
    result.has(to) == (to == from or units[from].connections.has(units[to].tag))
  }

  piped = Set.of(units[from].connections)
  var moves = List<Size>()
  for to, unit in units {
    invariant moves == reachable_below(units, from, to)

    if to == from or piped.has(unit.tag) { moves.push(to) }
  }

  moves
}

// Works back from the last step, and keeps a unit only if it can run its step and leads on to one
// that was kept for the next. So the search only meets a dead end where it would have to go back to
// a unit that it has left.
fn usable_units(units: [Unit], batch: Batch, moves: [List<Size>]) -> List<List<Bool>> {
  proved require moves.size == units.size and every row in moves { are_rising(row, units.size) }
  claim result.size == batch.steps.size and every row in result { row.size == units.size }

  // Only units that their step may use are kept, and none is left out that a train needs.
  claim every step in 0..batch.steps.size {
    every unit in 0..units.size {
      if result[step][unit] { batch.may_use(units[unit], step) }
    }
  }

  claim every train: Train {
    if follows_moves(units, batch, moves, train) {
      every step in 0..batch.steps.size { result[step][train[step]] }
    }
  }

  var usable = List.filled(batch.steps.size, List<Bool>())
  for step in reverse 0..batch.steps.size {
    invariant usable.size == batch.steps.size
      and every done in step..batch.steps.size { usable[done].size == units.size }

    invariant every train: Train {
      if follows_moves(units, batch, moves, train) {
        every done in step..batch.steps.size { usable[done][train[done]] }
      }
    }

    usable[step] = List.filled_by(units.size, unit => {
      (step + 1 == batch.steps.size or moves[unit].any(next => usable[step + 1][next]))
        and batch.is_candidate(units[unit], step)
    })
  }

  usable
}

// Returns the step after the last one that no other unit is usable for. A batch that left the unit
// any sooner would have to go back to it.
fn needed_until(usable: [List<Bool>], unit: Size) -> Size {
  proved require every row in usable { unit < row.size }
  claim result <= usable.size
  claim if result > 0 { not has_another(usable[result - 1], unit) }
  claim every later in result..usable.size { has_another(usable[later], unit) }

  last = usable.find_last_where(row => not row[..unit].has(true) and not row[unit + 1..].has(true))
  (last else return 0) + 1
}

spec fn has_another(row: [Bool], unit: Size) -> Bool {
  any other in 0..row.size { other != unit and row[other] }
}

proof fn a_train_waits_while_needed(choices: Choices, train: [Size]) {
  require never_returns(train) and train.size == choices.usable.size
  require every i in 0..train.size {
    train[i] < choices.needed_until.size and choices.usable[i].get(train[i]) == true
  }

  require every unit, until in choices.needed_until {
    until <= train.size and (until == 0 or not has_another(choices.usable[until - 1], unit))
  }

  claim choices.waits_while_needed(train)

  prove every i in 1..train.size {
    train[i] == train[i - 1] or choices.needed_until[train[i - 1]] <= i
  } by {
    until = choices.needed_until[train[i - 1]]
    if until > i { stays_between(train, i, until - 1) }
  }
}

proof fn stays_between(train: [Size], step: Size, later: Size) {
  require never_returns(train) and 1 <= step <= later < train.size
  require train[later] == train[step - 1]
  claim train[step] == train[step - 1]

  if later > step { stays_between(train, step, later - 1) }
}

spec fn follows_moves(units: [Unit], batch: Batch, moves: [List<Size>], train: [Size]) -> Bool {
  train.size == batch.steps.size
    and moves.size == units.size
    and every i in 0..train.size { train[i] < units.size and batch.may_use(units[train[i]], i) }
    and every i in 1..train.size { moves[train[i - 1]].has(train[i]) }
}

type Search {
  path: Train = [],        // The units of the steps that have one so far.
  is_visited: List<Bool>,  // For each unit, whether it's in the path.
  found: List<Train> = [],
  left: Limits,
}

// Finds each train that begins with the path.
fn Search.extend(edit self, choices: Choices) {
  proved require choices.is_well_formed() and choices.allows(@path)
  proved require @is_visited.size == choices.starts.size
    and every unit in 0..@is_visited.size { @is_visited[unit] == @path.has(unit) }

  proved require are_in_order(@found)
  proved require if @found.last() is some(latest) { comes_before(latest, @path) }

  decreases choices.usable.size - @path.size
  claim terminates
  claim if succeeds { @path == old @path and @is_visited == old @is_visited }
  claim if succeeds {
    every train: Train {
      times_listed(@found, train)
        == times_listed(old @found, train) + if choices.completes(old @path, train) { 1 } else { 0 }
    }
  }

  claim if succeeds {
    @found.size + @left.trains == old @found.size + old @left.trains
  }

  claim if fails :too_many_trains {
    @found.size > old @found.size + old @left.trains and every train: Train {
      times_listed(@found, train)
        <= times_listed(old @found, train) + if choices.completes(old @path, train) { 1 } else { 0 }
    }
  }

  claim if succeeds { @left.tries == old @left.tries - choices.tries(old @path) }
  claim if fails :search_too_long { old @left.tries < choices.tries(old @path) }

  claim if succeeds { are_in_order(@found) }
  claim if succeeds and @found.last() is some(latest) {
    (old @found).last() == latest or choices.completes(old @path, latest)
  }

  step = @path.size
  if step == choices.usable.size {
    @found.push(copy @path)
    if @left.trains < 1 { fail TooLarge.too_many_trains }
    @left.trains -= 1
    return
  }

  current = @path.last()
  candidates = if current is some(unit) { choices.moves[unit] } else { choices.starts }
  may_leave = if current is some(unit) { choices.needed_until[unit] <= step } else { true }
  if @left.tries < candidates.size { fail TooLarge.search_too_long }
  @left.tries -= candidates.size

  for at, unit in candidates {
    invariant @path == old @path and @is_visited == old @is_visited
    invariant every train: Train {
      times_listed(@found, train)
        == times_listed(old @found, train)
          + if choices.completes(old @path, train) and candidates[..at].has(train[step]) {
            1
          } else {
            0
          }
    }

    invariant @found.size + @left.trains == old @found.size + old @left.trains
    invariant @left.tries
      == old @left.tries - (candidates.size - at) - choices.tries_among(old @path, candidates[..at])
    invariant are_in_order(@found)
    invariant if @found.last() is some(latest) {
      (old @found).last() == latest
        or (choices.completes(old @path, latest) and candidates[..at].has(latest[step]))
    }

    proof each_candidate_takes_a_try(choices, @path, candidates, at + 1)

    stays = current == unit
    if not choices.usable[step][unit] or not (stays or (may_leave and not @is_visited[unit])) {
      continue
    }

    @path.push(unit)
    @is_visited[unit] = true
    @extend(choices)  // allow(deep-input): it goes one level deeper for each step of the recipe.
    @is_visited[unit] = stays
    @path.truncate(step)
  }
}
