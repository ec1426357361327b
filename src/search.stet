// The search for the full list, which finds every train of units that can run a scaled recipe.
part search_tries

import ./choices { Choices, has_another }
import ./fit { Batch }
import ./plant { Unit }
import ./train_rules { Train, begins_a_train, is_train, reachable }

// Trains can be exponentially many, and so can the dead ends on the way to them.
pub data Limits {
  trains: Size,
  tries: Size,  // How many times a unit may be considered for a step.
}

pub type TooLarge = too_many_trains | search_too_long

// It fails rather than leave any train out.
pub fn find_trains(units: [Unit], batch: Batch, limits: Limits) -> List<Train> {
  // Every train is listed exactly once, and nothing else is listed.
  claim if succeeds {
    every train: Train {
      times_listed(result, train) == if is_train(units, batch, train) { 1 } else { 0 }
    }
  }

  // They're in order of their first step's unit, then their second's, and so on.
  claim if succeeds { are_in_order(result) }

  // An answer is within the limit on trains, and a question is only refused for that if it's over.
  claim if succeeds { result.size <= limits.trains }
  claim if fails :too_many_trains { has_more_trains_than(limits.trains, units, batch) }

  // It only gives up where a plain search would be over the limit on tries too.
  claim if fails :search_too_long { plain_tries(units, batch) > limits.tries }

  choices = Choices(units, batch)

  prove every start: [Size] {
    if choices.allows(start) { is_worth_extending(units, batch, start) }
  } by {
    if choices.allows(start) { allows_no_more_than_plain(units, batch, choices, start) }
  }

  proof tries_no_more_than_plain(units, batch, choices, [], choices.starts)

  var search = Search { is_visited: List.filled(units.size, false), left: limits }
  search.extend(choices)
  take search.found
}

pub spec fn times_listed(trains: [Train], train: Train) -> Int {
  trains.count(each => each == train)
}

// Whether `a` has the earlier unit at the first step where the two differ.
pub spec fn comes_before(a: [Size], b: [Size]) -> Bool {
  any step in 0..min(a.size, b.size) {
    a[step] < b[step] and every earlier in 0..step { a[earlier] == b[earlier] }
  }
}

pub spec fn are_in_order(trains: [Train]) -> Bool {
  every i in 1..trains.size { comes_before(trains[i - 1], trains[i]) }
}

// Whether more than `count` different trains can run the recipe.
pub spec fn has_more_trains_than(count: Int, units: [Unit], batch: Batch) -> Bool {
  any trains: List<Train> {
    trains.size > count and every train: Train {
      times_listed(trains, train) <= if is_train(units, batch, train) { 1 } else { 0 }
    }
  }
}

type Search {
  path: Train = [],        // The units of the steps that have one so far.
  is_visited: List<Bool>,  // For each unit, whether it's in the path.
  found: List<Train> = [],
  left: Limits,
}

// Finds each train that begins with the path.
fn Search.extend(edit self, choices: Choices) {
  proved require choices.is_well_formed() and choices.allows(@path)
  proved require @is_visited.size == choices.starts.size
    and every unit in 0..@is_visited.size { @is_visited[unit] == @path.has(unit) }

  proved require are_in_order(@found)
  proved require if @found.last() is some(latest) { comes_before(latest, @path) }

  decreases choices.usable.size - @path.size
  claim terminates
  claim if succeeds { @path == old @path and @is_visited == old @is_visited }
  claim if succeeds {
    every train: Train {
      times_listed(@found, train)
        == times_listed(old @found, train) + if choices.completes(old @path, train) { 1 } else { 0 }
    }
  }

  claim if succeeds {
    @found.size + @left.trains == old @found.size + old @left.trains
  }

  claim if fails :too_many_trains {
    @found.size > old @found.size + old @left.trains and every train: Train {
      times_listed(@found, train)
        <= times_listed(old @found, train) + if choices.completes(old @path, train) { 1 } else { 0 }
    }
  }

  claim if succeeds {
    @left.tries == old @left.tries - tries_from(choices, old @path)
  }

  claim if fails :search_too_long { old @left.tries < tries_from(choices, old @path) }

  claim if succeeds { are_in_order(@found) }
  claim if succeeds and @found.last() is some(latest) {
    (old @found).last() == latest or choices.completes(old @path, latest)
  }

  step = @path.size
  if step == choices.usable.size {
    @found.push(copy @path)
    if @left.trains < 1 { fail TooLarge.too_many_trains }
    @left.trains -= 1
    return
  }

  current = @path.last()
  next_units = if current is some(unit) { choices.moves[unit] } else { choices.starts }
  may_leave = if current is some(unit) { choices.needed_until[unit] <= step } else { true }
  if @left.tries < next_units.size { fail TooLarge.search_too_long }
  @left.tries -= next_units.size

  for at, unit in next_units {
    invariant @path == old @path and @is_visited == old @is_visited
    invariant every train: Train {
      times_listed(@found, train)
        == times_listed(old @found, train)
          + if choices.completes(old @path, train) and next_units[..at].has(train[step]) {
            1
          } else {
            0
          }
    }

    invariant @found.size + @left.trains == old @found.size + old @left.trains
    invariant @left.tries
      == old @left.tries
        - (next_units.size - at)
        - tries_among(choices, old @path, next_units[..at])
    invariant are_in_order(@found)
    invariant if @found.last() is some(latest) {
      (old @found).last() == latest
        or (choices.completes(old @path, latest) and next_units[..at].has(latest[step]))
    }

    proof each_unit_takes_a_try(choices, @path, next_units, at + 1)

    stays = current == unit
    if not choices.usable[step][unit] or not (stays or (may_leave and not @is_visited[unit])) {
      continue
    }

    @path.push(unit)
    @is_visited[unit] = true
    @extend(choices)  // allow(deep-input): it goes one level deeper for each step of the recipe.
    @is_visited[unit] = stays
    @path.truncate(step)
  }
}
