// How long a search is, for the claims about when it may give up. None of this runs.
part of search

// ## By the rules alone

// How many times a plain search would consider a unit for a step. It tries each unit for the first
// step, and each that the batch can get to for the next, until its path has broken a rule or has
// left a unit that it still needs.
pub spec fn plain_tries(units: [Unit], batch: Batch) -> Int {
  plain_tries_after(units, batch, [], range_list(0, units.size))
}

spec fn plain_tries_after(units: [Unit], batch: Batch, path: [Size], next_units: [Size]) -> Int {
  decreases (max(batch.steps.size - path.size, 0), next_units.size)
  claim result >= next_units.size

  unit = next_units.last() else return 0
  so_far = plain_tries_after(units, batch, path, next_units[..next_units.size - 1]) + 1
  longer = path + [unit]
  if longer.size >= batch.steps.size or not is_worth_extending(units, batch, longer) {
    return so_far
  }

  so_far + plain_tries_after(units, batch, longer, reachable(units, unit))
}

spec fn is_worth_extending(units: [Unit], batch: Batch, path: [Size]) -> Bool {
  path.size <= batch.steps.size and begins_a_train(units, batch, path) and every i in 1..path.size {
    path[i] == path[i - 1] or every later in i..batch.steps.size {
      any other in 0..units.size { other != path[i - 1] and batch.may_use(units[other], later) }
    }
  }
}

// ## By the search's own choices

// How many tries it takes to find each train that begins with the path.
spec fn tries_from(choices: Choices, path: [Size]) -> Int {
  if path.size >= choices.usable.size { return 0 }
  tries_among(
    choices,
    path,
    if path.last() is some(unit) { choices.moves.get(unit) else [] } else { choices.starts },
  )
}

// The same, for the trains that go on to one of `next_units`.
spec fn tries_among(choices: Choices, path: [Size], next_units: [Size]) -> Int {
  decreases (max(choices.usable.size - path.size, 0), next_units.size)
  claim result >= next_units.size

  unit = next_units.last() else return 0
  so_far = tries_among(choices, path, next_units[..next_units.size - 1]) + 1
  longer = path + [unit]
  if longer.size >= choices.usable.size or not choices.allows(longer) { return so_far }
  so_far + tries_among(choices, longer, choices.moves[unit])
}

proof fn each_unit_takes_a_try(choices: Choices, path: [Size], next_units: [Size], at: Size) {
  require at <= next_units.size
  claim tries_among(choices, path, next_units)
    >= tries_among(choices, path, next_units[..at]) + next_units.size - at

  if at < next_units.size {
    each_unit_takes_a_try(choices, path, next_units[..next_units.size - 1], at)
  }
}

proof fn allows_no_more_than_plain(units: [Unit], batch: Batch, choices: Choices, path: [Size]) {
  require choices.allows(path) and choices.is_well_formed()
  require choices.usable.size == batch.steps.size and choices.starts.size == units.size
  require begins_a_train(units, batch, path)
  require every step in 0..batch.steps.size {
    every unit in 0..units.size {
      if choices.usable[step][unit] { batch.may_use(units[unit], step) }
    }
  }

  require every unit, until in choices.needed_until {
    every later in until..batch.steps.size { has_another(choices.usable[later], unit) }
  }

  claim is_worth_extending(units, batch, path)
}

proof fn tries_no_more_than_plain(
  units: [Unit],
  batch: Batch,
  choices: Choices,
  path: [Size],
  next_units: [Size],
) {
  require choices.usable.size == batch.steps.size and choices.moves.size == units.size
  require every from in 0..units.size { choices.moves[from] == reachable(units, from) }
  require every start: [Size] {
    if choices.allows(start) { is_worth_extending(units, batch, start) }
  }

  decreases (max(batch.steps.size - path.size, 0), next_units.size)
  claim tries_among(choices, path, next_units) <= plain_tries_after(units, batch, path, next_units)

  unit = next_units.last() else return
  tries_no_more_than_plain(units, batch, choices, path, next_units[..next_units.size - 1])
  if path.size + 1 < batch.steps.size {
    tries_no_more_than_plain(units, batch, choices, path + [unit], reachable(units, unit))
  }
}
