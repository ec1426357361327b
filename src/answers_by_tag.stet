// The search speaks of positions in a list of units, and a user only sees tags. This states the
// rules again by tag, and proves them of the listing. None of it runs.
part of answers

// ## What's proved

// A user is shown every train that can run the recipe within the narrowing, and nothing else.
pub proof fn lists_just_the_trains(
  units: [Unit],
  recipe: Recipe,
  batch: Batch,
  found: Found,
  shown: Listing,
) {
  require are_sorted_by_tag(units)
  require work_out(units, batch) == :found(found)
  require listing(recipe, batch.scale, found) == shown
  claim every train in shown.trains { can_be_run(units, batch, train.step_units) }
  claim every tags: List<Tag> {
    if can_be_run(units, batch, tags) {
      any train in shown.trains { train.step_units == tags }
    }
  }

  prove every i in 0..shown.trains.size {
    can_be_run(units, batch, shown.trains[i].step_units)
  } by {
    rules_agree(units, batch, found.unit_tags, found.trains[i], shown.trains[i].step_units)
  }

  prove every tags: List<Tag> {
    if can_be_run(units, batch, tags) {
      any train in shown.trains { train.step_units == tags }
    }
  } by {
    is_found(units, batch, found, tags)
  }
}

// No train is shown twice, and they're in order of their steps' tags.
pub proof fn lists_each_once_in_order(
  units: [Unit],
  recipe: Recipe,
  batch: Batch,
  found: Found,
  shown: Listing,
) {
  require are_sorted_by_tag(units)
  require work_out(units, batch) == :found(found)
  require listing(recipe, batch.scale, found) == shown
  claim every i in 0..shown.trains.size {
    every earlier in 0..i {
      shown.trains[earlier].step_units != shown.trains[i].step_units
    }
  }

  claim every i in 1..shown.trains.size {
    sorts_before(shown.trains[i - 1].step_units, shown.trains[i].step_units)
  }

  prove every i in 0..shown.trains.size {
    every earlier in 0..i {
      shown.trains[earlier].step_units != shown.trains[i].step_units
    }
  } by {
    is_not_repeated(units, batch, found, earlier, i)
    tags_tell_apart(
      units,
      found.unit_tags,
      found.trains[earlier],
      found.trains[i],
      shown.trains[earlier].step_units,
      shown.trains[i].step_units,
    )
  }

  prove every i in 1..shown.trains.size {
    sorts_before(shown.trains[i - 1].step_units, shown.trains[i].step_units)
  } by {
    tags_tell_apart(
      units,
      found.unit_tags,
      found.trains[i - 1],
      found.trains[i],
      shown.trains[i - 1].step_units,
      shown.trains[i].step_units,
    )
  }
}

// Whoever follows a train's `units` meets each of its vessels once and in turn, through pipes.
pub proof fn lists_each_trains_vessels(
  units: [Unit],
  recipe: Recipe,
  batch: Batch,
  found: Found,
  shown: Listing,
) {
  require are_sorted_by_tag(units)
  require work_out(units, batch) == :found(found)
  require listing(recipe, batch.scale, found) == shown
  claim every train in shown.trains { train.is_a_chain(units) }

  prove every i in 0..shown.trains.size { shown.trains[i].is_a_chain(units) } by {
    prove every chain: List<Size> {
      if train_rules.are_vessels_of(found.trains[i], chain)
          and are_tags_at(found.unit_tags, chain, shown.trains[i].units) {
        shown.trains[i].is_a_chain(units)
      }
    } by {
      vessels_make_a_chain(units, batch, found.unit_tags, found.trains[i], chain, shown.trains[i])
    }
  }
}

// Rule 7 of NOTES.md: whatever was asked for, even by a pin, nobody is sent to one of these units.
pub proof fn lists_no_unit_out_of_service(
  units: [Unit],
  recipe: Recipe,
  asked: fit.Narrowing,
  out_of_service: [Tag],
  batch: Batch,
  found: Found,
  shown: Listing,
) {
  require are_sorted_by_tag(units) and batch.narrowing == asked.also_avoiding(out_of_service)
  require work_out(units, batch) == :found(found)
  require listing(recipe, batch.scale, found) == shown
  claim every train in shown.trains {
    every tag in out_of_service { not train.step_units.has(tag) and not train.units.has(tag) }
  }

  lists_just_the_trains(units, recipe, batch, found, shown)
  lists_each_trains_vessels(units, recipe, batch, found, shown)
}

// Rule 4 of NOTES.md: it's a train that uses no avoided unit and keeps every pin.
spec fn can_be_run(units: [Unit], batch: Batch, tags: [Tag]) -> Bool {
  keeps_the_rules(units, batch.steps, batch.scale, tags)
    and every tag in tags { not batch.narrowing.avoided.has(tag) }
    and every step in 0..tags.size {
      if batch.narrowing.pins.get(step) is some(pinned) { tags[step] == pinned }
    }
}

// Rules 1 to 3 of NOTES.md, for the unit that each step is given.
spec fn keeps_the_rules(units: [Unit], steps: [Step], scale: Scale, tags: [Tag]) -> Bool {
  tags.size == steps.size
    and every i in 0..tags.size {
      any unit in units { unit.tag == tags[i] and fit.suits(unit, steps[i], scale) }
    }
    and every i in 1..tags.size {
      if tags[i] != tags[i - 1] {
        has_pipe(units, tags[i - 1], tags[i]) and every earlier in 0..i { tags[earlier] != tags[i] }
      }
    }
}

spec fn has_pipe(units: [Unit], from: Tag, to: Tag) -> Bool {
  any unit in units { unit.tag == from and unit.connections.has(to) }
}

spec fn ListedTrain.is_a_chain(self, plant: [Unit]) -> Bool {
  every tag in @units { @step_units.has(tag) }
    and every tag in @step_units { @units.has(tag) }
    and every i in 0..@units.size {
      every earlier in 0..i { @units[earlier] != @units[i] }
    }
    and every i in 1..@units.size {
      has_pipe(plant, @units[i - 1], @units[i]) and any step in 1..@step_units.size {
        @step_units[step - 1] == @units[i - 1] and @step_units[step] == @units[i]
      }
    }
}

// Whether `a` has the lesser tag at the first step where the two differ.
spec fn sorts_before(a: [Tag], b: [Tag]) -> Bool {
  any step in 0..min(a.size, b.size) {
    a[step] < b[step] and every earlier in 0..step { a[earlier] == b[earlier] }
  }
}

spec fn are_sorted_by_tag(units: [Unit]) -> Bool {
  every i in 1..units.size { units[i - 1].tag < units[i].tag }
}

// ## From positions to tags

spec fn are_tags_of(units: [Unit], tags: [Tag]) -> Bool {
  tags.size == units.size and every i in 0..units.size { tags[i] == units[i].tag }
}

// Whether `tags` has the tag that's at each of the positions in `unit_tags`.
spec fn are_tags_at(unit_tags: [Tag], positions: [Size], tags: [Tag]) -> Bool {
  tags.size == positions.size and every i in 0..tags.size {
    positions[i] < unit_tags.size and tags[i] == unit_tags[positions[i]]
  }
}

spec fn Found.is_listed_as(self, train: Train, listed: ListedTrain) -> Bool {
  are_tags_at(@unit_tags, train, listed.step_units)
    and are_tags_at(@unit_tags, chain_of(train), listed.units)
    and any chain: List<Size> {
      train_rules.are_vessels_of(train, chain) and are_tags_at(@unit_tags, chain, listed.units)
    }
}

spec fn Found.positions_of(self, tags: [Tag]) -> [Size] {
  claim if every tag in tags { @unit_tags.has(tag) } { are_tags_at(@unit_tags, result, tags) }

  tag = tags.last() else return []
  @positions_of(tags[..tags.size - 1]) + [@unit_tags.find(tag) else 0]
}

proof fn tags_rise(units: [Unit]) {
  require are_sorted_by_tag(units)
  claim every i in 0..units.size {
    every earlier in 0..i { units[earlier].tag < units[i].tag }
  }

  if units.size > 1 { tags_rise(units[..units.size - 1]) }
}

proof fn rules_agree(units: [Unit], batch: Batch, unit_tags: [Tag], train: [Size], tags: [Tag]) {
  require are_sorted_by_tag(units)
  require are_tags_of(units, unit_tags)
  require are_tags_at(unit_tags, train, tags)
  claim if train_rules.is_train(units, batch, train) { can_be_run(units, batch, tags) }
  claim if can_be_run(units, batch, tags) { train_rules.is_train(units, batch, train) }

  prove every a in 0..units.size {
    every b in 0..units.size {
      if units[a].tag == units[b].tag { a == b }
    }
  }
}

proof fn is_found(units: [Unit], batch: Batch, found: Found, tags: [Tag]) {
  require are_sorted_by_tag(units) and found.is_answer_to(units, batch)
  require can_be_run(units, batch, tags)
  claim any i in 0..found.trains.size { are_tags_at(found.unit_tags, found.trains[i], tags) }

  train = found.positions_of(tags)
  rules_agree(units, batch, found.unit_tags, train, tags)
}

proof fn is_not_repeated(units: [Unit], batch: Batch, found: Found, earlier: Size, i: Size) {
  require found.is_answer_to(units, batch) and earlier < i < found.trains.size
  claim found.trains[earlier] != found.trains[i]
}

proof fn tags_tell_apart(
  units: [Unit],
  unit_tags: [Tag],
  a: [Size],
  b: [Size],
  a_tags: [Tag],
  b_tags: [Tag],
) {
  require are_sorted_by_tag(units)
  require are_tags_of(units, unit_tags)
  require are_tags_at(unit_tags, a, a_tags) and are_tags_at(unit_tags, b, b_tags)
  claim if a_tags == b_tags { a == b }
  claim if search.comes_before(a, b) { sorts_before(a_tags, b_tags) }
}

proof fn vessels_make_a_chain(
  units: [Unit],
  batch: Batch,
  unit_tags: [Tag],
  train: Train,
  chain: List<Size>,
  listed: ListedTrain,
) {
  require are_sorted_by_tag(units) and are_tags_of(units, unit_tags)
  require train_rules.is_train(units, batch, train) and train_rules.are_vessels_of(train, chain)
  require are_tags_at(unit_tags, train, listed.step_units)
    and are_tags_at(unit_tags, chain, listed.units)
  claim listed.is_a_chain(units)

  // These steps keep the proof quick.
  tags_rise(units)
  prove every i in 0..chain.size {
    train.has(chain[i]) and listed.step_units.has(listed.units[i])
  }

  prove every i in 0..train.size {
    chain.has(train[i]) and listed.units.has(listed.step_units[i])
  }

  prove every i in 0..chain.size {
    every earlier in 0..i { chain[earlier] != chain[i] }
  }

  prove every i in 0..chain.size {
    every earlier in 0..i { listed.units[earlier] != listed.units[i] }
  }

  prove every i in 1..chain.size { has_pipe(units, listed.units[i - 1], listed.units[i]) }
}
