// The search speaks of positions in a list of units, and a user only sees tags. This states the
// rules again by tag, and proves them of the listing. None of it runs.
part of answers

// ## What's proved

// A user is shown every train that can run the recipe, and nothing else.
pub proof fn lists_just_the_trains(
  units: [Unit],
  recipe: Recipe,
  scale: Scale,
  found: Found,
  shown: Listing,
) {
  require are_sorted_by_tag(units)
  require work_out(units, recipe.steps, scale) == :found(found)
  require listing(recipe, scale, found) == shown
  claim every train in shown.trains { can_be_run(units, recipe.steps, scale, train.step_units) }
  claim every tags: List<Tag> {
    if can_be_run(units, recipe.steps, scale, tags) {
      any train in shown.trains { train.step_units == tags }
    }
  }

  prove every i in 0..shown.trains.size {
    can_be_run(units, recipe.steps, scale, shown.trains[i].step_units)
  } by {
    is_a_train(units, recipe.steps, scale, found, i)
    rules_agree(
      units,
      recipe.steps,
      scale,
      found.unit_tags,
      found.trains[i],
      shown.trains[i].step_units,
    )
  }

  prove every tags: List<Tag> {
    if can_be_run(units, recipe.steps, scale, tags) {
      any train in shown.trains { train.step_units == tags }
    }
  } by {
    is_found(units, recipe.steps, scale, found, tags)
    prove every i in 0..found.trains.size {
      if are_tags_at(found.unit_tags, found.trains[i], tags) { shown.trains[i].step_units == tags }
    }
  }
}

// Rules 1 to 3 of NOTES.md, for the unit that each step is given.
spec fn can_be_run(units: [Unit], steps: [Step], scale: Scale, tags: [Tag]) -> Bool {
  tags.size == steps.size
    and every i in 0..tags.size {
      any unit in units { unit.tag == tags[i] and fit.suits(unit, steps[i], scale) }
    }
    and every i in 1..tags.size {
      if tags[i] != tags[i - 1] {
        has_pipe(units, tags[i - 1], tags[i]) and every earlier in 0..i { tags[earlier] != tags[i] }
      }
    }
}

spec fn has_pipe(units: [Unit], from: Tag, to: Tag) -> Bool {
  any unit in units { unit.tag == from and unit.connections.has(to) }
}

spec fn are_sorted_by_tag(units: [Unit]) -> Bool {
  every i in 1..units.size { units[i - 1].tag < units[i].tag }
}

// ## From positions to tags

// Whether `tags` has the tag that's at each of the positions in `unit_tags`.
spec fn are_tags_at(unit_tags: [Tag], positions: [Size], tags: [Tag]) -> Bool {
  tags.size == positions.size and every i in 0..tags.size {
    positions[i] < unit_tags.size and tags[i] == unit_tags[positions[i]]
  }
}

spec fn Found.positions_of(self, tags: [Tag]) -> [Size] {
  claim if every tag in tags { @unit_tags.has(tag) } { are_tags_at(@unit_tags, result, tags) }

  tag = tags.last() else return []
  @positions_of(tags[..tags.size - 1]) + [@unit_tags.find(tag) else 0]
}

proof fn tags_rise(units: [Unit]) {
  require are_sorted_by_tag(units)
  claim every i in 0..units.size {
    every earlier in 0..i { units[earlier].tag < units[i].tag }
  }

  if units.size > 1 { tags_rise(units[..units.size - 1]) }
}

proof fn rules_agree(
  units: [Unit],
  steps: [Step],
  scale: Scale,
  unit_tags: [Tag],
  train: [Size],
  tags: [Tag],
) {
  require are_sorted_by_tag(units)
  require unit_tags.size == units.size and every i in 0..units.size { unit_tags[i] == units[i].tag }
  require are_tags_at(unit_tags, train, tags)
  claim if search.is_train(units, steps, scale, train) { can_be_run(units, steps, scale, tags) }
  claim if can_be_run(units, steps, scale, tags) { search.is_train(units, steps, scale, train) }

  tags_rise(units)
  prove every a in 0..units.size {
    every b in 0..units.size {
      if units[a].tag == units[b].tag { a == b }
    }
  }

  prove every i in 0..tags.size { units[train[i]].tag == tags[i] }
}

proof fn is_a_train(units: [Unit], steps: [Step], scale: Scale, found: Found, i: Size) {
  require found.is_answer_to(units, steps, scale) and i < found.trains.size
  claim search.is_train(units, steps, scale, found.trains[i])

  prove search.times_listed(found.trains, found.trains[i]) > 0
}

proof fn is_found(units: [Unit], steps: Steps, scale: Scale, found: Found, tags: [Tag]) {
  require are_sorted_by_tag(units) and found.is_answer_to(units, steps, scale)
  require can_be_run(units, steps, scale, tags)
  claim any i in 0..found.trains.size { are_tags_at(found.unit_tags, found.trains[i], tags) }

  train = found.positions_of(tags)
  prove every tag in tags { found.unit_tags.has(tag) }
  rules_agree(units, steps, scale, found.unit_tags, train, tags)
  prove search.times_listed(found.trains, train) == 1
}
