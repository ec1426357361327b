// States the shortlist's rules by tag, as answers_by_tag does the full list's. None of it runs.
part of answers

// ## What's proved

// Each train is one of the narrowed list, and is shown with its own chain and capacity. No other
// with that chain makes any of its transfers later.
pub proof fn shortlists_only_trains(
  units: [Unit],
  recipe: Recipe,
  batch: Batch,
  limit: Limit,
  best: Shortlisted,
  shown: Shortlist,
) {
  require are_sorted_by_tag(units)
  require work_out_shortlist(units, batch, limit) == :shortlisted(best)
  require shortlist(recipe, batch.scale, best) == shown
  claim every train in shown.trains { train.stands_for_its_chain(units, batch) }

  prove every i in 0..shown.trains.size { shown.trains[i].stands_for_its_chain(units, batch) } by {
    stands_for_it_by_tag(units, batch, best.found, best.found.trains[i], shown.trains[i])
  }
}

// They're best first, so no chain is there twice.
pub proof fn shortlists_in_order_of_rank(
  units: [Unit],
  recipe: Recipe,
  batch: Batch,
  limit: Limit,
  best: Shortlisted,
  shown: Shortlist,
) {
  require are_sorted_by_tag(units)
  require work_out_shortlist(units, batch, limit) == :shortlisted(best)
  require shortlist(recipe, batch.scale, best) == shown
  claim shown.trains.size <= limit
  claim every i in 0..shown.trains.size {
    every earlier in 0..i {
      outranks(units, shown.trains[earlier].units, shown.trains[i].units)
        and shown.trains[earlier].units != shown.trains[i].units
    }
  }

  prove every i in 0..shown.trains.size {
    every earlier in 0..i {
      outranks(units, shown.trains[earlier].units, shown.trains[i].units)
    }
  } by {
    ranks_agree(
      units,
      best.found.unit_tags,
      chain_of(best.found.trains[earlier]),
      chain_of(best.found.trains[i]),
      shown.trains[earlier].units,
      shown.trains[i].units,
    )
  }
}

// A chain is only left out of a shortlist that's full of better ones, and `more` says if one was.
pub proof fn leaves_out_only_worse_chains(
  units: [Unit],
  recipe: Recipe,
  batch: Batch,
  limit: Limit,
  best: Shortlisted,
  shown: Shortlist,
) {
  require are_sorted_by_tag(units)
  require work_out_shortlist(units, batch, limit) == :shortlisted(best)
  require shortlist(recipe, batch.scale, best) == shown
  claim every tags: [Tag] {
    if shown.leaves_out(units, batch, tags) {
      shown.more
        and shown.trains.size == limit
        and every train in shown.trains { outranks(units, train.units, vessel_tags(tags)) }
    }
  }

  claim if shown.more {
    any tags: [Tag] { shown.leaves_out(units, batch, tags) }
  }

  prove every tags: [Tag] {
    if shown.leaves_out(units, batch, tags) {
      shown.more
        and shown.trains.size == limit
        and every train in shown.trains { outranks(units, train.units, vessel_tags(tags)) }
    }
  } by {
    is_outranked(units, batch, limit, best, shown, tags)
  }

  prove every other: Train {
    if is_left_out(units, batch, best.found.trains, other) {
      any tags: [Tag] { shown.leaves_out(units, batch, tags) }
    }
  } by {
    is_left_out_by_tag(units, batch, best.found, shown, other)
  }
}

// A step's candidates are the units that suit it and that the narrowing allows, in order.
pub proof fn shows_each_steps_candidates(
  units: [Unit],
  recipe: Recipe,
  batch: Batch,
  limit: Limit,
  best: Shortlisted,
  shown: Shortlist,
) {
  require are_sorted_by_tag(units) and recipe.steps == batch.steps
  require work_out_shortlist(units, batch, limit) == :shortlisted(best)
  require shortlist(recipe, batch.scale, best) == shown
  claim every step in 0..shown.steps.size {
    are_candidate_tags(units, batch, step, shown.steps[step].candidates)
  }

  prove every step in 0..shown.steps.size {
    are_candidate_tags(units, batch, step, shown.steps[step].candidates)
  } by {
    candidates_agree(
      units,
      batch,
      step,
      best.found.unit_tags,
      best.candidates[step],
      shown.steps[step].candidates,
    )
  }
}

// Rule 7 of NOTES.md: none of these units runs a step, or is offered for one.
pub proof fn shortlists_no_unit_out_of_service(
  units: [Unit],
  recipe: Recipe,
  asked: fit.Narrowing,
  out_of_service: [Tag],
  batch: Batch,
  limit: Limit,
  best: Shortlisted,
  shown: Shortlist,
) {
  require are_sorted_by_tag(units) and recipe.steps == batch.steps
  require batch.narrowing == asked.also_avoiding(out_of_service)
  require work_out_shortlist(units, batch, limit) == :shortlisted(best)
  require shortlist(recipe, batch.scale, best) == shown
  claim every train in shown.trains {
    every tag in out_of_service { not train.step_units.has(tag) }
  }

  claim every step in shown.steps {
    every tag in out_of_service { not step.candidates.has(tag) }
  }

  shortlists_only_trains(units, recipe, batch, limit, best, shown)
  shows_each_steps_candidates(units, recipe, batch, limit, best, shown)
}

// The chain of a train or of its first steps.
spec fn vessel_tags(tags: [Tag]) -> [Tag] {
  tag = tags.last() else return []
  earlier = vessel_tags(tags[..tags.size - 1])
  if earlier.last() == tag { earlier } else { earlier + [tag] }
}

spec fn capacity_by_tag(units: [Unit], chain: [Tag]) -> Int {
  chain.sum(tag => max_volume_of(units, tag))
}

spec fn max_volume_of(units: [Unit], tag: Tag) -> Int {
  at = units.find_where(unit => unit.tag == tag) else return 0
  units[at].max_volume_ml
}

spec fn outranks(units: [Unit], a: [Tag], b: [Tag]) -> Bool {
  if a.size != b.size { return a.size < b.size }
  if capacity_by_tag(units, a) != capacity_by_tag(units, b) {
    return capacity_by_tag(units, a) < capacity_by_tag(units, b)
  }

  sorts_before(a, b)
}

spec fn ShortlistTrain.stands_for_its_chain(self, plant: [Unit], batch: Batch) -> Bool {
  can_be_run(plant, batch, @step_units)
    and @units == vessel_tags(@step_units)
    and @capacity_ml == capacity_by_tag(plant, @units)
    and every other: [Tag] {
      if can_be_run(plant, batch, other) and vessel_tags(other) == @units {
        lags(@step_units, other)
      }
    }
}

// Whether `a` has never been through more vessels than `b`, at any step.
spec fn lags(a: [Tag], b: [Tag]) -> Bool {
  a.size == b.size
    and every done in 0..=a.size { vessel_tags(a[..done]).size <= vessel_tags(b[..done]).size }
}

// Whether the tags are a train of the narrowed list whose chain isn't shown.
spec fn Shortlist.leaves_out(self, units: [Unit], batch: Batch, tags: [Tag]) -> Bool {
  can_be_run(units, batch, tags) and every train in @trains { train.units != vessel_tags(tags) }
}

spec fn are_candidate_tags(units: [Unit], batch: Batch, step: Int, tags: [Tag]) -> Bool {
  every tag in tags {
    any unit in units { unit.tag == tag and batch.may_use(unit, step) }
  }
    and every unit in units {
      if batch.may_use(unit, step) { tags.has(unit.tag) }
    }
    and every i in 1..tags.size { tags[i - 1] < tags[i] }
}

// ## Lemmas

proof fn the_next_shows_there_are_more(
  units: [Unit],
  batch: Batch,
  limit: Limit,
  with_next: [Train],
  trains: [Train],
) {
  require ranking.are_the_best(units, batch, limit + 1, with_next)
  require trains == with_next[..min(limit, with_next.size)]
  claim ranking.are_the_best(units, batch, limit, trains)
  claim (with_next.size > limit) == any other: Train { is_left_out(units, batch, trains, other) }

  prove if with_next.size > limit { is_left_out(units, batch, trains, with_next[limit]) }
}

proof fn chains_agree(units: [Unit], unit_tags: [Tag], path: [Size], tags: [Tag]) {
  require are_sorted_by_tag(units)
    and are_tags_of(units, unit_tags)
    and are_tags_at(unit_tags, path, tags)
  claim are_tags_at(unit_tags, chain_of(path), vessel_tags(tags))

  if path.size > 0 {
    chains_agree(units, unit_tags, path[..path.size - 1], tags[..tags.size - 1])
  }
}

proof fn capacities_agree(units: [Unit], unit_tags: [Tag], chain: [Size], tags: [Tag]) {
  require are_sorted_by_tag(units)
    and are_tags_of(units, unit_tags)
    and are_tags_at(unit_tags, chain, tags)
  claim ranking.capacity_of(units, chain) == capacity_by_tag(units, tags)

  at = chain.last() else return
  tags_rise(units)
  capacities_agree(units, unit_tags, chain[..chain.size - 1], tags[..tags.size - 1])
  prove max_volume_of(units, tags[tags.size - 1]) == units[at].max_volume_ml
}

proof fn ranks_agree(
  units: [Unit],
  unit_tags: [Tag],
  a: [Size],
  b: [Size],
  a_tags: [Tag],
  b_tags: [Tag],
) {
  require are_sorted_by_tag(units) and are_tags_of(units, unit_tags)
  require are_tags_at(unit_tags, a, a_tags) and are_tags_at(unit_tags, b, b_tags)
  claim if ranking.ranks_above(units, a, b) { outranks(units, a_tags, b_tags) }

  // Sizes agree plainly, which leaves the capacities and the order of the tags.
  capacities_agree(units, unit_tags, a, a_tags)
  capacities_agree(units, unit_tags, b, b_tags)
  tags_tell_apart(units, unit_tags, a, b, a_tags, b_tags)
}

// The positions of a train's tags are a train too, with the same chain.
proof fn has_positions(units: [Unit], batch: Batch, found: Found, tags: [Tag]) {
  require are_sorted_by_tag(units)
    and are_tags_of(units, found.unit_tags)
    and can_be_run(units, batch, tags)
  claim are_tags_at(found.unit_tags, found.positions_of(tags), tags)
  claim train_rules.is_train(units, batch, found.positions_of(tags))
  claim are_tags_at(found.unit_tags, chain_of(found.positions_of(tags)), vessel_tags(tags))

  rules_agree(units, batch, found.unit_tags, found.positions_of(tags), tags)
  chains_agree(units, found.unit_tags, found.positions_of(tags), tags)
}

proof fn lags_agree(
  units: [Unit],
  unit_tags: [Tag],
  a: [Size],
  b: [Size],
  a_tags: [Tag],
  b_tags: [Tag],
) {
  require are_sorted_by_tag(units) and are_tags_of(units, unit_tags)
  require are_tags_at(unit_tags, a, a_tags) and are_tags_at(unit_tags, b, b_tags)
  require chains.transfers_no_sooner(a, b)
  claim lags(a_tags, b_tags)

  prove every done in 0..=a.size {
    vessel_tags(a_tags[..done]).size <= vessel_tags(b_tags[..done]).size
  } by {
    chains_agree(units, unit_tags, a[..done], a_tags[..done])
    chains_agree(units, unit_tags, b[..done], b_tags[..done])
  }
}

proof fn stands_for_it_by_tag(
  units: [Unit],
  batch: Batch,
  found: Found,
  train: Train,
  shown: ShortlistTrain,
) {
  require are_sorted_by_tag(units) and are_tags_of(units, found.unit_tags)
  require ranking.stands_for_its_chain(units, batch, train)
  require are_tags_at(found.unit_tags, train, shown.step_units)
    and are_tags_at(found.unit_tags, chain_of(train), shown.units)
  require shown.capacity_ml == ranking.capacity_of(units, chain_of(train))
  claim shown.stands_for_its_chain(units, batch)

  rules_agree(units, batch, found.unit_tags, train, shown.step_units)
  chains_agree(units, found.unit_tags, train, shown.step_units)
  capacities_agree(units, found.unit_tags, chain_of(train), shown.units)
  prove every other: [Tag] {
    if can_be_run(units, batch, other) and vessel_tags(other) == shown.units {
      lags(shown.step_units, other)
    }
  } by {
    has_positions(units, batch, found, other)
    tags_tell_apart(
      units,
      found.unit_tags,
      chain_of(found.positions_of(other)),
      chain_of(train),
      vessel_tags(other),
      shown.units,
    )
    lags_agree(units, found.unit_tags, train, found.positions_of(other), shown.step_units, other)
  }
}

spec fn Shortlist.has_chains_of(self, found: Found) -> Bool {
  @trains.size == found.trains.size and every i in 0..@trains.size {
    are_tags_at(found.unit_tags, chain_of(found.trains[i]), @trains[i].units)
  }
}

proof fn is_outranked(
  units: [Unit],
  batch: Batch,
  limit: Limit,
  best: Shortlisted,
  shown: Shortlist,
  tags: [Tag],
) {
  require are_sorted_by_tag(units) and best.is_answer_to(units, batch, limit)
  require shown.has_chains_of(best.found) and shown.leaves_out(units, batch, tags)
  claim best.more and shown.trains.size == limit
  claim every train in shown.trains { outranks(units, train.units, vessel_tags(tags)) }

  has_positions(units, batch, best.found, tags)
  other = best.found.positions_of(tags)
  prove is_left_out(units, batch, best.found.trains, other)
  prove every i in 0..shown.trains.size {
    outranks(units, shown.trains[i].units, vessel_tags(tags))
  } by {
    ranks_agree(
      units,
      best.found.unit_tags,
      chain_of(best.found.trains[i]),
      chain_of(other),
      shown.trains[i].units,
      vessel_tags(tags),
    )
  }
}

proof fn is_left_out_by_tag(
  units: [Unit],
  batch: Batch,
  found: Found,
  shown: Shortlist,
  other: Train,
) {
  require are_sorted_by_tag(units)
    and are_tags_of(units, found.unit_tags)
    and shown.has_chains_of(found)
  require is_left_out(units, batch, found.trains, other)
  claim any tags: [Tag] { shown.leaves_out(units, batch, tags) }

  tags = other.map(at => found.unit_tags[at])
  rules_agree(units, batch, found.unit_tags, other, tags)
  chains_agree(units, found.unit_tags, other, tags)
  prove every i in 0..shown.trains.size { shown.trains[i].units != vessel_tags(tags) } by {
    tags_tell_apart(
      units,
      found.unit_tags,
      chain_of(found.trains[i]),
      chain_of(other),
      shown.trains[i].units,
      vessel_tags(tags),
    )
  }
}

proof fn candidates_agree(
  units: [Unit],
  batch: Batch,
  step: Int,
  unit_tags: [Tag],
  positions: [Size],
  tags: [Tag],
) {
  require are_sorted_by_tag(units) and are_tags_of(units, unit_tags)
  require are_candidates(units, batch, step, positions) and are_tags_at(unit_tags, positions, tags)
  claim are_candidate_tags(units, batch, step, tags)
}
