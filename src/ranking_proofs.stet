// The terms and lemmas for the claims about the search by rank. None of this runs.
part of ranking

// ## The guide

spec fn Guide.is_sound(self) -> Bool {
  @choices.is_well_formed()
    and @choices.usable.size >= 1
    and @plain.prices.size == @choices.starts.size
    and @plain.is_never_over(@choices, @plain.prices)
    and @tolled.is_never_over(@choices, @plain.prices)
    and every chain: [Size] { @plain.paid(chain) == @cost(chain) }
}

spec fn Guide.cost(self, chain: [Size]) -> Int { total(@plain.prices, chain) }

spec fn Guide.leads_to(self, start: [Size], train: [Size]) -> Bool {
  @choices.completes([], train) and start.is_prefix_of(chain_of(train))
}

// Whether both estimates allow that a chain which goes on to `unit` comes to `cost`.
spec fn Guide.may_cost(self, cost: Int, chain: [Size], unit: Size, transfers: [Size]) -> Bool {
  any step in transfers {
    @plain.asks_at_most(cost - @plain.paid(chain), step, unit)
      and @tolled.asks_at_most(cost - @tolled.paid(chain), step, unit)
  }
}

spec fn Guide.are_all_options(
  self,
  options: [(Int, Size)],
  chain: [Size],
  transfers: [Size],
) -> Bool {
  every unit: Size {
    every cost: Cost {
      if can_come_next(@choices, chain, unit) and @may_cost(cost.amount, chain, unit, transfers) {
        any option in options { option.1 == unit and option.0 <= cost.amount }
      }
    }
  }
}

spec fn are_sorted(options: [(Int, Size)]) -> Bool {
  every i in 0..options.size {
    every earlier in 0..i {
      options[earlier].0 < options[i].0
        or (options[earlier].0 == options[i].0 and options[earlier].1 <= options[i].1)
    }
  }
}

// Whether the train goes on from `start` by one of the options from `first` on.
spec fn Guide.is_among(
  self,
  options: [(Int, Size)],
  first: Size,
  start: [Size],
  train: [Size],
) -> Bool {
  any i in first..options.size {
    chain_of(train).get(start.size) == options[i].1 and options[i].0 <= @cost(chain_of(train))
  }
}

spec fn marks_just(is_visited: [Bool], choices: Choices, chain: [Size]) -> Bool {
  is_visited.size == choices.starts.size
    and every unit in 0..is_visited.size { is_visited[unit] == chain.has(unit) }
}

spec fn can_come_next(choices: Choices, chain: [Size], unit: Size) -> Bool {
  unit < choices.starts.size
    and not chain.has(unit)
    and if chain.last() is some(last) {
      last < choices.moves.size and choices.moves[last].has(unit)
    }
}

spec fn may_leave_at(choices: Choices, chain: [Size], step: Int) -> Bool {
  if chain.last() is some(unit) {
    choices.needed_until.get(unit) is some(until) and until <= step
  }
}

spec fn is_runnable(choices: Choices, chain: [Size]) -> Bool {
  chains.is_passable(choices, chain)
    and chains.can_reach(choices.usable, chain, choices.usable.size)
}

proof fn a_trains_chain_is_runnable(choices: Choices, train: [Size]) {
  require choices.completes([], train)
  claim is_runnable(choices, chain_of(train))

  chains.is_a_path_just_if_passable(choices, train)
  chains.a_paths_chain_reaches_its_end(choices.usable, train)
}

// The first step that the path runs in a vessel after its first `vessels`.
spec fn step_after(path: [Size], vessels: Size) -> Int {
  if path.size == 0 { return 0 }
  earlier = path[..path.size - 1]
  if chain_of(earlier).size > vessels { step_after(earlier, vessels) } else { earlier.size }
}

proof fn enters_the_next_vessel(path: [Size], vessels: Size) {
  require vessels < chain_of(path).size
  claim {
    step = step_after(path, vessels)
    0 <= step < path.size
      and chain_of(path[..step]) == chain_of(path)[..vessels]
      and path[step] == chain_of(path)[vessels]
      and (step == 0 or path[step] != path[step - 1])
  }

  earlier = path[..path.size - 1]
  if chain_of(earlier).size > vessels { enters_the_next_vessel(earlier, vessels) }
}

proof fn goes_on_by_a_transfer(
  guide: Guide,
  chain: [Size],
  reach: [Bool],
  transfers: [Size],
  train: Train,
) {
  require guide.is_sound() and guide.leads_to(chain, train) and chain.size < chain_of(train).size
  require chains.is_reach_of(guide.choices.usable, chain, reach)
  require every step in 0..guide.choices.usable.size {
    if reach.get(step) == true and may_leave_at(guide.choices, chain, step) { transfers.has(step) }
  }

  claim can_come_next(guide.choices, chain, chain_of(train)[chain.size])
  claim guide.may_cost(guide.cost(chain_of(train)), chain, chain_of(train)[chain.size], transfers)

  a_trains_chain_is_runnable(guide.choices, train)
  enters_the_next_vessel(train, chain.size)
  step = step_after(train, chain.size)
  chains.a_paths_chain_reaches_its_end(guide.choices.usable, train[..step])
}

proof fn ends_or_goes_on(
  guide: Guide,
  chain: [Size],
  reach: [Bool],
  transfers: [Size],
  options: [(Int, Size)],
  train: Train,
) {
  require guide.is_sound() and guide.leads_to(chain, train)
  require chains.is_reach_of(guide.choices.usable, chain, reach)
  require every step in 0..guide.choices.usable.size {
    if reach.get(step) == true and may_leave_at(guide.choices, chain, step) { transfers.has(step) }
  }

  require guide.are_all_options(options, chain, transfers)
  claim (chain_of(train) == chain and reach[guide.choices.usable.size])
    or guide.is_among(options, 0, chain, train)

  if chain_of(train).size > chain.size {
    goes_on_by_a_transfer(guide, chain, reach, transfers, train)
  } else {
    a_trains_chain_is_runnable(guide.choices, train)
  }
}

// ## The finalists

spec fn comes_first(cost: Int, chain: [Size], other_cost: Int, other: [Size]) -> Bool {
  cost < other_cost or (cost == other_cost and chain < other)
}

spec fn Finalists.are_in_order(self) -> Bool {
  1 <= @room and @best.size <= @room and every i in 0..@best.size {
    every earlier in 0..i {
      comes_first(@best[earlier].cost, @best[earlier].chain, @best[i].cost, @best[i].chain)
    }
  }
}

spec fn Finalists.are_sound(self, guide: Guide) -> Bool {
  @are_in_order() and every finalist in @best {
    finalist.cost == guide.cost(finalist.chain) and is_runnable(guide.choices, finalist.chain)
  }
}

spec fn Finalists.are_all_ahead_of(self, cost: Int, chain: [Size]) -> Bool {
  @best.size == @room
    and @best.last() is some(last)
    and comes_first(last.cost, last.chain, cost, chain)
}

// Whether the chain is one of them, or is rightly left out.
spec fn Finalists.account_for(self, cost: Int, chain: [Size]) -> Bool {
  @are_all_ahead_of(cost, chain)
    or any finalist in @best { finalist.cost == cost and finalist.chain == chain }
}

spec fn Finalists.account_for_as_much_as(self, before: Finalists) -> Bool {
  every cost: Cost {
    every chain: [Size] {
      if before.account_for(cost.amount, chain) { @account_for(cost.amount, chain) }
    }
  }
}

spec fn Finalists.account_for_all(self, guide: Guide) -> Bool {
  every train: Train {
    if guide.choices.completes([], train) {
      @account_for(guide.cost(chain_of(train)), chain_of(train))
    }
  }
}

// ## The walk

spec fn Walk.has_dealt_with(self, cost: Int, chain: [Size]) -> Bool {
  @finalists.account_for(cost, chain) or (@has_put_off and cost >= @ceiling)
}

spec fn Walk.keeps_up_with(self, before: Walk) -> Bool {
  (@has_put_off or not before.has_put_off) and @finalists.account_for_as_much_as(before.finalists)
}

proof fn the_rest_are_shut_out(
  guide: Guide,
  finalists: Finalists,
  options: [(Int, Size)],
  at: Size,
  start: [Size],
  train: [Size],
) {
  require at < options.size and finalists.are_all_ahead_of(options[at].0, start + [options[at].1])
  require are_sorted(options)
  require start.is_prefix_of(chain_of(train)) and guide.is_among(options, at, start, train)
  claim finalists.are_all_ahead_of(guide.cost(chain_of(train)), chain_of(train))
}

// ## The leads

spec fn Guide.has_no_price_over(self, most: Int) -> Bool {
  every price in @plain.prices { price <= most }
}

// Whether it has the same choices and prices as `guide`, and each lead is a real beginning.
spec fn LeadSearch.is_sound_for(self, guide: Guide) -> Bool {
  @guide.is_sound()
    and @guide.has_no_price_over(max_price)
    and @guide.choices == guide.choices
    and @guide.plain == guide.plain
    and every lead in @leads.items() {
      chains.is_passable(guide.choices, lead.chain) and lead.tolls.size == guide.choices.starts.size
    }
}

spec fn Lead.covers(self, cost: Int, chain: [Size]) -> Bool {
  @least_cost <= cost and @chain.is_prefix_of(chain)
}

// Whether the train's chain has been accounted for, or is still to be reached by a lead.
spec fn is_in_hand(guide: Guide, finalists: Finalists, leads: [Lead], train: [Size]) -> Bool {
  finalists.account_for(guide.cost(chain_of(train)), chain_of(train))
    or any lead in leads { lead.covers(guide.cost(chain_of(train)), chain_of(train)) }
}

proof fn costs_at_most_max_price_each(guide: Guide, chain: [Size]) {
  require guide.has_no_price_over(max_price)
  claim guide.cost(chain) <= chain.size * max_price

  if chain.size > 0 { costs_at_most_max_price_each(guide, chain[..chain.size - 1]) }
}

// ## From costs to ranks

spec fn are_prices_of(units: [Unit], prices: [Int]) -> Bool {
  prices.size == units.size
    and every at in 0..units.size { prices[at] == vessel_price + units[at].max_volume_ml }
}

proof fn cost_counts_vessels_first(units: [Unit], prices: [Int], chain: [Size]) {
  require are_prices_of(units, prices) and every unit in chain { unit < units.size }
  claim total(prices, chain) == vessel_price * chain.size + capacity_of(units, chain)
  claim 0 <= capacity_of(units, chain) <= 1_000_000_000 * chain.size

  if chain.size > 0 {
    cost_counts_vessels_first(units, prices, chain[..chain.size - 1])
  }
}

proof fn cheaper_ranks_above(units: [Unit], guide: Guide, a: [Size], b: [Size]) {
  require are_prices_of(units, guide.plain.prices) and guide.choices.moves.size == units.size
  require guide.choices.usable.size <= 100
  require is_runnable(guide.choices, a) and is_runnable(guide.choices, b)
  claim comes_first(guide.cost(a), a, guide.cost(b), b) == ranks_above(units, a, b)

  cost_counts_vessels_first(units, guide.plain.prices, a)
  cost_counts_vessels_first(units, guide.plain.prices, b)
}

spec fn Guide.is_for(self, units: [Unit], batch: Batch) -> Bool {
  are_prices_of(units, @plain.prices)
    and @choices.moves.size == units.size
    and @choices.usable.size == batch.steps.size
    and every train: Train {
      @choices.completes([], train) == is_train(units, batch, train)
    }
    and every train: Train {
      if @choices.can_follow(train) { is_train(units, batch, train) }
    }
}

proof fn the_latest_stands_for_it(
  units: [Unit],
  batch: Batch,
  guide: Guide,
  chain: [Size],
  train: Train,
) {
  require guide.is_for(units, batch) and is_runnable(guide.choices, chain)
  require chains.is_latest_of(guide.choices.usable, chain, train)
  claim stands_for_its_chain(units, batch, train)

  chains.is_a_path_just_if_passable(guide.choices, train)
}

proof fn finalists_are_the_best(
  units: [Unit],
  batch: Batch,
  guide: Guide,
  finalists: Finalists,
  best: [Train],
) {
  require guide.is_for(units, batch)
    and finalists.are_sound(guide)
    and finalists.account_for_all(guide)
  require best.size == finalists.best.size and every i in 0..best.size {
    chains.is_latest_of(guide.choices.usable, finalists.best[i].chain, best[i])
  }

  claim are_the_best(units, batch, finalists.room, best)

  prove every i in 0..best.size { stands_for_its_chain(units, batch, best[i]) } by {
    the_latest_stands_for_it(units, batch, guide, finalists.best[i].chain, best[i])
  }

  prove every i in 0..best.size {
    every earlier in 0..i {
      ranks_above(units, chain_of(best[earlier]), chain_of(best[i]))
    }
  }

  prove every other: Train {
    if is_train(units, batch, other)
        and finalists.are_all_ahead_of(guide.cost(chain_of(other)), chain_of(other)) {
      every i in 0..best.size { ranks_above(units, chain_of(best[i]), chain_of(other)) }
    }
  } by {
    a_trains_chain_is_runnable(guide.choices, other)
    prove every i in 0..best.size { ranks_above(units, chain_of(best[i]), chain_of(other)) } by {
      cheaper_ranks_above(units, guide, finalists.best[i].chain, chain_of(other))
    }
  }
}
