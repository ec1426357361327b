// The search that tunes its tolls to each beginning of a chain. That costs far more than a step of
// the walk, but it sees at once which beginnings would leave later steps without cheap units.
part of ranking

// The chains that begin with `chain`, none of which costs under `least_cost`.
data Lead {
  least_cost: Int,
  chain: Chain,
  tolls: Frozen<List<Size>>,  // Those that were tuned before its last vessel.
}

fn Lead.is_ahead_of(self, other: Lead) -> Bool {
  is_ahead(@least_cost, @chain, other.least_cost, other.chain)
}

type LeadSearch {
  guide: Guide,  // Its tolled estimate is replaced for each lead.
  tuner: Tuner,
  leads: Heap<Lead> = Heap(),
  work_left: Size,
}

// Always follows the best lead, so it meets the best chains first. Returns whether it settled the
// finalists. If it gives up, they keep what it has found.
fn try_leads(guide: Guide, edit finalists: Finalists, work: Size) -> Bool {
  proved require guide.is_sound()
    and guide.has_no_price_over(max_price)
    and finalists.are_sound(guide)
  claim terminates
  claim finalists.are_sound(guide) and finalists.room == old finalists.room
  claim if result { finalists.account_for_all(guide) }

  tuner = Tuner(guide.choices, guide.plain.prices)
  var following = LeadSearch { guide, tuner, work_left: work }
  no_tolls = List.filled(guide.choices.starts.size, Size(0))
  following.follow(edit finalists, [], no_tolls) catch _ { return false }
  loop {
    decreases (following.work_left, following.leads.size)
    invariant following.is_sound_for(guide)
      and finalists.are_sound(guide)
      and finalists.room == old finalists.room
    invariant every train: Train {
      if guide.choices.completes([], train) {
        is_in_hand(guide, finalists, following.leads.items(), train)
      }
    }

    lead = following.leads.pop(Lead.is_ahead_of) else return true
    if finalists.shut_out(lead.least_cost, lead.chain) { continue }
    following.follow(edit finalists, lead.chain, lead.tolls.value) catch _ { return false }
  }
}

// Even if tolls never mislead, it follows about two leads for each step.
fn least_work_for_leads(choices: Choices) -> Int {
  2 * choices.usable.size * (estimates.work_for(choices) + choices.starts.size.pow(2))
}

// A lead counts as several tries for each byte that it holds, so the limit on work bounds memory.
fn work_per_lead(vessels: Size) -> Int { 400 + 32 * vessels }

// Offers the chain, and adds a lead for each unit that could come next.
fn LeadSearch.follow(edit self, edit finalists: Finalists, chain: Chain, known_tolls: [Size]) {
  proved require @is_sound_for(@guide) and finalists.are_sound(@guide)
  proved require chains.is_passable(@guide.choices, chain)
    and known_tolls.size == @guide.choices.starts.size
  claim terminates
  claim finalists.are_sound(old @guide) and finalists.room == old finalists.room
  claim if succeeds { @is_sound_for(old @guide) and @work_left < old @work_left }
  claim if succeeds {
    every train: Train {
      if (old @guide).leads_to(chain, train)
          or is_in_hand(old @guide, old finalists, (old @leads).items(), train) {
        is_in_hand(old @guide, finalists, @leads.items(), train)
      }
    }
  }

  steps = @guide.choices.usable.size
  reach = chains.reach_of(@guide.choices.usable, chain)
  if reach[steps] { finalists.offer(@guide.plain.spent_on(chain), chain) }

  transfers = @guide.transfers(chain, reach)
  @spend(steps * (chain.size + 1))
  if transfers.is_empty() {
    prove every train: Train {
      if @guide.leads_to(chain, train) { chain_of(train) == chain and reach[steps] }
    } by {
      ends_or_goes_on(@guide, chain, reach, transfers, [], train)
    }

    return
  }

  // A chain has at most one vessel for each step, so none costs more than this.
  dearest = steps * max_price
  @spend(estimates.work_for(@guide.choices))
  tuning =
    @tuner.tune(@guide.choices, Beginning { chain, transfers }, known_tolls, dearest, @work_left)
  @spend(tuning.work)
  @guide.tolled = Estimate.with_tolls(@guide.choices, @guide.plain.prices, tuning.tolls)

  is_visited = List.filled_by(known_tolls.size, unit => chain.has(unit))
  options = @guide.options(chain, is_visited, transfers)
  @spend(options.size * work_per_lead(chain.size))
  prove every train: Train {
    if (old @guide).leads_to(chain, train) {
      (old @guide).cost(chain_of(train)) <= dearest
        and ((chain_of(train) == chain and reach[steps])
          or (old @guide).is_among(options, 0, chain, train))
    }
  } by {
    costs_at_most_max_price_each(@guide, chain_of(train))
    ends_or_goes_on(@guide, chain, reach, transfers, options, train)
  }

  tolls = Frozen.of(tuning.tolls)
  for at, (least_cost, unit) in options {
    invariant @is_sound_for(old @guide)
    invariant every train: Train {
      if is_in_hand(old @guide, old finalists, (old @leads).items(), train) {
        is_in_hand(old @guide, finalists, @leads.items(), train)
      }
    }

    invariant every train: Train {
      if (old @guide).leads_to(chain, train) {
        is_in_hand(old @guide, finalists, @leads.items(), train)
          or (old @guide).is_among(options, at, chain, train)
      }
    }

    if least_cost > dearest { continue }
    @leads.push(Lead { least_cost, chain: chain + [unit], tolls }, Lead.is_ahead_of)
  }
}

fn LeadSearch.spend(edit self, work: Int) {
  if @work_left < work { fail TooLarge.search_too_long }
  @work_left -= work
}
