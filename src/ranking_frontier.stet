// The search that fits its tolls to each beginning of a chain. That costs far more than a step of
// the walk, but it sees at once which beginnings would leave later steps without cheap units.
part of ranking

// The chains that begin with `chain`, none of which costs under `least_cost`.
data Lead {
  least_cost: Int,
  chain: Chain,
  tolls: Frozen<List<Size>>,  // Those that were fitted before its last vessel.
}

fn is_better_lead(a: Lead, b: Lead) -> Bool {
  a.least_cost < b.least_cost or (a.least_cost == b.least_cost and a.chain < b.chain)
}

type Frontier {
  guide: Guide,  // Its tolled estimate is replaced for each lead.
  fitter: Fitter,
  leads: Heap<Lead> = Heap(),
  work_left: Size,
}

// Always follows the best lead, so it meets the best chains first.
fn search_by_leads(guide: Guide, edit leaders: Leaders, work: Size) {
  fitter = Fitter(guide.choices, guide.plain.prices)
  var frontier = Frontier { guide, fitter, work_left: work }
  frontier.follow(edit leaders, [], List.filled(guide.choices.starts.size, Size(0)))
  loop {
    lead = frontier.leads.pop(is_better_lead) else return
    if leaders.shut_out(lead.least_cost, lead.chain) { continue }
    frontier.follow(edit leaders, lead.chain, lead.tolls.value)
  }
}

// Even if tolls never mislead, it follows about two leads for each step.
fn least_work_for_leads(choices: Choices) -> Int {
  2 * choices.usable.size * (estimates.work_for(choices) + choices.starts.size.pow(2))
}

// A lead counts as several tries for each byte that it holds, so the limit on work bounds memory.
fn work_per_lead(vessels: Size) -> Int { 400 + 32 * vessels }

// Offers the chain, and adds a lead for each unit that could come next.
fn Frontier.follow(edit self, edit leaders: Leaders, chain: Chain, known_tolls: [Size]) {
  steps = @guide.choices.usable.size
  reach = chains.reach_of(@guide.choices.usable, chain)
  if reach[steps] { leaders.offer(@guide.plain.spent_on(chain), chain) }

  transfers = @guide.transfers(chain, reach)
  @spend(steps * (chain.size + 1))
  if transfers.is_empty() { return }

  // A chain has at most one vessel for each step, so none costs more than this.
  dearest = steps * max_price
  @spend(estimates.work_for(@guide.choices))
  fit = @fitter.fit(
    @guide.choices,
    Beginning { chain, transfers },
    known_tolls,
    dearest,
    @work_left,
  )
  @spend(fit.work)
  @guide.tolled = Estimate.with_tolls(@guide.choices, @guide.plain.prices, fit.tolls)

  is_visited = List.filled_by(known_tolls.size, unit => chain.has(unit))
  options = @guide.options(chain, is_visited, transfers)
  @spend(options.size * work_per_lead(chain.size))
  tolls = Frozen.of(fit.tolls)
  for (least_cost, unit) in options {
    if least_cost > dearest { continue }
    @leads.push(Lead { least_cost, chain: chain + [unit], tolls }, is_better_lead)
  }
}

fn Frontier.spend(edit self, work: Int) {
  if @work_left < work { fail TooLarge.search_too_long }
  @work_left -= work
}
