// Finds the best few chains that can run a batch, without listing the rest.
part ranking_frontier, ranking_proofs

import ./chains { Chain, Reach }
import ./choices { Choices }
import ./estimates { Cost, Estimate, total }
import ./fit { Batch }
import ./plant { Unit }
import ./search { TooLarge }
import ./shortages
import ./tolls { Beginning, Fitter }
import ./train_rules { Train, chain_of, is_train }

// A chain costs this for each vessel, plus its capacity. No chain has this much capacity, so fewer
// vessels always cost less.
const vessel_price = 1_000_000_000_000
const max_price = vessel_price + 1_000_000_000

pub data Limits {
  walk: Size,                // The work that a walk may take. A try at a unit is about one.
  leads: Size,               // The same, for following leads.
  full_list: search.Limits,  // For listing every train, if those both give up.
}

// ## What the best trains are

pub spec fn capacity_of(units: [Unit], chain: [Size]) -> Int {
  chain.sum(at => if at < units.size { Int(units[at].max_volume_ml) } else { 0 })
}

// Fewest vessels, then least capacity, then by the units' positions, which are in order of tag.
pub spec fn ranks_above(units: [Unit], a: [Size], b: [Size]) -> Bool {
  if a.size != b.size { return a.size < b.size }
  if capacity_of(units, a) != capacity_of(units, b) {
    return capacity_of(units, a) < capacity_of(units, b)
  }

  a < b
}

// Whether it's a train, and no other with its chain makes any transfer later.
pub spec fn stands_for_its_chain(units: [Unit], batch: Batch, train: [Size]) -> Bool {
  is_train(units, batch, train) and every other: Train {
    if is_train(units, batch, other) and chain_of(other) == chain_of(train) {
      chains.transfers_no_sooner(train, other)
    }
  }
}

// A chain is only left out if there's no room for it, and it ranks below all that are there.
pub spec fn are_the_best(units: [Unit], batch: Batch, count: Int, best: [Train]) -> Bool {
  best.size <= count
    and every i in 0..best.size { stands_for_its_chain(units, batch, best[i]) }
    and every i in 0..best.size {
      every earlier in 0..i {
        ranks_above(units, chain_of(best[earlier]), chain_of(best[i]))
      }
    }
    and every other: Train {
      if is_train(units, batch, other) {
        (any i in 0..best.size { chain_of(best[i]) == chain_of(other) })
          or (best.size == count
            and every i in 0..best.size { ranks_above(units, chain_of(best[i]), chain_of(other)) })
      }
    }
}

// Returns a train for each of the `count` best chains, best first. It fails rather than return any
// that might not be the best.
pub fn best_trains(units: [Unit], batch: Batch, count: Size, limits: Limits) -> List<Train> {
  require count >= 1
  claim terminates
  claim if succeeds { are_the_best(units, batch, count, result) }

  // It only gives up where the full list would be refused too, and never for too many trains.
  claim if fails {
    fails :search_too_long and not (search.find_trains(units, batch, limits.full_list) returns _)
  }

  choices = Choices(units, batch)
  if shortages.is_short(choices) { return [] }

  guide = Guide(choices, units.map(unit => vessel_price + unit.max_volume_ml))
  var leaders = Leaders { room: count }
  find_leaders(guide, edit leaders, limits) catch _ {
    // The full list's search finds different plants hard, and the shortlist has to answer wherever
    // the full list does.
    trains = search.find_trains(units, batch, limits.full_list) catch _ {
      fail TooLarge.search_too_long
    }

    leaders.offer_all(guide, trains)
  }

  best = leaders.best.map(leader => chains.latest_train(guide.choices.usable, leader.chain))
  proof leaders_are_the_best(units, batch, guide, leaders, best)
  best
}

// A short walk settles most questions, and following leads settles most of the rest. A full walk
// may still do better where leads are costly or tolls don't help.
fn find_leaders(guide: Guide, edit leaders: Leaders, limits: Limits) {
  proved require guide.is_sound()
    and guide.has_no_price_over(max_price)
    and leaders.are_sound(guide)
  claim terminates
  claim leaders.are_sound(guide) and leaders.room == old leaders.room
  claim if succeeds { leaders.account_for_all(guide) }

  // The first walk gets about as long as the leads would take at best, which grows with the plant.
  first_walk = min(max(least_work_for_leads(guide.choices), limits.walk / 20), limits.walk)
  search_by_walking(guide, edit leaders, first_walk) catch _ {
    search_by_leads(guide, edit leaders, limits.leads) catch e {
      if first_walk == limits.walk { fail e }
      search_by_walking(guide, edit leaders, limits.walk)
    }
  }
}

// ## Where a chain can go next

// Either estimate may be the closer one, for a given chain.
data Guide { choices: Choices, plain: Estimate, tolled: Estimate }

fn Guide.new(take choices: Choices, prices: [Int]) -> Guide {
  proved require choices.is_well_formed()
    and prices.size == choices.starts.size
    and choices.usable.size >= 1
  claim result.is_sound() and result.choices == old choices and result.plain.prices == prices

  Guide {
    plain: Estimate.plain(choices, prices),
    tolled: Estimate.with_tolls(choices, prices, estimates.propose_tolls(choices.usable, prices)),
    choices,
  }
}

// The units that a pipe leads to from the end of the chain.
fn Guide.candidates(self, chain: Chain) -> [Size] {
  if chain.last() is some(unit) { @choices.moves[unit] } else { @choices.starts }
}

// The steps that the next vessel could begin with.
fn Guide.transfers(self, chain: Chain, reach: Reach) -> List<Size> {
  claim every step in 0..@choices.usable.size {
    if reach.get(step) == true and may_leave_at(@choices, chain, step) { result.has(step) }
  }

  earliest = if chain.last() is some(unit) { @choices.needed_until[unit] } else { 0 }
  var steps = List<Size>()
  for step in 0..@choices.usable.size {
    if step >= earliest and reach[step] { steps.push(step) }
  }

  steps
}

// Returns each unit that could come next, after the least that the whole chain would then cost,
// cheapest first.
fn Guide.options(self, chain: Chain, is_visited: [Bool], transfers: [Size]) -> List<(Int, Size)> {
  proved require @is_sound()
    and chains.is_a_route(@choices, chain)
    and marks_just(is_visited, @choices, chain)
  claim every option in result { can_come_next(@choices, chain, option.1) }
  claim @are_all_options(result, chain, transfers) and are_sorted(result)

  (spent, spent_with_tolls) = (@plain.spent_on(chain), @tolled.spent_on(chain))
  var options = List<(Int, Size)>()
  candidates = @candidates(chain)
  for at, unit in candidates {
    invariant every done in candidates[..at] {
      every cost: Cost {
        if not chain.has(done) and @may_cost(cost.amount, chain, done, transfers) {
          any option in options { option.1 == done and option.0 <= cost.amount }
        }
      }
    }

    if is_visited[unit] { continue }
    left = @plain.left_from(unit, transfers) else continue
    left_with_tolls = @tolled.left_from(unit, transfers) else continue
    options.push((max(spent + left, spent_with_tolls + left_with_tolls), unit))
  }

  options.sort()
  options
}

// ## The best so far

data Leader { cost: Int, chain: Chain }

// Units are in order of their tags, so their positions break a tie.
fn Leader.is_ahead_of(self, cost: Int, chain: Chain) -> Bool {
  claim result == comes_first(@cost, @chain, cost, chain)

  @cost < cost or (@cost == cost and @chain < chain)
}

type Leaders { room: Size, best: List<Leader> = [] }

// Whether it's too late for any chain that begins with `start` and costs at least `cost`.
fn Leaders.shut_out(self, cost: Int, start: Chain) -> Bool {
  claim result == @are_all_ahead_of(cost, start)

  @best.size == @room and @best.last() is some(last) and last.is_ahead_of(cost, start)
}

fn Leaders.offer(edit self, cost: Int, chain: Chain) {
  proved require @are_in_order()
  claim @are_in_order() and @room == old @room and @account_for(cost, chain)
  claim every leader in @best {
    (old @best).has(leader) or (leader.cost == cost and leader.chain == chain)
  }

  claim @account_for_as_much_as(old self)

  new = Leader { cost, chain }
  place = @best.partition_point(leader => leader.is_ahead_of(cost, chain))
  if @best.get(place) == new { return }
  @best.insert(place, new)
  @best.truncate(@room)
}

fn Leaders.offer_all(edit self, guide: Guide, trains: [Train]) {
  proved require guide.is_sound() and @are_sound(guide)
  proved require every train in trains { guide.choices.completes([], train) }
  claim @are_sound(guide) and @room == old @room
  claim every train in trains { @account_for(guide.cost(chain_of(train)), chain_of(train)) }

  for train in trains {
    proof a_trains_chain_is_runnable(guide.choices, train)
    chain = train_rules.vessels(train)
    @offer(guide.plain.spent_on(chain), chain)
  }
}

// ## The walk

type Walk {
  chain: Chain = [],
  is_visited: List<Bool>,  // For each unit, whether it's in the chain.
  leaders: Leaders,
  work_left: Size,
  ceiling: Int = 2 * vessel_price,  // A chain that costs this much is put off until a later pass.
  has_put_off: Bool = false,
}

fn search_by_walking(guide: Guide, edit leaders: Leaders, work: Size) {
  proved require guide.is_sound() and leaders.are_sound(guide)
  claim terminates
  claim leaders.are_sound(guide) and leaders.room == old leaders.room
  claim if succeeds { leaders.account_for_all(guide) }

  var walk = Walk {
    is_visited: List.filled(guide.choices.starts.size, false),
    leaders,
    work_left: work,
  }

  walk.run(guide)
  leaders = walk.leaders
}

// Each pass allows one more vessel. Otherwise the search would spend its time on long chains, since
// nothing is shut out until there are enough leaders.
fn Walk.run(edit self, guide: Guide) {
  proved require guide.is_sound() and @leaders.are_sound(guide)
  proved require @chain.is_empty() and marks_just(@is_visited, guide.choices, [])
  claim @leaders.are_sound(guide) and @leaders.room == old @leaders.room
  claim if succeeds { @leaders.account_for_all(guide) }

  loop {
    decreases @work_left
    invariant @chain.is_empty() and marks_just(@is_visited, guide.choices, [])

    @has_put_off = false
    @extend(guide, chains.empty_reach(guide.choices.usable))
    if not @has_put_off or @leaders.shut_out(@ceiling, []) { return }
    @ceiling += vessel_price
  }
}

// What it takes to weigh and sort one candidate, besides a try for each step that it may begin at.
const work_per_candidate = 4

// Offers each chain that begins with this one and could still be a leader, up to the ceiling.
fn Walk.extend(edit self, guide: Guide, reach: Reach) {
  proved require guide.is_sound() and @leaders.are_sound(guide)
  proved require chains.is_a_route(guide.choices, @chain)
    and marks_just(@is_visited, guide.choices, @chain)
  proved require chains.is_reach_of(guide.choices.usable, @chain, reach)

  decreases @work_left
  claim terminates
  claim @leaders.are_sound(guide)
    and @leaders.room == old @leaders.room
    and @ceiling == old @ceiling
  claim if succeeds {
    @chain == old @chain and @is_visited == old @is_visited and @work_left < old @work_left
  }

  claim if succeeds { @keeps_up_with(old self) }
  claim if succeeds {
    every train: Train {
      if guide.leads_to(old @chain, train) {
        @has_dealt_with(guide.cost(chain_of(train)), chain_of(train))
      }
    }
  }

  steps = guide.choices.usable.size
  if reach[steps] { @leaders.offer(guide.plain.spent_on(@chain), @chain) }

  transfers = guide.transfers(@chain, reach)
  work = steps + guide.candidates(@chain).size * (transfers.size + work_per_candidate)
  if @work_left < work { fail TooLarge.search_too_long }
  @work_left -= work

  // Trying the most promising first soon finds leaders that shut the rest out.
  options = guide.options(@chain, @is_visited, transfers)
  prove every train: Train {
    if guide.leads_to(old @chain, train) {
      @has_dealt_with(guide.cost(chain_of(train)), chain_of(train))
        or guide.is_among(options, 0, old @chain, train)
    }
  } by {
    ends_or_goes_on(guide, @chain, reach, transfers, options, train)
  }

  for at, (least_cost, unit) in options {
    invariant @chain == old @chain
      and @is_visited == old @is_visited
      and @work_left < old @work_left
    invariant @leaders.are_sound(guide)
      and @leaders.room == old @leaders.room
      and @ceiling == old @ceiling
    invariant every train: Train {
      if guide.leads_to(old @chain, train) {
        @has_dealt_with(guide.cost(chain_of(train)), chain_of(train))
          or guide.is_among(options, at, old @chain, train)
      }
    }

    if least_cost >= @ceiling {
      @has_put_off = true
      break
    }

    @chain.push(unit)
    if @leaders.shut_out(least_cost, @chain) {
      _ = @chain.pop()
      prove every train: Train {
        if guide.leads_to(old @chain, train) and guide.is_among(options, at, old @chain, train) {
          @leaders.are_all_ahead_of(guide.cost(chain_of(train)), chain_of(train))
        }
      } by {
        the_rest_are_shut_out(guide, @leaders, options, at, @chain, train)
      }

      break
    }

    @is_visited[unit] = true

    // allow(deep-input): it goes one level deeper for each vessel, and each runs a step.
    @extend(guide, chains.extended_reach(guide.choices.usable, reach, unit))
    @is_visited[unit] = false
    _ = @chain.pop()
  }
}
