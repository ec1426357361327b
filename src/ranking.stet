// Finds the best few chains that can run a batch, without listing the rest.
import ./chains { Chain, Reach }
import ./estimates { Estimate }
import ./fit { Batch }
import ./plant { Unit }
import ./search { Choices, TooLarge, Train }

// A chain costs this for each vessel, plus its capacity. No chain has this much capacity, so fewer
// vessels always cost less.
const vessel_price = 1_000_000_000_000

pub data Limits {
  work: Size,                // For the search by rank. A try at a unit is about one.
  full_list: search.Limits,  // For listing every train, if that search gives up.
}

// Returns a train for each of the `count` best chains, best first. It fails rather than return any
// that might not be the best.
pub fn best_trains(units: [Unit], batch: Batch, count: Size, limits: Limits) -> List<Train> {
  require count >= 1

  choices = Choices(units, batch)
  prices = units.map(unit => vessel_price + unit.max_volume_ml)
  estimates = Estimates {
    plain: Estimate.plain(choices, prices),
    tolled: Estimate.with_tolls(choices, prices),
  }

  var walk = Walk {
    is_visited: List.filled(units.size, false),
    leaders: Leaders { room: count },
    work_left: limits.work,
  }

  walk.run(choices, estimates) catch _ {
    // The two searches find different plants hard, and the shortlist has to answer wherever the
    // full list does.
    trains = search.find_trains(units, batch, limits.full_list) catch _ {
      fail TooLarge.search_too_long
    }

    for train in trains {
      chain = search.vessels(train)
      walk.leaders.offer(estimates.plain.spent_on(chain), chain)
    }
  }

  walk.leaders.best.map(leader => chains.latest_train(choices.usable, leader.chain))
}

// ## The best so far

data Leader { cost: Int, chain: Chain }

// Units are in order of their tags, so their positions break a tie.
fn Leader.is_ahead_of(self, cost: Int, chain: Chain) -> Bool {
  @cost < cost or (@cost == cost and @chain < chain)
}

type Leaders { room: Size, best: List<Leader> = [] }

// Whether it's too late for any chain that begins with `start` and costs at least `cost`.
fn Leaders.shut_out(self, cost: Int, start: Chain) -> Bool {
  @best.size == @room and @best[@room - 1].is_ahead_of(cost, start)
}

fn Leaders.offer(edit self, cost: Int, chain: Chain) {
  place = @best.partition_point(leader => leader.is_ahead_of(cost, chain))
  if @best.get(place) is some(leader) and leader.chain == chain { return }
  @best.insert(place, Leader { cost, chain })
  @best.truncate(@room)
}

// ## The search

// Either may be the closer one, for a given chain.
data Estimates { plain: Estimate, tolled: Estimate }

type Walk {
  chain: Chain = [],
  is_visited: List<Bool>,  // For each unit, whether it's in the chain.
  leaders: Leaders,
  work_left: Size,
  ceiling: Int = 2 * vessel_price,  // A chain that costs this much is put off until a later pass.
  has_put_off: Bool = false,
}

// Each pass allows one more vessel. Otherwise the search would spend its time on long chains, since
// nothing is shut out until there are enough leaders.
fn Walk.run(edit self, choices: Choices, estimates: Estimates) {
  loop {
    @has_put_off = false
    @extend(choices, estimates, chains.empty_reach(choices.usable))
    if not @has_put_off or @leaders.shut_out(@ceiling, []) { return }
    @ceiling += vessel_price
  }
}

// What it takes to weigh and sort one candidate, besides a try for each step that it may begin at.
const work_per_candidate = 4

// Offers each chain that begins with this one and could still be a leader, up to the ceiling.
fn Walk.extend(edit self, choices: Choices, estimates: Estimates, reach: Reach) {
  steps = choices.usable.size
  (spent, spent_with_tolls) = (estimates.plain.spent_on(@chain), estimates.tolled.spent_on(@chain))
  if reach[steps] { @leaders.offer(spent, @chain) }

  current = @chain.last()
  candidates = if current is some(unit) { choices.moves[unit] } else { choices.starts }
  earliest = if current is some(unit) { choices.needed_until[unit] } else { 0 }
  var transfers = List<Size>()
  for step in earliest..steps {
    if reach[step] { transfers.push(step) }
  }

  work = steps + candidates.size * (transfers.size + work_per_candidate)
  if @work_left < work { fail TooLarge.search_too_long }
  @work_left -= work

  // Trying the most promising first soon finds leaders that shut the rest out.
  var options = List<(Int, Size)>()
  for unit in candidates {
    if @is_visited[unit] { continue }
    left = estimates.plain.left_from(unit, transfers) else continue
    left_with_tolls = estimates.tolled.left_from(unit, transfers) else continue
    options.push((max(spent + left, spent_with_tolls + left_with_tolls), unit))
  }

  options.sort()
  for (least_cost, unit) in options {
    if least_cost >= @ceiling {
      @has_put_off = true
      break
    }

    @chain.push(unit)
    if @leaders.shut_out(least_cost, @chain) {
      _ = @chain.pop()
      break
    }

    @is_visited[unit] = true

    // allow(deep-input): it goes one level deeper for each vessel, and each runs a step.
    @extend(choices, estimates, chains.extended_reach(choices.usable, reach, unit))
    @is_visited[unit] = false
    _ = @chain.pop()
  }
}
