// Chooses the tolls for an estimate. No tolls can make one say too much, so a slip here only costs
// time.
import ./blends { Blend, Route, max_toll }
import ./chains { Chain }
import ./choices { Choices }

// ## One quick guess, for the walk

// Gives each stage the cheapest unit that no earlier stage took. A toll then makes that unit as
// dear as the dearest one taken that could stand in for it, so that nothing is gained by using it
// twice.
pub fn propose(usable: [List<Bool>], prices: [Int]) -> List<Size> {
  claim result.size == prices.size

  var taken = Map<Size, List<Size>>()  // Each is with the units that its stage could have had.
  for stage in stages(usable, prices.size) {
    free = stage.filter(unit => not taken.has(unit))
    taken[free.min_by(unit => prices[unit]) else continue] = stage
  }

  var tolls = List.filled(prices.size, Size(0))
  for unit, stage in taken {
    for other in stage {
      if taken.has(other) { tolls[unit] = max(tolls[unit], prices[other] - prices[unit]) }
    }
  }

  tolls
}

// Splits the steps into the longest runs that one unit could do, and returns those units for each.
fn stages(usable: [List<Bool>], unit_count: Size) -> List<List<Size>> {
  all_units = List.filled_by(unit_count, unit => Size(unit))
  var found = List<List<Size>>()
  for row in usable {
    if edit found.last() is some(stage) and stage.any(unit => row[unit]) {
      stage.retain(unit => row[unit])
    } else {
      found.push(all_units.filter(unit => row[unit]))
    }
  }

  found
}

// ## Tuned to the beginning of a chain, for the leads

const no_way = Int.max_value()

// Finds the tolls that give the closest estimate for the chains that begin in a given way.
//
// It takes turns between two steps. The routes that it knows of give tolls, by their cheapest
// blend. The cheapest route under those tolls is then one more to know of, until that doesn't help.
pub type Tuner {
  prices: List<Int>,
  usable_for: List<List<Size>>,  // For each step, the units that are usable for it.
  uses: List<Int>,               // For each unit, how many steps it's usable for.
  is_piped: List<List<Bool>>,
  least: List<List<Int>>,  // Like an estimate's, but it's only filled in where that's needed.
  work: Size = 0,          // How much the latest tuning has taken.
}

pub fn Tuner.new(choices: Choices, prices: [Int]) -> Tuner {
  var is_piped = List.filled(prices.size, List.filled(prices.size, false))
  for from, moves in choices.moves {
    for to in moves { is_piped[from][to] = true }
  }

  Tuner {
    prices,
    usable_for: choices.usable.map(row => choices.starts.filter(unit => row[unit])),
    uses: choices.starts.map(unit => choices.usable.count(row => row[unit])),
    is_piped,
    least: List.filled(choices.usable.size, List.filled(prices.size, no_way)),
  }
}

// The vessels so far, and the steps that the next one could begin with, in order.
pub data Beginning { chain: Chain, transfers: List<Size> }

pub data Tuning { tolls: List<Size>, work: Size }

// Improves on `known`. It stops early once it has done `max_work`, or has shown that every chain
// with this beginning costs more than `enough`.
pub fn Tuner.tune(
  edit self,
  choices: Choices,
  beginning: Beginning,
  known: [Size],
  enough: Int,
  max_work: Size,
) -> Tuning {
  claim terminates
  claim result.tolls.size == known.size

  @work = 0
  var best = barring(beginning.chain, copy known)
  var floor = @least_cost(choices, beginning, best) else return Tuning { tolls: best, work: @work }

  // Usually the known tolls are still right, and a real chain that costs no more shows it.
  guess = @guess_chain(beginning, best)
  if floor > enough or (guess is some(chain) and chain.cost <= floor) {
    return Tuning { tolls: best, work: @work }
  }

  first = guess else @cheapest_route(beginning, best)
  var blend = Blend(known.size, first)
  @work += blends.work_to_begin(known.size)
  while @work < max_work {
    decreases max_work - @work

    @work += blends.work_per_turn(known.size, first)
    if blend.mend_a_toll() { continue }
    if blend.costs_at_most(floor) { break }

    tolls = barring(beginning.chain, blend.tolls())
    cost = @least_cost(choices, beginning, tolls) else panic("tolls close no route")
    route = @cheapest_route(beginning, tolls)
    if cost > floor { (best, floor) = (tolls, cost) }
    if floor > enough or not blend.offer(route) { break }
  }

  Tuning { tolls: best, work: @work }
}

// The chain pays these and is given them back, so they only count against going back to its units.
fn barring(chain: Chain, take tolls: List<Size>) -> List<Size> {
  for unit in chain { tolls[unit] = max_toll }

  tolls
}

// What an estimate with these tolls says of the beginning. This fills in `least` on the way.
fn Tuner.least_cost(edit self, choices: Choices, beginning: Beginning, tolls: [Size]) -> Int? {
  for step in reverse (try beginning.transfers.first())..@least.size {
    @fill_in(choices, tolls, step)
  }

  (step, unit) = try @best_move(beginning.chain, beginning.transfers, (_, _) => (0, 0, 0))
  beginning.chain.sum(each => @prices[each] + tolls[each]) + @least[step][unit] - tolls.sum()
}

// Works out one step's row of the table that `least_from` in src/estimates.stet does. That one is
// kept plain, since the proofs rely on it, and it runs once for each lead. This runs on every turn
// of a tuning, so it reuses its rows, has `no_way` in place of none, skips the units that aren't
// usable, and only looks along a unit's pipes if none leads to the cheapest next unit. Sharing the
// plain one would be slower, and its extra work would get more shortlists refused.
fn Tuner.fill_in(edit self, choices: Choices, tolls: [Size], step: Size) {
  // Each unit is looked at a few times here, and again by each route that's traced from this row.
  @work += 8 * @usable_for[step].size
  if step + 1 == @least.size {
    for unit in @usable_for[step] { @least[step][unit] = @prices[unit] + tolls[unit] }

    return
  }

  cheapest = @usable_for[step + 1].min_by(next => @least[step + 1][next]) else return
  for unit in @usable_for[step] {
    var rest = @least[step + 1][cheapest]
    if choices.needed_until[unit] > step + 1 {
      rest = no_way
    } else if not @is_piped[unit][cheapest] {
      @work += choices.moves[unit].size
      rest = no_way
      for next in choices.moves[unit] { rest = min(rest, @least[step + 1][next]) }
    }

    leaving = if rest == no_way { no_way } else { @prices[unit] + tolls[unit] + rest }
    @least[step][unit] = min(leaving, @least[step + 1][unit])
  }
}

// Which unit to take, of several that are equally cheap to go on with. A chain only costs as little
// as its estimate if it visits every unit that has a toll. But a unit of several purposes may be
// needed for a later step, and no one order suits every plant.
type Preference = highest_toll | fewest_uses | tolled_then_fewest_uses

// The lower goes first.
fn Tuner.rank(self, unit: Size, toll: Size, preference: Preference) -> Rank {
  match preference {
    :highest_toll => (0, 0, -toll)
    :fewest_uses => (0, @uses[unit], -toll)
    :tolled_then_fewest_uses => (-toll.sign(), @uses[unit], -toll)
  }
}

type Rank = (Int, Int, Int)

fn Tuner.cheapest_route(self, beginning: Beginning, tolls: [Size]) -> Route {
  @trace(beginning, (_, unit) => @rank(unit, tolls[unit], :highest_toll))
    else panic("there's a route, since it has a cost")
}

// The cheapest of a few routes that never go back to a unit. Each of them may get stuck.
fn Tuner.guess_chain(self, beginning: Beginning, tolls: [Size]) -> Route? {
  guesses = Preference.all.filter_map(preference => @trace(beginning, (route, unit) => {
    if route.has(unit) { none } else { @rank(unit, tolls[unit], preference) }
  }))

  guesses.min_by(route => route.cost)
}

// Follows `least` to the end of the recipe, but never takes a unit that has no rank.
fn Tuner.trace(self, beginning: Beginning, rank: fn([Size], Size) -> Rank?) -> Route? {
  var units = copy beginning.chain, steps = copy beginning.transfers
  for _ in @least {
    (first, unit) = try @best_move(units, steps, rank)
    units.push(unit)
    stay = @least[first..].find_where(row => row[unit] != @least[first][unit]) else break
    steps = [first + stay]
  }

  Route { cost: units.sum(unit => @prices[unit]), units }
}

// The step and the unit for the route to go on with.
fn Tuner.best_move(
  self,
  route: [Size],
  steps: [Size],
  rank: fn([Size], Size) -> Rank?,
) -> (Size, Size)? {
  var best: (Size, Size)? = none, best_key = (no_way, (0, 0, 0))
  for step in steps {
    for unit in @usable_for[step] {
      cost = @least[step][unit]
      if cost == no_way or cost > best_key.0 { continue }
      if route.last() is some(last) and not @is_piped[last][unit] { continue }
      key = (cost, rank(route, unit) else continue)
      if key < best_key { (best, best_key) = ((step, unit), key) }
    }
  }

  best
}
