// Says how cheap a chain could still turn out, so that a search can skip the hopeless ones.
import ./chains { Chain }
import ./search { Choices }

// It never says more than a chain costs. It may say less, since it lets a batch go back to a unit.
pub type Estimate {
  prices: List<Int>,  // For each unit, with any toll on it.
  rebate: Int,        // All of the tolls.

  // For each step and unit, the least that the vessels from that one on can cost, if it runs that
  // step. It's none if they can't finish the recipe.
  least: List<List<Int?>>,
}

pub fn Estimate.plain(choices: Choices, prices: [Int]) -> Estimate {
  Estimate.from_prices(choices, copy prices, 0)
}

// If a recipe needs the same kind of unit again and again, the plain estimate uses the cheapest
// each time, and is far too low. This one charges a toll for each visit, and gives every toll back
// once. A real chain visits no unit twice, so whatever the tolls are, it's never charged more for
// them.
pub fn Estimate.with_tolls(choices: Choices, prices: [Int]) -> Estimate {
  tolls = propose_tolls(choices.usable, prices)
  Estimate.from_prices(
    choices,
    List.filled_by(prices.size, unit => prices[unit] + tolls[unit]),
    tolls.sum(),
  )
}

fn Estimate.from_prices(choices: Choices, take prices: List<Int>, rebate: Int) -> Estimate {
  steps = choices.usable.size
  var least = List.filled(steps, List<Int?>())
  for step in reverse 0..steps {
    least[step] = List.filled_by(prices.size, unit => {
      if not choices.usable[step][unit] { return none }
      if step + 1 == steps { return prices[unit] }
      staying = least[step + 1][unit]
      if choices.needed_until[unit] > step + 1 { return staying }
      leaving = least_of(choices.moves[unit], next => least[step + 1][next]) else return none
      min(prices[unit] + leaving, staying else return prices[unit] + leaving)
    })
  }

  Estimate { prices, rebate, least }
}

pub fn Estimate.spent_on(self, chain: Chain) -> Int { chain.sum(unit => @prices[unit]) - @rebate }

// The least that's left to pay, if `unit` is the next vessel and takes the batch at one of `steps`.
pub fn Estimate.left_from(self, unit: Size, steps: [Size]) -> Int? {
  least_of(steps, step => @least[step][unit])
}

fn least_of(positions: [Size], cost_at: fn(Size) -> Int?) -> Int? {
  var least: Int? = none
  for at in positions {
    cost = cost_at(at) else continue
    least = min(cost, least else cost)
  }

  least
}

// Gives each stage the cheapest unit that no earlier stage took. A toll then makes that unit as
// dear as the dearest one taken that could stand in for it, so that nothing is gained by using it
// twice.
fn propose_tolls(usable: [List<Bool>], prices: [Int]) -> List<Size> {
  var taken = Map<Size, List<Size>>()  // Each is with the units that its stage could have had.
  for stage in stages(usable, prices.size) {
    free = stage.filter(unit => not taken.has(unit))
    taken[free.min_by(unit => prices[unit]) else continue] = stage
  }

  var tolls = List.filled(prices.size, Size(0))
  for unit, stage in taken {
    for other in stage {
      if taken.has(other) { tolls[unit] = max(tolls[unit], prices[other] - prices[unit]) }
    }
  }

  tolls
}

// Splits the steps into the longest runs that one unit could do, and returns those units for each.
fn stages(usable: [List<Bool>], unit_count: Size) -> List<List<Size>> {
  all_units = List.filled_by(unit_count, unit => Size(unit))
  var found = List<List<Size>>()
  for row in usable {
    if edit found.last() is some(stage) and stage.any(unit => row[unit]) {
      stage.retain(unit => row[unit])
    } else {
      found.push(all_units.filter(unit => row[unit]))
    }
  }

  found
}
