// Says how cheap a chain could still turn out, so that a search can skip the hopeless ones.
import ./chains { Chain }
import ./search { Choices }

// It never says more than a chain costs. It may say less, since it lets a batch go back to a unit.
pub type Estimate {
  prices: List<Int>,  // For each unit.

  // For each step and unit, the least that the vessels from that one on can cost, if it runs that
  // step. It's none if they can't finish the recipe.
  least: List<List<Int?>>,
}

pub fn Estimate.new(choices: Choices, take prices: List<Int>) -> Estimate {
  steps = choices.usable.size
  var least = List.filled(steps, List<Int?>())
  for step in reverse 0..steps {
    least[step] = List.filled_by(prices.size, unit => {
      if not choices.usable[step][unit] { return none }
      if step + 1 == steps { return prices[unit] }
      staying = least[step + 1][unit]
      if choices.needed_until[unit] > step + 1 { return staying }
      leaving = least_of(choices.moves[unit], next => least[step + 1][next]) else return none
      min(prices[unit] + leaving, staying else return prices[unit] + leaving)
    })
  }

  Estimate { prices, least }
}

pub fn Estimate.spent_on(self, chain: Chain) -> Int { chain.sum(unit => @prices[unit]) }

// The least that's left to pay, if `unit` is the next vessel and takes the batch at one of `steps`.
pub fn Estimate.left_from(self, unit: Size, steps: [Size]) -> Int? {
  least_of(steps, step => @least[step][unit])
}

fn least_of(positions: [Size], cost_at: fn(Size) -> Int?) -> Int? {
  var least: Int? = none
  for at in positions {
    cost = cost_at(at) else continue
    least = min(cost, least else cost)
  }

  least
}
