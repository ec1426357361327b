// Says how cheap a chain could still turn out, so that a search can skip the hopeless ones.
part estimates_proofs

import ./chains { Chain }
import ./choices { Choices }
import ./train_rules { Train, chain_of }

// It never says more than a chain costs. It may say less, since it lets a batch go back to a unit.
pub type Estimate {
  pub readonly prices: List<Int>,  // For each unit, with any toll on it.
  rebate: Int,                     // All of the tolls.

  // For each step and unit, the least that the vessels from that one on can cost, if it runs that
  // step. It's none if they can't finish the recipe.
  least: List<List<Int?>>,
}

// Unlike an Int, this has no limit, so `every cost: Cost` covers any total.
pub spec data Cost { amount: Int }

pub spec fn total(prices: [Int], chain: [Size]) -> Int {
  chain.sum(unit => prices.get(unit) else 0)
}

pub spec fn Estimate.paid(self, chain: [Size]) -> Int { total(@prices, chain) - @rebate }

// Whether it says at most `cost` for the rest, if `unit` takes the batch at `step`.
pub spec fn Estimate.asks_at_most(self, cost: Int, step: Int, unit: Size) -> Bool {
  is_at_most(@least, step, unit, cost)
}

spec fn is_at_most(least: [List<Int?>], step: Int, unit: Size, cost: Int) -> Bool {
  least.get(step) is some(row) and row.get(unit) is some(some(left)) and left <= cost
}

// Wherever a train goes into a vessel, what it has paid and what's left come to no more than its
// cost.
pub spec fn Estimate.is_never_over(self, choices: Choices, prices: [Int]) -> Bool {
  every train: Train {
    if choices.completes([], train) {
      every step in 0..train.size {
        if step == 0 or train[step] != train[step - 1] {
          @asks_at_most(
            total(prices, chain_of(train)) - @paid(chain_of(train[..step])),
            step,
            train[step],
          )
        }
      }
    }
  }
}

pub fn Estimate.plain(choices: Choices, prices: [Int]) -> Estimate {
  proved require choices.is_well_formed() and prices.size == choices.starts.size
  claim result.is_never_over(choices, prices)
  claim result.prices == prices
  claim every chain: [Size] { result.paid(chain) == total(prices, chain) }

  estimate = Estimate.from_prices(choices, copy prices, 0)
  proof is_never_over_if(estimate, choices, prices)
  estimate
}

// If a recipe needs the same kind of unit again and again, the plain estimate uses the cheapest
// each time, and is far too low. This one charges a toll for each visit, and gives every toll back
// once. A real chain visits no unit twice, so whatever the tolls are, it's never charged more for
// them.
pub fn Estimate.with_tolls(choices: Choices, prices: [Int], tolls: [Size]) -> Estimate {
  proved require choices.is_well_formed() and prices.size == tolls.size == choices.starts.size
  claim result.is_never_over(choices, prices)

  tolled = List.filled_by(prices.size, unit => prices[unit] + tolls[unit])
  prove every train: Train {
    if choices.completes([], train) {
      total(tolled, chain_of(train)) - tolls.sum() <= total(prices, chain_of(train))
    }
  } by {
    chains.is_a_path_just_if_passable(choices, train)
    pays_each_toll_at_most_once(prices, tolls, tolled, chain_of(train))
  }

  estimate = Estimate.from_prices(choices, tolled, tolls.sum())
  proof is_never_over_if(estimate, choices, prices)
  estimate
}

// About how many tries it takes to make an estimate.
pub fn work_for(choices: Choices) -> Int {
  choices.usable.sum(
    row => choices.starts.sum(unit => 3 + if row[unit] { choices.moves[unit].size } else { 0 })
  )
}

fn Estimate.from_prices(choices: Choices, take prices: List<Int>, rebate: Int) -> Estimate {
  proved require choices.is_well_formed() and prices.size == choices.starts.size
  claim result.prices == old prices and result.rebate == rebate
  claim every train: Train {
    if choices.completes([], train) {
      every step in 0..train.size {
        is_at_most(result.least, step, train[step], rest_of(old prices, train, step))
      }
    }
  }

  steps = choices.usable.size
  var least = List.filled(steps, List<Int?>())
  for step in reverse 0..steps {
    invariant every train: Train {
      if choices.completes([], train) {
        every done in step..steps {
          is_at_most(least, done, train[done], rest_of(prices, train, done))
        }
      }
    }

    least[step] =
      List.filled_by(prices.size, unit => least_from(choices, prices[unit], least, step, unit))
  }

  Estimate { prices, rebate, least }
}

// Works out one entry of `least` from those of the next step. The batch may stay, or move on.
fn least_from(choices: Choices, price: Int, least: [List<Int?>], step: Size, unit: Size) -> Int? {
  require step < choices.usable.size and unit < choices.usable[step].size
  require unit < choices.moves.size and unit < choices.needed_until.size
  claim if choices.usable[step][unit] {
    if step + 1 == choices.usable.size {
      result == price
    } else {
      (if least.get(step + 1) is some(row) and row.get(unit) is some(some(rest)) {
        result is some(left) and left <= rest
      })
        and every next in choices.moves[unit] {
          if choices.needed_until[unit] <= step + 1
              and least.get(step + 1) is some(row)
              and row.get(next) is some(some(rest)) {
            result is some(left) and left <= price + rest
          }
        }
    }
  }

  if not choices.usable[step][unit] { return none }
  if step + 1 == choices.usable.size { return price }
  staying = least[step + 1][unit]
  if choices.needed_until[unit] > step + 1 { return staying }
  leaving =
    price + (least_of(choices.moves[unit], next => least[step + 1][next]) else return staying)
  min(leaving, staying else leaving)
}

pub fn Estimate.spent_on(self, chain: Chain) -> Int {
  claim result == @paid(chain)

  chain.sum(unit => @prices[unit]) - @rebate
}

// The least that's left to pay, if `unit` is the next vessel and takes the batch at one of `steps`.
pub fn Estimate.left_from(self, unit: Size, steps: [Size]) -> Int? {
  claim every step in steps {
    every cost: Cost {
      if @asks_at_most(cost.amount, step, unit) { result is some(left) and left <= cost.amount }
    }
  }

  least_of(steps, step => @least[step][unit])
}

fn least_of(positions: [Size], cost_at: fn(Size) -> Int?) -> Int? {
  claim every at in positions {
    if cost_at(at) is some(cost) { result is some(least) and least <= cost }
  }

  var least: Int? = none
  for at in positions {
    cost = cost_at(at) else continue
    least = min(cost, least else cost)
  }

  least
}
