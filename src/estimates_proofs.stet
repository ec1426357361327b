// The lemmas about estimates. None of this runs.
part of estimates

// What a train's vessels cost, from the one that runs `step` on.
spec fn rest_of(prices: [Int], train: [Size], step: Int) -> Int {
  decreases max(train.size - step, 0)

  unit = train.get(step) else return 0
  rest_of(prices, train, step + 1)
    + if train.get(step + 1) == unit { 0 } else { prices.get(unit) else 0 }
}

proof fn rest_completes_the_total(prices: [Int], train: [Size], step: Size) {
  require step < train.size
  decreases train.size - step
  claim total(prices, chain_of(train[..step + 1])) + rest_of(prices, train, step)
    == total(prices, chain_of(train)) + (prices.get(train[step]) else 0)

  if step + 1 < train.size { rest_completes_the_total(prices, train, step + 1) }
}

proof fn rest_at_a_transfer(prices: [Int], train: [Size], step: Size) {
  require step < train.size and (step == 0 or train[step] != train[step - 1])
  claim rest_of(prices, train, step)
    == total(prices, chain_of(train)) - total(prices, chain_of(train[..step]))

  rest_completes_the_total(prices, train, step)
}

proof fn is_never_over_if(estimate: Estimate, choices: Choices, prices: [Int]) {
  require every train: Train {
    if choices.completes([], train) {
      estimate.paid(chain_of(train)) <= total(prices, chain_of(train))
        and every step in 0..train.size {
          is_at_most(estimate.least, step, train[step], rest_of(estimate.prices, train, step))
        }
    }
  }

  claim estimate.is_never_over(choices, prices)

  prove every train: Train {
    if choices.completes([], train) {
      every step in 0..train.size {
        if step == 0 or train[step] != train[step - 1] {
          estimate.asks_at_most(
            total(prices, chain_of(train)) - estimate.paid(chain_of(train[..step])),
            step,
            train[step],
          )
        }
      }
    }
  } by {
    prove every step in 0..train.size {
      if step == 0 or train[step] != train[step - 1] {
        rest_of(estimate.prices, train, step)
          == total(estimate.prices, chain_of(train))
            - total(estimate.prices, chain_of(train[..step]))
      }
    } by {
      rest_at_a_transfer(estimate.prices, train, step)
    }
  }
}

proof fn pays_each_toll_at_most_once(prices: [Int], tolls: [Size], tolled: [Int], chain: [Size]) {
  require prices.size == tolls.size == tolled.size
  require chains.has_no_repeats(chain)
  require every unit in chain {
    unit < tolls.size and tolled[unit] == prices[unit] + tolls[unit]
  }

  decreases chain.size
  claim total(tolled, chain) <= total(prices, chain) + tolls.sum()

  unit = chain.last() else return
  pays_each_toll_at_most_once(prices, tolls.with_item_at(unit, 0), tolled, chain[..chain.size - 1])
}
