import random
import ./estimates { Estimate }

// Every unit is piped to every other.
fn choices_for(usable: [List<Bool>]) -> Choices {
  starts = List.filled_by(usable[0].size, unit => Size(unit))
  Choices {
    moves: List.filled(starts.size, starts),
    needed_until: List.filled(starts.size, Size(0)),
    starts,
    usable,
  }
}

// Each step needs a vessel of its own here, so a chain of one unit for each is all there is to try.
fn cheapest_chain(choices: Choices, prices: [Int], chain: Chain) -> Int? {
  row = choices.usable.get(chain.size) else return chain.sum(unit => prices[unit])
  choices.starts
    .filter(unit => row[unit] and not chain.has(unit))
    .filter_map(unit => cheapest_chain(choices, prices, chain + [unit]))
    .min()
}

const dearest = 100_000_000_000_000

test "where steps only compete for units, tuned tolls make an estimate exact" (seed: u64) {
  var rng = random.new(seed)
  prices = List.filled_by(10, _ => 1_000_000_000_000 + rng.below(1_000_000_000))
  choices = choices_for(List.filled_by(7, step => {
    List.filled_by(10, unit => unit % 2 == step % 2 and rng.below(3) > 0)
  }))

  // Each tuning starts from the tolls of the last, as in a search.
  var tuner = Tuner(choices, prices), chain = Chain(), tolls = List.filled(10, Size(0))
  for step, row in choices.usable {
    beginning = Beginning { chain, transfers: [step] }
    tolls = tuner.tune(choices, beginning, tolls, dearest, 1_000_000).tolls
    estimate = Estimate.with_tolls(choices, prices, tolls)
    free = choices.starts.filter(unit => row[unit] and not chain.has(unit))
    least = free
      .filter_map(unit => estimate.left_from(unit, [step]))
      .min()
      .map(left => estimate.spent_on(chain) + left)
    match cheapest_chain(choices, prices, chain) {
      some(cost) => expect least == cost
      none => expect (least else Int.max_value()) > dearest
    }

    chain.push(rng.choice(free) else return)
  }
}

test "tuning stops once it has done the work that it's allowed" {
  choices =
    choices_for(List.filled_by(60, step => List.filled_by(80, unit => unit % 2 == step % 2)))
  var tuner = Tuner(choices, List.filled_by(80, unit => unit + 1))
  (beginning, known) = (Beginning { chain: [], transfers: [0] }, List.filled(80, Size(0)))
  expect tuner.tune(choices, beginning, known, dearest, 100_000_000).work > 500_000
  expect tuner.tune(choices, beginning, known, dearest, 100_000).work < 120_000
}
