// Says where a chain can go next, and the least that it would then cost. Both the walk and the
// leads go by it.
part of ranking

// Either estimate may be the closer one, for a given chain.
data Guide { choices: Choices, plain: Estimate, tolled: Estimate }

fn Guide.new(take choices: Choices, prices: [Int]) -> Guide {
  proved require choices.is_well_formed()
    and prices.size == choices.starts.size
    and choices.usable.size >= 1
  claim result.is_sound() and result.choices == old choices and result.plain.prices == prices

  Guide {
    plain: Estimate.plain(choices, prices),
    tolled: Estimate.with_tolls(choices, prices, tolls.propose(choices.usable, prices)),
    choices,
  }
}

// The units that a pipe leads to from the end of the chain.
fn Guide.next_units(self, chain: Chain) -> [Size] {
  if chain.last() is some(unit) { @choices.moves[unit] } else { @choices.starts }
}

// The steps that the next vessel could begin with.
fn Guide.transfers(self, chain: Chain, reach: Reach) -> List<Size> {
  claim every step in 0..@choices.usable.size {
    if reach.get(step) == true and may_leave_at(@choices, chain, step) { result.has(step) }
  }

  earliest = if chain.last() is some(unit) { @choices.needed_until[unit] } else { 0 }
  var steps = List<Size>()
  for step in 0..@choices.usable.size {
    if step >= earliest and reach[step] { steps.push(step) }
  }

  steps
}

// Returns each unit that could come next, after the least that the whole chain would then cost,
// cheapest first.
fn Guide.options(self, chain: Chain, is_visited: [Bool], transfers: [Size]) -> List<(Int, Size)> {
  proved require @is_sound()
    and chains.is_passable(@choices, chain)
    and marks_just(is_visited, @choices, chain)
  claim every option in result { can_come_next(@choices, chain, option.1) }
  claim @are_all_options(result, chain, transfers) and are_sorted(result)

  (spent, spent_with_tolls) = (@plain.spent_on(chain), @tolled.spent_on(chain))
  var options = List<(Int, Size)>()
  next_units = @next_units(chain)
  for at, unit in next_units {
    invariant every done in next_units[..at] {
      every cost: Cost {
        if not chain.has(done) and @may_cost(cost.amount, chain, done, transfers) {
          any option in options { option.1 == done and option.0 <= cost.amount }
        }
      }
    }

    if is_visited[unit] { continue }
    left = @plain.left_from(unit, transfers) else continue
    left_with_tolls = @tolled.left_from(unit, transfers) else continue
    options.push((max(spent + left, spent_with_tolls + left_with_tolls), unit))
  }

  options.sort()
  options
}
