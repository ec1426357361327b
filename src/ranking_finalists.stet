// The best whole chains that have been found so far.
part of ranking

// The order of chains, whether they're whole or only begun. Units are in order of their tags, so
// their positions break a tie.
fn is_ahead(cost: Int, chain: Chain, other_cost: Int, other: Chain) -> Bool {
  claim result == comes_first(cost, chain, other_cost, other)

  cost < other_cost or (cost == other_cost and chain < other)
}

data Finalist { cost: Int, chain: Chain }
type Finalists { room: Size, best: List<Finalist> = [] }

// Whether it's too late for any chain that begins with `start` and costs at least `cost`.
fn Finalists.shut_out(self, cost: Int, start: Chain) -> Bool {
  claim result == @are_all_ahead_of(cost, start)

  @best.size == @room
    and @best.last() is some(last)
    and is_ahead(last.cost, last.chain, cost, start)
}

fn Finalists.offer(edit self, cost: Int, chain: Chain) {
  proved require @are_in_order()
  claim @are_in_order() and @room == old @room and @account_for(cost, chain)
  claim every finalist in @best {
    (old @best).has(finalist) or (finalist.cost == cost and finalist.chain == chain)
  }

  claim @account_for_as_much_as(old self)

  new = Finalist { cost, chain }
  place = @best.partition_point(finalist => is_ahead(finalist.cost, finalist.chain, cost, chain))
  if @best.get(place) == new { return }
  @best.insert(place, new)
  @best.truncate(@room)
}

fn Finalists.offer_all(edit self, guide: Guide, trains: [Train]) {
  proved require guide.is_sound() and @are_sound(guide)
  proved require every train in trains { guide.choices.completes([], train) }
  claim @are_sound(guide) and @room == old @room
  claim every train in trains { @account_for(guide.cost(chain_of(train)), chain_of(train)) }

  for train in trains {
    proof a_trains_chain_is_runnable(guide.choices, train)
    chain = train_rules.vessels(train)
    @offer(guide.plain.spent_on(chain), chain)
  }
}
