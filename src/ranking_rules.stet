// What the best trains are. The search is proved against these definitions, and none of them runs.
part of ranking

pub spec fn capacity_of(units: [Unit], chain: [Size]) -> Int {
  chain.sum(at => if at < units.size { Int(units[at].max_volume_ml) } else { 0 })
}

// Fewest vessels, then least capacity, then by the units' positions, which are in order of tag.
pub spec fn ranks_above(units: [Unit], a: [Size], b: [Size]) -> Bool {
  if a.size != b.size { return a.size < b.size }
  if capacity_of(units, a) != capacity_of(units, b) {
    return capacity_of(units, a) < capacity_of(units, b)
  }

  a < b
}

// Whether it's a train, and no other with its chain makes any transfer later.
pub spec fn stands_for_its_chain(units: [Unit], batch: Batch, train: [Size]) -> Bool {
  is_train(units, batch, train) and every other: Train {
    if is_train(units, batch, other) and chain_of(other) == chain_of(train) {
      chains.transfers_no_sooner(train, other)
    }
  }
}

// A chain is only left out if there's no room for it, and it ranks below all that are there.
pub spec fn are_the_best(units: [Unit], batch: Batch, count: Int, best: [Train]) -> Bool {
  best.size <= count
    and every i in 0..best.size { stands_for_its_chain(units, batch, best[i]) }
    and every i in 0..best.size {
      every earlier in 0..i {
        ranks_above(units, chain_of(best[earlier]), chain_of(best[i]))
      }
    }
    and every other: Train {
      if is_train(units, batch, other) {
        (any i in 0..best.size { chain_of(best[i]) == chain_of(other) })
          or (best.size == count
            and every i in 0..best.size { ranks_above(units, chain_of(best[i]), chain_of(other)) })
      }
    }
}
