// The lemmas about chains. None of this runs.
part of chains

// ## Reach

pub proof fn a_paths_chain_reaches_its_end(usable: [List<Bool>], path: [Size]) {
  require fits(usable, path)
  claim can_reach(usable, chain_of(path), path.size)

  if path.size > 0 { a_paths_chain_reaches_its_end(usable, path[..path.size - 1]) }
}

// ## The latest train

spec fn latest_path(usable: [List<Bool>], chain: [Size], done: Int) -> [Size] {
  decreases max(done, 0)

  if done <= 0 { return [] }
  unit = chain.last() else return []
  earlier = chain[..chain.size - 1]
  latest_path(usable, if can_reach(usable, earlier, done - 1) { earlier } else { chain }, done - 1)
    + [unit]
}

proof fn latest_path_runs(usable: [List<Bool>], chain: [Size], done: Size) {
  require has_no_repeats(chain) and can_reach(usable, chain, done)
  decreases done
  claim latest_path(usable, chain, done).size == done
  claim fits(usable, latest_path(usable, chain, done))
  claim chain_of(latest_path(usable, chain, done)) == chain

  if done == 0 { return }
  earlier = chain[..chain.size - 1]
  before = if can_reach(usable, earlier, done - 1) { earlier } else { chain }
  latest_path_runs(usable, before, done - 1)
}

proof fn latest_path_is_latest(usable: [List<Bool>], chain: [Size], other: [Size]) {
  require has_no_repeats(chain) and can_reach(usable, chain, other.size)
  require fits(usable, other) and chain.is_prefix_of(chain_of(other))
  decreases other.size
  claim transfers_no_sooner(latest_path(usable, chain, other.size), other)

  done = other.size
  latest_path_runs(usable, chain, done)
  if done == 0 { return }
  earlier = chain[..chain.size - 1]
  before = if can_reach(usable, earlier, done - 1) { earlier } else { chain }
  shorter = other[..done - 1]
  a_paths_chain_reaches_its_end(usable, shorter)
  latest_path_is_latest(usable, before, shorter)
}

// ## Pipes

pub spec fn is_a_path(choices: Choices, path: [Size]) -> Bool {
  every unit in path { unit < choices.moves.size }
    and every i in 1..path.size {
      path[i] == path[i - 1] or choices.moves[path[i - 1]].has(path[i])
    }
    and train_rules.never_returns(path)
}

pub proof fn is_a_path_just_if_passable(choices: Choices, path: [Size]) {
  claim every unit: Size { chain_of(path).has(unit) == path.has(unit) }
  claim if is_a_path(choices, path) { is_passable(choices, chain_of(path)) }
  claim if is_passable(choices, chain_of(path)) { is_a_path(choices, path) }

  if path.size > 0 { is_a_path_just_if_passable(choices, path[..path.size - 1]) }
}
