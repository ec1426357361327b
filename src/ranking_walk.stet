// The search that goes depth first, with one set of tolls throughout. Each of its steps is cheap.
part of ranking

type Walk {
  chain: Chain = [],
  is_visited: List<Bool>,  // For each unit, whether it's in the chain.
  finalists: Finalists,
  work_left: Size,
  ceiling: Int = 2 * vessel_price,  // A chain that costs this much is put off until a later pass.
  has_put_off: Bool = false,
}

// Returns whether it settled the finalists. If it gives up, they stay as they were.
fn try_walking(guide: Guide, edit finalists: Finalists, work: Size) -> Bool {
  proved require guide.is_sound() and finalists.are_sound(guide)
  claim terminates
  claim finalists.are_sound(guide) and finalists.room == old finalists.room
  claim if result { finalists.account_for_all(guide) }

  var walk = Walk {
    is_visited: List.filled(guide.choices.starts.size, false),
    finalists,
    work_left: work,
  }

  walk.run(guide) catch _ { return false }
  finalists = walk.finalists
  true
}

// Each pass allows one more vessel. Otherwise the search would spend its time on long chains, since
// nothing is shut out until there are enough finalists.
fn Walk.run(edit self, guide: Guide) {
  proved require guide.is_sound() and @finalists.are_sound(guide)
  proved require @chain.is_empty() and marks_just(@is_visited, guide.choices, [])
  claim @finalists.are_sound(guide) and @finalists.room == old @finalists.room
  claim if succeeds { @finalists.account_for_all(guide) }

  loop {
    decreases @work_left
    invariant @chain.is_empty() and marks_just(@is_visited, guide.choices, [])

    @has_put_off = false
    @extend(guide, chains.empty_reach(guide.choices.usable))
    if not @has_put_off or @finalists.shut_out(@ceiling, []) { return }
    @ceiling += vessel_price
  }
}

// What it takes to weigh and sort one unit that could come next, besides a try for each step that
// it may begin at.
const work_per_option = 4

// Offers each chain that begins with this one and could still be a finalist, up to the ceiling.
fn Walk.extend(edit self, guide: Guide, reach: Reach) {
  proved require guide.is_sound() and @finalists.are_sound(guide)
  proved require chains.is_passable(guide.choices, @chain)
    and marks_just(@is_visited, guide.choices, @chain)
  proved require chains.is_reach_of(guide.choices.usable, @chain, reach)

  decreases @work_left
  claim terminates
  claim @finalists.are_sound(guide)
    and @finalists.room == old @finalists.room
    and @ceiling == old @ceiling
  claim if succeeds {
    @chain == old @chain and @is_visited == old @is_visited and @work_left < old @work_left
  }

  claim if succeeds { @keeps_up_with(old self) }
  claim if succeeds {
    every train: Train {
      if guide.leads_to(old @chain, train) {
        @has_dealt_with(guide.cost(chain_of(train)), chain_of(train))
      }
    }
  }

  steps = guide.choices.usable.size
  if reach[steps] { @finalists.offer(guide.plain.spent_on(@chain), @chain) }

  transfers = guide.transfers(@chain, reach)
  work = steps + guide.next_units(@chain).size * (transfers.size + work_per_option)
  if @work_left < work { fail TooLarge.search_too_long }
  @work_left -= work

  // Trying the most promising first soon finds finalists that shut the rest out.
  options = guide.options(@chain, @is_visited, transfers)
  prove every train: Train {
    if guide.leads_to(old @chain, train) {
      @has_dealt_with(guide.cost(chain_of(train)), chain_of(train))
        or guide.is_among(options, 0, old @chain, train)
    }
  } by {
    ends_or_goes_on(guide, @chain, reach, transfers, options, train)
  }

  for at, (least_cost, unit) in options {
    invariant @chain == old @chain
      and @is_visited == old @is_visited
      and @work_left < old @work_left
    invariant @finalists.are_sound(guide)
      and @finalists.room == old @finalists.room
      and @ceiling == old @ceiling
    invariant every train: Train {
      if guide.leads_to(old @chain, train) {
        @has_dealt_with(guide.cost(chain_of(train)), chain_of(train))
          or guide.is_among(options, at, old @chain, train)
      }
    }

    if least_cost >= @ceiling {
      @has_put_off = true
      break
    }

    @chain.push(unit)
    if @finalists.shut_out(least_cost, @chain) {
      _ = @chain.pop()
      prove every train: Train {
        if guide.leads_to(old @chain, train) and guide.is_among(options, at, old @chain, train) {
          @finalists.are_all_ahead_of(guide.cost(chain_of(train)), chain_of(train))
        }
      } by {
        the_rest_are_shut_out(guide, @finalists, options, at, @chain, train)
      }

      break
    }

    @is_visited[unit] = true

    // allow(deep-input): it goes one level deeper for each vessel, and each runs a step.
    @extend(guide, chains.extended_reach(guide.choices.usable, reach, unit))
    @is_visited[unit] = false
    _ = @chain.pop()
  }
}
