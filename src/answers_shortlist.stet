// The answer to a question that only wants the best few trains.
part of answers

// ## Working it out

const max_walk_work = 200_000_000
const max_leads_work = 200_000_000

pub type Limit = Int where 1 <= it <= 100

pub data Shortlisted {
  found: Found,
  capacities_ml: List<Int>,      // For each train.
  candidates: List<List<Size>>,  // For each step, as positions in `found.unit_tags`.
  more: Bool,
}

spec fn Shortlisted.is_answer_to(self, units: [Unit], batch: Batch, limit: Limit) -> Bool {
  trains = @found.trains
  are_tags_of(units, @found.unit_tags)
    and ranking.are_the_best(units, batch, limit, trains)
    and @capacities_ml.size == trains.size
    and every i in 0..trains.size {
      @capacities_ml[i] == ranking.capacity_of(units, chain_of(trains[i]))
    }
    and @more == any other: Train { is_left_out(units, batch, trains, other) }
    and @candidates.size == batch.steps.size
    and every step in 0..batch.steps.size { are_candidates(units, batch, step, @candidates[step]) }
}

spec fn is_left_out(units: [Unit], batch: Batch, trains: [Train], other: [Size]) -> Bool {
  train_rules.is_train(units, batch, other)
    and every i in 0..trains.size { chain_of(trains[i]) != chain_of(other) }
}

spec fn are_candidates(units: [Unit], batch: Batch, step: Int, positions: [Size]) -> Bool {
  choices.are_rising(positions, units.size)
    and every at in 0..units.size { positions.has(at) == batch.may_use(units[at], step) }
}

pub fn work_out_shortlist(units: [Unit], batch: Batch, limit: Limit) -> Answer {
  require every i in 1..units.size { units[i - 1].tag < units[i].tag }

  claim terminates
  claim match result {
    :found(_) => false
    :shortlisted(best) => best.is_answer_to(units, batch, limit)
    :refused(reason) => reason is :search_too_long and work_out(units, batch) is :refused(_)
  }

  // One chain past the limit shows whether there are more.
  limits = ranking.Limits {
    walk: max_walk_work,
    leads: max_leads_work,
    full_list: search_limits(batch),
  }

  var trains = ranking.best_trains(units, batch, limit + 1, limits) catch e { return :refused(e) }
  more = trains.size > limit
  spec with_next = trains
  trains.truncate(limit)
  proof the_next_shows_there_are_more(units, batch, limit, with_next, trains)

  :shortlisted(Shortlisted {
    capacities_ml: trains.map(train => capacity_ml(units, train)),
    found: Found { unit_tags: units.map(unit => unit.tag), trains },
    candidates: List.filled_by(batch.steps.size, step => candidates_for(units, batch, step)),
    more,
  })
}

fn capacity_ml(units: [Unit], train: Train) -> Int {
  claim result == ranking.capacity_of(units, chain_of(train))

  train_rules.vessels(train).sum(at => Int(units[at].max_volume_ml))
}

fn candidates_for(units: [Unit], batch: Batch, step: Size) -> List<Size> {
  claim are_candidates(units, batch, step, result)

  var candidates = List<Size>()
  for at, unit in units {
    if batch.is_candidate(unit, step) { candidates.push(at) }
  }

  candidates
}

// ## As a user sees it

pub data ShortlistStep { name: Name, volume_ml: Int, candidates: List<Tag> }
pub data ShortlistTrain { units: List<Tag>, step_units: List<Tag>, capacity_ml: Int }

pub data Shortlist {
  recipe: Tag,
  scale: Scale,
  steps: List<ShortlistStep>,
  trains: List<ShortlistTrain>,
  more: Bool,
}

pub Shortlist is Json

pub fn shortlist(recipe: Recipe, scale: Scale, best: Shortlisted) -> Shortlist {
  claim result.recipe == recipe.tag and result.scale == scale and result.more == best.more
  claim result.steps.size == recipe.steps.size and every i, step in recipe.steps {
    result.steps[i].name == step.name
      and result.steps[i].volume_ml == fit.exact_volume(step.volume_ml, scale).ceil_div(1_000_000)
      and best.candidates.get(i) is some(positions)
      and are_tags_at(best.found.unit_tags, positions, result.steps[i].candidates)
  }

  claim result.trains.size == best.found.trains.size and every i, train in best.found.trains {
    are_tags_at(best.found.unit_tags, train, result.trains[i].step_units)
      and are_tags_at(best.found.unit_tags, chain_of(train), result.trains[i].units)
      and best.capacities_ml.get(i) == result.trains[i].capacity_ml
  }

  plain = listing(recipe, scale, best.found)
  steps = List.filled_by(plain.steps.size, i => ShortlistStep {
    name: plain.steps[i].name,
    volume_ml: plain.steps[i].volume_ml,
    candidates: best.found.tags_of(best.candidates[i]),
  })

  trains = List.filled_by(plain.trains.size, i => ShortlistTrain {
    units: plain.trains[i].units,
    step_units: plain.trains[i].step_units,
    capacity_ml: best.capacities_ml[i],
  })

  Shortlist { recipe: recipe.tag, scale, steps, trains, more: best.more }
}
