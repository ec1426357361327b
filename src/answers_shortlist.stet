// The answer to a question that only wants the best few trains.
part of answers

// ## Working it out

const max_ranking_work = 200_000_000

pub type Limit = Int where 1 <= it <= 100

pub data Shortlisted {
  found: Found,
  capacities_ml: List<Int>,      // For each train.
  candidates: List<List<Size>>,  // For each step, as positions in `found.unit_tags`.
  more: Bool,
}

pub fn work_out_shortlist(units: [Unit], batch: Batch, limit: Limit) -> Answer {
  require every i in 1..units.size { units[i - 1].tag < units[i].tag }

  // One chain past the limit shows whether there are more.
  limits = ranking.Limits { work: max_ranking_work, full_list: search_limits(batch) }
  var trains = ranking.best_trains(units, batch, limit + 1, limits) catch e { return :refused(e) }
  more = trains.size > limit
  trains.truncate(limit)

  :shortlisted(Shortlisted {
    capacities_ml: trains.map(
      train => search.vessels(train).sum(at => Int(units[at].max_volume_ml))
    ),
    found: Found { unit_tags: units.map(unit => unit.tag), trains },
    candidates: List.filled_by(batch.steps.size, step => candidates_for(units, batch, step)),
    more,
  })
}

fn candidates_for(units: [Unit], batch: Batch, step: Size) -> List<Size> {
  var candidates = List<Size>()
  for at, unit in units {
    if batch.is_candidate(unit, step) { candidates.push(at) }
  }

  candidates
}

// ## As a user sees it

pub data ShortlistStep { name: Name, volume_ml: Int, candidates: List<Tag> }
pub data ShortlistTrain { units: List<Tag>, step_units: List<Tag>, capacity_ml: Int }

pub data Shortlist {
  recipe: Tag,
  scale: Scale,
  steps: List<ShortlistStep>,
  trains: List<ShortlistTrain>,
  more: Bool,
}

pub Shortlist is Json

pub fn shortlist(recipe: Recipe, scale: Scale, best: Shortlisted) -> Shortlist {
  plain = listing(recipe, scale, best.found)
  steps = List.filled_by(plain.steps.size, i => ShortlistStep {
    name: plain.steps[i].name,
    volume_ml: plain.steps[i].volume_ml,
    candidates: best.found.tags_of(best.candidates[i]),
  })

  trains = List.filled_by(plain.trains.size, i => ShortlistTrain {
    units: plain.trains[i].units,
    step_units: plain.trains[i].step_units,
    capacity_ml: best.capacities_ml[i],
  })

  Shortlist { recipe: recipe.tag, scale, steps, trains, more: best.more }
}
