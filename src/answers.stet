// Works out the answer to a question from plain values, and puts it as a user sees it.
part answers_by_tag, answers_shortlist, answers_shortlist_by_tag

import json { Json }
import ./chains
import ./choices
import ./fit { Batch, Scale }
import ./plant { Name, Recipe, Step, Tag, Unit }
import ./ranking
import ./search { TooLarge }
import ./train_rules { Train, chain_of }

// ## Working out an answer

const max_steps_in_answer = 500_000  // Its trains times the recipe's steps.
const max_tries = 100_000_000

fn search_limits(batch: Batch) -> search.Limits {
  search.Limits { trains: max_steps_in_answer / batch.steps.size, tries: max_tries }
}

// A train's numbers are positions in `unit_tags`.
pub data Found { unit_tags: List<Tag>, trains: List<Train> }

pub fn Found.tags_of(self, positions: [Size]) -> List<Tag> {
  claim are_tags_at(@unit_tags, positions, result)

  positions.map(at => @unit_tags[at])
}

spec fn Found.is_answer_to(self, units: [Unit], batch: Batch) -> Bool {
  are_tags_of(units, @unit_tags)
    and every train: Train {
      search.times_listed(@trains, train)
        == if train_rules.is_train(units, batch, train) { 1 } else { 0 }
    }
    and search.are_in_order(@trains)
}

// A refusal is kept too, since it takes the longest to reach.
pub type Answer = found(Found) | shortlisted(Shortlisted) | refused(TooLarge)
pub Answer is Json

pub fn work_out(units: [Unit], batch: Batch) -> Answer {
  // The database gives them in this order, and a tag names only one of them.
  require every i in 1..units.size { units[i - 1].tag < units[i].tag }

  claim terminates
  claim if result is :found(found) { found.is_answer_to(units, batch) }

  // The numbers are those of NOTES.md, so that a slip in a constant can't go unnoticed.
  claim match result {
    :found(found) => found.trains.size * batch.steps.size <= 500_000
    :shortlisted(_) => false
    :refused(:too_many_trains) =>
      search.has_more_trains_than(500_000 / batch.steps.size, units, batch)
    :refused(:search_too_long) => search.plain_tries(units, batch) > 100_000_000
  }

  trains = search.find_trains(units, batch, search_limits(batch)) catch e { return :refused(e) }
  :found(Found { unit_tags: units.map(unit => unit.tag), trains })
}

// ## As a user sees it

pub data ScaledStep { name: Name, volume_ml: Int }

pub data ListedTrain {
  units: List<Tag>,       // The vessels, in the order that the batch goes through them.
  step_units: List<Tag>,  // The one that each step runs in.
}

pub data Listing { recipe: Tag, scale: Scale, steps: List<ScaledStep>, trains: List<ListedTrain> }
pub Listing is Json

pub fn scaled_steps(recipe: Recipe, scale: Scale) -> List<ScaledStep> {
  claim result.size == recipe.steps.size and every i, step in recipe.steps {
    result[i].name == step.name
      and result[i].volume_ml == fit.exact_volume(step.volume_ml, scale).ceil_div(1_000_000)
  }

  recipe.steps.map(step => ScaledStep {
    name: step.name,
    volume_ml: fit.scaled_volume_ml(step.volume_ml, scale),
  })
}

fn Found.listed(self, train: Train) -> ListedTrain {
  claim @is_listed_as(train, result)

  ListedTrain { units: @tags_of(train_rules.vessels(train)), step_units: @tags_of(train) }
}

pub fn listing(recipe: Recipe, scale: Scale, found: Found) -> Listing {
  claim result.recipe == recipe.tag and result.scale == scale
  claim result.steps == scaled_steps(recipe, scale)
  claim result.trains.size == found.trains.size
    and every i in 0..found.trains.size { found.is_listed_as(found.trains[i], result.trains[i]) }

  trains = found.trains.map(train => found.listed(train))
  Listing { recipe: recipe.tag, scale, steps: scaled_steps(recipe, scale), trains }
}
