// Keeps the answer to each question, until a change makes it out of date.
import json { Json }
import server/cached
import server/db { Tx }
import ./access { Plant }
import ./answers { Answer, Limit }
import ./fit { Batch, Narrowing, Scale }
import ./plant { Recipe }
import ./units

pub type Wanted = every_train | best(Limit)

// The question holds the whole recipe, and not just its tag. So once a recipe is edited, nobody can
// ask what its old answers answered, and other recipes keep theirs.
//
// In the same way, its narrowing avoids the units that are out of service. Nothing is written when
// an outage begins or ends, so nothing could drop an answer that read the outages itself.
//
// Both kinds of list share one cache, so that one call drops them all.
pub data Question { recipe: Recipe, scale: Scale, narrowing: Narrowing, wanted: Wanted }
pub Question is Json

Question is cached.Question<Plant> {
  name = "trains"  // Copies of other builds drop the answers by this name, so it can't change.
  ttl = 1h
  ends_at_changes = false  // Only `drop_answers` ends them early.

  fn answer(self, plant: Plant, edit tx: Tx) -> Answer {
    batch = Batch { steps: @recipe.steps, scale: @scale, narrowing: @narrowing }
    all_units = units.load_all(edit tx, plant)
    match @wanted {
      :every_train => answers.work_out(all_units, batch)
      :best(limit) => answers.work_out_shortlist(all_units, batch, limit)
    }
  }
}

// The cache keeps both as JSON, so nothing may be lost in writing them.
pub proof fn different_questions_have_different_keys(a: Question, b: Question) {
  claim if json.encode(a) == json.encode(b) {
    json.try_decode<Question>(json.encode(a)) == a and a == b
  }
}

pub proof fn a_kept_answer_reads_back(answer: Answer) {
  claim json.try_decode<Answer>(json.encode(answer)) == answer
}

// Works the answer out if it isn't kept.
pub fn answer_to(edit tx: Tx, plant: Plant, question: Question) -> Answer {
  cached.get(edit tx, plant, question)
}

// Drops every answer when `tx` commits, on every copy of the server. A change to a unit touches
// them all, since it can also make new trains for an answer that never named that unit.
pub fn drop_answers(edit tx: Tx, plant: Plant) {
  claim any cached.forget<Question, Plant>(_, owner) returned _ { owner == plant }

  cached.forget<Question, Plant>(edit tx, plant)
}
