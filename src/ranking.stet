// Finds the best few chains that can run a batch, without listing the rest.
part ranking_rules, ranking_guide, ranking_finalists, ranking_walk, ranking_leads, ranking_proofs

import ./chains { Chain, Reach }
import ./choices { Choices }
import ./estimates { Cost, Estimate, total }
import ./fit { Batch }
import ./plant { Unit }
import ./search { TooLarge }
import ./shortages
import ./tolls { Beginning, Tuner }
import ./train_rules { Train, chain_of, is_train }

// A chain costs this for each vessel, plus its capacity. No chain has this much capacity, so fewer
// vessels always cost less.
const vessel_price = 1_000_000_000_000
const max_price = vessel_price + 1_000_000_000

pub data Limits {
  walk: Size,                // The work that a walk may take. A try at a unit is about one.
  leads: Size,               // The same, for following leads.
  full_list: search.Limits,  // For listing every train, if those both give up.
}

// Returns a train for each of the `count` best chains, best first. It fails rather than return any
// that might not be the best.
pub fn best_trains(units: [Unit], batch: Batch, count: Size, limits: Limits) -> List<Train> {
  require count >= 1
  claim terminates
  claim if succeeds { are_the_best(units, batch, count, result) }

  // It only gives up where the full list would be refused too, and never for too many trains.
  claim if fails {
    fails :search_too_long and not (search.find_trains(units, batch, limits.full_list) returns _)
  }

  // A search would only find that a kind of unit is short by trying every way to run the rest.
  choices = Choices(units, batch)
  if shortages.is_short(choices) { return [] }

  guide = Guide(choices, units.map(unit => vessel_price + unit.max_volume_ml))
  var finalists = Finalists { room: count }

  // Each attempt either settles the finalists or gives up. A short walk settles most questions, and
  // following leads most of the rest. A full walk may still do better where leads are costly or
  // tolls don't help. The full list's search finds different plants hard, and the shortlist has to
  // answer wherever that does.
  short_walk = work_for_a_short_walk(guide.choices, limits)
  is_settled = try_walking(guide, edit finalists, short_walk)
    or try_leads(guide, edit finalists, limits.leads)
    or (short_walk < limits.walk and try_walking(guide, edit finalists, limits.walk))
    or try_listing_all(units, batch, guide, edit finalists, limits.full_list)
  if not is_settled { fail TooLarge.search_too_long }

  best = finalists.best.map(finalist => chains.latest_train(guide.choices.usable, finalist.chain))
  proof finalists_are_the_best(units, batch, guide, finalists, best)
  best
}

// It gets about as long as the leads would take at best, which grows with the plant. On a small
// plant that's too little for questions that a walk settles in a moment, so it gets at least a
// twentieth of a full walk, which adds little if it's wasted.
fn work_for_a_short_walk(choices: Choices, limits: Limits) -> Size {
  min(max(least_work_for_leads(choices), limits.walk / 20), limits.walk)
}

fn try_listing_all(
  units: [Unit],
  batch: Batch,
  guide: Guide,
  edit finalists: Finalists,
  limits: search.Limits,
) -> Bool {
  proved require guide.is_sound() and guide.is_for(units, batch) and finalists.are_sound(guide)
  claim terminates
  claim finalists.are_sound(guide) and finalists.room == old finalists.room
  claim if result { finalists.account_for_all(guide) }
  claim result == (search.find_trains(units, batch, limits) returns _)

  trains = search.find_trains(units, batch, limits) catch _ { return false }
  finalists.offer_all(guide, trains)
  true
}
