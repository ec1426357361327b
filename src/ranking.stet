// Finds the best few chains that can run a batch, without listing the rest.
part ranking_rules, ranking_guide, ranking_finalists, ranking_walk, ranking_leads, ranking_proofs

import ./chains { Chain, Reach }
import ./choices { Choices }
import ./estimates { Cost, Estimate, total }
import ./fit { Batch }
import ./plant { Unit }
import ./search { TooLarge }
import ./shortages
import ./tolls { Beginning, Fitter }
import ./train_rules { Train, chain_of, is_train }

// A chain costs this for each vessel, plus its capacity. No chain has this much capacity, so fewer
// vessels always cost less.
const vessel_price = 1_000_000_000_000
const max_price = vessel_price + 1_000_000_000

pub data Limits {
  walk: Size,                // The work that a walk may take. A try at a unit is about one.
  leads: Size,               // The same, for following leads.
  full_list: search.Limits,  // For listing every train, if those both give up.
}

// Returns a train for each of the `count` best chains, best first. It fails rather than return any
// that might not be the best.
pub fn best_trains(units: [Unit], batch: Batch, count: Size, limits: Limits) -> List<Train> {
  require count >= 1
  claim terminates
  claim if succeeds { are_the_best(units, batch, count, result) }

  // It only gives up where the full list would be refused too, and never for too many trains.
  claim if fails {
    fails :search_too_long and not (search.find_trains(units, batch, limits.full_list) returns _)
  }

  choices = Choices(units, batch)
  if shortages.is_short(choices) { return [] }

  guide = Guide(choices, units.map(unit => vessel_price + unit.max_volume_ml))
  var finalists = Finalists { room: count }
  find_finalists(guide, edit finalists, limits) catch _ {
    // The full list's search finds different plants hard, and the shortlist has to answer wherever
    // the full list does.
    trains = search.find_trains(units, batch, limits.full_list) catch _ {
      fail TooLarge.search_too_long
    }

    finalists.offer_all(guide, trains)
  }

  best = finalists.best.map(finalist => chains.latest_train(guide.choices.usable, finalist.chain))
  proof finalists_are_the_best(units, batch, guide, finalists, best)
  best
}

// A short walk settles most questions, and following leads settles most of the rest. A full walk
// may still do better where leads are costly or tolls don't help.
fn find_finalists(guide: Guide, edit finalists: Finalists, limits: Limits) {
  proved require guide.is_sound()
    and guide.has_no_price_over(max_price)
    and finalists.are_sound(guide)
  claim terminates
  claim finalists.are_sound(guide) and finalists.room == old finalists.room
  claim if succeeds { finalists.account_for_all(guide) }

  // The first walk gets about as long as the leads would take at best, which grows with the plant.
  first_walk = min(max(least_work_for_leads(guide.choices), limits.walk / 20), limits.walk)
  search_by_walking(guide, edit finalists, first_walk) catch _ {
    search_by_leads(guide, edit finalists, limits.leads) catch e {
      if first_walk == limits.walk { fail e }
      search_by_walking(guide, edit finalists, limits.walk)
    }
  }
}
