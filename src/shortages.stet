// Tells when a recipe needs more separate vessels of one kind than there are. A search would only
// learn that by trying every way to run the other steps.
import ./choices { Choices }
import ./estimates { Estimate }
import ./train_rules { Train, chain_of }

// It may miss a shortage, but never reports one that isn't there.
pub fn is_short(choices: Choices) -> Bool {
  proved require choices.is_well_formed() and choices.usable.size >= 1
  claim terminates
  claim if result {
    every train: Train { not choices.completes([], train) }
  }

  scarce = propose_scarce_units(choices) else return false

  // With these prices and tolls, a route costs its visits to those units, less how many there are.
  // A train costs nothing, so there's none if every route costs more.
  prices = List.filled(choices.starts.size, 0)
  tolls = List.filled_by(prices.size, unit => Size(if scarce.has(unit) { 1 } else { 0 }))
  estimate = Estimate.with_tolls(choices, prices, tolls)
  rebate = -estimate.spent_on([])
  choices.starts.all(unit => if estimate.left_from(unit, [0]) is some(left) {
    left > rebate
  } else {
    true
  })
}

// A step that has too few usable units to be sure of getting one to itself.
data Need {
  step: Size,
  units: List<Size>,
  end: Size,  // No vessel that runs this step can keep the batch for the step here.
}

fn Need.is_apart_from(self, other: Need) -> Bool { @end <= other.step or other.end <= @step }

fn needs_of(choices: Choices) -> List<Need> {
  var needs = List<Need>()
  for step, row in choices.usable {
    units = choices.starts.filter(unit => row[unit])
    if units.size >= choices.usable.size { continue }
    run = choices.usable[step..]
    longest = units.map(unit => run.find_where(later => not later[unit]) else run.size).max()
    needs.push(Need { step, units, end: step + (longest else 1) })
  }

  needs
}

// Looks for some steps, no two of which can share a vessel, that have too few units among them.
fn propose_scarce_units(choices: Choices) -> Set<Size>? {
  needs = needs_of(choices)
  for kind in needs {
    // Of two steps that could share a vessel, only one counts. So each kind gets a turn in which
    // its own steps come first.
    is_of_kind = choices.usable[kind.step]
    var matching = Matching {}
    for need in needs.sorted_by(need => need.units.count(unit => not is_of_kind[unit])) {
      if not matching.needs.all(other => need.is_apart_from(other)) { continue }
      if matching.add(need) is some(scarce) { return scarce }
    }
  }

  none
}

// Gives each need a unit of its own.
type Matching {
  needs: List<Need> = [],
  holders: Map<Size, Size> = Map(),  // For each unit that's taken, a position in `needs`.
}

// If there's no unit for it, even by moving others, returns those that they compete for.
fn Matching.add(edit self, take need: Need) -> Set<Size>? {
  @needs.push(need)
  var tried = Set<Size>()
  if find_unit(@needs, @needs.size - 1, edit @holders, edit tried, @needs.size) { return none }
  tried
}

// Takes a free unit, or else one whose holder can find another. Each move is by a different need.
fn find_unit(
  needs: [Need],
  at: Size,
  edit holders: Map<Size, Size>,
  edit tried: Set<Size>,
  moves_left: Size,
) -> Bool {
  decreases moves_left
  claim terminates

  if moves_left == 0 { return false }
  if needs[at].units.first_where(unit => not holders.has(unit)) is some(free) {
    holders[free] = at
    return true
  }

  for unit in needs[at].units {
    if tried.has(unit) { continue }
    tried.add(unit)

    // allow(deep-input): it goes one level deeper for each need, and each is a step.
    if find_unit(needs, holders[unit], edit holders, edit tried, moves_left - 1) {
      holders[unit] = at
      return true
    }
  }

  false
}
