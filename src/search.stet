// Finds every train of units that can run a scaled recipe.
import ./fit { Scale }
import ./plant { Step, Unit }

// The unit that each step is given, as a position in the list of units.
pub type Train = List<Size>

// Trains can be exponentially many, and so can the dead ends on the way to them.
pub data Limits {
  trains: Int,
  tries: Int,  // How many times a unit may be considered for a step.
}

pub type TooLarge = too_many_trains | search_too_long

// Returns the trains in order of their first step's unit, then their second's, and so on. It fails
// rather than leave any out.
pub fn find_trains(units: [Unit], steps: [Step], scale: Scale, limits: Limits) -> List<Train> {
  moves = List.filled_by(units.size, from => moves_from(units, from))
  choices = Choices {
    starts: List.filled_by(units.size, unit => unit),
    usable: usable_units(units, steps, scale, moves),
    moves,
  }

  var search = Search { is_visited: List.filled(units.size, false), left: limits }
  search.extend(choices)
  take search.found
}

type Choices {
  starts: List<Size>,
  moves: List<List<Size>>,   // For each unit, where a batch that's in it can be for the next step.
  usable: List<List<Bool>>,  // For each step, whether each unit is worth trying.
}

// A batch can stay where it is, or go through a pipe.
fn moves_from(units: [Unit], from: Size) -> List<Size> {
  piped = Set.of(units[from].connections)
  var moves = List<Size>()
  for to, unit in units {
    if to == from or piped.has(unit.tag) { moves.push(to) }
  }

  moves
}

// Works back from the last step, and keeps a unit only if it can run its step and leads on to one
// that was kept for the next. So the search only meets a dead end where it would have to go back
// to a unit that it has left.
fn usable_units(
  units: [Unit],
  steps: [Step],
  scale: Scale,
  moves: [List<Size>],
) -> List<List<Bool>> {
  var usable = List.filled(steps.size, List<Bool>())
  for step in reverse 0..steps.size {
    usable[step] = List.filled_by(units.size, unit => {
      (step + 1 == steps.size or moves[unit].any(next => usable[step + 1][next]))
        and fit.can_run(units[unit], steps[step], scale)
    })
  }

  usable
}

type Search {
  path: Train = [],        // The units of the steps that have one so far.
  is_visited: List<Bool>,  // For each unit, whether it's in the path.
  found: List<Train> = [],
  left: Limits,
}

// Finds each train that begins with the path.
fn Search.extend(edit self, choices: Choices) {
  step = @path.size
  if step == choices.usable.size {
    if @left.trains < 1 { fail TooLarge.too_many_trains }
    @left.trains -= 1
    @found.push(copy @path)
    return
  }

  current = @path.last()
  candidates = if current is some(unit) { choices.moves[unit] } else { choices.starts }
  if @left.tries < candidates.size { fail TooLarge.search_too_long }
  @left.tries -= candidates.size

  for unit in candidates {
    stays = current == unit
    if not choices.usable[step][unit] or (@is_visited[unit] and not stays) { continue }

    @path.push(unit)
    @is_visited[unit] = true
    @extend(choices)
    @is_visited[unit] = stays
    @path.truncate(step)
  }
}
