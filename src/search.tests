import ./fit { Narrowing, Scale }
import ./plant { Capabilities, Capability, Step, Tag }

const generous = Limits { trains: 10_000, tries: 1_000_000 }

fn vessel(tag: Tag, capabilities: Capabilities, connections: List<Tag>) -> Unit {
  Unit { tag, capabilities, min_volume_ml: 1, max_volume_ml: 100, connections }
}

fn needing(needs: [Capability], narrowing: Narrowing = Narrowing {}) -> Batch {
  steps = needs.map(need => Step { name: "A step", capabilities: [need], volume_ml: 10 })
  Batch { steps, scale: 1, narrowing }
}

// Each train as its steps' tags, as in "AAB".
fn spelled(units: [Unit], needs: [Capability], narrowing: Narrowing = Narrowing {}) -> List<Text> {
  find_trains(units, needing(needs, narrowing), generous)
    .map(train => train.map(at => Text(units[at].tag)).join(""))
}

// Units that can all heat, each with a pipe to every other.
fn heaters(count: Size) -> List<Unit> {
  tags = List.filled_by(count, i => Tag.of("U{i}") else panic("that's a tag"))
  tags.map(tag => vessel(tag, ["heat"], tags.filter(other => other != tag)))
}

test "a batch stays in its unit or goes through one pipe" {
  units = [
    vessel("A", ["heat"], ["B"]),
    vessel("B", ["heat"], ["A", "C"]),
    vessel("C", ["dry"], ["B"]),
  ]
  expect spelled(units, ["heat", "heat"]) == ["AA", "AB", "BA", "BB"]
  expect spelled(units, ["heat", "dry"]) == ["BC"]
  expect spelled(units, ["heat", "heat", "dry"]) == ["ABC", "BBC"]
  expect spelled(units, ["chill"]).is_empty()
  expect spelled([], ["heat"]).is_empty()
}

test "a batch never goes back to a unit that it has left" {
  units = [
    vessel("A", ["heat"], ["F"]),
    vessel("B", ["heat"], ["F"]),
    vessel("F", ["filter"], ["A", "B"]),
  ]
  expect spelled(units, ["heat", "filter", "heat"]) == ["AFB", "BFA"]
  expect spelled(units, ["heat", "heat", "filter", "filter", "heat"]) == ["AAFFB", "BBFFA"]
  expect spelled(units, ["filter", "heat", "filter"]).is_empty()
}

test "an answer may reach the limit on trains, and one more is refused" {
  (units, batch) = (heaters(3), needing(["heat", "heat"]))
  expect find_trains(units, batch, Limits { ..generous, trains: 9 }).size == 9
  expect find_trains(units, batch, Limits { ..generous, trains: 8 }) fails :too_many_trains
}

test "a search may use its last try, and is given up if it needs one more" {
  // It tries three units for the first step, and three after each of those.
  (units, batch) = (heaters(3), needing(["heat", "heat"]))
  expect find_trains(units, batch, Limits { ..generous, tries: 12 }).size == 9
  expect find_trains(units, batch, Limits { ..generous, tries: 11 }) fails :search_too_long
}

test "a step that no unit can run is noticed without walking the plant" {
  batch = needing(List.filled(20, "heat") + ["chill"])
  expect find_trains(heaters(30), batch, Limits { ..generous, tries: 30 }).is_empty()
}

test "a search that only meets dead ends is given up, and isn't taken for one with no trains" {
  var units = heaters(30)
  for edit unit in units[..2] { unit.capabilities = ["charge"] }

  // It would take three units that can charge.
  batch = needing(["charge"] + List.filled(20, "heat") + ["charge", "heat", "charge"])
  expect find_trains(units, batch, generous) fails :search_too_long
}

test "a batch stays in a unit until the last step that needs it, and may then move on" {
  units = [
    vessel("A", ["heat"], ["B", "R"]),
    vessel("B", ["heat"], ["A", "R"]),
    vessel("R", ["heat", "vacuum"], ["A", "B"]),
  ]
  expect spelled(units, ["vacuum", "heat", "vacuum", "heat"]) == ["RRRA", "RRRB", "RRRR"]
  expect spelled(units, ["heat", "heat", "vacuum"])
    == ["AAR", "ABR", "ARR", "BAR", "BBR", "BRR", "RRR"]
}

test "a narrowing leaves out avoided units, and holds a pinned step to its unit" {
  units = [
    vessel("A", ["heat"], ["B"]),
    vessel("B", ["heat"], ["A", "C"]),
    vessel("C", ["dry"], ["B"]),
  ]
  expect spelled(units, ["heat", "heat"], Narrowing { avoided: Set.of(["A"]) }) == ["BB"]
  expect spelled(units, ["heat", "heat"], Narrowing { pins: Map.of_pairs([(1, "A")]) })
    == ["AA", "BA"]
  expect spelled(units, ["heat", "heat"], Narrowing { pins: Map.of_pairs([(1, "C")]) }).is_empty()
}

test "the limit on trains counts only those that a narrowing leaves" {
  batch = needing(["heat", "heat"], Narrowing { avoided: Set.of(["U0"]) })
  expect find_trains(heaters(3), batch, Limits { ..generous, trains: 4 }).size == 4
}

// ## Against a model
// It's written from SPEC.md's words, and tries every way to give each step a unit.

type Small = Int where 0 <= it <= 3
type UnitIndex = Int where 0 <= it < 5
type Tenths = Int where 1 <= it <= 15

data ModelUnit { heats: Bool, stirs: Bool, least: Small, spare: Small, pipes: [Bool; 5] }
data ModelStep { heats: Bool, stirs: Bool, extra_ml: Small }
type ModelUnits = List<ModelUnit> where it.size <= 5
type ModelSteps = List<ModelStep> where 1 <= it.size <= 4

fn are_piped(units: [ModelUnit], a: Int, b: Int) -> Bool {
  a != b and (units[a].pipes[b] or units[b].pipes[a])
}

fn model_allows(units: [ModelUnit], steps: [ModelStep], tenths: Tenths, given: [Size]) -> Bool {
  for i, step in steps {
    unit = units[given[i]]
    volume = ((1 + step.extra_ml) * tenths + 9) / 10
    if (step.heats and not unit.heats) or (step.stirs and not unit.stirs) { return false }
    if volume < unit.least or volume > unit.least + 2 * unit.spare { return false }
  }

  var chain = copy given
  chain.dedup()
  for i in 1..chain.size {
    if not are_piped(units, chain[i - 1], chain[i]) { return false }
  }

  Set.of(chain).size == chain.size
}

fn model_trains(units: [ModelUnit], steps: [ModelStep], tenths: Tenths) -> List<Train> {
  var ways: List<Train> = [[]]
  for _ in steps {
    ways = ways.flat_map(way => List.filled_by(units.size, unit => way + [unit]))
  }

  ways.filter(way => model_allows(units, steps, tenths, way))
}

fn capabilities(heats: Bool, stirs: Bool) -> Capabilities {
  if heats and stirs {
    ["heat", "stir"]
  } else if heats {
    ["heat"]
  } else if stirs {
    ["stir"]
  } else {
    []
  }
}

test "the search finds just what trying everything does" (
  units: ModelUnits,
  steps: ModelSteps,
  tenths: Tenths,
  is_avoided: [Bool; 5],
  pins: [UnitIndex?; 4],
) {
  tags: List<Tag> = ["A", "B", "C", "D", "E"]
  var real_units = List<Unit>()
  for i, unit in units {
    var connections = List<Tag>()
    for j in 0..units.size {
      if are_piped(units, i, j) { connections.push(tags[j]) }
    }

    real_units.push(Unit {
      tag: tags[i],
      capabilities: capabilities(unit.heats, unit.stirs),
      min_volume_ml: unit.least,
      max_volume_ml: unit.least + 2 * unit.spare,
      connections,
    })
  }

  real_steps = steps.map(step => Step {
    name: "A step",
    capabilities: capabilities(step.heats, step.stirs),
    volume_ml: 1 + step.extra_ml,
  })

  scale = Scale.of(fit.Factor.units(tenths * 100_000)) else panic("that's a scale")
  var batch = Batch { steps: real_steps, scale }
  var trains = model_trains(units, steps, tenths)
  expect find_trains(real_units, batch, generous) == trains

  // It's compared again as each unit is avoided and each step is pinned, since few trains last.
  for unit, tag in tags {
    if not is_avoided[unit] { continue }
    batch.narrowing.avoided.add(tag)
    trains.retain(train => not train.has(unit))
    expect find_trains(real_units, batch, generous) == trains
  }

  for step in 0..steps.size {
    unit = pins[step] else continue
    batch.narrowing.pins[step] = tags[unit]
    trains.retain(train => train[step] == unit)
    expect find_trains(real_units, batch, generous) == trains
  }
}
