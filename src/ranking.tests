import random
import ./plant { Capability, Millilitres, Step, Tag }

const generous = Limits {
  walk: 10_000_000,
  leads: 10_000_000,
  full_list: search.Limits { trains: 100_000, tries: 10_000_000 },
}

const no_full_list = Limits { ..generous, full_list: search.Limits { trains: 0, tries: 0 } }
const only_walking = Limits { ..no_full_list, leads: 0 }
const only_leads = Limits { ..no_full_list, walk: 0, leads: 200_000_000 }

fn tag_at(at: Size) -> Tag { Tag.of("U{at.zero_pad(3)}") else panic("that's a tag") }

// Each letter is a capability.
fn capabilities_in(letters: Str) -> List<Capability> {
  letters.char_list().map(letter => Capability.of("{letter}") else panic("that's a capability"))
}

// Each unit has a pipe to every other, and is given as its capabilities and its capacity.
fn piped_together(units: [(Text, Millilitres)]) -> List<Unit> {
  tags = List.filled_by(units.size, tag_at)
  List.filled_by(units.size, at => Unit {
    tag: tags[at],
    capabilities: capabilities_in(units[at].0),
    min_volume_ml: 0,
    max_volume_ml: units[at].1,
    connections: tags.filter(other => other != tags[at]),
  })
}

fn remove_pipe(edit units: List<Unit>, a: Size, b: Size) {
  units[a].connections.retain(tag => tag != tag_at(b))
  units[b].connections.retain(tag => tag != tag_at(a))
}

// Twenty units for each of the capabilities a to e.
fn five_stages(capacity_ml: fn(Int) -> Millilitres) -> List<Unit> {
  piped_together(
    List.filled_by(100, at => (Text("abcde"[at / 20..at / 20 + 1]), capacity_ml(at % 20)))
  )
}

fn needing(letters: Str) -> Batch {
  steps = capabilities_in(letters)
    .map(need => Step { name: "A step", capabilities: [need], volume_ml: 1 })
  Batch { steps, scale: 1 }
}

test "one vessel fewer beats any capacity, and tags only break a tie" {
  units = piped_together([("b", 2), ("a", 1), ("b", 1), ("ab", 1_000_000_000), ("b", 1)])
  expect best_trains(units, needing("ab"), 5, no_full_list)
    == [[3, 3], [1, 2], [1, 4], [1, 0], [1, 3]]
}

test "millions of chains that tie in all but their tags aren't walked" {
  best = best_trains(five_stages(_ => 1000), needing("aabbccddee"), 101, Limits {
    ..only_walking,
    walk: 100_000,
  })

  expect best.size == 101
  for i, train in best {
    expect train_rules.vessels(train) == [0, 20, 40, 60 + i / 20, 80 + i % 20]
  }
}

test "long chains aren't walked while there are enough short ones" {
  units = piped_together(List.filled_by(150, at => (Text("a"), Millilitres(150 - at))))
  best =
    best_trains(units, needing("a".repeat(100)), 101, Limits { ..only_walking, walk: 2_000_000 })
  expect best.size == 101
  for i, train in best { expect train_rules.vessels(train) == [149 - i] }
}

test "a recipe that keeps coming back to the same kinds of unit isn't walked either" {
  units = five_stages(n => (20 - n) * 1000)
  best =
    best_trains(units, needing("abcde".repeat(5)), 101, Limits { ..only_walking, walk: 10_000_000 })

  // The five smallest of each kind can come in any order.
  expect best.size == 101 and best[0] == List.filled_by(25, step => step % 5 * 20 + 15 + step / 5)
  for train in best {
    expect train.sum(at => Int(units[at].max_volume_ml)) == 75_000
  }
}

test "a search that gives up falls back on the full list, and is only refused if that is" {
  (units, batch) = (piped_together([("a", 2), ("a", 1)]), needing("aa"))
  exactly = search.Limits { trains: 4, tries: 6 }
  expect best_trains(units, batch, 3, Limits { walk: 0, leads: 0, full_list: exactly })
    == [[1, 1], [0, 0], [0, 1]]
  for full_list in [search.Limits { ..exactly, trains: 3 }, search.Limits { ..exactly, tries: 5 }] {
    expect best_trains(units, batch, 3, Limits {
      walk: 0,
      leads: 0,
      full_list,
    }) fails :search_too_long
  }
}

// ## Against the full list
// It's ranked by the words of NOTES.md.

fn transfers_of(train: Train) -> List<Int> {
  List.filled_by(train.size - 1, i => i + 1).filter(step => train[step] != train[step - 1])
}

fn model_best(units: [Unit], batch: Batch) -> List<Train> {
  var latest = Map<Chain, Train>()
  for train in search.find_trains(units, batch, generous.full_list) {
    var chain = copy train
    chain.dedup()
    if transfers_of(train) >= transfers_of(latest.get(chain) else train) { latest[chain] = train }
  }

  latest.keys()
    .sorted_by(
      chain => (
        chain.size,
        chain.sum(at => units[at].max_volume_ml),
        chain.map(at => units[at].tag),
      )
    )
    .map(chain => latest[chain])
}

// Generated values lean toward the plain and the tiny, so these are drawn evenly from a seed.
fn drawn_plant(edit rng: random.Rng) -> List<Unit> {
  kinds: List<Text> = ["a", "b", "c", "a", "b", "ab", "bc", "ac", "abc"]
  var units =
    piped_together(List.filled_by(1 + rng.below(8), _ => (kinds[rng.below(9)], 1 + rng.below(4))))
  for _ in 0..rng.below(20) {
    remove_pipe(edit units, rng.below(units.size), rng.below(units.size))
  }

  units
}

test "the best trains are those at the top of the ranked full list, whenever the search gives up" (
  seed: u64,
) {
  var rng = random.new(seed)
  for _ in 0..20 {
    units = drawn_plant(edit rng)
    var batch =
      needing(List.filled_by(1 + rng.below(7), _ => ["a", "b", "c"][rng.below(3)]).join(""))
    if rng.below(4) == 0 { batch.narrowing.avoided.add(tag_at(rng.below(units.size))) }
    if rng.below(4) == 0 {
      batch.narrowing.pins[rng.below(batch.steps.size)] = tag_at(rng.below(units.size))
    }

    ranked = model_best(units, batch)
    for count in [1, 2 + rng.below(10), 101] {
      meager = Limits { ..generous, walk: rng.below(300), leads: rng.below(10_000) }
      for limits in [only_walking, only_leads, meager] {
        expect best_trains(units, batch, count, limits) == ranked.first_items(count)
      }
    }
  }
}

// ## An ordinary plant with one change

type Change = pin | larger_step | new_unit | second_capability | missing_pipes | isolated_unit

// The smallest units of each kind are those that the best chains want.
fn small_unit(edit rng: random.Rng, kind: Int, among: Int) -> Size {
  kind % 5 * 20 + 19 - rng.below(among)
}

fn Change.apply(self, edit units: List<Unit>, edit batch: Batch, edit rng: random.Rng) {
  (step, kind) = (rng.below(batch.steps.size), rng.below(5))
  two_kinds = [kind, (kind + 1 + rng.below(4)) % 5].map(at => units[at * 20].capabilities[0])
  match self {
    :pin => batch.narrowing.pins[step] = tag_at(small_unit(edit rng, step, 20))
    :larger_step => batch.steps[step].volume_ml = 1 + rng.below(20_000)
    :new_unit => {
      connections = units.map(unit => unit.tag)
      for edit unit in units { unit.connections.push(tag_at(100)) }

      units.push(Unit {
        tag: tag_at(100),
        capabilities: two_kinds,
        min_volume_ml: 0,
        max_volume_ml: [1 + rng.below(25_000), 1000 * (1 + rng.below(25))][rng.below(2)],
        connections,
      })
    }
    :second_capability => units[small_unit(edit rng, kind, 20)].capabilities = two_kinds
    :missing_pipes => for _ in 0..1 + rng.below(6) {
      from = rng.below(5)
      remove_pipe(edit units, small_unit(edit rng, from, 4), small_unit(edit rng, from + 1, 4))
    }
    :isolated_unit => {
      (unit, neighbors) = (small_unit(edit rng, kind, 4), (kind + [1, 4][rng.below(2)]) % 5)
      for n in 0..3 + rng.below(3) { remove_pipe(edit units, unit, neighbors * 20 + 19 - n) }
    }
  }
}

// The claims say that an answer is the best, so this is about getting one at all. The work that it
// allows takes under a second.
test "an ordinary plant with any one change gets its best trains, for a recipe of any length" (
  seed: u64,
) {
  set_time_limit(2m)
  var rng = random.new(seed)
  change = Change.all[rng.below(Change.all.size)]
  var units = five_stages(n => (20 - n) * 1000)
  var batch = needing("abcde".repeat(20)[..10 + rng.below([21, 91][rng.below(2)])])
  change.apply(edit units, edit batch, edit rng)
  expect best_trains(units, batch, 11, only_leads).size == 11
}

test "leads end where the pipes leave too few filters within reach, though there are enough" {
  var units = piped_together(List.filled_by(24, at => (Text(if at < 4 { "f" } else { "m" }), 1)))
  for mixer in 4..24 {
    for filter in 2..4 { remove_pipe(edit units, mixer, filter) }
  }

  expect best_trains(units, needing("mmmfmmmfmmmfm"), 2, only_leads).is_empty()
}

test "a full walk still answers after the first walk and the leads have given up" {
  units = five_stages(n => (20 - n) * 1000)
  var batch = needing("abcde".repeat(3)[..12])
  batch.narrowing.pins[0] = tag_at(0)
  limits = Limits { ..no_full_list, walk: 20_000_000, leads: 100_000 }
  expect best_trains(units, batch, 101, Limits { ..limits, walk: 1_000_000 }) fails :search_too_long
  expect best_trains(units, batch, 101, limits) == best_trains(units, batch, 101, only_leads)
}

// ## Shortages

// No unit both mixes and filters, so each filtering needs a filter of its own. The filters differ
// in their ranges, and some also heat, so the steps that compete needn't have the same candidates.
test "a recipe that needs more filters than are free has no trains, however many ways it can mix" (
  seed: u64,
) {
  set_time_limit(2m)
  var rng = random.new(seed)
  (free, avoided) = (2 + rng.below(18), rng.below(3))
  kinds: List<Text> = ["f", "f", "fh"]
  var units = piped_together(
    List.filled_by(free + avoided, _ => (kinds[rng.below(3)], Millilitres(3 + rng.below(2))))
      + List.filled_by(25 + rng.below(20), _ => (Text("m"), Millilitres(4 + rng.below(9))))
      + [("h", 4)]
  )
  for edit unit in units[..free] { unit.min_volume_ml = 1 + rng.below(2) }

  for _ in 0..rng.below(20) {
    remove_pipe(edit units, rng.below(units.size), rng.below(units.size))
  }

  rounds: List<Text> = ["mf", "mmf", "mmmf", "mff", "mfh", "mhf"]
  var batch = needing(List.filled_by(free + 1 + rng.below(2), _ => rounds[rng.below(6)]).join(""))
  for edit step in batch.steps { step.volume_ml = 1 + rng.below(4) }

  for at in free..free + avoided { batch.narrowing.avoided.add(tag_at(at)) }

  expect best_trains(units, batch, 2, no_full_list).is_empty()
}
