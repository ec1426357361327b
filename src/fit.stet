// Whether one unit can run one step of a scaled recipe.
import ./plant { Step, StepVolume, Steps, Tag, Unit }

// A scale is exact, since a float would round 100 mL times 1.1 up to 111.
pub type Factor = Decimal(6)
pub type Scale = Factor where 0 < it <= 1_000_000

const million = 1_000_000

// The step's volume in millionths of a millilitre, before any rounding.
pub spec fn exact_volume(volume_ml: StepVolume, scale: Scale) -> Int { volume_ml * scale.units }

// Rules 1 and 2 of NOTES.md.
pub spec fn suits(unit: Unit, step: Step, scale: Scale) -> Bool {
  volume_ml = exact_volume(step.volume_ml, scale).ceil_div(million)
  unit.min_volume_ml <= volume_ml <= unit.max_volume_ml
    and every needed in step.capabilities { unit.capabilities.has(needed) }
}

pub fn scaled_volume_ml(volume_ml: StepVolume, scale: Scale) -> Int {
  claim (result - 1) * million < exact_volume(volume_ml, scale) <= result * million

  // The claim above counts in the scale's own units, so this ties those to a whole scale.
  claim if scale == 1 { result == volume_ml }

  // However small the scale, no step is rounded away to nothing.
  claim result >= 1

  volume_ml.mul_div(scale.units, million, :ceiling) else never
}

pub fn can_run(unit: Unit, step: Step, scale: Scale) -> Bool {
  claim result == suits(unit, step, scale)

  // Rounding never hides an overflow, or a shortfall of as much as a millilitre.
  claim if result {
    exact_volume(step.volume_ml, scale) <= unit.max_volume_ml * million
  }

  claim if result {
    exact_volume(step.volume_ml, scale) > (unit.min_volume_ml - 1) * million
  }

  unit.min_volume_ml <= scaled_volume_ml(step.volume_ml, scale) <= unit.max_volume_ml
    and step.capabilities.all(needed => unit.capabilities.has(needed))
}

// Which units the asker will have. The default takes any.
pub data Narrowing {
  avoided: Set<Tag> = Set(),
  pins: Map<Int, Tag> = Map(),  // The unit that a step has to run in, by its position from 0.
}

// The pins stay, so a step that's pinned to one of these units is left with none. The tags are
// sorted so that equal narrowings have one kept answer.
pub fn Narrowing.also_avoiding(self, tags: [Tag]) -> Narrowing {
  claim every tag: Tag {
    result.avoided.has(tag) == (@avoided.has(tag) or tags.has(tag))
  }

  claim result.pins == @pins

  Narrowing { avoided: Set.of((@avoided.keys() + tags).sorted()), pins: @pins }
}

// What trains are wanted for.
pub data Batch { steps: Steps, scale: Scale, narrowing: Narrowing = Narrowing {} }

pub spec fn Batch.may_use(self, unit: Unit, step: Int) -> Bool {
  0 <= step < @steps.size
    and suits(unit, @steps[step], @scale)
    and not @narrowing.avoided.has(unit.tag)
    and if @narrowing.pins.get(step) is some(pinned) { pinned == unit.tag }
}

pub fn Batch.is_candidate(self, unit: Unit, step: Size) -> Bool {
  require step < @steps.size
  claim result == @may_use(unit, step)

  if @narrowing.pins.get(step) is some(pinned) and pinned != unit.tag { return false }
  not @narrowing.avoided.has(unit.tag) and can_run(unit, @steps[step], @scale)
}
