// Lashing rods, and how their gauges' counts become tension.

must only panic explicitly

// This has three places, so its units are whole newtons.
pub type Kilonewtons = Decimal(3)

pub type NewtonsPerCount = Decimal(6)

// A scale of zero or less would hide a rising load. The upper limit lets any count's tension fit in
// a Kilonewtons.
pub type Scale = NewtonsPerCount where 0 < it <= 2_000_000_000

pub type ProofLoad = Kilonewtons where it > 0

const micronewtons_per_newton = 1_000_000

// A rod and its gauge's calibration. `offset` is the count that the gauge gives with no load.
pub data Rod { id: u16, offset: i32, scale: Scale, proof_load: ProofLoad }

// The tension that `counts` stands for, with no rounding.
pub spec fn Rod.exact_micronewtons(self, counts: i32) -> Int {
  (Int(counts) - Int(@offset)) * @scale.units
}

// Whether the gauge's largest count is above the proof load, with no rounding.
pub spec fn Rod.can_be_overloaded(self) -> Bool {
  @exact_micronewtons(2_147_483_647) > @proof_load.units * 1_000_000
}

// Converts counts to tension, which is negative below the offset. It's rounded up to a whole
// newton, so that rounding can't make an overload look safe.
pub fn Rod.tension(self, counts: i32) -> Kilonewtons {
  claim (result.units - 1) * 1_000_000 < @exact_micronewtons(counts) <= result.units * 1_000_000

  strain = Int(counts) - Int(@offset)

  // The scale's whole newtons are multiplied separately, since the product in micronewtons might
  // not fit in an Int.
  whole = @scale.units / micronewtons_per_newton
  fraction = @scale.units % micronewtons_per_newton
  Kilonewtons.units(strain * whole + (strain * fraction).ceil_div(micronewtons_per_newton))
}

// What the gauge's largest count reads.
fn Rod.highest_tension(self) -> Kilonewtons { @tension(i32.max_value()) }

// Whether the rod can ever show an overload.
internal fn Rod.is_watchable(self) -> Bool { @highest_tension() > @proof_load }

pub proof fn a_larger_count_is_never_less_tension(rod: Rod, smaller: i32, larger: i32) {
  require smaller <= larger
  claim rod.tension(smaller) <= rod.tension(larger)
}

// A set of rods in which no two have the same id, and each can be overloaded.
pub type Rods { by_id: Map<u16, Rod> }
  claim every id, rod in @by_id { rod.id == id and rod.can_be_overloaded() }

pub data DuplicateRod { id: u16 }

pub DuplicateRod is Shown {
  fn text(self) -> Text { "rod {@id} is listed twice" }
}

// A rod that can never show an overload. `highest_tension` is what its largest count reads.
pub data UnwatchableRod { id: u16, highest_tension: Kilonewtons, proof_load: ProofLoad }

pub UnwatchableRod is Shown {
  fn text(self) -> Text {
    "rod {@id} can never show an overload: its gauge reads at most {@highest_tension} kN, "
      + "and its proof load is {@proof_load} kN"
  }
}

spec fn is_repeat(rods: [Rod], at: Int) -> Bool {
  0 <= at < rods.size and any i in 0..at { rods[i].id == rods[at].id }
}

// Whether nothing is wrong with any rod that comes before index `at`.
spec fn are_sound_before(rods: [Rod], at: Int) -> Bool {
  at <= rods.size and every i in 0..at { rods[i].can_be_overloaded() and not is_repeat(rods, i) }
}

// Fails at the first rod that repeats an id, since either calibration could be the wrong one, or
// that no count could overload, since it would always look healthy.
pub fn Rods.new(rods: [Rod]) -> Rods fails DuplicateRod | UnwatchableRod {
  claim succeeds == are_sound_before(rods, rods.size)
  claim if fails DuplicateRod { id } {
    any at, rod in rods {
      are_sound_before(rods, at) and is_repeat(rods, at) and rod.id == id
    }
  }

  claim if fails UnwatchableRod { id, highest_tension, proof_load } {
    any at, rod in rods {
      are_sound_before(rods, at)
        and not is_repeat(rods, at)
        and not rod.can_be_overloaded()
        and rod.id == id
        and rod.tension(2_147_483_647) == highest_tension
        and rod.proof_load == proof_load
    }
  }

  claim if succeeds {
    every rod in rods { result.get(rod.id) == rod }
  }

  claim if succeeds {
    every id: u16 {
      if result.get(id) is some(rod) { rods.has(rod) and rod.id == id }
    }
  }

  var by_id = Map<u16, Rod>()
  for at, rod in rods {
    invariant are_sound_before(rods, at)
    invariant every id, kept in by_id { kept.id == id and kept.can_be_overloaded() }
    invariant every id: u16 {
      by_id.has(id) == any i in 0..at { rods[i].id == id }
    }

    if by_id.has(rod.id) { fail DuplicateRod { id: rod.id } }

    if not rod.is_watchable() {
      highest_tension = rod.highest_tension()
      fail UnwatchableRod { id: rod.id, highest_tension, proof_load: rod.proof_load }
    }

    by_id[rod.id] = rod
  }

  Rods { by_id }
}

pub fn Rods.get(self, id: u16) -> Rod? { @by_id.get(id) }

internal fn Rods.ids(self) -> List<u16> { @by_id.keys() }

internal fn Rods.recalibrate(edit self, rod: Rod) {
  proved require rod.can_be_overloaded()

  @by_id[rod.id] = rod
}
