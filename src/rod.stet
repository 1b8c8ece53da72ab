// Lashing rods, and how their gauges' counts become tension.

must only panic explicitly

// This has three places, so its units are whole newtons.
pub type Kilonewtons = Decimal(3)

pub type NewtonsPerCount = Decimal(6)

// A scale of zero or less would hide a rising load. The upper limit lets any count's tension fit in
// a Kilonewtons.
pub type Scale = NewtonsPerCount where 0 < it <= 2_000_000_000

pub type ProofLoad = Kilonewtons where it > 0

const micronewtons_per_newton = 1_000_000

// A rod and its gauge's calibration. `offset` is the count that the gauge gives with no load.
pub data Rod { id: u16, offset: i32, scale: Scale, proof_load: ProofLoad }

// The tension that `counts` stands for, with no rounding.
pub spec fn Rod.exact_micronewtons(self, counts: i32) -> Int {
  (Int(counts) - Int(@offset)) * @scale.units
}

// Whether the gauge's largest count is above the proof load, with no rounding.
spec fn Rod.can_be_overloaded(self) -> Bool {
  @exact_micronewtons(2_147_483_647) > @proof_load.units * 1_000_000
}

// Converts counts to tension, which is negative below the offset. It's rounded up to a whole
// newton, so that rounding can't make an overload look safe.
pub fn Rod.tension(self, counts: i32) -> Kilonewtons {
  claim (result.units - 1) * 1_000_000 < @exact_micronewtons(counts) <= result.units * 1_000_000

  strain = Int(counts) - Int(@offset)

  // The scale's whole newtons are multiplied separately, since the product in micronewtons might
  // not fit in an Int.
  whole = @scale.units / micronewtons_per_newton
  fraction = @scale.units % micronewtons_per_newton
  Kilonewtons.units(strain * whole + (strain * fraction).ceil_div(micronewtons_per_newton))
}

pub proof fn a_larger_count_is_never_less_tension(rod: Rod, smaller: i32, larger: i32) {
  require smaller <= larger
  claim rod.tension(smaller) <= rod.tension(larger)
}

// A set of rods in which no two have the same id.
pub type Rods { by_id: Map<u16, Rod> }
  claim every _, rod in @by_id { rod.can_be_overloaded() }

pub data DuplicateRod { id: u16 }

pub DuplicateRod is Shown {
  fn text(self) -> Text { "rod {@id} is listed twice" }
}

// Fails if an id is repeated, since either calibration could be the wrong one.
pub fn Rods.new(rods: [Rod]) -> Rods fails DuplicateRod {
  claim succeeds == every i in 0..rods.size {
    every j in 0..i { rods[i].id != rods[j].id }
  }

  claim if fails DuplicateRod { id } { rods.count(rod => rod.id == id) >= 2 }
  claim if succeeds {
    every rod in rods { result.get(rod.id) == rod }
  }

  claim if succeeds {
    every id: u16 {
      if result.get(id) is some(rod) { rods.has(rod) and rod.id == id }
    }
  }

  var by_id = Map<u16, Rod>()
  for at, rod in rods {
    invariant every id: u16 {
      by_id.has(id) == any i in 0..at { rods[i].id == id }
    }

    if by_id.has(rod.id) { fail DuplicateRod { id: rod.id } }
    by_id[rod.id] = rod
  }

  Rods { by_id }
}

pub fn Rods.get(self, id: u16) -> Rod? { @by_id.get(id) }
