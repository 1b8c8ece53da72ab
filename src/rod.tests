const rod = Rod { id: 1, offset: 1000, scale: 2.5, proof_load: 375 }

test "counts are measured from the offset" {
  expect rod.tension(1000) == 0
  expect rod.tension(41_000) == 100
  expect rod.tension(600) == -1
}

test "a part of a newton is rounded up" {
  expect rod.tension(1001) == 0.003
  expect rod.tension(999) == -0.002
  expect Rod { ..rod, scale: 0.000001 }.tension(1001) == 0.001
}

test "the most extreme counts and calibrations convert exactly" {
  lowest = i32.min_value()
  highest = i32.max_value()
  steep = Rod { ..rod, scale: 2_000_000_000 }
  expect Rod { ..steep, offset: lowest }.tension(highest) == 8_589_934_590_000_000
  expect Rod { ..steep, offset: highest }.tension(lowest) == -8_589_934_590_000_000
}

test "a scale and a proof load have to be positive" {
  expect Scale.of(0) is none and Scale.of(-1) is none
  expect ProofLoad.of(0) is none and ProofLoad.of(-1) is none
}

test "a scale can be as large as 2,000,000,000, and no larger" {
  expect Scale.of(2_000_000_000) is not none and Scale.of(2_000_000_000.000001) is none
}

test "rods are found by id" {
  other = Rod { ..rod, id: 9, offset: 0 }
  rods = Rods.new([other, rod])
  expect rods.get(1) == rod and rods.get(9) == other and rods.get(2) is none
}

test "a repeated id is refused" {
  expect Rods.new([rod, Rod { ..rod, proof_load: 500 }]) fails DuplicateRod { id: 1 }
  expect Rods.new([rod, Rod { ..rod, id: 9 }, rod]) fails DuplicateRod { id: 1 }
  expect "{DuplicateRod { id: 1 }}" == "rod 1 is listed twice"
}

const sound = Rod { id: 7, offset: 0, scale: 0.05, proof_load: 245 }

// Its scale was typed in kilonewtons.
const mistyped = Rod { ..sound, scale: 0.00005 }

const mistyped_refusal = "rod 7 can never show an overload: its gauge reads at most 107.375 kN, and its proof load is 245.000 kN"

fn verdict(rods: [Rod]) -> Text {
  _ = Rods.new(rods) catch refusal { return "{refusal}" }
  "accepted"
}

test "a scale in kilonewtons, or a proof load in newtons, is refused" {
  expect verdict([mistyped]) == mistyped_refusal
  expect verdict([Rod { ..sound, proof_load: 245_000 }])
    == "rod 7 can never show an overload: its gauge reads at most 107374.183 kN, and its proof load is 245000.000 kN"
  expect verdict([sound]) == "accepted"
}

test "a gauge that only just reaches its proof load is refused" {
  level = Rod { id: 7, offset: 2_147_383_647, scale: 1, proof_load: 100 }
  expect verdict([level])
    == "rod 7 can never show an overload: its gauge reads at most 100.000 kN, and its proof load is 100.000 kN"
  expect verdict([Rod { ..level, offset: 2_147_383_646 }]) == "accepted"
}

test "a gauge that passes its proof load by a part of a newton is accepted" {
  fine = Rod { id: 7, offset: 0, scale: 0.0001, proof_load: 214.748 }
  expect verdict([fine]) == "accepted"
  expect verdict([Rod { ..fine, proof_load: 214.749 }])
    == "rod 7 can never show an overload: its gauge reads at most 214.749 kN, and its proof load is 214.749 kN"
}

test "a refusal names the first rod that has something wrong" {
  expect verdict([rod, mistyped, rod]) == mistyped_refusal
  expect verdict([rod, rod, mistyped]) == "rod 1 is listed twice"
}

test "a rod with both faults is refused as a repeat" {
  expect verdict([sound, mistyped]) == "rod 7 is listed twice"
  expect verdict([mistyped, sound]) == mistyped_refusal
}
