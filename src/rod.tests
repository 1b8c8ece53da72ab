const rod = Rod { id: 1, offset: 1000, scale: 2.5, proof_load: 375 }

test "counts are measured from the offset" {
  expect rod.tension(1000) == 0
  expect rod.tension(41_000) == 100
  expect rod.tension(600) == -1
}

test "a part of a newton is rounded up" {
  expect rod.tension(1001) == 0.003
  expect rod.tension(999) == -0.002
  expect Rod { ..rod, scale: 0.000001 }.tension(1001) == 0.001
}

test "the most extreme counts and calibrations convert exactly" {
  lowest = i32.min_value()
  highest = i32.max_value()
  steep = Rod { ..rod, scale: 2_000_000_000 }
  expect Rod { ..steep, offset: lowest }.tension(highest) == 8_589_934_590_000_000
  expect Rod { ..steep, offset: highest }.tension(lowest) == -8_589_934_590_000_000
}

test "a scale and a proof load have to be positive" {
  expect Scale.of(0) is none and Scale.of(-1) is none
  expect ProofLoad.of(0) is none and ProofLoad.of(-1) is none
}

test "a scale can be as large as 2,000,000,000, and no larger" {
  expect Scale.of(2_000_000_000) is not none and Scale.of(2_000_000_000.000001) is none
}

test "rods are found by id" {
  other = Rod { ..rod, id: 9, offset: 0 }
  rods = Rods.new([other, rod])
  expect rods.get(1) == rod and rods.get(9) == other and rods.get(2) is none
}

test "a repeated id is refused" {
  expect Rods.new([rod, Rod { ..rod, proof_load: 500 }]) fails DuplicateRod { id: 1 }
  expect Rods.new([rod, Rod { ..rod, id: 9 }, rod]) fails DuplicateRod { id: 1 }
  expect "{DuplicateRod { id: 1 }}" == "rod 1 is listed twice"
}
