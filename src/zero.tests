const gauge = Rod { id: 1, offset: 0, scale: 1, proof_load: 100 }
const other = Rod { id: 2, offset: 1200, scale: 2.5, proof_load: 375 }

// The rod's new offset, or why it has none.
fn verdict(listed_rod: Rod, latest: i32?, id: u16 = 1) -> Text {
  listed = Rods.new([listed_rod, other])
  var rods = copy listed
  zeroed = rezero(edit rods, listed, id, latest) catch refusal {
    expect rods.get(1) == listed_rod and rods.get(2) == other and rods.get(9) is none
    return "{refusal}"
  }

  expect zeroed == Rod { ..listed_rod, offset: zeroed.offset }
  expect rods.get(1) == zeroed and rods.get(2) == other
  "{zeroed.offset}"
}

fn not_slack(tension: Kilonewtons) -> Text { "{RezeroRefusal.not_slack(1, tension)}" }

test "a refusal names the rod, and says why" {
  expect verdict(gauge, none, id: 9) == "rod 9 can't be re-zeroed, as it isn't listed"
  expect verdict(gauge, none) == "rod 1 can't be re-zeroed, as it has no reading yet"
  expect verdict(gauge, 50_000)
    == "rod 1 can't be re-zeroed, as it isn't slack: it reads 50.000 kN by the calibration that it was listed with"
}

test "a rod is slack up to a tenth of its proof load, on either side of its listed zero" {
  shifted = Rod { ..other, id: 1 }
  expect verdict(shifted, 16_200) == "16200" and verdict(shifted, 16_201) == not_slack(37.503)
  expect verdict(shifted, -13_800) == "-13800" and verdict(shifted, -13_801) == not_slack(-37.502)
}

test "both the reading and the unrounded tension have to be within a tenth" {
  fine = Rod { ..gauge, scale: 0.1 }
  expect verdict(fine, -100_000) == "-100000" and verdict(fine, -100_001) == not_slack(-10)

  odd = Rod { ..fine, proof_load: 100.005 }
  expect verdict(odd, 100_000) == "100000" and verdict(odd, 100_001) == not_slack(10.001)
  expect verdict(odd, -100_005) == "-100005" and verdict(odd, -100_006) == not_slack(-10)
}

test "the most extreme counts and calibrations are judged exactly" {
  lowest = i32.min_value()
  steep = Rod { ..gauge, offset: lowest, scale: 2_000_000_000, proof_load: 8_000_000_000_000_000 }
  expect verdict(steep, i32.max_value()) == not_slack(8_589_934_590_000_000)
  expect verdict(Rod { ..steep, offset: i32.max_value() - 1, proof_load: 1 }, lowest)
    == not_slack(-8_589_934_588_000_000)
  expect verdict(steep, lowest + 1) == "-2147483647"
}

test "a re-zero that would leave a rod unable to show an overload is refused" {
  narrow = Rod { ..gauge, offset: 2_147_380_000 }
  expect verdict(narrow, 2_147_383_646) == "2147383646"
  expect verdict(narrow, 2_147_383_647)
    == "rod 1 can't be re-zeroed, as it could then never show an overload"
  expect verdict(narrow, 2_147_390_001) == not_slack(10.001)
}
