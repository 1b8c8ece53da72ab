// Decides whether a rod may be re-zeroed, and gives it its new offset.

must only panic explicitly

import ./rod { Kilonewtons, Rod, Rods }

// Why a rod wasn't re-zeroed. `tension` is by the calibration that the rod was listed with.
pub type RezeroRefusal =
  | not_listed(rod: u16)
  | no_reading(rod: u16)
  | not_slack(rod: u16, tension: Kilonewtons)
  | unwatchable(rod: u16)

pub RezeroRefusal is Shown {
  fn text(self) -> Text {
    match self {
      :not_listed(id) => "rod {id} can't be re-zeroed, as it isn't listed"
      :no_reading(id) => "rod {id} can't be re-zeroed, as it has no reading yet"
      :not_slack(id, tension) => "rod {id} can't be re-zeroed, as it isn't slack: "
        + "it reads {tension} kN by the calibration that it was listed with"
      :unwatchable(id) => "rod {id} can't be re-zeroed, as it could then never show an overload"
    }
  }
}

// Whether `counts` is within a tenth of the proof load of the rod's zero, with no rounding.
spec fn is_near_zero(listed: Rod, counts: i32) -> Bool {
  limit = listed.proof_load.units * 100_000
  0 - limit <= listed.exact_micronewtons(counts) <= limit
}

// Whether `rods` are the `listed` ones, with no change but that each zero may have moved by up to a
// tenth of its rod's proof load.
pub spec fn stay_near(rods: Rods, listed: Rods) -> Bool {
  every id: u16 {
    if listed.get(id) is some(original) {
      rods.get(id) is some(rod)
        and rod == Rod { ..original, offset: rod.offset }
        and is_near_zero(original, rod.offset)
    } else {
      rods.get(id) is none
    }
  }
}

// Why rod `id` mustn't be re-zeroed at the counts `latest`, or none if it may be.
pub spec fn reason_to_refuse(listed: Rods, id: u16, latest: i32?) -> RezeroRefusal? {
  rod = listed.get(id) else return :not_listed(id)
  counts = latest else return :no_reading(id)
  tension = rod.tension(counts)
  if 10 * tension.units.abs() > rod.proof_load.units or not is_near_zero(rod, counts) {
    return :not_slack(id, tension)
  }

  if Rod { ..rod, offset: counts }.can_be_overloaded() { none } else { :unwatchable(id) }
}

// Makes `latest`, the counts of its latest reading, the offset of rod `id` in `rods`, and returns
// that rod. Slackness goes by `listed`, so that one re-zero after another can't walk the zero away.
pub fn rezero(edit rods: Rods, listed: Rods, id: u16, latest: i32?) -> Rod fails RezeroRefusal {
  claim succeeds == (reason_to_refuse(listed, id, latest) is none)
  claim if fails RezeroRefusal(refusal) {
    refusal == reason_to_refuse(listed, id, latest) and identical(rods, old rods)
  }

  claim if succeeds {
    result.id == id and result.offset == latest and rods.get(id) == result
  }

  claim every other: u16 { other == id or rods.get(other) == (old rods).get(other) }
  claim if stay_near(old rods, listed) { stay_near(rods, listed) }

  original = listed.get(id) else fail :not_listed(id)
  counts = latest else fail :no_reading(id)
  if not is_slack(original, counts) { fail :not_slack(id, original.tension(counts)) }

  zeroed = Rod { ..original, offset: counts }
  if not zeroed.is_watchable() { fail :unwatchable(id) }
  rods.recalibrate(zeroed)
  zeroed
}

// A reading is rounded up, which brings a negative one nearer to zero. So the lower limit goes by
// the unrounded tension.
fn is_slack(listed: Rod, counts: i32) -> Bool {
  micronewtons = (i128(counts) - listed.offset) * listed.scale.units
  10 * i128(listed.tension(counts).units) <= listed.proof_load.units
    and -10 * micronewtons <= i128(listed.proof_load.units) * 1_000_000
}
