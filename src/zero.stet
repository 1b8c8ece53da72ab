// Decides whether a rod may be re-zeroed, and gives it its new offset.

must only panic explicitly

import ./rod { Kilonewtons, Rod, Rods }

// Why a rod wasn't re-zeroed. `tension` is by the calibration that the rod was listed with.
pub type RezeroRefusal =
  | not_listed(rod: u16)
  | no_reading(rod: u16)
  | not_slack(rod: u16, tension: Kilonewtons)
  | unwatchable(rod: u16)

pub RezeroRefusal is Shown {
  fn text(self) -> Text {
    match self {
      :not_listed(id) => "rod {id} can't be re-zeroed, as it isn't listed"
      :no_reading(id) => "rod {id} can't be re-zeroed, as it has no reading yet"
      :not_slack(id, tension) => "rod {id} can't be re-zeroed, as it isn't slack: "
        + "it reads {tension} kN by the calibration that it was listed with"
      :unwatchable(id) => "rod {id} can't be re-zeroed, as it could then never show an overload"
    }
  }
}

// Makes `latest`, the counts of its latest reading, the offset of rod `id` in `rods`, and returns
// that rod. Slackness goes by `listed`, so that one re-zero after another can't walk the zero away.
pub fn rezero(edit rods: Rods, listed: Rods, id: u16, latest: i32?) -> Rod fails RezeroRefusal {
  original = listed.get(id) else fail :not_listed(id)
  counts = latest else fail :no_reading(id)
  if not is_slack(original, counts) { fail :not_slack(id, original.tension(counts)) }

  zeroed = Rod { ..original, offset: counts }
  if zeroed.tension(i32.max_value()) <= zeroed.proof_load { fail :unwatchable(id) }
  rods.recalibrate(id, zeroed)
  zeroed
}

// A reading is rounded up, which brings a negative one nearer to zero. So the lower limit goes by
// the unrounded tension.
fn is_slack(listed: Rod, counts: i32) -> Bool {
  micronewtons = (i128(counts) - listed.offset) * listed.scale.units
  10 * i128(listed.tension(counts).units) <= listed.proof_load.units
    and -10 * micronewtons <= i128(listed.proof_load.units) * 1_000_000
}
