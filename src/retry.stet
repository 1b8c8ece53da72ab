// Decides whether a round goes on after a rejected batch, or stops.

must only panic explicitly

import ./attempt { Attempt, Finding }
import ./batch { Problem }
import ./link { LinkError }

// Why a round ended early. Each case begins with the watch's place.
pub type Stop = cut_off(sequence: u64, cause: LinkError) | went_back(expected: u64, found: u64)

pub Stop is Shown {
  fn text(self) -> Text {
    match self {
      :cut_off(sequence, cause) => "{Problem.cut_off(sequence, cause)}"
      :went_back(expected, found) => "{Problem.out_of_sequence(expected, found)}"
    }
  }
}

const most_retries = 2

// How often one round has asked again for frame `sequence`, after replies with no intact frame.
pub type Retries { sequence: u64 = 0, used: Size = 0 }

pub fn Retries.new() -> Retries { Retries {} }

// Each frame gets its own.
pub fn Retries.left(self, sequence: u64) -> Int {
  if sequence == @sequence { max(most_retries - @used, 0) } else { most_retries }
}

// Takes in a request for the frames at the place, and returns why the round stops, if it does.
// `can_reach_further` is whether the next request could be a longer one.
pub fn Retries.after(
  edit self,
  attempt: Attempt,
  finding: Finding,
  can_reach_further: Bool,
) -> Stop? {
  // It doesn't ask for ever.
  claim @left(attempt.first) <= (old self).left(attempt.first)
  claim if result is none and finding is :nothing | :only_earlier(_) {
    finding is :nothing
      and (can_reach_further or @left(attempt.first) < (old self).left(attempt.first))
  }

  match finding {
    :intact | :missed(_) => none
    :only_earlier(found) => :went_back(attempt.first, found)
    :nothing => if @try_again(attempt, can_reach_further) {
      none
    } else {
      :cut_off(attempt.first, attempt.arrived.cut_off else LinkError.garbled)
    }
  }
}

fn Retries.try_again(edit self, attempt: Attempt, can_reach_further: Bool) -> Bool {
  if is_outage(attempt) { return false }

  left = @left(attempt.first)
  if left > 0 {
    self = Retries { sequence: attempt.first, used: most_retries - left + 1 }
    return true
  }

  // A reply that was cut off may have cost a long wait, which holds up the round's alarms.
  attempt.arrived.cut_off is none and can_reach_further
}

// Whether the hub seems to be away, so that asking again at once wouldn't help.
fn is_outage(attempt: Attempt) -> Bool {
  Attempt { asked, received, arrived, .. } = attempt
  if arrived.cut_off is some(:unreachable(_)) { return true }

  // A frame that has lost a byte leaves its reply waiting for that byte. If it was asked for alone,
  // that reply is shorter than a frame, though the hub is there and may have later ones.
  may_have_lost_a_byte = asked == 1 and received > 0 and arrived.cut_off == :timed_out
  arrived.frames.is_empty() and not may_have_lost_a_byte
}
