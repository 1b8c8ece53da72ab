// Decides how many frames a watch asks for at a time. A round's Pace keeps it up with the hub, and
// what's known to be Ahead makes a request long enough to get past a fault.

must only panic explicitly

import ./arrival { Arrival }
import ./attempt { Attempt, Finding }
import ./batch { BatchSize }

// These come from README.md's limits. A short request has room for the 15 frames' worth that a link
// may swallow or put before a reply, and for one intact frame.
const short_request = 16
const most_damaged = 100

// The sizes of one round's requests.
pub type Pace {
  round_size: BatchSize,

  // This lets each reply gain as many frames as a hub within README.md's limit discards. It holds
  // even for a small gap, or at the round's end, since the hub may answer from its oldest frame.
  pub readonly least: BatchSize,

  // This shrinks after a fault and grows back, so that each one doesn't cost a whole round again.
  most: BatchSize,
  has_asked: Bool = false,
}

// What's known of the way to the next intact frame. A reply is only as long as was asked for, and
// damaged frames and stray bytes take up room in it. This carries over from round to round, or
// outages and deadlines could keep every request too short.
pub data Ahead {
  spoiled: Size = 0,     // how many frames' worth of those have led a reply
  reach: BatchSize = 1,  // how many frames to ask for, to get past those and any that are swallowed
}

// Whether a reply could have come over a sound link, which can still have an outage. A sound hub
// can begin with a later frame than was asked for.
pub spec fn is_flawless(arrived: Arrival) -> Bool {
  arrived.cut_off != :garbled and every i, slot in arrived.frames {
    slot is some(frame) and arrived.frames[0]?.sequence == frame.sequence -% u64(i)
  }
}

// Whether the next request is for at most `limit` frames, whatever is needed and whatever is ahead.
pub spec fn Pace.is_held_to(self, limit: Int) -> Bool {
  every needed: BatchSize {
    every ahead: Ahead { @size(needed, ahead) <= limit }
  }
}

pub fn Pace.new(round_size: BatchSize) -> Pace {
  claim 4 * result.least >= round_size and result.is_held_to(max(round_size, 16))

  Pace { round_size, least: round_size.ceil_div(4), most: round_size }
}

// How many frames to ask for, when the next `needed` have yet to arrive.
pub fn Pace.size(self, needed: BatchSize, ahead: Ahead = Ahead {}) -> BatchSize {
  claim if ahead == Ahead {} { result <= max(needed, @least) }

  usual = max(min(needed, @most), @least)
  if @has_asked { return max(usual, min(ahead.reach, @longest_reach())) }

  // A first request that can't get far enough mustn't use up the time for one that can.
  if ahead.spoiled >= @first_reach() { return max(@least, short_request) }
  max(usual, min(ahead.reach, @first_reach()))
}

// Waiting for later frames delays alarms, so a request reaches no further for one than this.
fn Pace.longest_reach(self) -> BatchSize {
  max(most_damaged, @round_size.ceil_div(2)) + short_request
}

// And a round's first request reaches no further than this.
fn Pace.first_reach(self) -> BatchSize { max(@round_size, short_request) }

// Takes in the reply to a request for `asked` frames, and whether it had them all in order.
pub fn Pace.after(edit self, arrived: Arrival, asked: BatchSize, is_whole: Bool) {
  proved require not is_whole or is_flawless(arrived)
  claim @least == if is_flawless(arrived) { old @least } else { 2 }

  @most = if is_whole { min(2 * asked, 65_535) } else { max(asked / 2, 1) }
  @has_asked = true

  // A link that spoils frames can leave many small gaps, and long requests for each would be slow.
  // But a reply counts against a frame only if it has a later one too.
  if not is_whole and shows_a_flaw(arrived) { @least = 2 }
}

fn shows_a_flaw(arrived: Arrival) -> Bool {
  for at, slot in arrived.frames {
    frame = slot else return true
    if arrived.frames[0]?.sequence != frame.sequence -% u64(at) { return true }
  }

  arrived.cut_off == :garbled
}

// Takes in a request for the frames at the place, and returns whether the reach grew.
pub fn Ahead.after(edit self, attempt: Attempt, finding: Finding, pace: Pace) -> Bool {
  claim result == (@reach > old @reach)
  claim if finding is :nothing { @reach >= old @reach }
  claim if finding is :intact and attempt.spoiled() == 0 { self == Ahead {} }

  Attempt { asked, arrived, .. } = attempt
  before = @reach
  spoiled = attempt.spoiled()
  longest = pace.longest_reach()
  match finding {
    // Stray bytes may lead the next reply as well, so that's to have room for as many frames again.
    :intact => self = Ahead { spoiled, reach: min(2 * spoiled + 1, longest) }

    // The next reply has to get as far. If this one was short, the link may have swallowed some.
    :missed(size) => {
      swallowed = Int(min(u64(max(asked - arrived.frames.size, 0)), size))
      self = Ahead { spoiled, reach: min(spoiled + swallowed + 1, longest) }
    }

    // Even an empty reply reaches further, as the link may have swallowed all that was asked for.
    :nothing => if arrived.cut_off is not some(:unreachable(_)) {
      self = Ahead { spoiled: max(@spoiled, spoiled), reach: max(before, min(2 * asked, longest)) }
    }
    :only_earlier(_) => self = Ahead {}
  }

  @reach > before
}

// The frames that were in the way have been given up. Nothing else that's settled clears the way,
// since stray bytes can lead the next reply whichever frame it's for.
pub fn Ahead.after_loss(edit self) { self = Ahead {} }
