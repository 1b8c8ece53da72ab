// Decides how many frames a round asks for at a time.

must only panic explicitly

import ./arrival { Arrival }
import ./batch { BatchSize }

// README.md's limits: the frames' worth that a link may swallow or put before a reply, and the run
// of damaged frames that even the smallest round gets past.
const most_missing = 15
const most_damaged = 100

// `most` shrinks after a fault and grows back, so that each one doesn't cost a whole round again.
// `least` lets each reply gain as many frames as a hub within README.md's limit discards. It holds
// even for a small gap, or at the round's end, since the hub may answer from its oldest frame.
// Waiting for later frames delays alarms, so a request reaches no further for one than `longest`,
// and a round's first no further than `first_limit`.
pub type Pace {
  pub readonly least: BatchSize,
  most: BatchSize,
  pub readonly longest: BatchSize,
  first_limit: BatchSize?,  // none once it has been made
}

// What's known of the way to the next intact frame. A reply is only as long as was asked for, and
// damaged frames and stray bytes take up room in it.
pub data Ahead {
  spoiled: Size = 0,     // how many frames' worth of those have led a reply
  reach: BatchSize = 1,  // how many frames to ask for, to get past those and any that are swallowed
}

// Whether a reply could have come over a sound link, which can still have an outage. A sound hub
// can begin with a later frame than was asked for.
pub spec fn is_flawless(arrived: Arrival) -> Bool {
  arrived.cut_off != :garbled and every i, slot in arrived.frames {
    slot is some(frame) and arrived.frames[0]?.sequence == frame.sequence -% u64(i)
  }
}

// Whether the next request is for at most `limit` frames, whatever is needed and whatever is ahead.
pub spec fn Pace.is_held_to(self, limit: Int) -> Bool {
  every needed: BatchSize {
    every ahead: Ahead { @size(needed, ahead) <= limit }
  }
}

pub fn Pace.new(round_size: BatchSize) -> Pace {
  claim 4 * result.least >= round_size and result.is_held_to(max(round_size, 16))

  Pace {
    least: round_size.ceil_div(4),
    most: round_size,
    longest: most_missing + max(most_damaged, round_size.ceil_div(2)) + 1,
    first_limit: max(most_missing + 1, round_size),
  }
}

// How many frames to ask for, when the next `needed` have yet to arrive.
pub fn Pace.size(self, needed: BatchSize, ahead: Ahead = Ahead {}) -> BatchSize {
  usual = max(min(needed, @most), @least)
  limit = @first_limit else return max(usual, min(ahead.reach, @longest))

  // A first request that can't get far enough mustn't use up the time for one that can.
  if ahead.spoiled >= limit { return max(@least, most_missing + 1) }
  max(usual, min(ahead.reach, limit))
}

// Takes in the reply to a request for `asked` frames, and whether it had them all in order.
pub fn Pace.after(edit self, arrived: Arrival, asked: BatchSize, is_whole: Bool) {
  claim @least == if is_flawless(arrived) { old @least } else { 2 }

  @most = if is_whole { min(2 * asked, 65_535) } else { max(asked / 2, 1) }
  @first_limit = none

  // A link that spoils frames can leave many small gaps, and long requests for each would be slow.
  // But a reply counts against a frame only if it has a later one too.
  if shows_a_flaw(arrived) { @least = 2 }
}

fn shows_a_flaw(arrived: Arrival) -> Bool {
  for at, slot in arrived.frames {
    frame = slot else return true
    if arrived.frames[0]?.sequence != frame.sequence -% u64(at) { return true }
  }

  arrived.cut_off == :garbled
}
