// One request for frames, and what its reply shows of the frame that it began at. A watch decides
// three things from that: whether the frame is lost (misses.stet), how much to ask for next
// (pace.stet), and whether the round stops (retry.stet).

must only panic explicitly

import ./arrival { Arrival }
import ./batch { BatchSize }
import ./frame { Frame, later_by }
import ./ledger { StretchSize }

// A request for `asked` frames from `first`, whose reply had `received` bytes.
pub data Attempt { first: u64, asked: BatchSize, received: Size, arrived: Arrival }

pub type Finding =
  | intact               // the reply has the first frame
  | missed(StretchSize)  // it lacks that many from the first on, and has the next one intact
  | only_earlier(u64)    // its intact frames are all earlier, and this is the earliest
  | nothing              // it has no intact frame

// Whether a reply had none of the `size` frames from `place` on intact, but had a later one.
pub spec fn lacks(frames: [Frame?], place: u64, size: u64) -> Bool {
  (any slot in frames {
    slot is some(frame) and ledger.is_unsettled(frame.sequence, place)
  })
    and every slot in frames {
      if slot is some(frame) { frame.sequence -% place >= size }
    }
}

pub spec fn Finding.is_true_of(self, attempt: Attempt) -> Bool {
  frames = attempt.arrived.frames
  (self is :nothing) == frames.all(slot => slot is none)
    and (self is :intact) == (any slot in frames { slot?.sequence == attempt.first })
    and (self is :missed(_)) == lacks(frames, attempt.first, 1)
    and if self is :missed(size) {
      lacks(frames, attempt.first, size)
        and any slot in frames { slot?.sequence == attempt.first +% size }
    }
}

pub fn Attempt.finding(self) -> Finding {
  claim result.is_true_of(self)

  // The first frame of a sound reply decides it, so the rest needn't be looked at.
  if @arrived.frames.any(slot => slot?.sequence == @first) { return :intact }

  var next: StretchSize? = none, earliest = 0
  for at, slot in @arrived.frames {
    invariant (next is none and earliest == 0) == @arrived.frames[..at].all(seen => seen is none)
    invariant (next is not none) == lacks(@arrived.frames[..at], @first, 1)

    frame = slot else continue
    distance = later_by(frame.sequence, @first)
    if distance > 0 { next = min(u64(distance), next else u64.max_value()) }
    earliest = min(distance, earliest)
  }

  if next is some(size) { return :missed(size) }
  if earliest < 0 { :only_earlier(@first +% u64.wrap(earliest)) } else { :nothing }
}

// How many frames' worth of damaged frames or stray bytes lead the reply.
pub fn Attempt.spoiled(self) -> Size {
  @arrived.frames.find_where(slot => slot is not none) else @arrived.frames.size
}
