import ./frame { frame_size }
import ./link { LinkError }

// The frame that these requests begin at.
pub const place: u64 = 10

// A reply with frames of these numbers, where none is a damaged frame. It has as many as were asked
// for, unless it's `short` of that.
pub fn answered(sequences: [u64?], short: Size = 0) -> Attempt {
  frames = sequences.map(slot => slot.map(sequence => Frame { rod: 1, sequence, counts: 0 }))
  cut_off: LinkError? = if short > 0 { :timed_out } else { none }
  arrived = Arrival { frames, cut_off }
  Attempt { first: place, asked: frames.size + short, received: frames.size * frame_size, arrived }
}

// A reply that ended before it had a whole frame.
pub fn cut_short(cause: LinkError, asked: BatchSize = 1, received: Size = 0) -> Attempt {
  Attempt { first: place, asked, received, arrived: Arrival { frames: [], cut_off: cause } }
}

test "a reply that has the frame shows that, wherever it has it" {
  reply: List<u64?> = each([10, none], [none, 10], [11, 10], [9, 10])
  expect answered(reply).finding() == :intact
}

test "a reply lacks the frames before its nearest later one" {
  expect answered([none, 11]).finding() == :missed(1)
  expect answered([30, 9, 12]).finding() == :missed(2)
}

test "earlier frames count only if there's no other, and the earliest is named" {
  expect answered([none, 2, u64.max_value(), 1]).finding() == :only_earlier(u64.max_value())
}

test "damaged frames alone show nothing" {
  expect answered([none, none]).finding() == :nothing and cut_short(:closed).finding() == :nothing
}
