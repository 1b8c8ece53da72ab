const place: u64 = 10
const longest = 116

// Frames with these numbers, where none is a damaged frame.
fn frames(sequences: [u64?]) -> List<Frame?> {
  sequences.map(slot => slot.map(sequence => Frame { rod: 1, sequence, counts: 0 }))
}

// A reply that has as many frames as were asked for, unless it's `short` of that.
fn Tries.after_frames(edit self, sequences: [u64?], short: Size = 0) -> Step {
  cut_off: LinkError? = if short > 0 { :timed_out } else { none }
  arrived = Arrival { frames: frames(sequences), cut_off }
  @after(arrived, place, sequences.size + short, sequences.size * frame_size, longest)
}

fn Tries.after_outage(edit self, cause: LinkError, received: Size = 0) -> Step {
  @after(Arrival { frames: [], cut_off: cause }, place, @ahead.reach, received, longest)
}

// What's given up after the last of these replies, when each one before it led to another try.
fn loss_after(replies: [List<u64?>], needed: BatchSize = 1) -> StretchSize? {
  var tries = Tries.new()
  for reply in replies {
    expect tries.loss(needed) is none and tries.after_frames(reply) == :missing
  }

  tries.loss(needed)
}

test "a frame is given up at the third reply that has a later one" {
  expect loss_after([[none, 11], [11], [none, none, none, 13]]) == 1
  expect loss_after([[none], [none, 11], [none, none], [11], [none, 11]]) == 1
}

test "a stretch is as long as three replies show, without the damaged frames that end it" {
  expect loss_after([[500], [500], [500]]) == 490
  expect loss_after([[none], [none], [none, 501], [none, 501], [none, 501]]) == 490
  expect loss_after([[20], [21], [22]]) == 10
  expect loss_after([[30, 12], [9, 12], [12]]) == 2
}

test "damaged frames are given up together, as far as the round needs" {
  replies = List.filled(3, List<u64?>.filled(5, none) + [15])
  expect loss_after(replies, needed: 3) == 3 and loss_after(replies, needed: 9) == 5
}

test "a miss counts against each frame that it left out, until a reply has the frame that's due" {
  var tries = Tries.new()
  for first in [110, 210, 310] { _ = tries.after_frames([u64(first)]) }
  tries.move_on(1)
  expect tries.misses.map(miss => miss.size) == [99, 199, 299] and tries.loss(needed: 1) is not none
  tries.move_on(199)
  expect tries.misses.map(miss => miss.size) == [100] and tries.loss(needed: 1) is none
  expect tries.after_frames([10]) == :arrived and tries.misses.is_empty()
}

test "a reply that has the frame isn't a miss, wherever it has it" {
  reply: List<u64?> = each([10, none], [none, 10], [11, 10], [9, 10])
  var tries = Tries.new()
  for _ in 0..2 { _ = tries.after_frames([none, 11]) }
  expect tries.after_frames(reply) == :arrived and tries.loss(needed: 1) is none
}

test "replies with no intact frame double the reach, and stop the round at the longest" {
  var tries = Tries.new()
  for size in [1, 2, 4, 8, 16, 32, 64] {
    expect tries.ahead.reach == size and tries.after_frames(List.filled(size, none)) == :missing
  }

  expect tries.ahead.reach == longest
  expect tries.after_frames(List.filled(longest, none)) == :stop(:cut_off(place, :garbled))
  expect tries.misses.is_empty()
}

test "a damaged frame with nothing after it gets three tries in each round" {
  var tries = Tries.new()
  for _ in 0..3 {
    for _ in 0..2 { expect tries.after_frames([none], short: 3) == :missing }
    expect tries.after_frames([none], short: 3) == :stop(:cut_off(place, :timed_out))
    tries.begin_round()
  }
}

test "a miss reaches just as far as its later frame, until the frames are given up" {
  var tries = Tries.new()
  expect tries.after_frames([none, none, 12, 13]) == :missing and tries.ahead.reach == 3
  expect tries.after_frames([13, 14, 15, 16], short: 3) == :missing and tries.ahead.reach == 4
  tries.move_on(1)
  expect tries.ahead.reach == 1
}

test "stray bytes before the frame leave room for as many frames again" {
  var tries = Tries.new()
  expect tries.after_frames([none, none, none, 10]) == :arrived
  tries.move_on(1)
  expect tries.ahead.reach == 7
}

test "an outage stops the round, and neither adds a miss nor forgets one" {
  cause = each(LinkError.timed_out, :closed, :garbled, :unreachable("refused"))
  var tries = Tries.new()
  for _ in 0..2 {
    expect tries.after_frames([none, 11]) == :missing
    for _ in 0..5 {
      expect tries.after_outage(cause) == :stop(:cut_off(place, cause))
      tries.begin_round()
    }
  }

  expect tries.loss(needed: 9) is none
  expect tries.after_frames([none, 11]) == :missing and tries.loss(needed: 9) == 1
}

test "an empty reply doubles the reach for the next round, unless the hub was never asked" {
  var tries = Tries.new()
  _ = tries.after_outage(:unreachable("refused"))
  expect tries.ahead.reach == 1
  _ = tries.after_outage(each(LinkError.timed_out, :closed))
  tries.begin_round()
  expect tries.ahead.reach == 2
}

test "a lone frame that times out partway gets one look ahead" {
  var tries = Tries.new()
  expect tries.after_outage(:timed_out, received: 19) == :missing and tries.ahead.reach == 2
  expect tries.after_outage(:timed_out, received: 19) == :stop(:cut_off(place, :timed_out))
}

test "earlier frames stop the round, and clear the misses" {
  var tries = Tries.new()
  for _ in 0..3 {
    for _ in 0..2 { expect tries.after_frames([none, 11]) == :missing }
    expect tries.after_frames([none, 1, 2]) == :stop(:went_back(place, 1))
    expect tries.misses.is_empty()
    tries.begin_round()
  }
}
