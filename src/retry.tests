const place: u64 = 10

// Frames with these numbers, where none is a damaged frame.
fn frames(sequences: [u64?]) -> List<Frame?> {
  sequences.map(slot => slot.map(sequence => Frame { rod: 1, sequence, counts: 0 }))
}

fn Tries.after_frames(edit self, sequences: [u64?]) -> Step {
  arrived = Arrival { frames: frames(sequences), cut_off: none }
  @after(arrived, place, sequences.size, sequences.size * frame_size)
}

fn Tries.after_outage(edit self, cause: LinkError, received: Size = 0) -> Step {
  @after(Arrival { frames: [], cut_off: cause }, place, @least_size(), received)
}

// What's given up after the last of these replies, when each one before it led to another try.
fn loss_after(replies: [List<u64?>], gap: u64 = u64.max_value()) -> StretchSize? {
  var tries = Tries.new()
  for reply in replies {
    expect tries.loss(gap) is none and tries.after_frames(reply) == :missing
  }

  tries.loss(gap)
}

test "a frame is given up at its third miss" {
  expect loss_after([[none, 11], [11], [none, none, none, 13]]) == 1
}

test "a stretch is as long as three replies show, without the damaged frames that end it" {
  expect loss_after([[500], [500], [500]]) == 490
  expect loss_after([[none], [none], [none, 501], [none, 501], [none, 501]]) == 490
  expect loss_after([[20], [21], [22], [23], [24]]) == 12
  expect loss_after([[30, 12], [9, 12], [12]]) == 2
}

test "three replies are enough if they agree up to a frame that has arrived" {
  expect loss_after([[20], [21], [22]], gap: 10) == 10
}

test "a miss counts against each frame that it left out, until a reply has the frame that's due" {
  var tries = Tries.new()
  for first in [110, 210, 310] { _ = tries.after_frames([u64(first)]) }
  tries.move_on(1)
  expect tries.misses == [99, 199, 299] and tries.loss(gap: 1) is not none
  tries.move_on(199)
  expect tries.misses == [100] and tries.loss(gap: 1) is none
  expect tries.after_frames([10]) == :arrived and tries.misses.is_empty()
}

test "a reply that has the frame isn't a miss, wherever it has it" {
  reply: List<u64?> = each([10, none], [none, 10], [11, 10], [9, 10])
  var tries = Tries.new()
  for _ in 0..2 { _ = tries.after_frames([none]) }
  expect tries.after_frames(reply) == :arrived and tries.loss(gap: 1) is none
}

test "the last try looks ahead" {
  var tries = Tries.new()
  _ = tries.after_frames([none])
  expect tries.least_size() == 1
  _ = tries.after_frames([none])
  expect tries.least_size() == 4
}

test "an outage stops the round, and neither adds a miss nor forgets one" {
  cause = each(LinkError.timed_out, :closed, :garbled, :unreachable("refused"))
  var tries = Tries.new()
  for _ in 0..2 {
    expect tries.after_frames([none]) == :missing
    for _ in 0..5 {
      expect tries.after_outage(cause) == :stop(:cut_off(place, cause))
      tries.begin_round()
    }
  }

  expect tries.least_size() == 4 and tries.loss(gap: 9) is none
  expect tries.after_frames([none]) == :missing and tries.loss(gap: 9) == 1
}

test "a lone frame that times out partway gets one look ahead" {
  var tries = Tries.new()
  expect tries.after_outage(:timed_out, received: 19) == :missing and tries.least_size() == 4
  expect tries.after_outage(:timed_out, received: 19) == :stop(:cut_off(place, :timed_out))
}

test "earlier frames stop the round, and clear the misses" {
  var tries = Tries.new()
  for _ in 0..3 {
    for _ in 0..2 { expect tries.after_frames([none]) == :missing }
    expect tries.after_frames([none, 1, 2]) == :stop(:went_back(place, 1))
    tries.begin_round()
  }
}
