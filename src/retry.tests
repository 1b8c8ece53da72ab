const place: u64 = 10

// Frames with these numbers, where none is a damaged frame.
fn frames(sequences: [u64?]) -> List<Frame?> {
  sequences.map(slot => slot.map(sequence => Frame { rod: 1, sequence, counts: 0 }))
}

fn Tries.after_frames(edit self, sequences: [u64?], gap: u64 = u64.max_value()) -> Step {
  arrived = Arrival { frames: frames(sequences), cut_off: none }
  @after(arrived, place, sequences.size, sequences.size * frame_size, gap)
}

fn Tries.after_outage(edit self, cause: LinkError, received: Size = 0) -> Step {
  @after(Arrival { frames: [], cut_off: cause }, place, @least_size(), received, u64.max_value())
}

// What's decided by the last of these replies, when each one before it led to another try.
fn decision(replies: [List<u64?>]) -> Step {
  var tries = Tries.new()
  for reply in replies[..replies.size - 1] { expect tries.after_frames(reply) == :ask_again }
  tries.after_frames(replies[replies.size - 1])
}

test "a frame is given up at its third miss" {
  expect decision([[none, 11], [11], [none, none, none, 13]]) == :give_up(1)
}

test "a stretch is as long as three replies show, without the damaged frames that end it" {
  expect decision([[500], [500], [500]]) == :give_up(490)
  expect decision([[none], [none], [none, 501], [none, 501], [none, 501]]) == :give_up(490)
  expect decision([[20], [21], [22], [23], [24]]) == :give_up(12)
  expect decision([[30, 12], [9, 12], [12]]) == :give_up(2)
}

test "three replies are enough if they agree up to a frame that has arrived" {
  var tries = Tries.new()
  for first in 20..22 {
    expect tries.after_frames([u64(first)], gap: 10) == :ask_again
  }

  expect tries.after_frames([22], gap: 10) == :give_up(10)
}

test "a miss counts against each frame that it left out, until a reply has the frame that's due" {
  var tries = Tries.new()
  for first in [110, 210, 310] { _ = tries.after_frames([u64(first)], gap: 100) }
  tries.move_on(1)
  expect tries.misses == [199, 299]
  tries.move_on(199)
  expect tries.misses == [100]
  expect tries.after_frames([10]) == :settle and tries.misses.is_empty()
}

test "a reply that has the frame isn't a miss, wherever it has it" {
  reply: List<u64?> = each([10, none], [none, 10], [11, 10], [9, 10])
  expect decision([[none], [none], reply]) == :settle
}

test "the last try looks ahead" {
  var tries = Tries.new()
  _ = tries.after_frames([none])
  expect tries.least_size() == 1
  _ = tries.after_frames([none])
  expect tries.least_size() == 4
}

test "an outage stops the round, and neither adds a miss nor forgets one" {
  cause = each(LinkError.timed_out, :closed, :garbled, :unreachable("refused"))
  var tries = Tries.new()
  for _ in 0..2 {
    expect tries.after_frames([none]) == :ask_again
    for _ in 0..5 {
      expect tries.after_outage(cause) == :stop(:cut_off(place, cause))
      tries.begin_round()
    }
  }

  expect tries.least_size() == 4 and tries.after_frames([none]) == :give_up(1)
}

test "a lone frame that times out partway gets one look ahead" {
  var tries = Tries.new()
  expect tries.after_outage(:timed_out, received: 19) == :ask_again and tries.least_size() == 4
  expect tries.after_outage(:timed_out, received: 19) == :stop(:cut_off(place, :timed_out))
}

test "earlier frames stop the round, and clear the misses" {
  var tries = Tries.new()
  for _ in 0..3 {
    for _ in 0..2 { expect tries.after_frames([none]) == :ask_again }
    expect tries.after_frames([none, 1, 2]) == :stop(:went_back(place, 1))
    tries.begin_round()
  }
}
