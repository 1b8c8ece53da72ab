import ./attempt { answered, cut_short }
import ./link { LinkError }

// A reply with frames of these numbers, where none is a damaged frame.
fn reply(sequences: [u64?], cut_off: LinkError? = none) -> Arrival {
  Arrival { ..answered(sequences).arrived, cut_off }
}

test "a round asks for what it needs, and for at least a quarter of its size" {
  expect [100, 60, 25, 1].map(needed => Pace.new(100).size(BatchSize(needed))) == [100, 60, 25, 25]
  expect Pace.new(4).size(1) == 1 and Pace.new(5).size(1) == 2
}

test "outages and late starts never take a request below a quarter" {
  arrived = each(reply([10, 11], :closed), reply([500, 501]), reply([u64.max_value(), 0]))
  var pace = Pace.new(100)
  for size in [100, 50, 25, 25] {
    expect pace.size(100) == size
    pace.after(arrived, pace.size(100), is_whole: false)
  }
}

test "once the link has spoiled a frame, a round asks for what it needs, and at least two" {
  arrived = each(reply([10, none]), reply([none]), reply([10, 12]), reply([10, 11], :garbled))
  var pace = Pace.new(100)
  pace.after(arrived, 100, is_whole: false)
  expect pace.size(1) == 2 and pace.size(100) == 50

  pace.after(reply([11, 12]), 2, is_whole: true)
  expect pace.size(1) == 2 and pace.size(100) == 4
}

test "a round's first request reaches no further than 16 frames or its size, and the others do" {
  (size, first, later) = each((1, 16, 116), (100, 100, 116), (1001, 1001, 517))
  var pace = Pace.new(size)
  expect pace.size(1, Ahead { reach: 65_535 }) == first
  pace.after(reply([none]), first, is_whole: false)
  expect pace.size(1, Ahead { reach: 65_535 }) == later
}

test "a first request that could bring only spoiled frames is kept short" {
  ahead = Ahead { spoiled: 100, reach: 101 }
  expect [4, 50, 100, 101].map(size => Pace.new(BatchSize(size)).size(4, ahead))
    == [16, 16, 25, 101]
}

// Returns whether the reach grew, in a round of four.
fn Ahead.take_in(edit self, tried: Attempt) -> Bool { @after(tried, tried.finding(), Pace.new(4)) }

test "replies with no intact frame double the reach, up to the longest" {
  var ahead = Ahead {}
  for size in [1, 2, 4, 8, 16, 32, 64] {
    expect ahead.reach == size and ahead.take_in(answered(List.filled(size, none)))
  }

  expect not ahead.take_in(answered(List.filled(116, none))) and ahead.reach == 116
}

test "a miss reaches just as far as its later frame, until the frames are given up" {
  var ahead = Ahead {}
  expect ahead.take_in(answered([none, none, 12, 13])) and ahead.reach == 3
  expect ahead.take_in(answered([13, 14, 15, 16], short: 3)) and ahead.reach == 4
  ahead.after_loss()
  expect ahead.reach == 1
}

test "stray bytes before the frame leave room for as many frames again" {
  var ahead = Ahead {}
  expect ahead.take_in(answered([none, none, none, 10])) and ahead.reach == 7
}

test "a reply with no whole frame doubles the reach, unless the hub was never asked" {
  var ahead = Ahead {}
  expect not ahead.take_in(cut_short(:unreachable("refused"))) and ahead.reach == 1
  tried = cut_short(each(LinkError.timed_out, :closed), received: each(0, 19))
  expect ahead.take_in(tried) and ahead.reach == 2
}
