import ./frame { Frame }
import ./link { LinkError }

// A reply with frames of these numbers, where none is a damaged frame.
fn reply(sequences: [u64?], cut_off: LinkError? = none) -> Arrival {
  frames = sequences.map(slot => slot.map(sequence => Frame { rod: 1, sequence, counts: 0 }))
  Arrival { frames, cut_off }
}

test "a round asks for what it needs, and for at least a quarter of its size" {
  expect [100, 60, 25, 1].map(needed => Pace.new(100).size(BatchSize(needed))) == [100, 60, 25, 25]
  expect Pace.new(4).size(1) == 1 and Pace.new(5).size(1) == 2
}

test "outages and late starts never take a request below a quarter" {
  arrived = each(reply([10, 11], :closed), reply([500, 501]), reply([u64.max_value(), 0]))
  var pace = Pace.new(100)
  for size in [100, 50, 25, 25] {
    expect pace.size(100) == size
    pace.after(arrived, pace.size(100), is_whole: false)
  }
}

test "once the link has spoiled a frame, a round asks for what it needs, and at least two" {
  arrived = each(reply([10, none]), reply([none]), reply([10, 12]), reply([10, 11], :garbled))
  var pace = Pace.new(100)
  pace.after(arrived, 100, is_whole: false)
  expect pace.size(1) == 2 and pace.size(100) == 50

  pace.after(reply([11, 12]), 2, is_whole: true)
  expect pace.size(1) == 2 and pace.size(100) == 4
}

test "a round's first request reaches no further than 16 frames or its size, and the others do" {
  (size, first, later) = each((1, 16, 116), (100, 100, 116), (1001, 1001, 517))
  var pace = Pace.new(size)
  expect pace.size(1, Ahead { reach: 65_535 }) == first
  pace.after(reply([none]), first, is_whole: false)
  expect pace.size(1, Ahead { reach: 65_535 }) == later
}

test "a first request that could bring only spoiled frames is kept short" {
  ahead = Ahead { spoiled: 100, reach: 101 }
  expect [4, 50, 100, 101].map(size => Pace.new(BatchSize(size)).size(4, ahead))
    == [16, 16, 25, 101]
}
