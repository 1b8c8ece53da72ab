// Rod 1 reaches its proof load at 151,000 counts, and rod 2 at 1,000,000.
fn two_rods() -> Rods {
  Rods.new([
    Rod { id: 1, offset: 1000, scale: 2.5, proof_load: 375 },
    Rod { id: 2, offset: 0, scale: 0.1, proof_load: 100 },
  ])
}

fn frame_at(sequence: u64, rod: u16 = 1, counts: i32 = 41_000) -> Frame? {
  Frame { rod, sequence, counts }
}

fn rejection_of(frames: [Frame?], first: u64) -> Rejection {
  rods = two_rods()
  _ = judge(frames, none, first, rods) catch rejection { return rejection }
  panic("the batch was accepted")
}

fn reason(frames: [Frame?], first: u64) -> Text { "{rejection_of(frames, first)}" }

test "each frame is converted with its own rod's calibration" {
  batch = judge([frame_at(5), frame_at(6, rod: 2)], none, 5, two_rods())
  expect batch.readings == [
    Reading { rod: 1, sequence: 5, counts: 41_000, tension: 100, proof_load: 375 },
    Reading { rod: 2, sequence: 6, counts: 41_000, tension: 4.1, proof_load: 100 },
  ]
  expect batch.readings[1].newtons() == 4100
}

test "a reading at the proof load is accepted, and a tenth of a newton more isn't" {
  expect judge([frame_at(0, rod: 2, counts: 1_000_000)], none, 0, two_rods()) succeeds
  expect reason([frame_at(0), frame_at(1, rod: 2, counts: 1_000_001)], 0)
    == "batch rejected: rod 2 reads 100.001 kN in frame 1, above its proof load of 100.000 kN"
}

test "a gap is rejected, at the start or in the middle" {
  expect reason([frame_at(6), frame_at(7)], 5) == "batch rejected: frame 5 is missing"
  expect reason([frame_at(5), frame_at(9)], 5) == "batch rejected: frames 6 to 8 are missing"
}

test "a repeated frame is rejected" {
  expect reason([frame_at(5), frame_at(5)], 5)
    == "batch rejected: the sequence went back to frame 5 when frame 6 was due"
}

test "a damaged frame isn't also reported as a gap" {
  expect reason([frame_at(5), none, frame_at(7)], 5) == "batch rejected: frame 6 is damaged"
}

test "a rod with no calibration is rejected" {
  expect reason([frame_at(5, rod: 3)], 5)
    == "batch rejected: frame 5 is from rod 3, which has no calibration"
}

test "other problems don't hide an overload" {
  rejection = rejection_of([none, frame_at(1, rod: 3), frame_at(4, counts: 161_000)], 0)
  overload = Reading { rod: 1, sequence: 4, counts: 161_000, tension: 400, proof_load: 375 }
  expect rejection.problems
    == [:damaged(0), :unknown_rod(3, 1), :out_of_sequence(2, 4), :overload(overload)]
  expect rejection.overloads() == [overload]
  expect rejection.resume_at == 5
}

test "a reading at the proof load isn't called an overload when something else is wrong" {
  expect rejection_of([none, frame_at(1, counts: 151_000)], 0).problems == [:damaged(0)]
}

test "every gap is listed, even just before an unknown rod" {
  expect rejection_of([frame_at(1), frame_at(3), frame_at(5, rod: 3)], 0).problems
    == [:out_of_sequence(0, 1), :out_of_sequence(2, 3), :out_of_sequence(4, 5), :unknown_rod(3, 5)]
}

test "every damaged frame is listed, and uses one sequence number" {
  expect rejection_of(List<Frame?>.filled(100, none), 7)
    == Rejection { problems: List.filled_by(100, i => Problem.damaged(u64(7 + i))), resume_at: 107 }
}

test "asking again can't cure an unknown rod or an overload" {
  expect not rejection_of([frame_at(0, rod: 3)], 0).is_worth_retrying()
  expect not rejection_of([frame_at(0, rod: 3), frame_at(1, counts: 161_000)], 0)
    .is_worth_retrying()
}

test "a missing or damaged frame is worth asking for again, even beside an overload" {
  expect rejection_of([frame_at(1, counts: 161_000)], 0).is_worth_retrying()
  expect rejection_of([frame_at(0, counts: 161_000), none], 0).is_worth_retrying()
}

test "a gap or a repeat is described truly where the numbers wrap" {
  last = u64.max_value()
  expect reason([frame_at(0)], last) == "batch rejected: frame {last} is missing"
  expect reason([frame_at(0)], last - 1)
    == "batch rejected: frames {last - 1} to {last} are missing"
  expect reason([frame_at(last)], 0)
    == "batch rejected: the sequence went back to frame {last} when frame 0 was due"
}

test "a long rejection prints every overload, and gives them in order" {
  rejection = rejection_of(List.filled_by(500, i => frame_at(u64(i), counts: 161_000)), 0)
  expect rejection.overloads().map(reading => reading.sequence) == List.filled_by(500, i => u64(i))

  clauses = List.filled_by(
    500,
    i => "rod 1 reads 400.000 kN in frame {i}, above its proof load of 375.000 kN",
  )
  expect "{rejection}" == "batch rejected: {clauses.join("; ")}"
}

test "a rejection prints each of its problems" (rejection: Rejection) {
  for problem in rejection.problems { expect "{rejection}".contains("{problem}") }
}

test "a cut-off says what became of the link" {
  expect "{Problem.cut_off(4, :unreachable("no route"))}"
    == "frame 4 didn't arrive, as the hub can't be reached: no route"
}

test "zero follows the largest sequence number" {
  last = u64.max_value()
  expect judge([frame_at(last), frame_at(0)], none, last, two_rods()) succeeds
}
