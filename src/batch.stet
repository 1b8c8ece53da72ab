// Decides whether the frames that a hub sent make an acceptable batch.

must only panic explicitly

import ./frame { Frame, later_by }
import ./link { LinkError }
import ./rod { Kilonewtons, ProofLoad, Rod, Rods }

// A request has 16 bits for its count of frames.
pub type BatchSize = Int where 1 <= it <= 65_535

// A frame's sample, converted with its rod's calibration.
pub data Reading {
  rod: u16,
  sequence: u64,
  counts: i32,
  tension: Kilonewtons,
  proof_load: ProofLoad,
}

pub fn Reading.newtons(self) -> Int { @tension.units }

// The same frame as it reads by `rod`'s calibration. Another rod's reading stays as it is.
internal fn Reading.reread(self, rod: Rod) -> Reading {
  claim result
    == if @rod == rod.id {
      Reading { ..self, tension: rod.tension(@counts), proof_load: rod.proof_load }
    } else {
      self
    }

  if @rod != rod.id { return self }
  reading_of(Frame { rod: @rod, sequence: @sequence, counts: @counts }, rod)
}

// The readings of an accepted batch, oldest first. Only `judge` can make one.
pub type Batch { pub readonly readings: List<Reading> }
  claim every reading in @readings { reading.tension <= reading.proof_load }
  claim every i in 1..@readings.size { @readings[i].sequence == @readings[i - 1].sequence +% 1 }

// A reason to reject a batch. A damaged frame's own number can't be trusted, so `damaged` has the
// one that was due, as does `cut_off`.
pub type Problem =
  | overload(Reading)
  | out_of_sequence(expected: u64, found: u64)
  | damaged(sequence: u64)
  | unknown_rod(rod: u16, sequence: u64)
  | cut_off(sequence: u64, cause: LinkError)

pub Problem is Shown {
  fn text(self) -> Text {
    match self {
      :overload(Reading { rod, sequence, tension, proof_load, .. }) =>
        "rod {rod} reads {tension} kN in frame {sequence}, above its proof load of {proof_load} kN"
      :out_of_sequence(expected, found) => if later_by(found, expected) <= 0 {
        "the sequence went back to frame {found} when frame {expected} was due"
      } else if found -% expected == 1 {
        "frame {expected} is missing"
      } else {
        "frames {expected} to {found -% 1} are missing"
      }
      :damaged(sequence) => "frame {sequence} is damaged"
      :unknown_rod(rod, sequence) => "frame {sequence} is from rod {rod}, which has no calibration"
      :cut_off(sequence, cause) => "frame {sequence} didn't arrive, as {cause}"
    }
  }
}

// Everything that was wrong with a batch, in the order that it arrived. `resume_at` is the sequence
// number that follows what arrived.
pub data Rejection { problems: List<Problem>, resume_at: u64 }

pub Rejection is Shown {
  fn text(self) -> Text {
    "batch rejected: {@problems.map(problem => "{problem}").join("; ")}"
  }
}

pub fn Rejection.overloads(self) -> List<Reading> {
  claim result.map(reading => Problem.overload(reading))
    == @problems.filter(problem => problem is :overload(_))

  @problems.filter_map(problem => if problem is :overload(reading) { reading } else { none })
}

// Whether some frame failed to arrive intact and in order, so that asking again could bring
// something new. An overload or an unknown rod will be there every time.
pub fn Rejection.is_worth_retrying(self) -> Bool {
  claim result == not every problem in @problems { problem is :overload(_) | :unknown_rod(_, _) }

  @problems.any(problem => match problem {
    :out_of_sequence(_, _) | :damaged(_) | :cut_off(_, _) => true
    :overload(_) | :unknown_rod(_, _) => false
  })
}

// Whether `reading` says what `frame` does, by its rod's calibration.
spec fn is_reading_of(reading: Reading, frame: Frame, rods: Rods) -> Bool {
  rods.get(frame.rod) is some(rod)
    and reading.rod == frame.rod
    and reading.sequence == frame.sequence
    and reading.counts == frame.counts
    and reading.tension == rod.tension(frame.counts)
    and reading.proof_load == rod.proof_load
}

// This goes by the unrounded tension, so it doesn't depend on how the code converts counts.
pub spec fn is_overload(frame: Frame, rods: Rods) -> Bool {
  rods.get(frame.rod) is some(rod)
    and rod.exact_micronewtons(frame.counts) > rod.proof_load.units * 1_000_000
}

// The reading that `frame` gives, if it's an overload.
pub spec fn overload_in(frame: Frame, rods: Rods) -> Reading? {
  Frame { rod: id, sequence, counts } = frame
  rod = try rods.get(id)
  if not is_overload(frame, rods) { return none }
  Reading { rod: id, sequence, counts, tension: rod.tension(counts), proof_load: rod.proof_load }
}

pub spec fn is_sound(frame: Frame, rods: Rods) -> Bool {
  rods.get(frame.rod) is not none and not is_overload(frame, rods)
}

spec fn is_acceptable(slot: Frame?, due: u64, rods: Rods) -> Bool {
  slot is some(frame)
    and frame.sequence == due
    and rods.get(frame.rod) is not none
    and not is_overload(frame, rods)
}

pub spec fn names_overload(problems: [Problem], frame: Frame, rods: Rods) -> Bool {
  any problem in problems {
    problem is :overload(reading) and is_reading_of(reading, frame, rods)
  }
}

pub spec fn are_acceptable(frames: [Frame?], first: u64, rods: Rods) -> Bool {
  every i, slot in frames { is_acceptable(slot, first +% u64(i), rods) }
}

pub spec fn are_readings_of(readings: [Reading], frames: [Frame?], rods: Rods) -> Bool {
  readings.size == frames.size and every i, slot in frames {
    slot is some(frame) and is_reading_of(readings[i], frame, rods)
  }
}

pub spec fn names_every_overload(problems: [Problem], frames: [Frame?], rods: Rods) -> Bool {
  every slot in frames {
    if slot is some(frame) and is_overload(frame, rods) { names_overload(problems, frame, rods) }
  }
}

pub spec fn names_every_unknown_rod(problems: [Problem], frames: [Frame?], rods: Rods) -> Bool {
  every slot in frames {
    if slot is some(frame) and rods.get(frame.rod) is none {
      problems.has(:unknown_rod(frame.rod, frame.sequence))
    }
  }
}

// The sequence number that should follow the first `count` of `frames`.
pub spec fn due_after(frames: [Frame?], count: Int, first: u64) -> u64 {
  if count <= 0 or count > frames.size { return first }
  if frames[count - 1] is some(frame) { return frame.sequence +% 1 }
  due_after(frames, count - 1, first) +% 1
}

// All that's wrong with one frame, when `due` is the sequence number that it should have.
spec fn problems_with(slot: Frame?, due: u64, rods: Rods) -> [Problem] {
  frame = slot else return [:damaged(due)]
  gap: [Problem] = if frame.sequence == due { [] } else { [:out_of_sequence(due, frame.sequence)] }
  rod = rods.get(frame.rod) else return gap + [:unknown_rod(frame.rod, frame.sequence)]
  if not is_overload(frame, rods) { return gap }

  Frame { sequence, counts, .. } = frame
  tension = rod.tension(counts)
  gap
    + [:overload(Reading { rod: frame.rod, sequence, counts, tension, proof_load: rod.proof_load })]
}

// All that's wrong with the first `count` of `frames`, in order.
spec fn problems_in(frames: [Frame?], count: Int, first: u64, rods: Rods) -> [Problem] {
  if count <= 0 or count > frames.size { return [] }
  problems_in(frames, count - 1, first, rods)
    + problems_with(frames[count - 1], due_after(frames, count - 1, first), rods)
}

// Whether `rejection` lists all that was wrong and nothing else, and resumes after what arrived.
pub spec fn is_rejection_of(
  rejection: Rejection,
  frames: [Frame?],
  cut_off: LinkError?,
  first: u64,
  rods: Rods,
) -> Bool {
  next = due_after(frames, frames.size, first)
  ending: [Problem] = if cut_off is some(cause) { [:cut_off(next, cause)] } else { [] }
  rejection.problems == problems_in(frames, frames.size, first, rods) + ending
    and rejection.resume_at == next
}

// Whether each overload in `problems` is a frame that arrived, and is above its rod's proof load.
pub spec fn raises_no_false_alarm(problems: [Problem], frames: [Frame?], rods: Rods) -> Bool {
  every problem in problems {
    if problem is :overload(reading) {
      frame = Frame { rod: reading.rod, sequence: reading.sequence, counts: reading.counts }
      frames.has(frame) and is_overload(frame, rods) and is_reading_of(reading, frame, rods)
    }
  }
}

// Whether the link did its job, whatever the frames say: each is intact and has its own number.
pub spec fn came_whole(frames: [Frame?], first: u64) -> Bool {
  every i, slot in frames { slot is some(frame) and frame.sequence == first +% u64(i) }
}

// Accepts all of `frames` or none. They should start at `first`, and a damaged one is none.
// `cut_off` says why the rest of the batch didn't arrive.
pub fn judge(frames: [Frame?], cut_off: LinkError?, first: u64, rods: Rods) -> Batch
    fails Rejection {
  claim succeeds == (cut_off is none and are_acceptable(frames, first, rods))
  claim if succeeds { are_readings_of(result.readings, frames, rods) }
  claim if fails Rejection { problems, .. } {
    not problems.is_empty() and names_every_overload(problems, frames, rods)
  }

  claim if fails Rejection(rejection) { is_rejection_of(rejection, frames, cut_off, first, rods) }
  claim if fails Rejection { problems, .. } { raises_no_false_alarm(problems, frames, rods) }
  claim if fails Rejection { problems, .. } { names_every_unknown_rod(problems, frames, rods) }
  claim if fails Rejection(rejection) {
    rejection.is_worth_retrying() == (cut_off is not none or not came_whole(frames, first))
  }

  var readings = List<Reading>(), problems = List<Problem>(), due = first

  // This carries on after a problem, so that a lesser one can't hide an overload.
  for at, slot in frames {
    invariant due == due_after(frames, at, first)
    invariant problems == problems_in(frames, at, first, rods)
    invariant (every problem in problems { problem is :overload(_) | :unknown_rod(_, _) })
      == came_whole(frames[..at], first)
    invariant problems.is_empty()
      == every i in 0..at { is_acceptable(frames[i], first +% u64(i), rods) }
    invariant if problems.is_empty() { due == first +% u64(at) and readings.size == at }
    invariant if problems.is_empty() {
      every i in 0..at {
        frames[i] is some(frame) and is_reading_of(readings[i], frame, rods)
      }
    }

    frame = slot else {
      problems.push(:damaged(due))
      due = due +% 1
      continue
    }

    if frame.sequence != due { problems.push(:out_of_sequence(due, frame.sequence)) }
    due = frame.sequence +% 1

    rod = rods.get(frame.rod) else {
      problems.push(:unknown_rod(frame.rod, frame.sequence))
      continue
    }

    reading = reading_of(frame, rod)
    if reading.tension > reading.proof_load { problems.push(:overload(reading)) }
    readings.push(reading)
  }

  if cut_off is some(cause) { problems.push(:cut_off(due, cause)) }
  if not problems.is_empty() { fail Rejection { problems, resume_at: due } }
  Batch { readings }
}

// The readings among `frames` that are sound in themselves, whatever is wrong with their batch.
pub fn sound_readings(frames: [Frame?], rods: Rods) -> List<Reading> {
  claim every reading in result { reading.tension <= reading.proof_load }
  claim every slot in frames {
    if slot is some(frame) and is_sound(frame, rods) {
      any reading in result { is_reading_of(reading, frame, rods) }
    }
  }

  claim every reading in result {
    any slot in frames { slot is some(frame) and is_reading_of(reading, frame, rods) }
  }

  frames.filter_map(slot => {
    frame = try slot
    reading = reading_of(frame, try rods.get(frame.rod))
    if reading.tension <= reading.proof_load { reading } else { none }
  })
}

fn reading_of(frame: Frame, rod: Rod) -> Reading {
  Reading {
    rod: frame.rod,
    sequence: frame.sequence,
    counts: frame.counts,
    tension: rod.tension(frame.counts),
    proof_load: rod.proof_load,
  }
}
