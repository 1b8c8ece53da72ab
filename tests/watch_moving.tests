// Tests a watch on a hub that keeps only its latest frames, and goes on sampling while it's asked.

import tensiometer { Frame, Hub, Level, LevelChange, Message, Reading, Reply, Rod, Rods, Round }
import tensiometer { Stretch, Watch }

const one = Rod { id: 1, offset: 0, scale: 1, proof_load: 100 }
const two = Rod { id: 2, offset: 0, scale: 1, proof_load: 200 }

// Rod 9 isn't listed.
table Sample | rod: u16 | counts: i32 {
  calm       | 1        | 50_000
  high       | 1        | 90_000
  overload   | 2        | 250_000
  unlisted   | 9        | 250_000
}

// Has the frames from `oldest` up to `next`, and takes `step` more samples after each reply.
type MovingHub {
  sample_at: fn(Int) -> Sample,
  oldest: Int,
  next: Int,
  step: Int,
  memory: Int = 1000,
}

fn MovingHub.take_samples(edit self, count: Int) {
  @next += count
  @oldest = max(@oldest, @next - @memory)
}

MovingHub is Hub {
  fn exchange(edit self, request: [u8], _reply_size: Size) -> Hub.exchange {
    some(:ask_frames(asked, count)) = Message.decode(request) else panic("a watch asks for frames")
    first = if @oldest <= Int(asked) <= @next { Int(asked) } else { @oldest }
    frames = List.filled_by(count, i => {
      sample = @sample_at(first + i)
      Frame { rod: sample.rod, sequence: u64(first + i), counts: sample.counts }
    })

    @take_samples(max(first + count - @next, 0) + @step)
    :ok(Reply { bytes: frames.map(frame => frame.encode()).join([]) })
  }

  fn hang_up(self) {}
}

fn in_turn(sequence: Int, samples: List<Sample>) -> Sample { samples[sequence % samples.size] }

fn new_watch() -> Watch {
  Watch.new(Rods.new([one, two]), 0, warning_share: 80, calm_count: 2, silence_limit: 4)
}

// Runs rounds that mustn't stop early, and joins their lists.
fn run_rounds(edit watch: Watch, edit hub: MovingHub, rounds: Size, size: Int) -> Round {
  var all = Round {}
  for _ in 0..rounds {
    round = with Hub = edit hub { watch.next_round(size) }
    expect round.stopped is none
    all.readings.extend(round.readings)
    all.overloads.extend(round.overloads)
    all.uncalibrated.extend(round.uncalibrated)
    all.lost.extend(round.lost)
    all.changes.extend(round.changes)
  }

  all
}

fn sequences(readings: [Reading]) -> List<Int> { readings.map(reading => Int(reading.sequence)) }

test "a watch that has fallen behind loses only the frames that were gone" {
  var watch = new_watch()
  var hub = MovingHub { sample_at: in_turn(_, [:high]), oldest: 4000, next: 5000, step: 1 }
  expect run_rounds(edit watch, edit hub, 1, 4)
    == Round { lost: [Stretch { first: 0, last: 3999 }] }
  expect watch.place() == 4000

  rest = run_rounds(edit watch, edit hub, 49, 4)
  expect sequences(rest.readings) == List.filled_by(196, i => 4000 + i) and rest.lost.is_empty()
  expect rest.changes == [LevelChange { rod: 1, level: :warning, sequence: 4000 }]
}

fn late_overloads(sequence: Int) -> Sample {
  if 4600 <= sequence <= 4990 and sequence % 10 == 0 { :overload } else { :calm }
}

test "a watch that has fallen behind reports every overload that the hub still had" {
  var watch = new_watch()
  var hub = MovingHub { sample_at: late_overloads, oldest: 4000, next: 5000, step: 25 }
  all = run_rounds(edit watch, edit hub, 20, 100)
  expect all.lost == [Stretch { first: 0, last: 3999 }] and all.readings.size == 1860
  expect sequences(all.overloads) == List.filled_by(40, i => 4600 + 10 * i)
  expect watch.place() == 5900
}

test "an overloaded or unlisted rod doesn't make a watch fall behind" {
  fourth = each(Sample.overload, :unlisted)
  sample_at = in_turn(_, [:calm, :calm, :calm, fourth])
  var watch = new_watch(), hub = MovingHub { sample_at, oldest: 0, next: 0, step: 25 }
  all = run_rounds(edit watch, edit hub, 20, 100)
  expect all.readings.size == 1500 and all.lost.is_empty() and watch.place() == 2000

  fourths = List.filled_by(500, i => 4 * i + 3)
  expect sequences(all.overloads) == if fourth == :overload { fourths } else { [] }
  expect all.uncalibrated.map(frame => Int(frame.sequence))
    == if fourth == :unlisted { fourths } else { [] }
  expect watch.board()[0].level == :normal and not watch.board()[0].is_silent
}
