// Tests a watch on a hub that keeps only its latest frames, and goes on sampling while it's asked.

import tensiometer { Frame, Hub, LevelChange, Message, Reply, Round, Stretch, Watch }
import ./helpers { new_watch, sequences, span }
import ./link { Link }

// Rod 9 isn't listed.
table Sample | rod: u16 | counts: i32 {
  calm       | 1        | 50_000
  high       | 1        | 90_000
  overload   | 2        | 250_000
  unlisted   | 9        | 250_000
}

type Few = Int where 0 <= it <= 30

// What happens at one request. An outage carries at most `frames` of the reply, and lasts for
// `tenths` of the hub's memory.
type Turn = usual | fewer_samples(Few) | outage(frames: Few, tenths: Few)

// Has the frames from `oldest` up to `next`, and takes `step` more samples after each reply.
type MovingHub {
  sample_at: fn(Int) -> Sample,
  oldest: Int,
  next: Int,
  step: Int,
  memory: Int = 1000,
  turns: List<Turn> = [],
  arrived: Set<Int> = Set(),
  late_starts: List<(Int, Int)> = [],  // the first frame asked for, and the first that came
  oldest_after_outage: Int = 0,
}

fn MovingHub.take_samples(edit self, count: Int) {
  @next += count
  @oldest = max(@oldest, @next - @memory)
}

MovingHub is Hub {
  fn exchange(edit self, request: [u8], _reply_size: Size) -> Hub.exchange {
    some(:ask_frames(asked, count)) = Message.decode(request) else panic("a watch asks for frames")
    first = if @oldest <= Int(asked) <= @next { Int(asked) } else { @oldest }
    turn = @turns.pop() else Turn.usual
    sent = if turn is :outage(most, _) { min(most, Int(count) - 1) } else { Int(count) }
    frames = List.filled_by(sent, i => {
      sample = @sample_at(first + i)
      Frame { rod: sample.rod, sequence: u64(first + i), counts: sample.counts }
    })

    @arrived.extend(frames.map(frame => Int(frame.sequence)))
    if sent > 0 and first > Int(asked) { @late_starts.push((Int(asked), first)) }
    @take_samples(max(first + sent - @next, 0))
    match turn {
      :usual => @take_samples(@step)
      :fewer_samples(samples) => @take_samples(min(samples, @step))
      :outage(_, tenths) => {
        @take_samples(@memory * tenths / 10)
        @oldest_after_outage = @oldest
      }
    }

    bytes = frames.map(frame => frame.encode()).join([])
    :ok(Reply { bytes, cut_off: if sent < count { :closed } else { none } })
  }

  fn hang_up(self) {}
}

fn in_turn(sequence: Int, samples: List<Sample>) -> Sample { samples[sequence % samples.size] }

// Runs rounds that mustn't stop early, and joins their lists.
fn run_rounds(edit watch: Watch, edit hub: MovingHub, rounds: Size, size: Int) -> Round {
  var all = Round {}
  for _ in 0..rounds {
    round = with Hub = edit hub { watch.next_round(size) }
    expect round.stopped is none
    all.readings.extend(round.readings)
    all.overloads.extend(round.overloads)
    all.uncalibrated.extend(round.uncalibrated)
    all.lost.extend(round.lost)
    all.changes.extend(round.changes)
  }

  all
}

fn is_lost(sequence: Int, round: Round) -> Bool {
  round.lost.any(stretch => stretch.first <= u64(sequence) <= stretch.last)
}

test "a watch that has fallen behind loses only the frames that were gone" {
  var watch = new_watch()
  var hub = MovingHub { sample_at: in_turn(_, [:high]), oldest: 4000, next: 5000, step: 1 }
  expect run_rounds(edit watch, edit hub, 1, 4)
    == Round { lost: [Stretch { first: 0, last: 3999 }] }
  expect watch.place() == 4000

  rest = run_rounds(edit watch, edit hub, 49, 4)
  expect sequences(rest.readings) == span(4000, 4195) and rest.lost.is_empty()
  expect rest.changes == [LevelChange { rod: 1, level: :warning, sequence: 4000 }]
}

fn late_overloads(sequence: Int) -> Sample {
  if 4600 <= sequence <= 4990 and sequence % 10 == 0 { :overload } else { :calm }
}

test "a watch that has fallen behind reports every overload that the hub still had" {
  var watch = new_watch()
  var hub = MovingHub { sample_at: late_overloads, oldest: 4000, next: 5000, step: 25 }
  all = run_rounds(edit watch, edit hub, 20, 100)
  expect all.lost == [Stretch { first: 0, last: 3999 }] and all.readings.size == 1860
  expect sequences(all.overloads) == List.filled_by(40, i => u64(4600 + 10 * i))
  expect watch.place() == 5900
}

test "an overloaded or unlisted rod doesn't make a watch fall behind" {
  fourth = each(Sample.overload, :unlisted)
  sample_at = in_turn(_, [:calm, :calm, :calm, fourth])
  var watch = new_watch(), hub = MovingHub { sample_at, oldest: 0, next: 0, step: 25 }
  all = run_rounds(edit watch, edit hub, 20, 100)
  expect all.readings.size == 1500 and all.lost.is_empty() and watch.place() == 2000

  fourths = List.filled_by(500, i => u64(4 * i + 3))
  expect sequences(all.overloads) == if fourth == :overload { fourths } else { [] }
  expect all.uncalibrated.map(frame => frame.sequence)
    == if fourth == :unlisted { fourths } else { [] }
  expect watch.board()[0].level == :normal and not watch.board()[0].is_silent
}

test "beyond the limit, a watch accepts what arrives, and its readings don't get ever older" {
  var watch = new_watch()
  var hub = MovingHub { sample_at: in_turn(_, [:calm]), oldest: 4000, next: 5000, step: 100 }
  for _ in 0..20 {
    first = Int(watch.place())
    round = run_rounds(edit watch, edit hub, 1, 4)
    accepted = sequences(round.readings)
    for at in first..Int(watch.place()) {
      expect accepted.has(u64(at)) == hub.arrived.has(at)
      expect is_lost(at, round) != hub.arrived.has(at)
    }

    // The place is never behind the last three replies.
    expect Int(watch.place()) >= hub.oldest - 3 * hub.step
  }
}

test "damaged frames don't make the readings get ever older either" {
  step = each(40, 150)
  var watch = new_watch()
  var hub = MovingHub { sample_at: in_turn(_, [:calm]), oldest: 4000, next: 5000, step }
  for _ in 0..100 {
    round = with Hub = edit hub {
      with Hub = Link { target: :every_twentieth_of_reply } { watch.next_round(100) }
    }

    expect round.stopped is none and Int(watch.place()) >= hub.oldest - 5 * step
  }
}

test "a watch keeps up with a hub at the limit, though each round's last frame is damaged" {
  var watch = new_watch()
  var hub = MovingHub { sample_at: in_turn(_, [:calm]), oldest: 0, next: 0, step: 25 }
  for last in 99..20_000 by 100 {
    round = with Hub = edit hub {
      with Hub = Link { target: :every_hundredth } { watch.next_round(100) }
    }

    expect round.lost == [Stretch { first: u64(last), last: u64(last) }]
    expect round.readings.size == 99
  }

  expect watch.place() == 20_000
}

type RoundSize = Int where 1 <= it <= 60
type Samples = List<Sample> where 1 <= it.size <= 6
type Turns = List<Turn> where it.size <= 20

// The hub keeps ten rounds' worth of frames, and `gone` are gone when the watch starts.
data Voyage { size: RoundSize, gone: u8, turns: Turns }

// Runs a watch until well after the last outage, and checks that each frame was settled by what
// arrived. Returns the lost stretches, each with the oldest frame that the watch could have had.
fn losses(voyage: Voyage, samples: Samples, step: Int) -> List<(Stretch, Int)> {
  Voyage { size, gone, turns } = voyage
  memory = 10 * size
  sample_at = in_turn(_, samples)
  var hub = MovingHub { sample_at, oldest: gone, next: gone + memory, step, memory, turns }
  var watch = new_watch(), lost = List<(Stretch, Int)>()
  for _ in 0..2 * turns.size + 15 {
    first = Int(watch.place())
    round = with Hub = edit hub { watch.next_round(size) }
    expect round.stopped is none | some(:cut_off(_, :closed))

    var accepted = List<u64>()
    for at in first..Int(watch.place()) {
      expect is_lost(at, round) != hub.arrived.has(at)
      if hub.arrived.has(at) and in_turn(at, samples).rod == 1 { accepted.push(u64(at)) }
    }

    expect sequences(round.readings) == accepted
    for stretch in round.lost {
      for at in [Int(stretch.first), Int(stretch.last)] {
        expect hub.late_starts.count(((asked, came)) => asked <= at < came) >= 3
      }

      lost.push((stretch, max(Int(gone), hub.oldest_after_outage)))
    }
  }

  lost
}

test "within the limit, only frames that were gone at the start or after an outage are lost" (
  voyage: Voyage,
  samples: Samples,
) {
  for (stretch, oldest) in losses(voyage, samples, step: voyage.size / 4) {
    expect Int(stretch.last) < oldest
  }
}

test "what the rods read makes no difference to what's lost, however fast the hub is" (
  voyage: Voyage,
  samples: Samples,
  step: u8,
) {
  expect losses(voyage, samples, step) == losses(voyage, [:calm], step)
}
