import tasks
import ./tests/helpers { sequences }

with tensiometer

const fore = Rod { id: 1, offset: 1000, scale: 2.5, proof_load: 375 }
const aft = Rod { id: 2, offset: -40, scale: 0.125, proof_load: 245 }

fn client_from(start: u64) -> Client { Client.new(Rods.new([fore, aft]), start) }

fn Client.rejection(edit self, size: BatchSize) -> Rejection {
  _ = @next_batch(size) catch rejection { return rejection }
  panic("the batch was accepted")
}

test "each batch continues from the one before" {
  for i in 0..5 {
    Hub.measure(if i % 2 == 0 { fore } else { aft }, Kilonewtons(100 + i))
  }

  var client = client_from(0)
  expect client.next_batch(2).readings.map(reading => (reading.rod, reading.newtons()))
    == [(1, 100_000), (2, 101_000)]
  expect sequences(client.next_batch(3).readings) == [2, 3, 4]
  expect client.next_sequence == 5
  expect Hub.hang_up never called
}

test "a batch that's cut short is rejected, and later comes whole" {
  Hub.measure(fore, 100)
  var client = client_from(0)
  expect "{client.rejection(2)}"
    == "batch rejected: frame 1 didn't arrive, as the hub didn't answer in time"
  expect Hub.hang_up.calls.size == 1

  Hub.measure(fore, 101)
  expect sequences(client.next_batch(2).readings) == [0, 1]
}

test "an overload is reported even if the link then fails partway through a frame" {
  overload = Frame { rod: 1, sequence: 0, counts: 161_000 }.encode()
  Hub.exchange.answer_next(:ok(Reply { bytes: concat([overload, "LF"]), cut_off: :closed }))
  var client = client_from(0)
  expect client.rejection(2).problems
    is [:overload(Reading { tension: 400, .. }), :cut_off(1, :closed)]
}

fn stray_byte_and_three_overloads() -> List<u8> {
  overloads = List.filled_by(3, i => Frame { rod: 1, sequence: u64(i), counts: 161_000 }.encode())
  concat(["x", overloads.join([])])
}

test "a stray byte doesn't hide the overloads that follow it" {
  bytes = stray_byte_and_three_overloads()
  Hub.exchange.answer_next(:ok(Reply { bytes, cut_off: :timed_out }))
  var client = client_from(0)
  expect client.rejection(4).problems is [
    :overload(Reading { sequence: 0, tension: 400, .. }),
    :overload(Reading { sequence: 1, tension: 400, .. }),
    :overload(Reading { sequence: 2, tension: 400, .. }),
    :cut_off(3, :timed_out),
  ]
}

test "a new run doesn't skip a frame that a stray byte pushed out of the reply" {
  Hub.exchange.answer_next(:ok(Reply { bytes: copy stray_byte_and_three_overloads()[..60] }))
  var client = client_from(0)
  rejection = client.rejection(3)
  expect rejection.problems is [:overload(_), :overload(_), :cut_off(2, :garbled)]
  expect rejection.resume_at == 2 and rejection.is_worth_retrying()
}

test "a call that gets no answer is a rejection" {
  Hub.exchange.answer_next(:timed_out)
  Hub.exchange.answer_next(:canceled)
  Hub.exchange.answer_next(:malformed)
  var client = client_from(3)
  for cause in [LinkError.timed_out, :canceled, :garbled] {
    expect client.rejection(1) == Rejection { problems: [:cut_off(3, cause)], resume_at: 3 }
  }
}

test "a hub that no longer has the frames is noticed" with Hub = FakeHub.new(first: 50) {
  Hub.measure(fore, 100)
  var client = client_from(7)
  expect client.rejection(1) == Rejection { problems: [:out_of_sequence(7, 50)], resume_at: 51 }
}

test "a client that starts live gets only new samples" {
  for _ in 0..3 { Hub.report_overload(fore) }
  var client = client_from(live_sequence())
  Hub.measure(fore, 100)
  expect sequences(client.next_batch(1).readings) == [3]
}

test "a bad answer isn't taken for the hub's position" {
  Hub.exchange.answer_next(:ok(Reply { bytes: Message.ask_position.encode() }))
  expect live_sequence() fails :garbled
  Hub.exchange.answer_next(:ok(Reply { bytes: copy "LP".bytes, cut_off: :closed }))
  expect live_sequence() fails :closed
  expect Hub.hang_up.calls.size == 2
}

test "a dropped frame rejects the batch, which comes whole when it's asked for again" {
  for _ in 0..6 { Hub.measure(fore, 100) }
  Hub.drop_frame(2)
  var client = client_from(0)
  expect sequences(client.next_batch(2).readings) == [0, 1]

  rejection = client.rejection(2)
  expect rejection.problems == [:out_of_sequence(2, 3)] and rejection.is_worth_retrying()
  expect sequences(client.next_batch(2).readings) == [2, 3]
}

test "a bad checksum rejects the batch each time that it's sent" {
  for _ in 0..3 { Hub.measure(fore, 100) }
  Hub.corrupt_checksum(1, times: 2)
  var client = client_from(0)
  for _ in 0..2 { expect client.rejection(3).problems == [:damaged(1)] }
  expect Hub.hang_up.calls.size == 2
  expect sequences(client.next_batch(3).readings) == [0, 1, 2]
}

test "only a new client gets past an overload" {
  Hub.measure(fore, fore.proof_load)
  Hub.report_overload(aft)
  for _ in 0..2 { Hub.measure(aft, 200) }
  var client = client_from(0)

  rejection = client.rejection(2)
  expect "{rejection}"
    == "batch rejected: rod 2 reads 245.001 kN in frame 1, above its proof load of 245.000 kN"
  expect not rejection.is_worth_retrying() and Hub.hang_up never called
  expect client.rejection(2) == rejection

  client = client_from(rejection.resume_at)
  expect sequences(client.next_batch(2).readings) == [2, 3]
}

test "a program can tell why its rods were refused, and gets the figures" {
  expect Rods.new([fore, fore]) fails DuplicateRod { id: 1 }

  mistyped = Rod { id: 7, offset: 0, scale: 0.00005, proof_load: 245 }
  expect Rods.new([fore, mistyped]) fails UnwatchableRod {
    id: 7,
    highest_tension: 107.375,
    proof_load: 245,
  }
}

test "a rod that only its largest count overloads still rejects a batch" {
  narrow = Rod { id: 7, offset: 2_147_383_646, scale: 1, proof_load: 100 }
  Hub.sample(narrow.id, 2_147_483_647)
  var client = Client.new(Rods.new([narrow]), 0)
  expect "{client.rejection(1)}"
    == "batch rejected: rod 7 reads 100.001 kN in frame 0, above its proof load of 100.000 kN"
}

test "the largest batch is accepted" {
  for _ in 0..65_535 { Hub.measure(fore, 100) }
  var client = client_from(0)
  expect client.next_batch(65_535).readings.size == 65_535 and client.next_sequence == 65_535
}

type Fault = intact | dropped | corrupted
data Sample { is_overload: Bool, fault: Fault }
type SmallBatch = Int where 1 <= it <= 4

test "retrying gets each whole batch before the first overload, once and in order" (
  first: u64,
  samples: List<Sample>,
  size: SmallBatch,
) with Hub = FakeHub.new(first) {
  for sample in samples {
    match sample.fault {
      :intact => {}
      :dropped => Hub.drop_frame(Hub.next_sequence)
      :corrupted => Hub.corrupt_checksum(Hub.next_sequence)
    }

    if sample.is_overload { Hub.report_overload(fore) } else { Hub.measure(fore, 375) }
  }

  // Each call gets a batch or uses up a fault, until there's no more to get.
  var client = client_from(first), accepted = List<u64>()
  for _ in 0..2 * samples.size {
    accepted.append(sequences(client.next_batch(size).readings) catch _ { [] })
  }

  safe_count = samples.find_where(sample => sample.is_overload) else samples.size
  expect accepted == List.filled_by(safe_count - safe_count % size, i => first +% u64(i))
}

test "clients in different tasks each get their own run from one fake hub" {
  for _ in 0..6 { Hub.measure(fore, 100) }
  starts: List<u64> = [0, 1, 2]
  runs = simulate(only: [], () => tasks.map(starts, start => {
    var client = client_from(start)
    sequences(client.next_batch(2).readings) + sequences(client.next_batch(2).readings)
  }))

  expect runs == [[0, 1, 2, 3], [1, 2, 3, 4], [2, 3, 4, 5]]
}

test "the fake sends raw counts as they were given" (counts: i32) {
  // Only the largest count overloads this rod, so that one's reading is in a rejection.
  slack = Rod { id: 9, offset: i32.max_value() - 1001, scale: 1, proof_load: 1 }
  var client = Client.new(Rods.new([slack]), 0)
  Hub.sample(slack.id, counts)
  readings = if counts == i32.max_value() {
    client.rejection(1).overloads()
  } else {
    client.next_batch(1).readings
  }

  expect readings.map(reading => reading.counts) == [counts]
}

test "the fake measures the nearest count that isn't above the tension, even a negative one" {
  newtons = each(-6..=6)
  tension = Kilonewtons.units(newtons)
  Hub.measure(fore, tension)
  var client = client_from(0)
  counts = client.next_batch(1).readings[0].counts
  expect fore.tension(counts) <= tension < fore.tension(counts + 1)
}

test "the fake waits for its next sample, and answers a later one with its oldest" {
  Hub.measure(fore, 100)
  var caught_up = client_from(1), ahead = client_from(2)
  expect caught_up.rejection(1).problems == [:cut_off(1, :timed_out)]
  expect ahead.rejection(1).problems == [:out_of_sequence(2, 0)]
}

test "the fake hangs up on a request that it doesn't understand" {
  expect Hub.exchange("hello", frame_size) == :ok(Reply { bytes: [], cut_off: :closed })
}

fn counts_of_first_sample() -> i32? {
  :ok(reply) = Hub.exchange(Message.ask_frames(0, 1).encode(), frame_size) else return none
  Frame.decode(reply.bytes)?.counts
}

test "the fake measures a tension that's above the gauge's range as its largest count" {
  Hub.measure(Rod { ..fore, scale: 0.0001 }, 300)
  expect counts_of_first_sample() == i32.max_value()
}

test "the fake overloads a rod with the largest scale" {
  Hub.report_overload(Rod { id: 1, offset: 0, scale: 2_000_000_000, proof_load: 10_000_000_000 })
  expect counts_of_first_sample() == 5001
}

test "for any rod, the fake measures the largest count that isn't above the tension" (
  gauge: Rod,
  tension: Kilonewtons,
) {
  // No count reads less than this, so the fake has nothing to send.
  if tension < gauge.tension(i32.min_value()) { return }

  Hub.measure(gauge, tension)
  counts = counts_of_first_sample() else panic("there's a sample")
  expect gauge.tension(counts) <= tension
  expect counts == i32.max_value() or gauge.tension(counts + 1) > tension
}

test "for any rod, the fake's overload is the smallest count above the proof load" (gauge: Rod) {
  // No count overloads this rod, so the fake has nothing to send.
  if gauge.tension(i32.max_value()) <= gauge.proof_load { return }

  Hub.report_overload(gauge)
  counts = counts_of_first_sample() else panic("there's a sample")
  expect gauge.tension(counts - 1) <= gauge.proof_load < gauge.tension(counts)
}

// A test's limit on its work stops this if each request costs more than the one before.
test "the fake answers as quickly late in a long voyage as early in it" {
  samples = 300_000
  for _ in 0..samples { Hub.sample(fore.id, 0) }
  var client = client_from(0)
  for _ in 0..samples / 4 { expect client.next_batch(4) succeeds }
}
