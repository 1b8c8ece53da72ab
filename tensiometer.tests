with tensiometer

const fore = Rod { id: 1, offset: 1000, scale: 2.5, proof_load: 375 }
const aft = Rod { id: 2, offset: -40, scale: 0.125, proof_load: 245 }

fn client_from(start: u64) -> Client { Client.new(Rods.new([fore, aft]), start) }

fn sequences(accepted: Batch) -> List<u64> { accepted.readings.map(reading => reading.sequence) }

fn Client.rejection(edit self, size: BatchSize) -> Rejection {
  _ = @next_batch(size) catch rejection { return rejection }
  panic("the batch was accepted")
}

test "each batch continues from the one before" {
  for i in 0..5 {
    Hub.measure(if i % 2 == 0 { fore } else { aft }, Kilonewtons(100 + i))
  }

  var client = client_from(0)
  expect client.next_batch(2).readings.map(reading => (reading.rod, reading.newtons()))
    == [(1, 100_000), (2, 101_000)]
  expect sequences(client.next_batch(3)) == [2, 3, 4]
  expect client.next_sequence == 5
  expect Hub.hang_up never called
}

test "a batch that's cut short is rejected, and later comes whole" {
  Hub.measure(fore, 100)
  var client = client_from(0)
  expect "{client.rejection(2)}"
    == "batch rejected: frame 1 didn't arrive, as the hub didn't answer in time"
  expect Hub.hang_up.calls.size == 1

  Hub.measure(fore, 101)
  expect sequences(client.next_batch(2)) == [0, 1]
}

test "an overload is reported even if the link then fails partway through a frame" {
  overload = Frame { rod: 1, sequence: 0, counts: 161_000 }.encode()
  Hub.exchange.answer_next(:ok(Reply { bytes: concat([overload, "LF"]), cut_off: :closed }))
  var client = client_from(0)
  expect client.rejection(2).problems
    is [:overload(Reading { tension: 400, .. }), :cut_off(1, :closed)]
}

test "a call that gets no answer is a rejection" {
  Hub.exchange.answer_next(:timed_out)
  Hub.exchange.answer_next(:canceled)
  Hub.exchange.answer_next(:malformed)
  var client = client_from(3)
  for cause in [LinkError.timed_out, :canceled, :garbled] {
    expect client.rejection(1) == Rejection { problems: [:cut_off(3, cause)], resume_at: 3 }
  }
}

test "a hub that no longer has the frames is noticed" with Hub = FakeHub.new(first: 50) {
  Hub.measure(fore, 100)
  var client = client_from(7)
  expect client.rejection(1) == Rejection { problems: [:out_of_sequence(7, 50)], resume_at: 51 }
}
