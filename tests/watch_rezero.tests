// Tests re-zeroing a watch's rods, on cases that were worked out by hand.

import tensiometer { FakeHub, Hub, Kilonewtons, Level, Message, Reading, Reply, Rod, RodStatus }
import tensiometer { Round, Stretch, Watch, frame_size }
import ./helpers { changes, new_watch, one, two }

with tensiometer

fn sample(all_counts: [i32], rod: u16 = 1) {
  for counts in all_counts { Hub.sample(rod, counts) }
}

fn tensions(readings: [Reading]) -> List<Kilonewtons> { readings.map(reading => reading.tension) }

fn frames(readings: [Reading]) -> List<(u64, Kilonewtons)> {
  readings.map(reading => (reading.sequence, reading.tension))
}

// A rod's level, latest tension and peak.
fn line(status: RodStatus) -> (Level, Kilonewtons?, Kilonewtons?) {
  (status.level, status.latest?.tension, status.peak)
}

test "a re-zero asks nothing of the hub, and changes only that rod's later readings" {
  for _ in 0..2 {
    Hub.sample(1, 3000)
    Hub.sample(2, 5000)
  }

  Hub.sample(1, 53_000)
  var watch = new_watch()
  _ = watch.next_round(2)
  board = watch.board()
  expect watch.rezero(1) == 3000
  expect Hub.exchange.calls.size == 1 and Hub.hang_up never called
  expect watch.place() == 2 and watch.board() == board
  expect tensions(watch.next_round(3).readings) == [0, 5, 50]
}

test "the warning share and the proof load are measured from the new zero" {
  sample([3000, 82_999, 83_000, 103_000, 103_001])
  var watch = new_watch()
  _ = watch.next_round(1)
  _ = watch.rezero(1)
  round = watch.next_round(4)
  expect tensions(round.readings) == [79.999, 80, 100] and frames(round.overloads) == [(4, 100.001)]
  expect changes(round) == [(1, :warning, 2), (1, :overloaded, 4)]
}

test "half of the proof load below zero is measured from the new zero too" {
  sample([10_000, -40_000, -40_001])
  var watch = new_watch(rods: [one])
  _ = watch.next_round(1)
  _ = watch.rezero(1)
  round = watch.next_round(2)
  expect tensions(round.readings) == [-50, -50.001] and changes(round) == [(1, :warning, 2)]
}

test "a re-zero keeps the scale and the proof load" {
  sample([400, 150_400, 150_401], rod: 3)
  var watch = new_watch(rods: [one, two, Rod { id: 3, offset: 1200, scale: 2.5, proof_load: 375 }])
  expect tensions(watch.next_round(1).readings) == [-2]
  expect watch.rezero(3) == 400
  round = watch.next_round(2)
  expect tensions(round.readings) == [375] and frames(round.overloads) == [(2, 375.003)]
}

test "a re-zero keeps the level, the latest reading, the peak and the calm count" {
  sample([90_000, 3000, 3000])
  var watch = new_watch()
  _ = watch.next_round(2)
  _ = watch.rezero(1)
  expect line(watch.board()[0]) == (:warning, 3, 90)
  round = watch.next_round(1)
  expect tensions(round.readings) == [0] and changes(round) == [(1, :normal, 2)]
  expect line(watch.board()[0]) == (:normal, 0, 90)
}

test "a re-zero is refused for a rod that isn't listed, has no reading or isn't slack" {
  (first, tension) = each((i32(10_001), Kilonewtons(10.001)), (-10_001, -10.001))
  sample([first, 50_000])
  var watch = new_watch()
  _ = watch.next_round(1)
  expect watch.rezero(9) fails :not_listed(9)
  expect watch.rezero(2) fails :no_reading(2)
  expect watch.rezero(1) fails :not_slack(1, reads) and reads == tension
  expect tensions(watch.next_round(1).readings) == [50]
}

test "exactly a tenth of the proof load is slack" {
  (first, second) = each((i32(10_000), Kilonewtons(40)), (-10_000, 60))
  sample([first, 50_000])
  var watch = new_watch()
  _ = watch.next_round(1)
  expect watch.rezero(1) == first
  expect tensions(watch.next_round(1).readings) == [second]
}

test "one re-zero after another can't walk the zero away from the listed one" {
  sample([6000, 12_000, 10_000, 10_000])
  var watch = new_watch()
  _ = watch.next_round(1)
  expect watch.rezero(1) == 6000
  expect watch.rezero(1) == 6000
  expect tensions(watch.next_round(1).readings) == [6]
  expect watch.rezero(1) fails :not_slack(1, 12)
  expect tensions(watch.next_round(1).readings) == [4]
  expect watch.rezero(1) == 10_000
  expect tensions(watch.next_round(1).readings) == [0]
}

test "a rod that a re-zero would leave unwatchable still shows an overload" {
  sample([2_147_383_647, i32.max_value()])
  var watch = new_watch(rods: [Rod { ..one, offset: 2_147_383_646 }])
  _ = watch.next_round(1)
  expect watch.rezero(1) fails :unwatchable(1)
  expect frames(watch.next_round(1).overloads) == [(1, 100.001)]
}

// Runs a round of four in which frame 1 is damaged, and the hub is then unreachable. That settles
// frame 0, and leaves frames 2 and 3 waiting.
fn cut_off_round(edit watch: Watch, counts: [i32]) -> Round {
  sample(counts)
  Hub.corrupt_checksum(1)
  Hub.exchange.answer_next(Hub.exchange(Message.ask_frames(0, 4).encode(), 4 * frame_size))
  Hub.exchange.answer_next(:ok(Reply { bytes: [], cut_off: :unreachable("refused") }))
  round = watch.next_round(4)
  expect round.stopped == :cut_off(1, :unreachable("refused")) and watch.place() == 1
  round
}

test "frames that arrived before a re-zero are read with the new offset" {
  var watch = new_watch()
  expect frames(cut_off_round(edit watch, [3000, 3000, 3000, 3000]).readings) == [(0, 3)]
  expect watch.rezero(1) == 3000
  round = with Hub = FakeHub.new(first: 4) {
    sample([3000, 3000, 3000, 3000])
    watch.next_round(3)
  }

  expect round.lost == [Stretch { first: 1, last: 1 }]
  expect frames(round.readings) == [(2, 0), (3, 0)]
}

test "a waiting frame that a re-zero makes an overload is reported once, even during an outage" {
  var watch = new_watch()
  expect cut_off_round(edit watch, [-3000, -3000, 97_000, 97_001]).overloads.is_empty()
  expect watch.rezero(1) == -3000 and line(watch.board()[0]) == (:normal, -3, -3)

  Hub.exchange.answer_next(:timed_out)
  outage = watch.next_round(3)
  expect frames(outage.overloads) == [(3, 100.001)] and changes(outage) == [(1, :overloaded, 3)]

  rest = watch.next_round(3)
  expect frames(rest.readings) == [(1, 0), (2, 100)] and rest.overloads.is_empty()
  expect line(watch.board()[0]) == (:overloaded, 100.001, 100.001)
}

test "a re-zero doesn't take back an overload that was reported, or report it again" {
  var watch = new_watch()
  before = cut_off_round(edit watch, [3000, 3000, 103_001, 103_000])
  expect frames(before.overloads) == [(2, 103.001), (3, 103)]
  expect watch.rezero(1) == 3000

  round = watch.next_round(3)
  expect frames(round.readings) == [(1, 0), (3, 100)]
  expect round.overloads.is_empty() and round.changes.is_empty()
  expect line(watch.board()[0]) == (:overloaded, 100, 103.001)
}
