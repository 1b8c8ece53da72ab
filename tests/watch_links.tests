// Tests a watch on links and hubs that misbehave for good, and in a task that's canceled.

import tasks
import tensiometer { FakeHub, Hub, Message, Reply, Round, Stretch, frame_size }
import ./helpers { encoded, every_time, new_watch, one, sequences, take_samples }
import ./link { Link }

with tensiometer

fn overload(sequence: u64) -> List<u8> { encoded(sequence, 120_000) }

test "stray bytes before every reply don't hide an overload in a round's last frame" {
  size = each(1..=4)
  take_samples(size - 1)
  Hub.report_overload(one)
  take_samples(3)
  var watch = new_watch()
  round = with Hub = Link { stray_bytes: each(1, 20, 40, 60) } { watch.next_round(size) }

  expect sequences(round.overloads) == [u64(size - 1)] and watch.place() == u64(size)
  expect round.lost.is_empty() and round.readings.size == size - 1
}

test "a stray byte before every reply loses nothing" {
  take_samples(8)
  var watch = new_watch()
  round = with Hub = Link { stray_bytes: 1 } { watch.next_round(4) }
  expect sequences(round.readings) == [0, 1, 2, 3] and round.lost.is_empty()
}

test "frames from an earlier round are accepted, though the hub no longer has them" {
  take_samples(4)
  Hub.corrupt_checksum(1)
  Hub.exchange.answer_next(Hub.exchange(Message.ask_frames(0, 4).encode(), 4 * frame_size))
  Hub.exchange.answer_next(:ok(Reply { bytes: [], cut_off: :unreachable("refused") }))
  var watch = new_watch()
  before = watch.next_round(4)
  expect sequences(before.readings) == [0] and before.lost.is_empty()
  expect before.stopped == :cut_off(1, :unreachable("refused")) and watch.place() == 1

  after = with Hub = FakeHub.new(first: 4) {
    take_samples(4)
    watch.next_round(3)
  }

  expect after.lost == [Stretch { first: 1, last: 1 }] and sequences(after.readings) == [2, 3]
  expect after.stopped is none and watch.place() == 4
}

test "an overload is reported whether it comes before or after a sound frame with its number" {
  pair = each([encoded(1), overload(1)], [overload(1), encoded(1)])
  Hub.exchange.answer_next(:ok(Reply { bytes: concat([encoded(0), pair[0], pair[1]]) }))
  take_samples(3)
  var watch = new_watch()
  round = watch.next_round(3)
  expect sequences(round.overloads) == [1] and watch.board()[0].level == :overloaded
  expect sequences(round.readings) == [0, 1, 2] and round.readings.all(each => each.tension == 50)
}

test "a frame that always loses a byte is lost, and isn't taken for an outage" {
  size = each(2..=4)
  take_samples(8)
  var watch = new_watch()
  link = Link { target: :numbered([1]), spoil: :lost_byte(3) }
  round = with Hub = take link { watch.next_round(size) }
  expect round.lost == [Stretch { first: 1, last: 1 }] and round.readings.size == size - 1
  expect round.stopped is none
}

// A test's limit on its work stops these two if each fault costs the whole round again.
test "a link that spoils the end of each long reply is still quick" {
  take_samples(20_000)
  var watch = new_watch()
  link = Link { target: :last_of_several, spoil: :bad_checksum }
  round = with Hub = take link { watch.next_round(20_000) }
  expect round.readings.size == 20_000
}

test "a long round with many lost frames is still quick" {
  take_samples(20_000)
  for i in 0..20_000 by 4 { Hub.corrupt_checksum(u64(i), every_time) }
  var watch = new_watch()
  round = watch.next_round(20_000)
  expect round.readings.size == 15_000 and round.lost.size == 5000
}

test "a long stretch is finished before a damaged frame" with Hub = FakeHub.new(first: 1_000_000) {
  take_samples(4)
  Hub.corrupt_checksum(1_000_000, every_time)
  var watch = new_watch()
  expect watch.next_round(each(1, 4)).lost == [Stretch { first: 0, last: 999_999 }]
  round = watch.next_round(2)
  expect round.lost == [Stretch { first: 1_000_000, last: 1_000_000 }]
  expect sequences(round.readings) == [1_000_001]
}

test "the longest stretches don't wrap a rod's silence" {
  longest = u64(Int.max_value())
  var watch = new_watch()
  for _ in 0..5 {
    first = watch.place()
    with Hub = FakeHub.new(first +% longest) {
      take_samples(1)
      expect watch.next_round(1).lost == [Stretch { first, last: first +% longest -% 1 }]
      expect watch.board()[0].is_silent
      expect watch.next_round(1).readings.size == 1 and not watch.board()[0].is_silent
    }
  }
}

test "an earlier frame that's damaged doesn't lose the frame at the place" {
  take_samples(4)
  Hub.corrupt_checksum(0, every_time)
  var watch = new_watch(500)
  for _ in 0..5 {
    expect watch.next_round(1) == Round { stopped: :went_back(500, 1) }
  }
}

test "an overload among earlier frames is reported, and isn't the latest reading" {
  Hub.report_overload(one)
  var watch = new_watch(500)
  round = watch.next_round(4)
  expect sequences(round.overloads) == [0] and round.stopped == :went_back(500, 0)
  status = watch.board()[0]
  expect status.level == :overloaded and status.peak == 100.001 and status.latest is none
}

test "overloads that arrive in any order are reported in frame order, across the wrap" {
  last = u64.max_value()
  bytes = concat([overload(2), overload(last - 1), overload(0), overload(2)])
  Hub.exchange.answer_next(:ok(Reply { bytes }))
  Hub.exchange.answer_next(:timed_out)
  var watch = new_watch(last)
  round = watch.next_round(4)
  expect sequences(round.overloads) == [last - 1, 0, 2] and watch.place() == last
  expect round.changes.map(change => change.sequence) == [last - 1]
}

test "a call that breaks stops the round, and loses nothing" {
  var watch = new_watch()
  for _ in 0..5 {
    Hub.exchange.answer_next(:malformed)
    expect watch.next_round(1) == Round { stopped: :cut_off(0, :garbled) }
  }
}

// A link to the fake hub that takes a second for each reply.
type SlowLink {}

SlowLink is Hub {
  fn exchange(self, request: [u8], reply_size: Size) -> Hub.exchange {
    _ = tasks.sleep(1s)
    Hub.exchange(request, reply_size)
  }

  fn hang_up(self) {}
}

test "a round that's canceled keeps what it has settled, and the next goes on from there" {
  take_samples(2)
  Hub.report_overload(one)
  take_samples(1)
  Hub.corrupt_checksum(3, times: 2)
  var watch = new_watch()
  round = with Hub = SlowLink {} { tasks.limit_waits(2500ms, () => watch.next_round(4)) }
  expect sequences(round.readings) == [0, 1] and sequences(round.overloads) == [2]
  expect round.stopped == :cut_off(3, :canceled)

  rest = watch.next_round(1)
  expect sequences(rest.readings) == [3] and rest.overloads.is_empty()
}

test "a round in a canceled task asks for nothing" {
  take_samples(1)
  var watch = new_watch()
  round = tasks.limit_waits(1s, () => {
    _ = tasks.sleep(2s)
    watch.next_round(1)
  })

  expect round == Round { stopped: :cut_off(0, :canceled) } and Hub.exchange never called
}

test "watches in different tasks each get their own rounds from one fake hub" {
  take_samples(2)
  Hub.report_overload(one)
  take_samples(3)
  Hub.corrupt_checksum(3, times: 2)
  starts: List<u64> = [0, 1, 2]
  rounds = simulate(only: [], () => tasks.map(starts, start => {
    var watch = new_watch(start)
    watch.next_round(4)
  }))

  expect rounds.map(round => sequences(round.readings)) == [[0, 1, 3], [1, 3, 4], [3, 4, 5]]
  expect rounds.all(round => sequences(round.overloads) == [2])
}
