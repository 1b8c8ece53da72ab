// Tests a watch on a hub whose sequence numbers jump ahead, go back, repeat or wrap.

import tensiometer { FakeHub, Hub, Reply, Round, Stretch }
import ./helpers { encoded, every_time, new_watch, one, sequences, take_samples }

with tensiometer

fn overload(sequence: u64) -> List<u8> { encoded(sequence, 120_000) }

test "an overload is reported whether it comes before or after a sound frame with its number" {
  pair = each([encoded(1), overload(1)], [overload(1), encoded(1)])
  Hub.exchange.answer_next(:ok(Reply { bytes: concat([encoded(0), pair[0], pair[1]]) }))
  take_samples(3)
  var watch = new_watch()
  round = watch.next_round(3)
  expect sequences(round.overloads) == [1] and watch.board()[0].level == :overloaded
  expect sequences(round.readings) == [0, 1, 2] and round.readings.all(each => each.tension == 50)
}

test "a long stretch is finished before a damaged frame" with Hub = FakeHub.new(first: 1_000_000) {
  take_samples(4)
  Hub.corrupt_checksum(1_000_000, every_time)
  var watch = new_watch()
  expect watch.next_round(each(1, 4)).lost == [Stretch { first: 0, last: 999_999 }]
  round = watch.next_round(2)
  expect round.lost == [Stretch { first: 1_000_000, last: 1_000_000 }]
  expect sequences(round.readings) == [1_000_001]
}

test "the longest stretches don't wrap a rod's silence" {
  longest = u64(Int.max_value())
  var watch = new_watch()
  for _ in 0..5 {
    first = watch.place()
    with Hub = FakeHub.new(first +% longest) {
      take_samples(1)
      expect watch.next_round(1).lost == [Stretch { first, last: first +% longest -% 1 }]
      expect watch.board()[0].is_silent
      expect watch.next_round(1).readings.size == 1 and not watch.board()[0].is_silent
    }
  }
}

test "an earlier frame that's damaged doesn't lose the frame at the place" {
  take_samples(4)
  Hub.corrupt_checksum(0, every_time)
  var watch = new_watch(500)
  for _ in 0..5 {
    expect watch.next_round(1) == Round { stopped: :went_back(500, 1) }
  }
}

test "an overload among earlier frames is reported, and isn't the latest reading" {
  Hub.report_overload(one)
  var watch = new_watch(500)
  round = watch.next_round(4)
  expect sequences(round.overloads) == [0] and round.stopped == :went_back(500, 0)
  status = watch.board()[0]
  expect status.level == :overloaded and status.peak == 100.001 and status.latest is none
}

test "overloads that arrive in any order are reported in frame order, across the wrap" {
  last = u64.max_value()
  bytes = concat([overload(2), overload(last - 1), overload(0), overload(2)])
  Hub.exchange.answer_next(:ok(Reply { bytes }))
  Hub.exchange.answer_next(:timed_out)
  var watch = new_watch(last)
  round = watch.next_round(4)
  expect sequences(round.overloads) == [last - 1, 0, 2] and watch.place() == last
  expect round.changes.map(change => change.sequence) == [last - 1]
}
