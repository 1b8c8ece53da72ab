// Tests a watch in a task that's canceled, and in several tasks at once.

import tasks
import tensiometer { Hub, Round }
import ./helpers { new_watch, one, sequences, take_samples }

with tensiometer

// A link to the fake hub that takes a second for each reply.
type SlowLink {}

SlowLink is Hub {
  fn exchange(self, request: [u8], reply_size: Size) -> Hub.exchange {
    _ = tasks.sleep(1s)
    Hub.exchange(request, reply_size)
  }

  fn hang_up(self) {}
}

test "a round that's canceled keeps what it has settled, and the next goes on from there" {
  take_samples(2)
  Hub.report_overload(one)
  take_samples(1)
  Hub.corrupt_checksum(3, times: 2)
  var watch = new_watch()
  round = with Hub = SlowLink {} { tasks.limit_waits(2500ms, () => watch.next_round(4)) }
  expect sequences(round.readings) == [0, 1] and sequences(round.overloads) == [2]
  expect round.stopped == :cut_off(3, :canceled)

  rest = watch.next_round(1)
  expect sequences(rest.readings) == [3] and rest.overloads.is_empty()
}

test "a round in a canceled task asks for nothing" {
  take_samples(1)
  var watch = new_watch()
  round = tasks.limit_waits(1s, () => {
    _ = tasks.sleep(2s)
    watch.next_round(1)
  })

  expect round == Round { stopped: :cut_off(0, :canceled) } and Hub.exchange never called
}

test "watches in different tasks each get their own rounds from one fake hub" {
  take_samples(2)
  Hub.report_overload(one)
  take_samples(3)
  Hub.corrupt_checksum(3, times: 2)
  starts: List<u64> = [0, 1, 2]
  rounds = simulate(only: [], () => tasks.map(starts, start => {
    var watch = new_watch(start)
    watch.next_round(4)
  }))

  expect rounds.map(round => sequences(round.readings)) == [[0, 1, 3], [1, 3, 4], [3, 4, 5]]
  expect rounds.all(round => sequences(round.overloads) == [2])
}
