// Tests a watch against the fake hub, on cases that were worked out by hand.

import tensiometer { Client, FakeHub, Hub, Kilonewtons, Level, Rod, RodStatus, Rods, Round }
import tensiometer { Stretch, Uncalibrated, Watch }
import ./helpers { changes, every_time, new_watch, one, sequences, two }

with tensiometer

const unlisted = Rod { ..one, id: 9 }

fn measure(samples: [(Rod, Kilonewtons)]) {
  for (rod, tension) in samples { Hub.measure(rod, tension) }
}

fn describe(tension: Kilonewtons?) -> Text {
  if tension is some(known) { "{known}" } else { "-" }
}

// Each rod's id, level, latest tension, peak and silence.
fn lines(board: [RodStatus]) -> List<Text> {
  board.map(status => {
    RodStatus { rod, level, latest, peak, is_silent } = status
    silence = if is_silent { " silent" } else { "" }
    "{rod} {level.name} {describe(latest?.tension)} {describe(peak)}{silence}"
  })
}

test "a warning doesn't flicker, in one round or in six" {
  measure([(one, 79.999), (one, 80), (one, 79), (one, 85), (one, 79), (one, 79)])
  var watch = new_watch()
  round = watch.next_round(6)
  expect sequences(round.readings) == [0, 1, 2, 3, 4, 5] and round.stopped is none
  expect changes(round) == [(1, :normal, 0), (1, :warning, 1), (1, :normal, 5)]
  expect lines(watch.board()) == ["1 normal 79.000 85.000", "2 unseen - - silent"]
  expect Hub.exchange.calls.size == 1

  var stepped = new_watch(), stepped_changes = List<(u16, Level, u64)>()
  for rounds in 1..=6 {
    stepped_changes.append(changes(stepped.next_round(1)))
    expect stepped.board()[1].is_silent == (rounds >= 4)
  }

  expect stepped_changes == changes(round) and stepped.board() == watch.board()
}

test "a warning begins at the share that the watch was given" {
  share = each(50, 100)
  measure([(one, Kilonewtons(share) - 0.001), (one, Kilonewtons(share))])
  var watch = Watch.new(Rods.new([one, two]), 0, share, calm_count: 2, silence_limit: 4)
  expect changes(watch.next_round(2)) == [(1, :normal, 0), (1, :warning, 1)]
}

test "a warning ends at the calm count that the watch was given" {
  calm_count = each(1, 3, 9)
  measure([(one, 90)] + List.filled(9, (one, Kilonewtons(50))))
  var watch = Watch.new(Rods.new([one, two]), 0, warning_share: 80, calm_count, silence_limit: 4)
  expect changes(watch.next_round(10)) == [(1, :warning, 0), (1, :normal, u64(calm_count))]
}

// Checks that a client and a watch both accept these readings, and returns the watch's changes.
fn changes_after(edit watch: Watch, rod: Rod, tensions: [Kilonewtons]) -> List<(u16, Level, u64)> {
  for tension in tensions { Hub.measure(rod, tension) }
  var client = Client.new(Rods.new([one, two]), 0)
  round = watch.next_round(tensions.size)
  expect round.readings.map(reading => reading.tension) == tensions
  expect client.next_batch(tensions.size).readings == round.readings
  changes(round)
}

test "a gauge that breaks doesn't end its rod's warning" {
  var watch = new_watch()
  expect changes_after(edit watch, one, [95, -2_147_483.648, -2_147_483.648, 50, 50])
    == [(1, :warning, 0), (1, :normal, 4)]
  expect lines(watch.board())[0] == "1 normal 50.000 95.000"
}

test "a reading more than half of its proof load below zero is a warning" {
  (rod, half) = each((one, Kilonewtons(-50)), (two, Kilonewtons(-100)))
  var watch = new_watch()
  expect changes_after(edit watch, rod, [half, half - 0.001, half, half])
    == [(rod.id, :normal, 0), (rod.id, :warning, 1), (rod.id, :normal, 3)]
}

test "half of the proof load below zero goes by the rounded tension" {
  Hub.sample(1, -100_001)
  Hub.sample(1, -100_002)
  var watch = new_watch(rods: [Rod { ..one, scale: 0.5 }])
  round = watch.next_round(2)
  expect round.readings.map(reading => reading.tension) == [-50, -50.001]
  expect changes(round) == [(1, :normal, 0), (1, :warning, 1)]
}

test "a gauge that breaks after an overload leaves its rod overloaded, and can't be re-zeroed" {
  Hub.measure(one, 150)
  Hub.sample(1, i32.min_value())
  var watch = new_watch(rods: [one])
  round = watch.next_round(2)
  expect sequences(round.overloads) == [0] and sequences(round.readings) == [1]
  expect changes(round) == [(1, :overloaded, 0)]
  expect lines(watch.board()) == ["1 overloaded -2147483.648 150.000"]
  expect watch.rezero(1) fails :not_slack(1, _)
}

test "a rod is silent from the limit that the watch was given" {
  silence_limit = each(1, 3, 9)
  var watch = Watch.new(Rods.new([one, two]), 0, warning_share: 80, calm_count: 2, silence_limit)
  for settled in 1..=10 {
    Hub.measure(one, 50)
    _ = watch.next_round(1)
    expect watch.board()[1].is_silent == (settled >= silence_limit)
  }
}

test "an overload costs no sound reading, and its rod stays overloaded" {
  measure([(one, 50), (two, 200.001), (one, 100), (two, 10), (two, 10)])
  var watch = new_watch()
  round = watch.next_round(5)
  expect sequences(round.readings) == [0, 2, 3, 4] and sequences(round.overloads) == [1]
  expect changes(round) == [(1, :normal, 0), (2, :overloaded, 1), (1, :warning, 2)]
  expect lines(watch.board()) == ["1 warning 100.000 100.000", "2 overloaded 10.000 200.001"]
  expect watch.place() == 5 and Hub.hang_up never called
}

test "frames that are dropped or damaged for a while aren't lost" {
  measure([(one, 50), (one, 50), (two, 250), (one, 50)])
  Hub.drop_frame(0)
  Hub.corrupt_checksum(1, times: 2)
  var watch = new_watch()
  round = watch.next_round(4)
  expect sequences(round.readings) == [0, 1, 3] and sequences(round.overloads) == [2]
  expect round.lost.is_empty() and round.stopped is none
}

test "a lost frame restarts the calm count, and an uncalibrated one doesn't" {
  measure([(one, 90), (one, 50), (two, 50), (one, 50), (unlisted, 50), (one, 50)])
  Hub.corrupt_checksum(2, every_time)
  var watch = new_watch()
  round = watch.next_round(6)
  expect sequences(round.readings) == [0, 1, 3, 5]
  expect round.lost == [Stretch { first: 2, last: 2 }]
  expect round.uncalibrated == [Uncalibrated { rod: 9, sequence: 4 }]
  expect changes(round) == [(1, :warning, 0), (1, :normal, 5)]
  expect lines(watch.board())[1] == "2 unseen - - silent"
}

test "an outage stops a round, and loses nothing" {
  measure([(one, 50), (one, 50)])
  var watch = new_watch()
  round = watch.next_round(4)
  expect sequences(round.readings) == [0, 1] and round.stopped == :cut_off(2, :timed_out)
  expect round.stopped.map(why => "{why}")
    == "frame 2 didn't arrive, as the hub didn't answer in time"

  board = watch.board()
  for _ in 0..10 {
    expect watch.next_round(4) == Round { stopped: round.stopped }
  }

  expect watch.place() == 2 and watch.board() == board

  measure([(one, 50), (one, 50)])
  expect sequences(watch.next_round(2).readings) == [2, 3]
}

test "an overload past a round's end is reported at once, and not again" {
  measure([(one, 50), (one, 50), (two, 250)])
  Hub.drop_frame(1, every_time)
  var watch = new_watch()
  round = watch.next_round(2)
  expect sequences(round.readings) == [0] and sequences(round.overloads) == [2]
  expect round.lost == [Stretch { first: 1, last: 1 }]
  expect watch.place() == 2 and lines(watch.board())[1] == "2 overloaded - 250.000"

  expect watch.next_round(1) == Round {}
  expect watch.place() == 3 and lines(watch.board())[1] == "2 overloaded 250.000 250.000"
}

test "a long stretch is lost in one round" with Hub = FakeHub.new(first: 1_000_000) {
  for _ in 0..4 { Hub.measure(one, 50) }
  var watch = new_watch()
  expect watch.next_round(4) == Round { lost: [Stretch { first: 0, last: 999_999 }] }
  expect watch.place() == 1_000_000 and Hub.exchange.calls.size == 3
  expect sequences(watch.next_round(4).readings) == [1_000_000, 1_000_001, 1_000_002, 1_000_003]
}

test "a watch never goes back" {
  for _ in 0..4 { Hub.measure(one, 50) }
  var watch = new_watch(500)
  round = watch.next_round(4)
  expect round == Round { stopped: :went_back(500, 0) } and watch.place() == 500
  expect round.stopped.map(why => "{why}")
    == "the sequence went back to frame 0 when frame 500 was due"
}

const near_wrap: u64 = 18_446_744_073_709_551_606

test "the largest round crosses the wrap, with many overloads" with Hub = FakeHub.new(near_wrap) {
  for i in 1..=65_535 {
    if i % 4 == 0 { Hub.measure(two, 250) } else { Hub.measure(one, 50) }
  }

  var watch = new_watch(near_wrap)
  round = watch.next_round(65_535)
  expect round.readings.size == 49_152 and watch.place() == 65_525
  expect sequences(round.overloads) == List.filled_by(16_383, i => near_wrap +% u64(4 * i + 3))
}
