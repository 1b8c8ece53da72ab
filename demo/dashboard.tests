import system { FakeStdout }
import tasks
import tensiometer { LinkError, Reply, frame_size }

with tensiometer

fn sample_every_rod(tension: tensiometer.Kilonewtons) {
  for rod in ship.rods { Hub.measure(rod, tension) }
}

fn printed_by_watch(batches: Size) -> List<Text> {
  var stdout = FakeStdout.new()
  with Console = edit stdout { watch(0, batches) }
  stdout.out.utf8_lossy().lines().map(line => copy line)
}

test "a batch is shown after its bad checksum is retried" {
  sample_every_rod(150)
  Hub.corrupt_checksum(2)
  expect printed_by_watch(2) == [
    "batch rejected: frame 2 is damaged",
    "    0 | rod 1 150.000 kN  40% | rod 2 149.998 kN  39% | rod 3 150.000 kN  61% | rod 4 149.999 kN  61%",
  ]
}

test "an overload is shown once, and watching goes on" {
  for rod in ship.rods {
    if rod.id == 3 { Hub.report_overload(rod) } else { Hub.measure(rod, 90) }
  }

  sample_every_rod(150)
  lines = printed_by_watch(2)
  expect lines[..2] == [
    "batch rejected: rod 3 reads 245.002 kN in frame 2, above its proof load of 245.000 kN",
    "starting a new run at frame 4",
  ]
  expect lines[2].starts_with("    4 | rod 1 150.000 kN")
}

test "a frame that's lost for good is given up after three tries" {
  for _ in 0..2 { sample_every_rod(150) }
  Hub.drop_frame(1, times: 99)
  missing = "batch rejected: frame 1 is missing"
  expect printed_by_watch(3) == [missing, missing, missing, "starting a new run at frame 5"]
}

test "a silent hub is waited for" {
  late = "batch rejected: frame 0 didn't arrive, as the hub didn't answer in time"
  expect printed_by_watch(4) == [late, late, late, late]
}

test "a hub that pauses partway through a batch is waited for" {
  for rod in ship.rods[..2] { Hub.measure(rod, 150) }
  late = "batch rejected: frame 2 didn't arrive, as the hub didn't answer in time"
  expect printed_by_watch(4) == [late, late, late, late]
}

test "an overload is shown at once, even when its batch is asked for again" {
  for rod in ship.rods {
    if rod.id == 3 { Hub.report_overload(rod) } else { Hub.measure(rod, 90) }
  }

  Hub.corrupt_checksum(0)
  overload = "rod 3 reads 245.002 kN in frame 2, above its proof load of 245.000 kN"
  expect printed_by_watch(2) == [
    "batch rejected: frame 0 is damaged; {overload}",
    "batch rejected: {overload}",
    "starting a new run at frame 4",
  ]
}

test "each batch gets its own three tries" {
  for _ in 0..3 { sample_every_rod(150) }
  Hub.corrupt_checksum(0, times: 2)
  Hub.corrupt_checksum(4, times: 3)
  Hub.corrupt_checksum(8, times: 2)
  lines = printed_by_watch(9)
  expect lines.filter(line => line.starts_with("starting")) == ["starting a new run at frame 8"]
  expect lines.count(line => line == "batch rejected: frame 4 is damaged") == 3
  expect lines[lines.size - 1].starts_with("    8 | ")
}

type FewTries = Int where 0 <= it <= 5

// What comes before a sample: a wait, in the dashboard's tries, and then calls that get no answer.
data Outage { pause: FewTries, lost_calls: FewTries }

fn sample_after_each(outages: [Outage]) {
  for outage in outages {
    _ = tasks.sleep(200ms * outage.pause)
    for _ in 0..outage.lost_calls { Hub.exchange.answer_next(:timed_out) }
    Hub.measure(ship.rods[0], 150)
  }
}

test "outages never cost a batch, wherever they fall" (outages: List<Outage>) {
  enough_tries = outages.sum(outage => outage.pause + outage.lost_calls + 1)
  (lines, _) = tasks.all(() => printed_by_watch(enough_tries), () => sample_after_each(outages))
  expect lines.filter_map(line => line.cut('|').0.trim().to_int())
    == List.filled_by(outages.size / batch_size, i => i * batch_size)
  expect not lines.any(line => line.starts_with("starting a new run"))
}

// A link to the fake hub that never carries more than `most` bytes of a reply.
type ShortLink { most: Size, cause: LinkError }

ShortLink is Hub {
  fn exchange(self, request: [u8], reply_size: Size) -> Hub.exchange {
    answer = Hub.exchange(request, reply_size)
    :ok(reply) = answer else return answer
    if reply.bytes.size <= @most { return answer }
    :ok(Reply { bytes: copy reply.bytes[..@most], cut_off: @cause })
  }

  fn hang_up(self) {}
}

test "a link that cuts every batch short doesn't hide a later overload" {
  for _ in 0..2 { sample_every_rod(150) }
  Hub.report_overload(ship.rods[0])
  most = each(frame_size..batch_size * frame_size)
  with Hub = ShortLink { most, cause: each(LinkError.timed_out, :closed) } {
    expect printed_by_watch(9 * max_tries)
      .any(line => line.contains("in frame 8, above its proof load"))
  }
}

// A link to the fake hub that puts a stray byte before each reply.
type NoisyLink {}

NoisyLink is Hub {
  fn exchange(self, request: [u8], reply_size: Size) -> Hub.exchange {
    answer = Hub.exchange(request, reply_size)
    :ok(reply) = answer else return answer
    :ok(Reply { ..reply, bytes: copy concat(["x", reply.bytes]).first_items(reply_size) })
  }

  fn hang_up(self) {}
}

test "a link that shifts every reply doesn't hide a later overload" {
  for _ in 0..2 { sample_every_rod(150) }
  Hub.report_overload(ship.rods[0])
  with Hub = NoisyLink {} {
    expect printed_by_watch(9 * max_tries)
      .any(line => line.contains("in frame 8, above its proof load"))
  }
}
