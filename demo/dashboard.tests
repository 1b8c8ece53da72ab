import system { FakeStdout }
import tasks
import tensiometer { FakeHub, LinkError, frame_size }
import /tests/link { Link }

with tensiometer

fn sample_every_rod(tension: tensiometer.Kilonewtons) {
  for rod in ship.rods { Hub.measure(rod, tension) }
}

fn overload_rod_3() {
  for rod in ship.rods {
    if rod.id == 3 { Hub.report_overload(rod) } else { Hub.measure(rod, 90) }
  }
}

fn printed_by_watch(rounds: Size, start: u64 = 0) -> List<Text> {
  var stdout = FakeStdout.new()
  with Console = edit stdout { keep_watch(start, rounds) }
  stdout.out.utf8_lossy().lines().map(line => copy line)
}

// What's printed, apart from the boards and the rods that become normal.
fn news(lines: [Text]) -> List<Text> {
  lines.filter(line => not line.contains("|") and not line.contains("became normal"))
}

fn late(sequence: Int) -> Text {
  "frame {sequence} didn't arrive, as the hub didn't answer in time"
}

const overload = "rod 3 reads 245.002 kN in frame 2, above its proof load of 245.000 kN"

test "a round is shown after its bad checksum is retried" {
  sample_every_rod(150)
  Hub.corrupt_checksum(2)
  expect printed_by_watch(1) == [
    "rod 1 became normal at frame 0",
    "rod 2 became normal at frame 1",
    "rod 3 became normal at frame 2",
    "rod 4 became normal at frame 3",
    "    0 | rod 1 150.000 kN  40% normal | rod 2 149.998 kN  39% normal | rod 3 150.000 kN  61% normal | rod 4 149.999 kN  61% normal",
  ]
}

test "an overload is shown once, even if it's asked for again, and watching goes on" {
  overload_rod_3()
  sample_every_rod(150)
  Hub.corrupt_checksum(0, times: each(0, 1))
  lines = printed_by_watch(2)
  expect news(lines) == [overload, "rod 3 became overloaded at frame 2"]
  expect lines[lines.size - 1].starts_with("    4 | rod 1 150.000 kN")
  expect lines[lines.size - 1].contains("rod 3 150.000 kN  61% overloaded")
}

test "a warning begins at 80 percent, and ends after eight calm readings" {
  Hub.measure(ship.rods[0], 299.998)
  Hub.measure(ship.rods[0], 300)
  for _ in 0..10 { Hub.measure(ship.rods[0], 150) }
  expect printed_by_watch(3).filter(line => line.contains("became")) == [
    "rod 1 became normal at frame 0",
    "rod 1 became warning at frame 1",
    "rod 1 became normal at frame 9",
  ]
}

test "a rod is shown as silent after twelve frames" {
  Hub.measure(ship.rods[1], 150)
  for _ in 0..11 { Hub.measure(ship.rods[0], 150) }
  expect printed_by_watch(3)
    .any(line => line.contains("39% normal | rod 3 no reading unseen, silent |"))
}

test "a frame that's lost for good is shown as lost, and so is one from an unknown rod" {
  for _ in 0..3 { Hub.measure(ship.rods[0], 150) }
  Hub.sample(9, 0)
  Hub.drop_frame(1, times: 99)
  expect news(printed_by_watch(1))
    == ["frame 3 is from rod 9, which has no calibration", "frame 1 is lost"]
}

test "a silent hub is waited for" { expect printed_by_watch(4) == List.filled(4, late(0)) }

test "a hub that pauses partway through a round is waited for" {
  for rod in ship.rods[..2] { Hub.measure(rod, 150) }
  expect news(printed_by_watch(4)) == List.filled(4, late(2))
}

test "each frame gets its own three tries" {
  for _ in 0..3 { sample_every_rod(150) }
  Hub.corrupt_checksum(0, times: 2)
  Hub.corrupt_checksum(4, times: 99)
  Hub.corrupt_checksum(8, times: 2)
  lines = printed_by_watch(3)
  expect news(lines) == ["frame 4 is lost"]
  expect lines[lines.size - 1].starts_with("    8 | ")
}

test "a hub whose numbering went back doesn't hide a later overload" {
  for _ in 0..2 { sample_every_rod(150) }
  Hub.report_overload(ship.rods[0])
  lines = news(printed_by_watch(6, start: 500))
  behind = "the sequence went back to frame 0 when frame 500 was due"
  expect lines[..4] == [behind, behind, behind, "starting a new watch at frame 0"]
  expect lines[4].contains("in frame 8, above its proof load")
}

// A hub that has only one round of frames from 500 on, and then those of the fake.
type RestartedHub { before: FakeHub, has_restarted: Bool = false }

RestartedHub is Hub {
  fn exchange(edit self, request: [u8], reply_size: Size) -> Hub.exchange {
    if @has_restarted { return Hub.exchange(request, reply_size) }
    @has_restarted = true
    with Hub = edit @before { Hub.exchange(request, reply_size) }
  }

  fn hang_up(self) {}
}

test "a rod that was overloaded shows no other level after a new watch starts" {
  var before = FakeHub.new(first: 500)
  for _ in 0..round_size { before.report_overload(ship.rods[2]) }
  sample_every_rod(150)
  lines = with Hub = RestartedHub { before } { printed_by_watch(5, start: 500) }
  expect lines.filter(line => line.starts_with("rod 3 became"))
    == ["rod 3 became overloaded at frame 500"]
  expect lines[lines.size - 1].contains("rod 3 150.000 kN  61% overloaded")
}

type Few = Int where 0 <= it <= 5

// What comes before a sample: a wait, in the dashboard's rounds, and then calls that get no answer.
data Outage { pause: Few, lost_calls: Few }

fn sample_after_each(outages: [Outage]) {
  for outage in outages {
    _ = tasks.sleep(200ms * outage.pause)
    for _ in 0..outage.lost_calls { Hub.exchange.answer_next(:timed_out) }
    Hub.measure(ship.rods[0], 150)
  }
}

test "outages never cost a frame, wherever they fall" (outages: List<Outage>) {
  enough_rounds = outages.sum(outage => outage.pause + outage.lost_calls + 1)
  (lines, _) =
    tasks.all(() => printed_by_watch(enough_rounds + 2), () => sample_after_each(outages))
  expect not lines.any(line => line.ends_with("lost") or line.starts_with("starting"))
  expect lines[lines.size - 1] == late(outages.size)
}

test "a link that cuts every batch short doesn't hide a later overload" {
  for _ in 0..2 { sample_every_rod(150) }
  Hub.report_overload(ship.rods[0])
  most_bytes = each(frame_size..round_size * frame_size)
  with Hub = Link { most_bytes, ending: each(LinkError.timed_out, :closed) } {
    expect printed_by_watch(3).any(line => line.contains("in frame 8, above its proof load"))
  }
}

test "a link that shifts every reply doesn't hide a later overload" {
  at = each(8..12)
  for _ in 0..at { Hub.measure(ship.rods[0], 150) }
  Hub.report_overload(ship.rods[0])
  with Hub = Link { stray_bytes: 1 } {
    expect printed_by_watch(3).any(line => line.contains("in frame {at}, above its proof load"))
  }
}
