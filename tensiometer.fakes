// A fake gauge hub, for the tests of programs that use this package. A test that says
// `with tensiometer` gets a new one, and calls its methods as in
// `tensiometer.Hub.measure(rod, 90)`.

with Hub = replaceable(FakeHub.new())

// Speaks the hub's protocol in memory. It keeps every sample that it's given, and times out at once
// if it's asked for more frames than it has.
pub shared type FakeHub {
  pub readonly next_sequence: u64,
  frames: List<Frame> = [],
  drops: Map<u64, Size> = Map(),
  corruptions: Map<u64, Size> = Map(),
}

// Makes a hub whose first sample will have the sequence number `first`.
pub fn FakeHub.new(first: u64 = 0) -> FakeHub { FakeHub { next_sequence: first } }

// Takes a sample of raw counts.
pub fn FakeHub.sample(edit self, rod: u16, counts: i32) {
  @frames.push(Frame { rod, sequence: @next_sequence, counts })
  @next_sequence = @next_sequence +% 1
}

// Takes a sample that reads `tension`, or as near below it as the rod's gauge can.
pub fn FakeHub.measure(edit self, rod: Rod, tension: Kilonewtons) {
  @sample(rod.id, gauge_counts(largest_count_within(rod, tension)))
}

// Takes the smallest sample that's above the rod's proof load.
pub fn FakeHub.report_overload(edit self, rod: Rod) {
  @sample(rod.id, gauge_counts(largest_count_within(rod, rod.proof_load) + 1))
}

// Leaves this frame out, the next `times` times that it should be sent.
pub fn FakeHub.drop_frame(edit self, sequence: u64, times: Size = 1) { @drops[sequence] = times }

// Gives this frame a wrong checksum, the next `times` times that it's sent.
pub fn FakeHub.corrupt_checksum(edit self, sequence: u64, times: Size = 1) {
  @corruptions[sequence] = times
}

pub FakeHub is Hub {
  fn exchange(edit self, request: [u8], reply_size: Size) -> Hub.exchange {
    bytes = match Message.decode(request) {
      some(:ask_frames(first, count)) => @send_frames(first, count)
      some(:ask_position) => Message.position(@next_sequence).encode()
      else => return :ok(Reply { bytes: [], cut_off: :closed })
    }

    :ok(Reply { bytes, cut_off: if bytes.size < reply_size { :timed_out } else { none } })
  }

  fn hang_up(self) {}
}

fn FakeHub.send_frames(edit self, first: u64, count: u16) -> List<u8> {
  // The samples are numbered without gaps. A hub that doesn't have the frame starts with its
  // oldest, unless the frame is the next to be taken.
  behind = @next_sequence -% first
  start = if behind <= u64(@frames.size) { @frames.size - Int(behind) } else { 0 }

  var bytes = List<u8>()
  for held in @frames[start..] {
    if bytes.size == Int(count) * frame_size { break }
    if use_fault(edit @drops, held.sequence) { continue }
    bytes.extend(held.encode())
    if use_fault(edit @corruptions, held.sequence) { bytes[bytes.size - 1] ^= 0xff }
  }

  bytes
}

// Returns whether a fault is due for this frame, and if so counts it as used.
fn use_fault(edit times_left: Map<u64, Size>, sequence: u64) -> Bool {
  edit left = times_left.get(sequence) else return false
  if left == 0 { return false }
  left -= 1
  true
}

// A gauge reads its largest count for any tension that's above its range.
fn largest_count_within(rod: Rod, tension: Kilonewtons) -> i128 {
  strain = (i128(tension.units) * 1_000_000).floor_div(rod.scale.units)
  min(strain + rod.offset, i32.max_value())
}

fn gauge_counts(counts: i128) -> i32 {
  i32.of(counts) else panic("that tension is outside the range of the rod's gauge")
}
