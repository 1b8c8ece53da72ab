// The rods, the watch and the frames that the tests share.

import tensiometer { Frame, Hub, Level, Reading, Rod, Rods, Round, Watch }

with tensiometer

// A count is a newton.
pub const one = Rod { id: 1, offset: 0, scale: 1, proof_load: 100 }
pub const two = Rod { id: 2, offset: 0, scale: 1, proof_load: 200 }

// How many times the fake hub spoils a frame that's never to get through.
pub const every_time = 1_000_000

// The rods are out of order, since the board has to sort them.
pub fn new_watch(start: u64 = 0, rods: [Rod] = [two, one]) -> Watch {
  Watch.new(Rods.new(rods), start, warning_share: 80, calm_count: 2, silence_limit: 4)
}

// Has the fake hub take `count` samples of rod 1 at 50 kN, but 150 kN in frame `overload`.
pub fn take_samples(count: Int, overload: u64? = none) {
  for _ in 0..count {
    Hub.measure(one, if Hub.next_sequence == overload { 150 } else { 50 })
  }
}

// A frame from rod 1, as it's sent.
pub fn encoded(sequence: u64, counts: i32 = 50_000) -> List<u8> {
  Frame { rod: 1, sequence, counts }.encode()
}

// The sequence numbers from `first` to `last`, inclusive.
pub fn span(first: Int, last: Int) -> List<u64> {
  List.filled_by(last + 1 - first, i => u64(first + i))
}

pub fn sequences(readings: [Reading]) -> List<u64> { readings.map(reading => reading.sequence) }

pub fn changes(round: Round) -> List<(u16, Level, u64)> {
  round.changes.map(change => (change.rod, change.level, change.sequence))
}
