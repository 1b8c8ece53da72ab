// Runs the largest rounds over a real socket, through a gateway that greets each connection with
// 300 bytes. Half of the first round is damaged, and the link swallows 15 frames of the second.

import tensiometer { Frame, Hub, Rod, Rods, Stretch, TcpHub, Watch }
import tls
import ./socket_hub

const size = 65_535
const damaged = Stretch { first: 1000, last: 33_767 }
const swallowed = Stretch { first: 100_000, last: 100_014 }

fn carried(sequence: u64) -> List<u8> {
  if swallowed.first <= sequence <= swallowed.last { return [] }
  var bytes = Frame { rod: 1, sequence, counts: 50_000 }.encode()
  if damaged.first <= sequence <= damaged.last { bytes[0] = 'x' }
  bytes
}

fn run_rounds(take hub: TcpHub) {
  rods = Rods.new([Rod { id: 1, offset: 0, scale: 1, proof_load: 100 }])
  var watch = Watch.new(rods, 0, warning_share: 80, calm_count: 2, silence_limit: 4)
  with Tls = tls.Off {}, Hub = take hub {
    for spoiled in [damaged, swallowed] {
      round = watch.next_round(size)
      if round.stopped is some(why) { panic("a round stopped: {why}") }
      if round.lost != [spoiled] { panic("a round lost {round.lost}") }
      if round.readings.size != size - Int(spoiled.last + 1 - spoiled.first) {
        panic("a round lacks some readings")
      }
    }
  }
}

fn main() {
  socket_hub.run(
    (first, count) => List.filled_by(count, i => carried(first + u64(i))).join([]),
    hub => run_rounds(hub) catch _ { panic("the rod is sound") },
    greeting: 300,
  )
}
