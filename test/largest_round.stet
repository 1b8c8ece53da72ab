// Runs the largest rounds over a real socket, with as many rods as there can be. In the first,
// which crosses the wrap, each fourth frame is an overload. In the second, some are always damaged.
// The hub then leaves the watch behind, and discards a quarter of a round after each request.

import tasks
import tensiometer { Frame, Hub, Rod, Rods, TcpHub, Watch }
import tls
import ./socket_hub

const size = 65_535
const start: u64 = 18_446_744_073_709_551_606
const first_oldest: u64 = 1_000_000

fn encoded(sequence: u64) -> List<u8> {
  index = sequence -% start
  counts: i32 = if index < size and index % 4 == 3 { 250_000 } else { 50_000 }
  var bytes = Frame { rod: u16.wrap(index), sequence, counts }.encode()
  if size <= index < 2 * size and index % 256 == 0 { bytes[0] = 'x' }
  bytes
}

fn reply(asked: u64, count: u16, edit oldest: u64) -> List<u8> {
  var first = asked
  if asked -% start >= 2 * size {
    first = max(asked, oldest)
    oldest += size / 4
  }

  List.filled_by(count, i => encoded(first +% u64(i))).join([])
}

fn run_rounds(take hub: TcpHub) {
  rods =
    Rods.new(List.filled_by(65_536, i => Rod { id: u16(i), offset: 0, scale: 1, proof_load: 100 }))
  var watch = Watch.new(rods, start, warning_share: 80, calm_count: 2, silence_limit: 4)
  with Tls = tls.Off {}, Hub = take hub {
    first = tasks.limit_waits(10s, () => watch.next_round(size))
    if first.stopped is some(why) { panic("the first round stopped: {why}") }
    if first.readings.size != 49_152 or first.overloads.size != 16_383 or watch.place() != 65_525 {
      panic("the first round isn't whole")
    }

    second = watch.next_round(size)
    if second.readings.size != size - 256 or second.lost.size != 256 {
      panic("the second round isn't whole")
    }

    if watch.board().count(status => status.level == :overloaded) != 16_383 {
      panic("the board lacks an overload")
    }

    if watch.next_round(size).lost.size != 1 or watch.place() != first_oldest {
      panic("the third round didn't lose just the frames that were gone")
    }

    for _ in 0..10 {
      if watch.next_round(size).readings.size != size { panic("the watch didn't keep up") }
    }
  }
}

fn main() {
  var oldest = first_oldest
  socket_hub.run(
    (first, count) => reply(first, count, edit oldest),
    hub => run_rounds(hub) catch _ { panic("the rods are sound") },
  )
}
