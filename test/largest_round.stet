// Runs the largest rounds over a real socket, with as many rods as there can be. In the first,
// which crosses the wrap, each fourth frame is an overload. In the second, some are always damaged.
// The hub then leaves the watch behind, and discards a quarter of a round after each request.

import grants
import net
import tasks
import tensiometer { Frame, Hub, Message, Rod, Rods, TcpHub, Watch, message_size }
import tls

const size = 65_535
const start: u64 = 18_446_744_073_709_551_606
const first_oldest: u64 = 1_000_000

fn encoded(sequence: u64) -> List<u8> {
  index = sequence -% start
  counts: i32 = if index < size and index % 4 == 3 { 250_000 } else { 50_000 }
  var bytes = Frame { rod: u16.wrap(index), sequence, counts }.encode()
  if size <= index < 2 * size and index % 256 == 0 { bytes[0] = 'x' }
  bytes
}

fn answer_requests(client: net.Conn, edit oldest: u64) {
  loop {
    var request = List<u8>()
    while request.size < message_size {
      if Net.read(client, edit request, message_size - request.size) is not :ok(_) { return }
    }

    some(:ask_frames(asked, count)) = Message.decode(request) else return
    var first = asked
    if asked -% start >= 2 * size {
      first = max(asked, oldest)
      oldest += size / 4
    }

    client.add(List.filled_by(count, i => encoded(first +% u64(i))).join([]))
  }
}

fn play_hub(listener: net.Conn) {
  var oldest = first_oldest
  while Net.accept(listener) is :ok(client) {
    answer_requests(client, edit oldest) catch _ { panic("a reply is sent") }
  }
}

fn run_rounds(port: net.Port) {
  rods =
    Rods.new(List.filled_by(65_536, i => Rod { id: u16(i), offset: 0, scale: 1, proof_load: 100 }))
  var watch = Watch.new(rods, start, warning_share: 80, calm_count: 2, silence_limit: 4)
  peer = grants.local_peer("127.0.0.1", port) else panic("that's local")
  with Tls = tls.Off {}, Hub = TcpHub.new(peer) {
    first = tasks.limit_waits(10s, () => watch.next_round(size))
    if first.stopped is some(why) { panic("the first round stopped: {why}") }
    if first.readings.size != 49_152 or first.overloads.size != 16_383 or watch.place() != 65_525 {
      panic("the first round isn't whole")
    }

    second = watch.next_round(size)
    if second.readings.size != size - 256 or second.lost.size != 256 {
      panic("the second round isn't whole")
    }

    if watch.board().count(status => status.level == :overloaded) != 16_383 {
      panic("the board lacks an overload")
    }

    if watch.next_round(size).lost.size != 1 or watch.place() != first_oldest {
      panic("the third round didn't lose just the frames that were gone")
    }

    for _ in 0..10 {
      if watch.next_round(size).readings.size != size { panic("the watch didn't keep up") }
    }
  }
}

fn main() {
  listener = net.listen("127.0.0.1", 0)
  number = LocalPort.of_conn(listener) else panic("a listener has a port")
  port = net.Port(number)
  _ = tasks.race(
    () => play_hub(listener),
    () => run_rounds(port) catch _ { panic("the rods are sound") },
  )
}
