// Runs the largest rounds over a real socket, through a gateway that greets each connection with
// 300 bytes. Half of the first round is damaged, and the link swallows 15 frames of the second.

import grants
import net
import tasks
import tensiometer { Frame, Hub, Message, Rod, Rods, Stretch, TcpHub, Watch, message_size }
import tls

const size = 65_535
const damaged = Stretch { first: 1000, last: 33_767 }
const swallowed = Stretch { first: 100_000, last: 100_014 }

fn carried(sequence: u64) -> List<u8> {
  if swallowed.first <= sequence <= swallowed.last { return [] }
  var bytes = Frame { rod: 1, sequence, counts: 50_000 }.encode()
  if damaged.first <= sequence <= damaged.last { bytes[0] = 'x' }
  bytes
}

fn answer_requests(client: net.Conn) {
  client.add(List.filled(300, u8('x')))
  loop {
    var request = List<u8>()
    while request.size < message_size {
      if Net.read(client, edit request, message_size - request.size) is not :ok(_) { return }
    }

    some(:ask_frames(first, count)) = Message.decode(request) else return
    client.add(List.filled_by(count, i => carried(first + u64(i))).join([]))
  }
}

fn play_hub(listener: net.Conn) {
  while Net.accept(listener) is :ok(client) {
    // A watch hangs up once it has as many bytes as it asked for, so the last few may not be sent.
    answer_requests(client) catch _ {}
  }
}

fn run_rounds(port: net.Port) {
  rods = Rods.new([Rod { id: 1, offset: 0, scale: 1, proof_load: 100 }])
  var watch = Watch.new(rods, 0, warning_share: 80, calm_count: 2, silence_limit: 4)
  peer = grants.local_peer("127.0.0.1", port) else panic("that's local")
  with Tls = tls.Off {}, Hub = TcpHub.new(peer) {
    for spoiled in [damaged, swallowed] {
      round = watch.next_round(size)
      if round.stopped is some(why) { panic("a round stopped: {why}") }
      if round.lost != [spoiled] { panic("a round lost {round.lost}") }
      if round.readings.size != size - Int(spoiled.last + 1 - spoiled.first) {
        panic("a round lacks some readings")
      }
    }
  }
}

fn main() {
  listener = net.listen("127.0.0.1", 0)
  number = LocalPort.of_conn(listener) else panic("a listener has a port")
  port = net.Port(number)
  _ = tasks.race(
    () => play_hub(listener),
    () => run_rounds(port) catch _ { panic("the rod is sound") },
  )
}
