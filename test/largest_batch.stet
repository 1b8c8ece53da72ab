// Reads the largest batches over a real socket, with as many rods as there can be: one that's
// sound, and one in which every frame is an overload.

import grants
import net
import tasks
import tensiometer { Client, Frame, Hub, Rod, Rods, TcpHub }
import tls

const size = 65_535

fn play_hub(listener: net.Conn) {
  :ok(client) = Net.accept(listener) else panic("the client connects")
  for round in 0..2 {
    _ = client.next()
    client.add(
      List
        .filled_by(size, i => Frame {
          rod: u16(i),
          sequence: u64(round * size + i),
          counts: i32(100_000 + round),
        })
        .flat_map(frame => frame.encode())
    )
  }
}

fn read_batches(port: net.Port) {
  rods =
    Rods.new(List.filled_by(65_536, i => Rod { id: u16(i), offset: 0, scale: 1, proof_load: 100 }))
  peer = grants.local_peer("127.0.0.1", port) else panic("that's local")
  with Tls = tls.Off {}, Hub = TcpHub.new(peer) {
    var client = Client.new(rods, 0)
    if client.next_batch(size).readings.size != size { panic("the first batch isn't whole") }
    _ = client.next_batch(size) catch rejection {
      if rejection.overloads().size != size { panic("an overload is missing") }
      return
    }

    panic("the overloads were accepted")
  }
}

fn main() {
  listener = net.listen("127.0.0.1", 0)
  number = LocalPort.of_conn(listener) else panic("a listener has a port")
  port = net.Port(number)
  _ = tasks.all(() => play_hub(listener), () => read_batches(port))
}
