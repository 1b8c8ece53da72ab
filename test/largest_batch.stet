// Reads the largest batches over a real socket, with as many rods as there can be: one that's
// sound, one in which every frame is an overload, and that one again after a stray byte.

import grants
import net
import tasks
import tensiometer { Client, Frame, Hub, Rod, Rods, TcpHub }
import tls

const size = 65_535

fn encoded_batch(first: u64, counts: i32) -> List<u8> {
  List
    .filled_by(size, i => Frame { rod: u16(i), sequence: first +% u64(i), counts })
    .flat_map(frame => frame.encode())
}

fn play_hub(listener: net.Conn) {
  :ok(client) = Net.accept(listener) else panic("the client connects")
  overloads = encoded_batch(size, 100_001)
  shifted = concat(["x", overloads])
  for reply in [encoded_batch(0, 100_000), overloads, copy shifted[..overloads.size]] {
    _ = client.next()
    client.add(reply)
  }
}

fn overloads_in_next_batch(edit client: Client) -> Size {
  _ = client.next_batch(size) catch rejection { return rejection.overloads().size }
  panic("the overloads were accepted")
}

fn read_batches(port: net.Port) {
  rods =
    Rods.new(List.filled_by(65_536, i => Rod { id: u16(i), offset: 0, scale: 1, proof_load: 100 }))
  peer = grants.local_peer("127.0.0.1", port) else panic("that's local")
  with Tls = tls.Off {}, Hub = TcpHub.new(peer) {
    var client = Client.new(rods, 0)
    if client.next_batch(size).readings.size != size { panic("the first batch isn't whole") }
    if overloads_in_next_batch(edit client) != size { panic("an overload is missing") }

    // The stray byte pushes the end of the last frame out of the reply.
    if overloads_in_next_batch(edit client) != size - 1 { panic("a stray byte hid an overload") }
  }
}

fn main() {
  listener = net.listen("127.0.0.1", 0)
  number = LocalPort.of_conn(listener) else panic("a listener has a port")
  port = net.Port(number)
  _ = tasks.all(() => play_hub(listener), () => read_batches(port))
}
