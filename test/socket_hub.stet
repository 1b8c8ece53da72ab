// Plays a hub on a real socket, for the scripts beside this file.

import grants
import net
import tasks
import tensiometer { Message, TcpHub, message_size }

// Runs `program` with a TcpHub, and answers each of its requests for frames with `reply`, which
// gets the first frame and the count. Each connection begins with `greeting` stray bytes.
pub fn run(reply: fn(u64, u16) -> List<u8>, program: fn(take TcpHub), greeting: Size = 0) {
  listener = net.listen("127.0.0.1", 0)
  number = LocalPort.of_conn(listener) else panic("a listener has a port")
  _ = tasks.race(() => play_hub(listener, greeting, reply), () => program(hub_at(net.Port(number))))
}

fn hub_at(port: net.Port) -> TcpHub {
  TcpHub.new(grants.local_peer("127.0.0.1", port) else panic("that's local"))
}

fn play_hub(listener: net.Conn, greeting: Size, reply: fn(u64, u16) -> List<u8>) {
  while Net.accept(listener) is :ok(client) {
    answer_requests(client, greeting, reply) catch _ {
      // A watch hangs up once it has as many bytes as it asked for, so after a greeting the last
      // few may not be sent.
      if greeting == 0 { panic("a reply is sent") }
    }
  }
}

fn answer_requests(client: net.Conn, greeting: Size, reply: fn(u64, u16) -> List<u8>) {
  client.add(List.filled(greeting, u8('x')))
  loop {
    var request = List<u8>()
    while request.size < message_size {
      if Net.read(client, edit request, message_size - request.size) is not :ok(_) { return }
    }

    some(:ask_frames(first, count)) = Message.decode(request) else return
    client.add(reply(first, count))
  }
}
