// A gauge hub for the dashboard to talk to. Its ship rolls in a swell that comes and goes, which
// takes two rods past their proof load. Now and then it drops or damages a frame.

import cli
import math { tau }
import net
import tasks
import tensiometer { Frame, Message, message_size }
import ./ship

// Simulates a gauge hub on this machine.
data Options is cli.Cli {
  port: net.Port = 7411,     // 0 picks a free one
  interval: Interval = 100,  // milliseconds between samples
  stop_after: Duration = 10m,
}

type Interval = Int where it >= 1

data Voyage { began: MonotonicTime, interval: Interval }

fn Voyage.samples_taken(self) -> u64 { u64((Clock.monotonic() - @began).ms() / @interval) }

// The hub samples its rods in turn.
fn sample(sequence: u64) -> Frame {
  rod = ship.rods[Int(sequence % u64(ship.rods.size))]
  swell = 0.5 - 0.5 * (F64(sequence % 160) * tau / 160.0).cos()
  roll = (F64(sequence % 32) * tau / 32.0 + F64(rod.id)).sin()
  newtons = 90_000.0 + swell * (130_000.0 + 35_000.0 * roll)
  strain = (newtons / F64(rod.scale)).round().to_int() else panic("the tension is finite")
  Frame { rod: rod.id, sequence, counts: i32(rod.offset + strain) }
}

fn send_frames(client: net.Conn, voyage: Voyage, first: u64, count: u16, is_faulty: Bool) {
  var sequence = first, sent = 0
  while sent < count {
    while voyage.samples_taken() <= sequence {
      if tasks.sleep(Duration.from_ms(voyage.interval)) is not :woke { return }
    }

    if not (is_faulty and sequence % 97 == 21) {
      var bytes = sample(sequence).encode()
      if is_faulty and sequence % 97 == 42 { bytes[bytes.size - 1] ^= 0xff }
      client.add(bytes)
      sent += 1
    }

    sequence += 1
  }
}

fn answer_requests(client: net.Conn, voyage: Voyage) {
  // A connection's first reply has no faults, so a batch that's asked for again comes whole.
  var is_faulty = false
  loop {
    var request = List<u8>()
    while request.size < message_size {
      if Net.read(client, edit request, message_size - request.size) is not :ok(_) { return }
    }

    match Message.decode(request) {
      some(:ask_position) => client.add(Message.position(voyage.samples_taken()).encode())
      some(:ask_frames(first, count)) => {
        // A client that's ahead of the hub gets its oldest frames.
        start = if first > voyage.samples_taken() { 0 } else { first }
        send_frames(client, voyage, start, count, is_faulty)
      }
      else => return
    }

    is_faulty = true
  }
}

fn main() -> u8 {
  options = cli.read<Options>("simulator") catch e { return cli.report(e) }
  listener = net.listen("127.0.0.1", options.port)
  voyage = Voyage { began: Clock.monotonic(), interval: options.interval }
  port = LocalPort.of_conn(listener) else panic("a listener has a port")
  Console.print("the hub is at 127.0.0.1:{port}")

  tasks.limit_waits(
    options.stop_after,
    () => tasks.workers(
      max_tasks: 20,
      next: () => listener.next_client(),
      work: client => answer_requests(client, voyage) catch e { Log.line("lost a client: {e}") },
    ),
  )
  0
}
