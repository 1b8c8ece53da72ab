// Tests a client and a watch with a TcpHub, over a simulated network.

import fake_net
import grants
import tasks
import tensiometer { Client, Hub, Message, Rejection, Rods, TcpHub }
import test_peers { PeerEvent, Step, with_peers }
import tls
import ./helpers { encoded, new_watch, one, sequences, span }

with fake_net

const hub_port = 7411

fn hub_peer() -> grants.Peer {
  grants.local_peer("127.0.0.1", hub_port) else panic("that's local")
}

fn tcp_hub() -> TcpHub { TcpHub.new(hub_peer(), patience: 5s) }

fn frames(first: u64, count: Int) -> List<u8> {
  List.filled_by(count, i => encoded(first + u64(i), 90_000)).join([])
}

fn send(after_ms: Int, bytes: [u8]) -> Step { Step { after_ms, action: :send(copy bytes) } }

// Runs `program`, which has to finish in time, beside a hub whose steps come from `hears`.
fn beside_hub<R: Owned + Copy>(
  hears: fn(PeerEvent, edit List<u8>) -> List<Step>,
  program: concurrent fn() -> R,
  time_limit: Duration = 10m,
  dials: List<fake_net.ConnectOutcome> = [],
) -> R {
  outcome =
    with_peers(time_limit, [test_peers.Server { port: hub_port, dials }], [], hears, program)
  outcome.result else panic("the program never finished")
}

// Answers a request for frames, once all of it has been `received`.
fn answer(edit received: List<u8>, reply: fn(u64, Int) -> List<Step>) -> List<Step> {
  some(:ask_frames(first, count)) = Message.decode(received) else return []
  received.clear()
  reply(first, count)
}

// Describes the outcome of asking for two frames.
fn next_pair(edit client: Client) -> Text {
  "{sequences(client.next_batch(2).readings)}" catch rejection { "{rejection}" }
}

data Run { outcomes: List<Text>, connections: Int }

// Asks for a pair of frames once for each reply, from a hub that answers with those replies.
// `extra_calls` is for requests that never reach the hub, and `pause` comes before each call.
fn run(replies: [List<Step>], extra_calls: Size = 0, pause: Duration = 0s) -> Run {
  var answered = 0, connections = 0
  outcomes = beside_hub(
    (event, received) => {
      if event.kind == :opened { connections += 1 }
      answer(edit received, (_, _) => {
        answered += 1
        copy replies[answered - 1]
      })
    },
    () => with Hub = tcp_hub() {
      var client = Client.new(Rods.new([one]) catch _ { panic("there's one rod") }, 0)
      List.filled_by(replies.size + extra_calls, _ => {
        _ = tasks.sleep(pause)
        next_pair(edit client)
      })
    },
  )
  Run { outcomes, connections }
}

const late = "batch rejected: frame 1 didn't arrive, as the hub didn't answer in time"

test "batches share a connection, however their bytes are split" {
  bytes = frames(0, 2)
  split = each(1..40)
  expect run([[send(0, bytes[..split]), send(100, bytes[split..])], [send(0, frames(2, 2))]])
    == Run { outcomes: ["[0, 1]", "[2, 3]"], connections: 1 }
}

test "a batch may take longer than the wait for one frame" {
  expect run([[send(4000, frames(0, 1)), send(4000, frames(1, 1))]]).outcomes == ["[0, 1]"]
}

test "a late frame doesn't end up in the next reply" {
  expect run([[send(0, frames(0, 1)), send(5500, frames(1, 1))], [send(1000, frames(0, 2))]])
    == Run { outcomes: [late, "[0, 1]"], connections: 2 }
}

fn hub_with(patience: Duration?) -> TcpHub {
  if patience is some(chosen) { TcpHub.new(hub_peer(), chosen) } else { TcpHub.new(hub_peer()) }
}

// How long a client waits for a pair of frames from a hub that never sends any. With no
// `patience`, it has the default.
fn wait_for_silent_hub(patience: Duration?, dials: List<fake_net.ConnectOutcome> = []) -> Duration {
  // A slow write of the request would add a few milliseconds before the wait began.
  fake_net.Network.set_faults(fake_net.Faults { slow_writes_per_1000: 0 })
  rods = Rods.new([one])
  beside_hub(
    (_, _) => [],
    () => with Hub = hub_with(patience) {
      var client = Client.new(rods, 0)
      began = Clock.monotonic()
      expect client.next_batch(2) fails Rejection { problems: [:cut_off(0, _)], .. }
      Clock.monotonic() - began
    },
    time_limit: 1h,
    dials,
  )
}

test "a silent hub gets 10 seconds, unless the program chooses another patience" {
  expect wait_for_silent_hub(none) == 10s
  expect wait_for_silent_hub(250ms) == 250ms
  expect wait_for_silent_hub(10m) == 10m
}

test "connecting gets 10 seconds, whatever the patience" {
  expect wait_for_silent_hub(each(250ms, 10m), dials: [:silent]) == 10s
}

test "a trickle of bytes times out" {
  trickle = frames(1, 1).map(byte => send(1000, [byte]))
  expect run([[send(0, frames(0, 1))] + trickle]).outcomes == [late]
}

test "a lost connection is made again" {
  ending = Step { after_ms: 50, action: each(test_peers.Action.close, :reset) }
  closed = "batch rejected: frame 1 didn't arrive, as the connection to the hub was closed"
  expect run([[send(0, frames(0, 2)[..30]), ending], [send(0, frames(0, 2))]])
    == Run { outcomes: [closed, "[0, 1]"], connections: 2 }
}

test "a stray byte spoils one batch, and not those after it" {
  garbled = "batch rejected: frame 1 didn't arrive, as the hub's answer was garbled"
  expect run([[send(0, concat(["x", frames(0, 2)]))], [send(0, frames(0, 2))]])
    == Run { outcomes: [garbled, "[0, 1]"], connections: 2 }
}

test "a reply that ends early, after a stray byte or not, still names each whole overload in it" {
  stray = each("", "x")
  size = each(0..200)
  hangs_up = each(false, true)
  overloads = List.filled_by(10, i => encoded(u64(i), 100_001))
  var reply: List<Step> = [send(0, concat([stray, overloads.join([])[..size]]))]
  if hangs_up { reply.push(Step { after_ms: 50, action: :close }) }
  rods = Rods.new([one])
  rejection = beside_hub(
    (_, received) => answer(edit received, (_, _) => copy reply),
    () => with Hub = tcp_hub() {
      var client = Client.new(rods, 0)
      _ = client.next_batch(10) catch rejection { return rejection }
      panic("the overloads were accepted")
    },
  )

  expect sequences(rejection.overloads()) == span(0, size / 20 - 1)

  // A stray byte and 19 bytes of a frame, with nothing after them, look like one damaged frame.
  damaged = if stray == "x" and size == 19 { 1 } else { 0 }
  expect rejection.problems.count(problem => problem is :damaged(_)) == damaged
  expect rejection.resume_at == u64(size / 20 + damaged)
}

test "a hub that drops an idle connection costs one rejection" {
  ending = Step { after_ms: 50, action: each(test_peers.Action.close, :reset) }
  closed = "batch rejected: frame 2 didn't arrive, as the connection to the hub was closed"
  expect run([[send(0, frames(0, 2)), ending], [send(0, frames(2, 2))]], extra_calls: 1, pause: 1s)
    == Run { outcomes: ["[0, 1]", closed, "[2, 3]"], connections: 2 }
}

test "a hub that isn't listening is unreachable" {
  with Hub = tcp_hub() {
    expect tensiometer.live_sequence() fails :unreachable(why) and why.contains("refused")
  }
}

test "a caller's deadline ends the wait, and doesn't hide an overload" {
  overload = encoded(0, 100_001)
  rods = Rods.new([one])
  outcome = beside_hub(
    (event, _) => if event.kind == :opened { [send(0, overload)] } else { [] },
    () => with Hub = tcp_hub() {
      var client = Client.new(rods, 0)
      tasks.limit_waits(1s, () => next_pair(edit client))
    },
  )
  expect outcome
    == "batch rejected: rod 1 reads 100.001 kN in frame 0, above its proof load of 100.000 kN; frame 1 didn't arrive, as the wait for the hub was canceled"
}

test "whatever the network does, accepted frames come once and in order" {
  rods = Rods.new([one])
  outcome = simulate(
    () => beside_hub(
      (_, received) => answer(edit received, (first, count) => {
        frames(first, count).chunks(13).map(piece => send(10, piece))
      }),
      () => with Hub = tcp_hub() {
        var client = Client.new(rods, 0), accepted = List<u64>()
        while accepted.size < 6 {
          batch = client.next_batch(2) catch _ { continue }
          accepted.extend(sequences(batch.readings))
        }

        accepted
      },
      time_limit: 1h,
    )
  )
  expect outcome == [0, 1, 2, 3, 4, 5]
}

// Frame 2 is an overload, and the others are sound.
fn frames_with_overload(first: u64, count: Int) -> List<u8> {
  List.filled_by(count, i => first + u64(i)).flat_map(sequence => {
    encoded(sequence, if sequence == 2 { 100_001 } else { 90_000 })
  })
}

test "whatever the network does, a watch loses nothing, and reports an overload once" {
  outcome = simulate(
    () => beside_hub(
      (_, received) => answer(edit received, (first, count) => {
        frames_with_overload(first, count).chunks(13).map(piece => send(10, piece))
      }),
      () => with Hub = tcp_hub() {
        var watch = new_watch(), accepted = List<u64>(), overloads = List<u64>()
        while watch.place() < 6 {
          round = watch.next_round(6 - Int(watch.place()))
          expect round.lost.is_empty()
          accepted.extend(sequences(round.readings))
          overloads.extend(sequences(round.overloads))
        }

        (accepted, overloads)
      },
      time_limit: 1h,
    )
  )
  expect outcome == ([0, 1, 3, 4, 5], [2])
}

test "a caller's deadline ends a round, which still reports the overload that it read" {
  round = beside_hub(
    (event, _) => if event.kind == :opened { [send(0, frames_with_overload(0, 3))] } else { [] },
    () => with Hub = tcp_hub() {
      var watch = new_watch()
      tasks.limit_waits(1s, () => watch.next_round(4))
    },
  )
  expect sequences(round.overloads) == [2]
  expect round.stopped == :cut_off(0, :canceled)
}

test "rounds of a second each get past the frames that are gone, on a slow link" {
  rounds = beside_hub(
    (_, received) => answer(edit received, (first, count) => {
      frames(max(first, 5), count).chunks(20).map(piece => send(21, piece))
    }),
    () => with Hub = tcp_hub() {
      var watch = new_watch()
      List.filled_by(5, _ => {
        began = Clock.monotonic()
        round = tasks.limit_waits(1s, () => watch.next_round(200))
        expect round.stopped is some(:cut_off(_, :canceled)) and Clock.monotonic() - began == 1s
        round
      })
    },
  )
  expect rounds.flat_map(round => round.lost) == [tensiometer.Stretch { first: 0, last: 4 }]

  accepted = sequences(rounds.flat_map(round => round.readings))
  expect accepted.size > 80 and accepted == span(5, 4 + accepted.size)
}

test "a round stops at a hub that isn't listening" {
  var watch = new_watch()
  with Hub = tcp_hub() {
    expect watch.next_round(4).stopped is some(:cut_off(0, :unreachable(_)))
  }
}

const hub_host = "hub.example"

data TlsRun { outcomes: List<Text>, next_sequence: u64, requests: Int }

// Asks for `pairs` pairs of frames over TLS, from a hub on another machine.
fn run_over_tls(pairs: Size) -> TlsRun {
  rods = Rods.new([one])
  var requests = 0
  (outcomes, next_sequence) = beside_hub(
    (_, received) => answer(edit received, (first, count) => {
      requests += 1
      [send(0, frames(first, count))]
    }),
    () => with Hub = TcpHub.new(grants.peer(hub_host, hub_port)) {
      var client = Client.new(rods, 0)
      described = List.filled_by(pairs, _ => next_pair(edit client))
      (described, client.next_sequence)
    },
  )
  TlsRun { outcomes, next_sequence, requests }
}

test "a hub on another machine is read over TLS" {
  expect run_over_tls(2) == TlsRun { outcomes: ["[0, 1]", "[2, 3]"], next_sequence: 4, requests: 2 }
  expect Tls.connect.calls.map(call => call.args.name) == [hub_host]
}

test "a hub whose certificate isn't trusted is unreachable, and isn't asked for anything" {
  problem = each(tls.CertificateError.all)

  // The network finds a certificate's problem by the name of the peer at that port.
  fake_net.Network.add_peer(hub_port, hub_host)
  fake_net.Network.set_certificate_problem(hub_host, problem)

  why = grants.ConnectError.tls_failed(:untrusted(problem))
  unreachable = "batch rejected: frame 0 didn't arrive, as the hub can't be reached: {why}"
  expect run_over_tls(1) == TlsRun { outcomes: [unreachable], next_sequence: 0, requests: 0 }
}
