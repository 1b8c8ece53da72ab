// The port to a hub, and the requests that are made through it.

part of tensiometer

// Carries bytes to and from one gauge hub. A program provides a TcpHub, and a test a FakeHub.
pub port Hub {
  // Connects if need be, sends `request`, and reads a reply of `reply_size` bytes. A provider sets
  // its own time limit, since that depends on how often its hub takes samples.
  exchange(request: [u8], reply_size: Size) within forever -> Reply
    guarded claim if result is :ok(reply) {
      reply.bytes.size <= reply_size
        and (reply.bytes.size == reply_size or reply.cut_off is not none)
    }

  // Drops the connection, and whatever is unread on it.
  hang_up()
}

// Asks the hub for the sequence number of its next sample. A client that starts there reads live.
pub fn live_sequence() -> u64 fails LinkError uses Hub {
  claim before Hub.exchange(request, reply_size) {
    Message.decode(request) == :ask_position and reply_size == message_size
  }

  claim Hub.exchange.calls.size == 1
  claim every Hub.exchange returned answer {
    if answer is :ok(reply) and Message.decode(reply.bytes) is some(:position(next)) {
      succeeds and result == next
    } else {
      fails
    }
  }

  claim fails == (Hub.hang_up called)

  reply = ask(:ask_position, message_size)
  if Message.decode(reply.bytes) is some(:position(next)) { return next }

  Hub.hang_up()
  fail reply.cut_off else LinkError.garbled
}

type Verdict = accepted(Batch) | rejected(Rejection)

// Whether every frame came intact and in order, whatever the rods read.
fn Verdict.is_whole(self) -> Bool {
  self is not :rejected(rejection) or not rejection.is_worth_retrying()
}

// Asks the hub once for `size` frames from `first`, and judges what arrives.
fn ask_for_batch(first: u64, size: BatchSize, rods: Rods) -> (Attempt, Verdict) {
  // A reply that's neither cut off nor shifted has exactly the frames that were asked for.
  claim if result.0.arrived.cut_off is none { result.0.arrived.frames.size == size }
  claim every Hub.exchange returned answer {
    if answer is :ok(Reply { bytes, .. }) {
      arrival.has_every_intact_frame(result.0.arrived.frames, bytes)
    }
  }

  reply = ask(:ask_frames(first, u16(size)), size * frame_size)
  arrived = arrival.unpack(reply)

  verdict = {
    Verdict.accepted(batch.judge(arrived.frames, arrived.cut_off, first, rods))
  } catch rejection {
    Verdict.rejected(rejection)
  }

  // The connection may be partway through a frame, or have more of this reply still to come.
  if not verdict.is_whole() { Hub.hang_up() }
  (Attempt { first, asked: size, received: reply.bytes.size, arrived }, verdict)
}

fn ask(request: Message, reply_size: Size) -> Reply {
  match Hub.exchange(request.encode(), reply_size) {
    :ok(reply) => reply
    :timed_out => Reply { bytes: [], cut_off: :timed_out }
    :canceled => Reply { bytes: [], cut_off: :canceled }
    :malformed => Reply { bytes: [], cut_off: :garbled }
  }
}
