// Reads the tension in container lashing rods from a gauge hub.

pub module

must only panic explicitly

import ./src/batch
import ./src/frame { frame_size }
import ./src/link
import ./src/message { message_size }
import ./src/rod

pub type Kilonewtons = rod.Kilonewtons
pub type NewtonsPerCount = rod.NewtonsPerCount
pub type Scale = rod.Scale
pub type ProofLoad = rod.ProofLoad
pub type Rod = rod.Rod
pub type Rods = rod.Rods
pub type DuplicateRod = rod.DuplicateRod

pub type Reading = batch.Reading
pub type Batch = batch.Batch
pub type Problem = batch.Problem
pub type Rejection = batch.Rejection

pub type Frame = frame.Frame
pub type Message = message.Message
pub type Reply = link.Reply
pub type LinkError = link.LinkError

// Carries bytes to and from one gauge hub.
pub port Hub {
  // Connects if need be, sends `request`, and reads a reply of `reply_size` bytes. A provider sets
  // its own time limit, since that depends on how often its hub takes samples.
  exchange(request: [u8], reply_size: Size) within forever -> Reply
    guarded claim if result is :ok(reply) {
      reply.bytes.size <= reply_size
        and (reply.bytes.size == reply_size or reply.cut_off is not none)
    }

  // Drops the connection, and whatever is unread on it.
  hang_up()
}

// A request has 16 bits for its count of frames.
pub type BatchSize = Int where 1 <= it <= 65_535

// Reads an unbroken run of a hub's frames. Only an accepted batch moves `next_sequence`.
pub type Client { rods: Rods, pub readonly next_sequence: u64 }

// Makes a client whose first batch has to begin with frame `start`.
pub fn Client.new(take rods: Rods, start: u64) -> Client {
  claim result.next_sequence == start and identical(result.rods, rods)

  Client { rods, next_sequence: start }
}

// Waits for the next `size` frames. After a rejection, the next call asks for the same ones again.
pub fn Client.next_batch(edit self, size: BatchSize) -> Batch fails Rejection uses Hub {
  claim if fails { identical(self, old self) }
  claim if succeeds {
    result.readings.size == size
      and result.readings[0].sequence == old @next_sequence
      and @next_sequence == result.readings[size - 1].sequence +% 1
      and identical(@rods, old @rods)
  }

  claim if succeeds {
    every reading in result.readings {
      @rods.get(reading.rod) is some(listed)
        and listed.exact_micronewtons(reading.counts) <= listed.proof_load.units * 1_000_000
    }
  }

  // The verdict is about the bytes that the hub sent.
  claim Hub.exchange.calls.size == 1
  claim if succeeds { Hub.exchange returned :ok(_) }
  claim every Hub.exchange returned answer {
    if answer is :ok(Reply { bytes, cut_off }) {
      frames = frame.decode_all(bytes)
      succeeds == (cut_off is none and batch.are_acceptable(frames, old @next_sequence, @rods))
        and (if succeeds { batch.are_readings_of(result.readings, frames, @rods) })
        and (if fails Rejection { problems, .. } {
          batch.names_every_overload(problems, frames, @rods)
        })
    }
  }

  reply = ask(:ask_frames(@next_sequence, u16(size)), size * frame_size)
  accepted = batch.judge(
    frame.decode_all(reply.bytes),
    reply.cut_off,
    @next_sequence,
    @rods,
  ) catch rejection {
    // The connection may be partway through a frame, or have more of this reply still to come.
    if rejection.is_worth_retrying() { Hub.hang_up() }
    fail rejection
  }

  @next_sequence = @next_sequence +% u64(size)
  accepted
}

// Asks the hub for the sequence number of its next sample. A client that starts there reads live.
pub fn live_sequence() -> u64 fails LinkError uses Hub {
  reply = ask(:ask_position, message_size)
  if Message.decode(reply.bytes) is some(:position(next)) { return next }

  Hub.hang_up()
  fail reply.cut_off else LinkError.garbled
}

fn ask(request: Message, reply_size: Size) -> Reply {
  match Hub.exchange(request.encode(), reply_size) {
    :ok(reply) => reply
    :timed_out => Reply { bytes: [], cut_off: :timed_out }
    :canceled => Reply { bytes: [], cut_off: :canceled }
    :malformed => Reply { bytes: [], cut_off: :garbled }
  }
}
