// Reads whole batches, and leaves the retries to its caller.

part of tensiometer

// Reads an unbroken run of a hub's frames. Only an accepted batch moves `next_sequence`.
pub type Client { rods: Rods, pub readonly next_sequence: u64 }

// Makes a client whose first batch has to begin with frame `start`.
pub fn Client.new(take rods: Rods, start: u64) -> Client {
  claim result.next_sequence == start and identical(result.rods, rods)

  Client { rods, next_sequence: start }
}

// Whether `rejection` says just what was wrong with the hub's answer, and whether to ask again.
spec fn explains(rejection: Rejection, answer: Hub.exchange, first: u64, rods: Rods) -> Bool {
  :ok(reply) = answer
    else return rejection.problems is [:cut_off(due, _)]
      and due == first
      and rejection.resume_at == first

  arrived = arrival.unpack(reply)
  batch.is_rejection_of(rejection, arrived.frames, arrived.cut_off, first, rods)
    and batch.raises_no_false_alarm(rejection.problems, arrived.frames, rods)
    and rejection.is_worth_retrying()
      == (arrived.cut_off is not none or not batch.came_whole(arrived.frames, first))
}

// Waits for the next `size` frames. After a rejection, the next call asks for the same ones again.
pub fn Client.next_batch(edit self, size: BatchSize) -> Batch fails Rejection uses Hub {
  claim if fails { identical(self, old self) }
  claim if succeeds {
    result.readings.size == size
      and result.readings[0].sequence == old @next_sequence
      and @next_sequence == result.readings[size - 1].sequence +% 1
      and identical(@rods, old @rods)
  }

  claim if succeeds {
    every reading in result.readings {
      @rods.get(reading.rod) is some(listed)
        and listed.exact_micronewtons(reading.counts) <= listed.proof_load.units * 1_000_000
    }
  }

  // It asks for just this batch, and keeps no connection that may be out of step.
  claim before Hub.exchange(request, reply_size) {
    Message.decode(request) == :ask_frames(old @next_sequence, u16(size))
      and reply_size == size * frame_size
  }

  claim if fails Rejection(rejection) and rejection.is_worth_retrying() {
    after Hub.exchange returned _ { Hub.hang_up called }
  } else {
    Hub.hang_up never called
  }

  // The verdict is about the bytes that the hub sent.
  claim Hub.exchange.calls.size == 1
  claim if succeeds { Hub.exchange returned :ok(_) }
  claim every Hub.exchange returned answer {
    if answer is :ok(Reply { bytes, cut_off }) {
      frames = frame.decode_all(bytes)
      succeeds == (cut_off is none and batch.are_acceptable(frames, old @next_sequence, @rods))
        and (if succeeds { batch.are_readings_of(result.readings, frames, @rods) })
    }
  }

  // A rejection has a reason, even if the hub never answered. Its reasons are the true ones.
  claim if fails Rejection { problems, .. } { not problems.is_empty() }
  claim every Hub.exchange returned answer {
    if fails Rejection(rejection) { explains(rejection, answer, old @next_sequence, old @rods) }
  }

  // No overload is hidden, wherever in the reply its frame begins.
  claim every Hub.exchange returned answer {
    if answer is :ok(Reply { bytes, .. }) {
      every at in 0..bytes.size {
        if arrival.intact_at(bytes, at) is some(sent) and batch.is_overload(sent, old @rods) {
          fails Rejection { problems, .. } and batch.names_overload(problems, sent, old @rods)
        }
      }
    }
  }

  // No rod's check is switched off: a gauge at its largest count always raises the alarm.
  claim every Hub.exchange returned answer {
    if answer is :ok(Reply { bytes, .. }) {
      every at in 0..bytes.size {
        if arrival.intact_at(bytes, at) is some(sent)
            and sent.counts == i32.max_value()
            and (old @rods).get(sent.rod) is not none {
          fails Rejection { problems, .. } and batch.names_overload(problems, sent, old @rods)
        }
      }
    }
  }

  (_, verdict) = ask_for_batch(@next_sequence, size, @rods)
  match take verdict {
    :accepted(accepted) => {
      @next_sequence = @next_sequence +% u64(size)
      accepted
    }
    :rejected(rejection) => fail rejection
  }
}
