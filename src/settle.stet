// The loop that runs a watch's round: it asks for frames until they're settled, or it has to stop.

part of tensiometer

// Whether each overload that's intact in the hub's answer is reported in `now`'s page, or was
// already waiting in `before`, and so was reported then.
spec fn hides_nothing(answer: Hub.exchange, now: ledger.Ledger, before: Watch) -> Bool {
  :ok(Reply { bytes, .. }) = answer else return true
  every at in 0..bytes.size {
    if arrival.intact_at(bytes, at) is some(sent)
        and batch.overload_in(sent, before.rods) is some(reading) {
      now.reports(reading) or before.ledger.holds(reading)
    }
  }
}

// Whether each intact frame in the hub's answer, from `place` on, is waiting in `now` or has been
// settled there. None is lost, and a sound one is accepted.
spec fn loses_nothing(answer: Hub.exchange, place: u64, now: ledger.Ledger, rods: Rods) -> Bool {
  :ok(Reply { bytes, .. }) = answer else return true
  every at in 0..bytes.size {
    if arrival.intact_at(bytes, at) is some(sent) and ledger.is_unsettled(sent.sequence, place) {
      now.keeps(sent.sequence, batch.is_sound(sent, rods))
    }
  }
}

// An upper limit on the tries that are left for the frame at the place. The reach only grows
// between one miss and the next.
spec fn Watch.tries_left(self, retries: retry.Retries) -> Int {
  max(3 - @misses.count(), 0) * 65_535 + (65_535 - @ahead.reach) + retries.left(@ledger.place)
}

fn Watch.settle(edit self, size: BatchSize) -> Stop? {
  claim (result is none) == (@ledger.place_index >= old @ledger.place_index + size)
  claim @continues(old self)
  claim @counts_every_reply(old self)
  claim every Hub.exchange returned answer { hides_nothing(answer, @ledger, old self) }
  claim every Hub.exchange(request, _) returned answer {
    Message.decode(request) is some(:ask_frames(first, _))
      and loses_nothing(answer, first, @ledger, @rods)
  }

  claim before Hub.exchange(request, _) {
    4 * frames_asked(request) >= size or any Hub.exchange returned answer { is_flawed(answer) }
  }

  claim before Hub.exchange(request, _) {
    frames_asked(request) <= max(size, 16) or Hub.exchange called
  }

  claim before Hub.exchange(request, _) {
    is_usual(request, old @ledger.place, size) or may_be_longer(old @ahead)
  }

  claim @ahead == pace.Ahead {} or may_be_longer(old @ahead)

  end = @ledger.place_index + size
  var requests = pace.Pace.new(size), retries = retry.Retries.new()
  while @ledger.place_index < end {
    invariant @continues(old self) and @ledger.place_index >= old @ledger.place_index
    invariant every Hub.exchange returned answer { hides_nothing(answer, @ledger, old self) }
    invariant every Hub.exchange(request, _) returned answer {
      Message.decode(request) is some(:ask_frames(first, _))
        and loses_nothing(answer, first, @ledger, @rods)
    }

    invariant @counts_every_reply(old self)
    invariant 4 * requests.least >= size or any Hub.exchange returned answer { is_flawed(answer) }
    invariant requests.is_held_to(max(size, 16)) or Hub.exchange called
    invariant requests.least <= max(size.ceil_div(4), 2)
    invariant @ahead == pace.Ahead {} or may_be_longer(old @ahead)
    decreases (end - @ledger.place_index, @ledger.room(1), @tries_left(retries))

    if tasks.is_canceled() { return :cut_off(@place(), :canceled) }
    if @ledger.settle_waiting() {
      @misses.move_on(1)
      continue
    }

    needed = Int(min(end - @ledger.place_index, @ledger.room(u64.max_value())))
    if @misses.loss(needed) is some(stretch) {
      @give_up(stretch)
    } else {
      @try_batch(needed, edit requests, edit retries) catch stop {
        prove every Hub.exchange returned answer { hides_nothing(answer, @ledger, old self) }
        return stop
      }

      prove every Hub.exchange returned answer { hides_nothing(answer, @ledger, old self) }
    }
  }

  none
}

// Loses `size` frames, or those before the next one that has arrived.
fn Watch.give_up(edit self, size: ledger.StretchSize) {
  proved require @misses.show_lost(@ledger.place, size)
  claim @continues(old self)
    and @ledger.place_index == old @ledger.place_index + (old @ledger).room(size)

  claim @counts_every_reply(old self)
  claim @ahead == pace.Ahead {}

  lost = @ledger.room(size)
  @ledger.lose(size)
  @misses.move_on(lost)
  @ahead.after_loss()
}

// Asks the hub once for the frames at the place, of which the round lacks the first `needed`.
fn Watch.try_batch(
  edit self,
  needed: BatchSize,
  edit requests: pace.Pace,
  edit retries: retry.Retries,
) fails Stop {
  proved require @ledger.room(u64(needed)) == u64(needed) and @misses.are_too_few()
  claim @continues(old self) and @ledger.place_index >= old @ledger.place_index
  claim every Hub.exchange returned answer { hides_nothing(answer, @ledger, old self) }
  claim every Hub.exchange(request, _) returned answer {
    Message.decode(request) is some(:ask_frames(first, _))
      and first == old @ledger.place
      and loses_nothing(answer, first, @ledger, @rods)
  }

  claim if fails { @ledger.place_index == old @ledger.place_index }
  claim before Hub.exchange(request, reply_size) {
    frames_asked(request) >= old requests.least and reply_size == frames_asked(request) * frame_size
  }

  claim Hub.exchange.calls.size == 1
  claim before Hub.exchange(request, _) {
    frames_asked(request) == (old requests).size(needed, old @ahead)
      and Message.decode(request) is some(:ask_frames(first, _))
      and first == old @ledger.place
  }

  claim requests.least == old requests.least
    or any Hub.exchange returned answer { is_flawed(answer) }

  // A reply counts against the frame at the place exactly if it has a later one, however it ended.
  claim every Hub.exchange returned answer {
    if answer is :ok(reply) and lacks(arrival.unpack(reply).frames, old @ledger.place, 1) {
      @misses.count() == (old @misses).count() + 1
    } else {
      @misses.count() <= (old @misses).count()
    }
  }

  claim @counts_every_reply(old self)
  claim @ahead == pace.Ahead {} or has_been_blocked()
  claim requests.least <= max(old requests.least, 2)

  // Every try gets somewhere, so a round ends.
  claim if succeeds {
    @ledger.place_index > old @ledger.place_index
      or @ledger.room(1) == 0
      or @tries_left(retries) < (old self).tries_left(old retries)
  }

  place = @place()
  (tried, verdict) = ask_for_batch(place, requests.size(needed, @ahead), @rods)
  finding = tried.finding()

  // This keeps the proof that an accepted batch leaves no misses quick.
  prove if verdict is :accepted(_) {
    tried.arrived.frames[0]?.sequence == place and finding is :intact
  }

  prove has_been_blocked() or (finding is :intact and tried.spoiled() == 0)

  @misses.after(tried, finding)
  requests.after(tried.arrived, tried.asked, verdict.is_whole())
  can_reach_further = @ahead.after(tried, finding, requests)

  match verdict {
    :accepted(accepted) => {
      @accept(accepted, due: min(tried.asked, needed))
      prove every slot in tried.arrived.frames {
        slot is some(sent)
          and batch.is_sound(sent, @rods)
          and batch.overload_in(sent, @rods) is none
          and @ledger.keeps(sent.sequence, is_sound: true)
      }

      prove every Hub.exchange returned answer { loses_nothing(answer, place, @ledger, @rods) }
      prove every Hub.exchange returned answer { hides_nothing(answer, @ledger, old self) }
    }
    :rejected(rejection) => {
      @salvage(tried.arrived.frames, rejection.problems)

      // Every intact frame of the reply is in `arrived`, and each of those has just been kept.
      prove every slot in tried.arrived.frames {
        if slot is some(sent) and ledger.is_unsettled(sent.sequence, place) {
          @ledger.keeps(sent.sequence, batch.is_sound(sent, @rods))
        }
      }

      prove every Hub.exchange returned answer { loses_nothing(answer, place, @ledger, @rods) }
      prove every Hub.exchange returned answer { hides_nothing(answer, @ledger, old self) }
      if tasks.is_canceled() or tried.arrived.cut_off == :canceled {
        fail :cut_off(place, :canceled)
      }

      if retries.after(tried, finding, can_reach_further) is some(why) { fail why }
    }
  }
}

// Takes an accepted batch into the ledger, and settles its first `due` frames at once. `salvage`
// would have each of them wait its turn first, which takes nearly three times as long, and would
// leave them for the next round if the task has just been canceled.
fn Watch.accept(edit self, accepted: Batch, due: BatchSize) {
  proved require due <= accepted.readings.size and @ledger.room(u64(due)) == u64(due)
  proved require every i, reading in accepted.readings {
    reading.sequence == @ledger.place +% u64(i)
  }

  proved require @misses.count() == 0
  claim @continues(old self) and identical(@misses, old @misses) and @ahead == old @ahead
  claim @ledger.place_index == old @ledger.place_index + due
  claim @ledger.place == old @ledger.place +% u64(due)
  claim every reading in accepted.readings { @ledger.keeps(reading.sequence, is_sound: true) }

  @ledger.accept(accepted.readings[..due])
  @ledger.keep(accepted.readings[due..])
}

// Takes every intact frame of a rejected batch into the ledger.
fn Watch.salvage(edit self, frames: [Frame?], problems: [Problem]) {
  proved require batch.names_every_overload(problems, frames, @rods)
  proved require batch.names_every_unknown_rod(problems, frames, @rods)
  claim @continues(old self) and identical(@misses, old @misses) and @ahead == old @ahead
  claim @ledger.place == old @ledger.place and @ledger.place_index == old @ledger.place_index
  claim every slot in frames {
    if slot is some(sent) and batch.overload_in(sent, @rods) is some(reading) {
      @ledger.reports(reading) or (old @ledger).holds(reading)
    }
  }

  claim every slot in frames {
    if slot is some(sent) and ledger.is_unsettled(sent.sequence, @ledger.place) {
      @ledger.awaits(sent.sequence, batch.is_sound(sent, @rods))
    }
  }

  claim @ledger.room(1) == 0 or every slot in frames { slot?.sequence != @ledger.place }

  prove every slot in frames {
    if slot is some(sent) and batch.overload_in(sent, @rods) is some(reading) {
      problems.has(:overload(reading))
    }
  }

  @ledger.note(problems)
  @ledger.keep(batch.sound_readings(frames, @rods))
}
