// A watch, and what it promises its callers. settle.stet has the loop that runs a round.

part of tensiometer

// Keeps watch on a hub's rods. Unlike a client, it gets past overloads and frames that are lost.
pub type Watch {
  listed: Rods,  // as they were given
  rods: Rods,    // with the offsets that they have now
  ledger: ledger.Ledger,
  misses: misses.Misses,
  ahead: pace.Ahead,
  board: board.Board,
}
  claim every pub method {
    if (old self).is_between_rounds() { @is_between_rounds() }
  }

  // What's held against the frames at the place is true of those very frames.
  claim @misses.are_at(@ledger.place)

  // However often a rod is re-zeroed, its zero stays near the one that it was listed with.
  claim zero.stay_near(@rods, @listed)
  claim every pub method { identical(@listed, old @listed) }

spec fn Watch.is_between_rounds(self) -> Bool { @ledger.page_start() == @ledger.place }

// Whether this is `before`, later in the same round.
spec fn Watch.continues(self, before: Watch) -> Bool {
  @ledger.continues(before.ledger)
    and identical(@listed, before.listed)
    and identical(@rods, before.rods)
    and identical(@board, before.board)
}

// Makes a watch whose first frame is `start`. A rod is in warning from `warning_share` percent of
// its proof load, or from more than half of that load below zero, until it gives `calm_count`
// readings in a row that are neither. It's silent once `silence_limit` frames have been settled
// without a reading from it.
pub fn Watch.new(
  take rods: Rods,
  start: u64,
  warning_share: WarningShare,
  calm_count: CalmCount,
  silence_limit: SilenceLimit,
) -> Watch {
  claim result.place() == start and result.is_between_rounds()
  claim identical(result.listed, old rods) and identical(result.rods, old rods)
  claim result.board.settings() == (warning_share, calm_count, silence_limit)
  claim every reading: Reading { not result.ledger.holds(reading) }
  claim result.misses.count() == 0 and result.ahead == pace.Ahead {}

  Watch {
    board: board.Board.new(rods, warning_share, calm_count, silence_limit),
    listed: rods,
    rods,
    ledger: ledger.Ledger.new(start),
    misses: misses.Misses.new(),
    ahead: pace.Ahead {},
  }
}

// The first frame that isn't settled.
pub fn Watch.place(self) -> u64 { @ledger.place }

// Lists the rods by id, without asking the hub.
pub fn Watch.board(self) -> List<RodStatus> { @board.list(@ledger.place_index) }

// Makes the counts of a slack rod's latest reading its offset, and returns that. Each of its frames
// that's settled from now on is read with it. This doesn't ask the hub, or change the board.
pub fn Watch.rezero(edit self, id: u16) -> i32 fails RezeroRefusal uses nothing {
  spec latest = (old @board).latest(id)?.counts

  claim succeeds == (zero.reason_to_refuse(@listed, id, latest) is none)
  claim if fails RezeroRefusal(refusal) { refusal == zero.reason_to_refuse(@listed, id, latest) }
  claim if succeeds {
    result == latest
      and @rods.get(id) is some(rod)
      and rod.offset == result
      and rod.tension(result) == 0
  }

  // The frames that have arrived, and are yet to be settled, go by the new offset too.
  claim if succeeds {
    @rods.get(id) is some(rod) and @ledger.has_reread(old @ledger, rod)
  }

  // What it leaves alone.
  claim if fails { identical(self, old self) }
  claim every other: u16 { other == id or @rods.get(other) == (old @rods).get(other) }
  claim identical(@board, old @board) and identical(@misses, old @misses) and @ahead == old @ahead
  claim @place() == (old self).place() and @ledger.place_index == old @ledger.place_index

  zeroed = zero.rezero(edit @rods, @listed, id, @board.latest(id)?.counts)
  @ledger.reread(zeroed)
  zeroed.offset
}

spec fn frames_asked(request: [u8]) -> Int {
  if request.size == message_size and Message.decode(request) is some(:ask_frames(_, count)) {
    count
  } else {
    0
  }
}

spec fn is_flawed(answer: Hub.exchange) -> Bool {
  if answer is :ok(reply) {
    not pace.is_flawless(arrival.unpack(reply))
  } else {
    answer is :malformed
  }
}

// How many replies count against `frame` after these calls, if `count` did before them.
spec fn count_against(frame: u64, count: Int, calls: [CallOf<Hub.exchange>]) -> Int {
  call = calls.last() else return count
  so_far = count_against(frame, count, calls[..calls.size - 1])
  some(:ask_frames(first, _)) = Message.decode(call.args.request) else return so_far
  some(:ok(reply)) = call.result else return so_far
  misses.recount(so_far, frame -% first, arrival.unpack(reply).frames, first)
}

// How many replies count against `frame`.
spec fn Watch.misses_of(self, frame: u64) -> Int { @misses.against(frame -% @ledger.place) }

// Whether the count against each unsettled frame has changed only by the hub's replies.
spec fn Watch.counts_every_reply(self, before: Watch) -> Bool {
  settled = @ledger.place_index - before.ledger.place_index
  @ledger.place == before.ledger.place +% u64.wrap(settled) and every frame: u64 {
    if frame -% before.ledger.place >= settled {
      @misses_of(frame) == count_against(frame, before.misses_of(frame), Hub.exchange.calls)
    }
  }
}

// Whether the hub's answer begins with the first frame that was asked for.
spec fn leads_with_first(request: [u8], answer: Hub.exchange) -> Bool {
  opaque
  some(:ask_frames(first, _)) = Message.decode(request) else return false
  :ok(reply) = answer else return false
  frames = arrival.unpack(reply).frames
  frames.size > 0 and frames[0]?.sequence == first
}

// Whether some reply has had something in the way of its first frame.
spec fn has_been_blocked() -> Bool {
  any Hub.exchange(request, _) returned answer { not leads_with_first(request, answer) }
}

// Whether a reply has been blocked since the last loss. `before` is what earlier rounds knew.
spec fn may_be_longer(before: pace.Ahead) -> Bool {
  (before != pace.Ahead {} or has_been_blocked())
    and after ledger.Ledger.lose returned _ { has_been_blocked() }
}

// Whether a request stays within the round of `size` frames from `start`, or else is for no more
// than the least that such a round asks for.
spec fn is_usual(request: [u8], start: u64, size: BatchSize) -> Bool {
  Message.decode(request) is some(:ask_frames(first, count))
    and ((first -% start) + count <= size or count <= max(size.ceil_div(4), 2))
}

// Settles the next `size` frames, or as many as it can.
pub fn Watch.next_round(edit self, size: BatchSize) -> Round uses Hub, tasks {
  claim (result.stopped is none) == (@ledger.place_index >= old @ledger.place_index + size)
  claim every reading in result.readings { reading.tension <= reading.proof_load }

  // The round is made from outcomes that run end to end, from the old place to the new one.
  claim every round.close(page, _, _) returned _ {
    if (old self).is_between_rounds() { page.covers((old self).place(), @place()) }
  }

  // No overload is hidden. One that's waiting was reported by the round in which it began to wait,
  // or by the round after the re-zero that made it one.
  claim every Hub.exchange returned answer {
    if answer is :ok(Reply { bytes, .. }) {
      every at in 0..bytes.size {
        if arrival.intact_at(bytes, at) is some(sent)
            and batch.overload_in(sent, old @rods) is some(reading) {
          result.overloads.has(reading) or (old @ledger).holds(reading)
        }
      }
    }
  }

  claim every reading: Reading {
    if @ledger.holds(reading) {
      result.overloads.has(reading) or (old @ledger).holds(reading)
    }
  }

  // An overload that a re-zero has brought to light is reported, even if this round stops.
  claim every reading: Reading {
    if (old @ledger).reports(reading) { result.overloads.has(reading) }
  }

  // A frame is lost only after three replies lacked it and had a later one, as `give_up` requires.
  claim never uses ledger.Ledger.lose except [Watch.give_up]

  // However the round ends, it forgets no reply that counted against a frame.
  claim @counts_every_reply(old self)

  // No sound reading is lost. It's accepted by this round, or else waits for a later one.
  claim every Hub.exchange(request, _) returned answer {
    if Message.decode(request) is some(:ask_frames(first, _))
        and answer is :ok(Reply { bytes, .. }) {
      every at in 0..bytes.size {
        if arrival.intact_at(bytes, at) is some(sent)
            and ledger.is_unsettled(sent.sequence, first)
            and batch.is_sound(sent, old @rods) {
          result.accepts(sent.sequence) or @ledger.awaits(sent.sequence, is_sound: true)
        }
      }
    }
  }

  claim every sequence: u64 {
    if (old @ledger).awaits(sequence, is_sound: true) {
      result.accepts(sequence) or @ledger.awaits(sequence, is_sound: true)
    }
  }

  // On a sound link, each request is for at least a quarter of a round, whatever the rods read.
  claim before Hub.exchange(request, _) {
    4 * frames_asked(request) >= size or any Hub.exchange returned answer { is_flawed(answer) }
  }

  // Waiting for later frames delays alarms, so the first request is short.
  claim before Hub.exchange(request, _) {
    frames_asked(request) <= max(size, 16) or Hub.exchange called
  }

  // Frames that have been given up don't make a request longer, in this round or a later one.
  claim before Hub.exchange(request, _) {
    is_usual(request, old @ledger.place, size) or may_be_longer(old @ahead)
  }

  claim @ahead == pace.Ahead {} or may_be_longer(old @ahead)

  claim round.has_raised(@board, old @board, result.overloads)
  claim @board.settings() == (old @board).settings() and identical(@rods, old @rods)

  stopped = @settle(size)
  round.close(@ledger.turn_page(), edit @board, stopped)
}
