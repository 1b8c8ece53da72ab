// Reads the tension in container lashing rods from a gauge hub.

pub module

must only panic explicitly

import grants
import net
import tasks
import ./src/arrival
import ./src/attempt { Attempt, lacks }
import ./src/batch
import ./src/board
import ./src/frame
import ./src/ledger
import ./src/link
import ./src/message
import ./src/misses
import ./src/pace
import ./src/retry
import ./src/rod
import ./src/round
import ./src/zero

pub type Kilonewtons = rod.Kilonewtons
pub type NewtonsPerCount = rod.NewtonsPerCount
pub type Scale = rod.Scale
pub type ProofLoad = rod.ProofLoad
pub type Rod = rod.Rod
pub type Rods = rod.Rods
pub type DuplicateRod = rod.DuplicateRod
pub type UnwatchableRod = rod.UnwatchableRod

pub type Reading = batch.Reading
pub type Batch = batch.Batch
pub type BatchSize = batch.BatchSize
pub type Problem = batch.Problem
pub type Rejection = batch.Rejection
pub type LinkError = link.LinkError

pub type WarningShare = board.WarningShare
pub type CalmCount = board.CalmCount
pub type SilenceLimit = board.SilenceLimit
pub type Level = board.Level
pub type LevelChange = board.LevelChange
pub type RodStatus = board.RodStatus
pub type Round = round.Round
pub type Uncalibrated = ledger.Uncalibrated
pub type Stretch = ledger.Stretch
pub type Stop = retry.Stop
pub type RezeroRefusal = zero.RezeroRefusal

// A program needs these only to play a hub, or to reach one some other way than TCP.
pub type Frame = frame.Frame
pub type Message = message.Message
pub type Reply = link.Reply
pub const frame_size = frame.frame_size
pub const message_size = message.message_size

// Carries bytes to and from one gauge hub. A program provides a TcpHub, and a test a FakeHub.
pub port Hub {
  // Connects if need be, sends `request`, and reads a reply of `reply_size` bytes. A provider sets
  // its own time limit, since that depends on how often its hub takes samples.
  exchange(request: [u8], reply_size: Size) within forever -> Reply
    guarded claim if result is :ok(reply) {
      reply.bytes.size <= reply_size
        and (reply.bytes.size == reply_size or reply.cut_off is not none)
    }

  // Drops the connection, and whatever is unread on it.
  hang_up()
}

// Reads an unbroken run of a hub's frames. Only an accepted batch moves `next_sequence`.
pub type Client { rods: Rods, pub readonly next_sequence: u64 }

// Makes a client whose first batch has to begin with frame `start`.
pub fn Client.new(take rods: Rods, start: u64) -> Client {
  claim result.next_sequence == start and identical(result.rods, rods)

  Client { rods, next_sequence: start }
}

// Whether `rejection` says just what was wrong with the hub's answer, and whether to ask again.
spec fn explains(rejection: Rejection, answer: Hub.exchange, first: u64, rods: Rods) -> Bool {
  :ok(reply) = answer
    else return rejection.problems is [:cut_off(due, _)]
      and due == first
      and rejection.resume_at == first

  arrived = arrival.unpack(reply)
  batch.is_rejection_of(rejection, arrived.frames, arrived.cut_off, first, rods)
    and batch.raises_no_false_alarm(rejection.problems, arrived.frames, rods)
    and rejection.is_worth_retrying()
      == (arrived.cut_off is not none or not batch.came_whole(arrived.frames, first))
}

// Waits for the next `size` frames. After a rejection, the next call asks for the same ones again.
pub fn Client.next_batch(edit self, size: BatchSize) -> Batch fails Rejection uses Hub {
  claim if fails { identical(self, old self) }
  claim if succeeds {
    result.readings.size == size
      and result.readings[0].sequence == old @next_sequence
      and @next_sequence == result.readings[size - 1].sequence +% 1
      and identical(@rods, old @rods)
  }

  claim if succeeds {
    every reading in result.readings {
      @rods.get(reading.rod) is some(listed)
        and listed.exact_micronewtons(reading.counts) <= listed.proof_load.units * 1_000_000
    }
  }

  // It asks for just this batch, and keeps no connection that may be out of step.
  claim before Hub.exchange(request, reply_size) {
    Message.decode(request) == :ask_frames(old @next_sequence, u16(size))
      and reply_size == size * frame_size
  }

  claim if fails Rejection(rejection) and rejection.is_worth_retrying() {
    after Hub.exchange returned _ { Hub.hang_up called }
  } else {
    Hub.hang_up never called
  }

  // The verdict is about the bytes that the hub sent.
  claim Hub.exchange.calls.size == 1
  claim if succeeds { Hub.exchange returned :ok(_) }
  claim every Hub.exchange returned answer {
    if answer is :ok(Reply { bytes, cut_off }) {
      frames = frame.decode_all(bytes)
      succeeds == (cut_off is none and batch.are_acceptable(frames, old @next_sequence, @rods))
        and (if succeeds { batch.are_readings_of(result.readings, frames, @rods) })
    }
  }

  // A rejection has a reason, even if the hub never answered. Its reasons are the true ones.
  claim if fails Rejection { problems, .. } { not problems.is_empty() }
  claim every Hub.exchange returned answer {
    if fails Rejection(rejection) { explains(rejection, answer, old @next_sequence, old @rods) }
  }

  // No overload is hidden, wherever in the reply its frame begins.
  claim every Hub.exchange returned answer {
    if answer is :ok(Reply { bytes, .. }) {
      every at in 0..bytes.size {
        if arrival.intact_at(bytes, at) is some(sent) and batch.is_overload(sent, old @rods) {
          fails Rejection { problems, .. } and batch.names_overload(problems, sent, old @rods)
        }
      }
    }
  }

  // No rod's check is switched off: a gauge at its largest count always raises the alarm.
  claim every Hub.exchange returned answer {
    if answer is :ok(Reply { bytes, .. }) {
      every at in 0..bytes.size {
        if arrival.intact_at(bytes, at) is some(sent)
            and sent.counts == i32.max_value()
            and (old @rods).get(sent.rod) is not none {
          fails Rejection { problems, .. } and batch.names_overload(problems, sent, old @rods)
        }
      }
    }
  }

  reply = ask(:ask_frames(@next_sequence, u16(size)), size * frame_size)
  arrived = arrival.unpack(reply)

  // A reply that's neither cut off nor shifted has exactly the frames that were asked for.
  prove if arrived.cut_off is none { arrived.frames.size == size }

  accepted = batch.judge(arrived.frames, arrived.cut_off, @next_sequence, @rods) catch rejection {
    // The connection may be partway through a frame, or have more of this reply still to come.
    if rejection.is_worth_retrying() { Hub.hang_up() }
    fail rejection
  }

  @next_sequence = @next_sequence +% u64(size)
  accepted
}

// Keeps watch on a hub's rods. Unlike a client, it gets past overloads and frames that are lost.
pub type Watch {
  listed: Rods,  // as they were given
  rods: Rods,    // with the offsets that they have now
  ledger: ledger.Ledger,
  misses: misses.Misses,
  ahead: pace.Ahead,
  board: board.Board,
}
  claim every pub method {
    if (old self).is_between_rounds() { @is_between_rounds() }
  }

  // What's held against the frames at the place is true of those very frames.
  claim @misses.are_at(@ledger.place)

  // However often a rod is re-zeroed, its zero stays near the one that it was listed with.
  claim zero.stay_near(@rods, @listed)
  claim every pub method { identical(@listed, old @listed) }

spec fn Watch.is_between_rounds(self) -> Bool { @ledger.page_start() == @ledger.place }

// Whether this is `before`, later in the same round.
spec fn Watch.continues(self, before: Watch) -> Bool {
  @ledger.continues(before.ledger)
    and identical(@listed, before.listed)
    and identical(@rods, before.rods)
    and identical(@board, before.board)
}

// Makes a watch whose first frame is `start`. A rod is in warning from `warning_share` percent of
// its proof load, or from more than half of that load below zero, until it gives `calm_count`
// readings in a row that are neither. It's silent once `silence_limit` frames have been settled
// without a reading from it.
pub fn Watch.new(
  take rods: Rods,
  start: u64,
  warning_share: WarningShare,
  calm_count: CalmCount,
  silence_limit: SilenceLimit,
) -> Watch {
  claim result.place() == start and result.is_between_rounds()
  claim identical(result.listed, old rods) and identical(result.rods, old rods)
  claim result.board.settings() == (warning_share, calm_count, silence_limit)
  claim every reading: Reading { not result.ledger.holds(reading) }

  Watch {
    board: board.Board.new(rods, warning_share, calm_count, silence_limit),
    listed: rods,
    rods,
    ledger: ledger.Ledger.new(start),
    misses: misses.Misses.new(),
    ahead: pace.Ahead {},
  }
}

// The first frame that isn't settled.
pub fn Watch.place(self) -> u64 { @ledger.place }

// Lists the rods by id, without asking the hub.
pub fn Watch.board(self) -> List<RodStatus> { @board.list(@ledger.place_index) }

// Makes the counts of a slack rod's latest reading its offset, and returns that. Each of its frames
// that's settled from now on is read with it. This doesn't ask the hub, or change the board.
pub fn Watch.rezero(edit self, id: u16) -> i32 fails RezeroRefusal uses nothing {
  spec latest = (old @board).latest(id)?.counts

  claim succeeds == (zero.reason_to_refuse(@listed, id, latest) is none)
  claim if fails RezeroRefusal(refusal) { refusal == zero.reason_to_refuse(@listed, id, latest) }
  claim if succeeds {
    result == latest
      and @rods.get(id) is some(rod)
      and rod.offset == result
      and rod.tension(result) == 0
  }

  // The frames that have arrived, and are yet to be settled, go by the new offset too.
  claim if succeeds {
    @rods.get(id) is some(rod) and @ledger.has_reread(old @ledger, rod)
  }

  // What it leaves alone.
  claim if fails { identical(self, old self) }
  claim every other: u16 { other == id or @rods.get(other) == (old @rods).get(other) }
  claim identical(@board, old @board) and identical(@misses, old @misses) and @ahead == old @ahead
  claim @place() == (old self).place() and @ledger.place_index == old @ledger.place_index

  zeroed = zero.rezero(edit @rods, @listed, id, @board.latest(id)?.counts)
  @ledger.reread(zeroed)
  zeroed.offset
}

// Whether each overload that's intact in the hub's answer is reported in `now`'s page, or was
// already waiting in `before`, and so was reported then.
spec fn hides_nothing(answer: Hub.exchange, now: ledger.Ledger, before: Watch) -> Bool {
  :ok(Reply { bytes, .. }) = answer else return true
  every at in 0..bytes.size {
    if arrival.intact_at(bytes, at) is some(sent)
        and batch.overload_in(sent, before.rods) is some(reading) {
      now.reports(reading) or before.ledger.holds(reading)
    }
  }
}

// Whether each intact frame in the hub's answer, from `place` on, is waiting in `now` or has been
// settled there. None is lost, and a sound one is accepted.
spec fn loses_nothing(answer: Hub.exchange, place: u64, now: ledger.Ledger, rods: Rods) -> Bool {
  :ok(Reply { bytes, .. }) = answer else return true
  every at in 0..bytes.size {
    if arrival.intact_at(bytes, at) is some(sent) and ledger.is_unsettled(sent.sequence, place) {
      now.keeps(sent.sequence, batch.is_sound(sent, rods))
    }
  }
}

spec fn frames_asked(request: [u8]) -> Int {
  if request.size == message_size and Message.decode(request) is some(:ask_frames(_, count)) {
    count
  } else {
    0
  }
}

spec fn is_flawed(answer: Hub.exchange) -> Bool {
  if answer is :ok(reply) {
    not pace.is_flawless(arrival.unpack(reply))
  } else {
    answer is :malformed
  }
}

// An upper limit on the tries that are left for the frame at the place. The reach only grows
// between one miss and the next.
spec fn Watch.tries_left(self, retries: retry.Retries) -> Int {
  max(3 - @misses.count(), 0) * 65_535 + (65_535 - @ahead.reach) + retries.left(@ledger.place)
}

// Settles the next `size` frames, or as many as it can.
pub fn Watch.next_round(edit self, size: BatchSize) -> Round uses Hub, tasks {
  claim (result.stopped is none) == (@ledger.place_index >= old @ledger.place_index + size)
  claim every reading in result.readings { reading.tension <= reading.proof_load }

  // The round is made from outcomes that run end to end, from the old place to the new one.
  claim every round.close(page, _, _) returned _ {
    if (old self).is_between_rounds() { page.covers((old self).place(), @place()) }
  }

  // No overload is hidden. One that's waiting was reported by the round in which it began to wait,
  // or by the round after the re-zero that made it one.
  claim every Hub.exchange returned answer {
    if answer is :ok(Reply { bytes, .. }) {
      every at in 0..bytes.size {
        if arrival.intact_at(bytes, at) is some(sent)
            and batch.overload_in(sent, old @rods) is some(reading) {
          result.overloads.has(reading) or (old @ledger).holds(reading)
        }
      }
    }
  }

  claim every reading: Reading {
    if @ledger.holds(reading) {
      result.overloads.has(reading) or (old @ledger).holds(reading)
    }
  }

  // An overload that a re-zero has brought to light is reported, even if this round stops.
  claim every reading: Reading {
    if (old @ledger).reports(reading) { result.overloads.has(reading) }
  }

  // A frame is lost only after three replies lacked it and had a later one, as `give_up` requires.
  claim never uses ledger.Ledger.lose except [Watch.give_up]

  // No sound reading is lost. It's accepted by this round, or else waits for a later one.
  claim every Hub.exchange(request, _) returned answer {
    if Message.decode(request) is some(:ask_frames(first, _))
        and answer is :ok(Reply { bytes, .. }) {
      every at in 0..bytes.size {
        if arrival.intact_at(bytes, at) is some(sent)
            and ledger.is_unsettled(sent.sequence, first)
            and batch.is_sound(sent, old @rods) {
          result.accepts(sent.sequence) or @ledger.awaits(sent.sequence, is_sound: true)
        }
      }
    }
  }

  claim every sequence: u64 {
    if (old @ledger).awaits(sequence, is_sound: true) {
      result.accepts(sequence) or @ledger.awaits(sequence, is_sound: true)
    }
  }

  // On a sound link, each request is for at least a quarter of a round, whatever the rods read.
  claim before Hub.exchange(request, _) {
    4 * frames_asked(request) >= size or any Hub.exchange returned answer { is_flawed(answer) }
  }

  // Waiting for later frames delays alarms, so the first request is short.
  claim before Hub.exchange(request, _) {
    frames_asked(request) <= max(size, 16) or Hub.exchange called
  }

  claim round.has_raised(@board, old @board, result.overloads)
  claim @board.settings() == (old @board).settings() and identical(@rods, old @rods)

  stopped = @settle(size)
  round.close(@ledger.turn_page(), edit @board, stopped)
}

fn Watch.settle(edit self, size: BatchSize) -> Stop? {
  claim (result is none) == (@ledger.place_index >= old @ledger.place_index + size)
  claim @continues(old self)
  claim every Hub.exchange returned answer { hides_nothing(answer, @ledger, old self) }
  claim every Hub.exchange(request, _) returned answer {
    Message.decode(request) is some(:ask_frames(first, _))
      and loses_nothing(answer, first, @ledger, @rods)
  }

  claim before Hub.exchange(request, _) {
    4 * frames_asked(request) >= size or any Hub.exchange returned answer { is_flawed(answer) }
  }

  claim before Hub.exchange(request, _) {
    frames_asked(request) <= max(size, 16) or Hub.exchange called
  }

  end = @ledger.place_index + size
  var requests = pace.Pace.new(size), retries = retry.Retries.new()
  while @ledger.place_index < end {
    invariant @continues(old self) and @ledger.place_index >= old @ledger.place_index
    invariant every Hub.exchange returned answer { hides_nothing(answer, @ledger, old self) }
    invariant every Hub.exchange(request, _) returned answer {
      Message.decode(request) is some(:ask_frames(first, _))
        and loses_nothing(answer, first, @ledger, @rods)
    }

    invariant 4 * requests.least >= size or any Hub.exchange returned answer { is_flawed(answer) }
    invariant requests.is_held_to(max(size, 16)) or Hub.exchange called
    decreases (end - @ledger.place_index, @ledger.room(1), @tries_left(retries))

    if tasks.is_canceled() { return :cut_off(@place(), :canceled) }
    if @ledger.settle_waiting() {
      @misses.move_on(1)
      continue
    }

    needed = Int(min(end - @ledger.place_index, @ledger.room(u64.max_value())))
    if @misses.loss(needed) is some(stretch) {
      @give_up(stretch)
    } else {
      @try_batch(needed, edit requests, edit retries) catch stop { return stop }
    }
  }

  none
}

// Loses `size` frames, or those before the next one that has arrived.
fn Watch.give_up(edit self, size: ledger.StretchSize) {
  proved require @misses.show_lost(@ledger.place, size)
  claim @continues(old self)
    and @ledger.place_index == old @ledger.place_index + (old @ledger).room(size)

  lost = @ledger.room(size)
  @ledger.lose(size)
  @misses.move_on(lost)
  @ahead.after_loss()
}

// Asks the hub once for the frames at the place, of which the round lacks the first `needed`.
fn Watch.try_batch(
  edit self,
  needed: BatchSize,
  edit requests: pace.Pace,
  edit retries: retry.Retries,
) fails Stop {
  proved require @ledger.room(u64(needed)) == u64(needed) and @misses.are_too_few()
  claim @continues(old self) and @ledger.place_index >= old @ledger.place_index
  claim every Hub.exchange returned answer { hides_nothing(answer, @ledger, old self) }
  claim every Hub.exchange(request, _) returned answer {
    Message.decode(request) is some(:ask_frames(first, _))
      and first == old @ledger.place
      and loses_nothing(answer, first, @ledger, @rods)
  }

  claim if fails { @ledger.place_index == old @ledger.place_index }
  claim before Hub.exchange(request, reply_size) {
    frames_asked(request) >= old requests.least and reply_size == frames_asked(request) * frame_size
  }

  claim Hub.exchange.calls.size == 1
  claim before Hub.exchange(request, _) {
    frames_asked(request) == (old requests).size(needed, old @ahead)
  }

  claim requests.least == old requests.least
    or any Hub.exchange returned answer { is_flawed(answer) }

  // A reply counts against the frame at the place exactly if it has a later one, however it ended.
  claim every Hub.exchange returned answer {
    if answer is :ok(reply) and lacks(arrival.unpack(reply).frames, old @ledger.place, 1) {
      @misses.count() == (old @misses).count() + 1
    } else {
      @misses.count() <= (old @misses).count()
    }
  }

  // Every try gets somewhere, so a round ends.
  claim if succeeds {
    @ledger.place_index > old @ledger.place_index
      or @ledger.room(1) == 0
      or @tries_left(retries) < (old self).tries_left(old retries)
  }

  place = @place()
  asked = requests.size(needed, @ahead)
  reply = ask(:ask_frames(place, u16(asked)), asked * frame_size)
  arrived = arrival.unpack(reply)
  tried = Attempt { first: place, asked, received: reply.bytes.size, arrived }
  finding = tried.finding()
  @misses.after(tried, finding)
  can_reach_further = @ahead.after(tried, finding, requests)

  accepted = batch.judge(arrived.frames, arrived.cut_off, place, @rods) catch rejection {
    // The connection may be partway through a frame, or have more of this reply still to come.
    if rejection.is_worth_retrying() { Hub.hang_up() }
    requests.after(arrived, asked, is_whole: not rejection.is_worth_retrying())
    @salvage(arrived.frames, rejection.problems)
    prove hides_nothing(:ok(reply), @ledger, old self)
    prove loses_nothing(:ok(reply), place, @ledger, @rods)
    if tasks.is_canceled() or arrived.cut_off == :canceled { fail :cut_off(place, :canceled) }
    if retries.after(tried, finding, can_reach_further) is some(why) { fail why }
    return
  }

  due = min(asked, needed)
  @ledger.accept(accepted.readings[..due])
  @ledger.keep(accepted.readings[due..])
  prove every reading in accepted.readings { @ledger.keeps(reading.sequence, is_sound: true) }
  prove every slot in arrived.frames {
    slot is some(sent)
      and batch.is_sound(sent, @rods)
      and @ledger.keeps(sent.sequence, is_sound: true)
  }

  prove hides_nothing(:ok(reply), @ledger, old self)
  prove loses_nothing(:ok(reply), place, @ledger, @rods)
  requests.after(arrived, asked, is_whole: true)
}

// Takes every intact frame of a rejected batch into the ledger.
fn Watch.salvage(edit self, frames: [Frame?], problems: [Problem]) {
  proved require batch.names_every_overload(problems, frames, @rods)
  proved require batch.names_every_unknown_rod(problems, frames, @rods)
  claim @continues(old self) and identical(@misses, old @misses) and @ahead == old @ahead
  claim @ledger.place == old @ledger.place and @ledger.place_index == old @ledger.place_index
  claim every slot in frames {
    if slot is some(sent) and batch.overload_in(sent, @rods) is some(reading) {
      @ledger.reports(reading) or (old @ledger).holds(reading)
    }
  }

  claim every slot in frames {
    if slot is some(sent) and ledger.is_unsettled(sent.sequence, @ledger.place) {
      @ledger.awaits(sent.sequence, batch.is_sound(sent, @rods))
    }
  }

  claim @ledger.room(1) == 0 or every slot in frames { slot?.sequence != @ledger.place }

  prove every slot in frames {
    if slot is some(sent) and batch.overload_in(sent, @rods) is some(reading) {
      problems.has(:overload(reading))
    }
  }

  @ledger.note(problems)
  @ledger.keep(batch.sound_readings(frames, @rods))
}

// Asks the hub for the sequence number of its next sample. A client that starts there reads live.
pub fn live_sequence() -> u64 fails LinkError uses Hub {
  claim before Hub.exchange(request, reply_size) {
    Message.decode(request) == :ask_position and reply_size == message_size
  }

  claim Hub.exchange.calls.size == 1
  claim every Hub.exchange returned answer {
    if answer is :ok(reply) and Message.decode(reply.bytes) is some(:position(next)) {
      succeeds and result == next
    } else {
      fails
    }
  }

  claim fails == (Hub.hang_up called)

  reply = ask(:ask_position, message_size)
  if Message.decode(reply.bytes) is some(:position(next)) { return next }

  Hub.hang_up()
  fail reply.cut_off else LinkError.garbled
}

fn ask(request: Message, reply_size: Size) -> Reply {
  match Hub.exchange(request.encode(), reply_size) {
    :ok(reply) => reply
    :timed_out => Reply { bytes: [], cut_off: :timed_out }
    :canceled => Reply { bytes: [], cut_off: :canceled }
    :malformed => Reply { bytes: [], cut_off: :garbled }
  }
}

// A hub on the network. It connects when it's first used, and again after a connection is lost.
pub type TcpHub { peer: grants.Peer, patience: Duration, connection: net.Conn? = none }

// `patience` is the longest wait for each frame, so it has to exceed the time between samples.
pub fn TcpHub.new(take peer: grants.Peer, patience: Duration = 10s) -> TcpHub {
  TcpHub { peer, patience }
}

pub TcpHub is Hub {
  fn exchange(edit self, request: [u8], reply_size: Size) -> Hub.exchange uses network, tasks {
    var bytes = List<u8>()

    // The connection is put back only after a whole reply, so the rest of a late one can't be taken
    // for the start of the next.
    {
      connection = @connection.take() else dial(@peer)
      send(connection, request)
      receive(connection, edit bytes, reply_size, @patience)
      @connection = connection
    } catch cause {
      // A cancel and the end of `patience` can each look like the other to the wait that they end.
      return :ok(Reply { bytes, cut_off: if tasks.is_canceled() { :canceled } else { cause } })
    }

    :ok(Reply { bytes })
  }

  fn hang_up(edit self) { @connection = none }
}

fn dial(peer: grants.Peer) -> net.Conn fails LinkError {
  peer.connect() catch e { fail LinkError.unreachable("{e}") }
}

fn send(connection: net.Conn, request: [u8]) fails LinkError {
  match Net.write(connection, request) {
    :sent => {}
    :closed | :malformed => fail :closed
    :timed_out | :canceled => fail :timed_out
  }
}

// Reads until there are `size` bytes. The time limit is on each frame and not on each read, so that
// a trickle of bytes can't hold up an overload that has already arrived.
fn receive(connection: net.Conn, edit bytes: List<u8>, size: Size, patience: Duration)
    fails LinkError {
  proved require bytes.is_empty()
  claim bytes.size <= size and (fails or bytes.size == size)

  while bytes.size < size {
    decreases size - bytes.size

    frame_end = min((bytes.size + 1).round_up(frame_size), size)
    tasks.limit_waits(patience, () => read_between(connection, edit bytes, frame_end, size))
  }
}

// Reads until there are at least `least` bytes, and at most `most`.
fn read_between(connection: net.Conn, edit bytes: List<u8>, least: Size, most: Size)
    fails LinkError {
  proved require bytes.size <= least <= most
  claim bytes.size <= most and (fails or bytes.size >= least)

  while bytes.size < least {
    decreases least - bytes.size

    answer = Net.read(connection, edit bytes, most - bytes.size)
    if bytes.size > most { panic("a read gives no more than it's asked for") }
    match answer {
      :ok(count) => if count == 0 { panic("a read waits for at least one byte") }
      :closed | :malformed => fail :closed
      :timed_out | :canceled => fail :timed_out
    }
  }
}
