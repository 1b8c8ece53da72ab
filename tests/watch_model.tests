// Runs a watch over generated voyages and links, and checks each round and its requests against
// what was sent and a plain model of the board.

import tensiometer { FakeHub, Frame, Hub, Level, LevelChange, LinkError, Reply, Rod, RodStatus }
import tensiometer { Kilonewtons, Message, Reading, RezeroRefusal, Rods, Round, WarningShare }
import tensiometer { Watch }

// Rod 3 isn't listed. A count is a kilonewton, and a percent of the proof load.
type RodId = u16 where 1 <= it <= 3

table Load | counts: i32 {
  below    | -10
  above    | 10
  calm     | 79
  high     | 80
  at_limit | 100
  over     | 101
  far_over | 150
  sunken   | -50
  broken   | -51
}

type Times = Int where 1 <= it <= 4
type Fault = intact | dropped(Times) | damaged(Times) | always_dropped | always_damaged
data Sample { rod: RodId, load: Load, fault: Fault }
type Samples = List<Sample> where it.size <= 24

type Few = Int where 1 <= it <= 6
type Offset = Int where 0 <= it <= 70

// What the link does to one reply.
type Mishap =
  | clean
  | no_answer
  | unreachable
  | closed_at(Offset)
  | canceled_at(Offset)
  | stalled_at(Offset)
  | stray_bytes(at: Offset, size: Offset)
  | lost_byte(Offset)
  | refused(words: Offset)

// A request for `count` frames from `first`, and the intact frames of its reply. It was blocked
// unless that began with frame `first`.
data Exchange { first: u64, count: Int, intact: List<Frame> = [], is_blocked: Bool = true }

type FaultyLink { mishaps: List<Mishap>, exchanges: List<Exchange> = [] }

FaultyLink is Hub {
  fn exchange(edit self, request: [u8], reply_size: Size) -> Hub.exchange {
    some(:ask_frames(first, count)) = Message.decode(request) else panic("a watch asks for frames")
    mishap = @mishaps.pop() else Mishap.clean
    if mishap is :no_answer | :unreachable {
      @exchanges.push(Exchange { first, count })
      if mishap == :no_answer { return :timed_out }
      return :ok(Reply { bytes: [], cut_off: :unreachable("refused") })
    }

    :ok(reply) = Hub.exchange(request, reply_size) else panic("the fake answers")
    var bytes = copy reply.bytes, cause = LinkError.timed_out
    match mishap {
      :clean | :no_answer | :unreachable => {}
      :closed_at(at) | :canceled_at(at) => {
        bytes.truncate(at)
        cause = if mishap is :closed_at(_) { :closed } else { :canceled }
      }
      :stalled_at(at) => bytes.truncate(at)
      :stray_bytes(at, size) => if at < bytes.size {
        for _ in 0..size { bytes.insert(at, 'x') }
      }
      :lost_byte(at) => if at < bytes.size { _ = bytes.remove(at) }
      :refused(words) => {
        bytes = List.filled(words, u8('x'))
        cause = :closed
      }
    }

    bytes.truncate(reply_size)
    var intact = List<Frame>()
    for at in 0..=bytes.size - 20 {
      if Frame.decode(bytes[at..at + 20]) is some(frame) { intact.push(frame) }
    }

    is_blocked = Frame.decode(bytes.first_items(20))?.sequence != first
    @exchanges.push(Exchange { first, count, intact, is_blocked })
    cut_off: LinkError? = if bytes.size < reply_size { cause } else { none }
    :ok(Reply { bytes, cut_off })
  }

  fn hang_up(self) {}
}

fn FaultyLink.take_exchanges(edit self) -> List<Exchange> { replace(edit @exchanges, []) }

data Settings { warning_share: WarningShare, calm_count: Few, silence_limit: Few }

data ModelRod {
  offset: i32 = 0,
  level: Level = :unseen,
  latest: Reading? = none,
  peak: Kilonewtons? = none,
  calm: Int = 0,
  quiet: Int = 0,
}

// Frames are known here by their index in `samples`.
data Model {
  first: u64,
  samples: List<Sample>,
  settings: Settings,
  rods: List<ModelRod> = [ModelRod {}, ModelRod {}],
  settled: Int = 0,
  reported: Set<Int> = Set(),
  arrived: Set<Int> = Set(),
  replies: List<List<Int>> = [],
  lost: List<Int> = [],
  lacking: List<Int> = [],  // each reply that still counts is against the frames before this one
  blocked_at: Int? = none,  // where the latest blocked request began
}

fn Model.index(self, sequence: u64) -> Int { Int(sequence -% @first) }

fn Model.reading(self, at: Int) -> Reading {
  Sample { rod, load, .. } = @samples[at]
  tension = Kilonewtons(load.counts - @rods[rod - 1].offset)
  Reading { rod, sequence: @first +% u64(at), counts: load.counts, tension, proof_load: 100 }
}

fn Model.is_overload(self, at: Int) -> Bool { @samples[at].rod != 3 and @reading(at).tension > 100 }

fn Model.rezero(edit self, rod: RodId) -> Text {
  if rod == 3 { return "{RezeroRefusal.not_listed(rod)}" }
  edit state = @rods[rod - 1]
  counts = state.latest?.counts else return "{RezeroRefusal.no_reading(rod)}"
  if counts.abs() > 10 { return "{RezeroRefusal.not_slack(rod, Kilonewtons(counts))}" }
  state.offset = counts
  "{counts}"
}

fn Model.set_level(edit self, at: Int, level: Level, edit changes: List<LevelChange>) {
  Reading { rod, sequence, tension, .. } = @reading(at)
  edit state = @rods[rod - 1]
  state.peak = max(state.peak else tension, tension)
  if state.level == level or state.level == :overloaded { return }
  state.level = level
  changes.push(LevelChange { rod, level, sequence })
}

fn Model.settle_reading(edit self, at: Int, edit changes: List<LevelChange>) {
  reading = @reading(at)
  edit state = @rods[reading.rod - 1]
  state.latest = reading
  state.quiet = 0
  is_high = reading.tension >= Kilonewtons(@settings.warning_share) or reading.tension < -50
  state.calm = if is_high { 0 } else { state.calm + 1 }
  is_warning = is_high or (state.level == :warning and state.calm < @settings.calm_count)
  @set_level(at, if is_warning { :warning } else { :normal }, edit changes)
}

// Checks a request that was made in a round of `size` frames, and takes in its reply.
fn Model.exchange(edit self, exchange: Exchange, size: Few) {
  first = @index(exchange.first)

  // A frame that three replies have lacked isn't asked for again, whatever came between them.
  expect @lacking.count(next => next > first) < 3

  // A request is its usual size, unless one has been blocked since the last loss.
  if @blocked_at is not some(at) or @lost.any(lost => at <= lost < first) {
    expect exchange.count <= max(@settled + size - first, max(size.ceil_div(4), 2))
  }

  intact = exchange.intact.map(frame => @index(frame.sequence))
  @arrived.extend(intact)
  @replies.push(intact)
  if exchange.is_blocked { @blocked_at = first }

  // This hub never answers with earlier frames.
  if intact.min() is some(next) {
    if next == first { @lacking.clear() } else { @lacking.push(next) }
  }
}

// Takes only the place, the lost frames and the stop from `round`, and works out the rest of it.
fn Model.follow(edit self, round: Round, size: Few, place: u64, exchanges: [Exchange]) -> Round {
  var expected = Round { lost: round.lost, stopped: round.stopped }
  for stretch in round.lost {
    for at in @index(stretch.first)..=@index(stretch.last) { @lost.push(at) }
  }

  for exchange in exchanges { @exchange(exchange, size) }

  end = @index(place)
  for at in 0..max(end, @samples.size) {
    if at >= @settled and @arrived.has(at) and @is_overload(at) and not @reported.has(at) {
      @reported.add(at)
      expected.overloads.push(@reading(at))
      @set_level(at, :overloaded, edit expected.changes)
    }

    if not (@settled <= at < end) { continue }
    for edit state in @rods { state.quiet += 1 }
    if @lost.has(at) {
      expect not @arrived.has(at)
      expect @replies.count(intact => intact.any(later => later > at)) >= 3
      for edit state in @rods { state.calm = 0 }
      continue
    }

    expect @arrived.has(at)
    if @samples[at].rod == 3 {
      expected.uncalibrated.push(tensiometer.Uncalibrated { rod: 3, sequence: @first +% u64(at) })
      continue
    }

    if not @is_overload(at) { expected.readings.push(@reading(at)) }
    @settle_reading(at, edit expected.changes)
  }

  @settled = end
  expected
}

fn Model.board(self) -> List<RodStatus> {
  List.filled_by(2, i => {
    ModelRod { level, latest, peak, quiet, .. } = @rods[i]
    RodStatus { rod: u16(i + 1), level, latest, peak, is_silent: quiet >= @settings.silence_limit }
  })
}

fn hub_with(first: u64, samples: [Sample]) -> FakeHub {
  var hub = FakeHub.new(first)
  for sample in samples {
    match sample.fault {
      :intact => {}
      :dropped(times) => hub.drop_frame(hub.next_sequence, times)
      :damaged(times) => hub.corrupt_checksum(hub.next_sequence, times)
      :always_dropped => hub.drop_frame(hub.next_sequence, 1_000_000)
      :always_damaged => hub.corrupt_checksum(hub.next_sequence, 1_000_000)
    }

    hub.sample(sample.rod, sample.load.counts)
  }

  hub
}

// Runs rounds of these sizes in turn, until every sample is settled. Returns those that were lost.
// After each round, it tries to re-zero each rod in `rezeroed`.
fn lost_on_voyage(
  first: u64,
  samples: [Sample],
  sizes: [Few],
  settings: Settings,
  mishaps: [Mishap],
  rezeroed: [RodId] = [],
) -> List<Int> {
  // A dropped frame shows only once there's a later one.
  all = (copy samples) + [Sample { rod: 1, load: :calm, fault: :intact }]
  rods = Rods.new([1, 2].map(id => Rod { id: u16(id), offset: 0, scale: 1000, proof_load: 100 }))
  Settings { warning_share, calm_count, silence_limit } = settings
  var watch = Watch.new(rods, first, warning_share, calm_count, silence_limit)
  var model = Model { first, samples: all, settings }
  var link = FaultyLink { mishaps: copy mishaps }
  with Hub = hub_with(first, all) {
    for turn in 0..all.size + mishaps.size {
      size = sizes.get(turn % (sizes.size + 1)) else 1
      goal = model.settled + size
      round = with Hub = edit link { watch.next_round(size) }
      expect round == model.follow(round, size, watch.place(), link.take_exchanges())
      for rod in rezeroed {
        verdict = "{watch.rezero(rod)}" catch refusal { "{refusal}" }
        expect verdict == model.rezero(rod)
      }

      expect watch.board() == model.board()

      expect (round.stopped is none) == (model.settled >= goal)
      for at in goal..model.settled { expect model.lost.has(at) }
      for i in 1..round.lost.size { expect round.lost[i].first != round.lost[i - 1].last +% 1 }
      if model.settled >= all.size { break }
    }
  }

  expect model.settled == all.size
  expect model.lost == model.lost.sorted() and Set.of(model.lost).size == model.lost.size
  expect model.lost.all(at => at < all.size)
  model.lost
}

test "whatever the link does, each frame is settled once, and the board agrees with a plain one" (
  first: u64,
  samples: Samples,
  sizes: List<Few>,
  settings: Settings,
  mishaps: List<Mishap>,
) {
  _ = lost_on_voyage(first, samples, sizes, settings, mishaps)
}

test "with re-zeros between rounds, each frame is read by the offset that it's settled with" (
  first: u64,
  samples: Samples,
  sizes: List<Few>,
  settings: Settings,
  mishaps: List<Mishap>,
  rezeroed: Set<RodId>,
) {
  _ = lost_on_voyage(first, samples, sizes, settings, mishaps, rezeroed.keys())
}

test "outages cost nothing, and nor does a frame that's spoiled only twice" (
  first: u64,
  samples: Samples,
  sizes: List<Few>,
  settings: Settings,
  mishaps: List<Mishap>,
) {
  outages = mishaps.filter(mishap => mishap is not :stray_bytes(_, _) | :lost_byte(_))
  lost = lost_on_voyage(first, samples, sizes, settings, outages)
  for at, sample in samples {
    match sample.fault {
      :intact => expect not lost.has(at)
      :dropped(times) | :damaged(times) => expect times >= 3 or not lost.has(at)
      :always_dropped | :always_damaged => expect lost.has(at)
    }
  }
}
