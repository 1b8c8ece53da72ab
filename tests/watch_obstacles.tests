// Tests that a watch gets past what a link or a gateway puts in its way, and no further.

import tensiometer { Hub, LinkError, Message, Reply, Stop, Watch, frame_size }
import ./helpers { encoded, new_watch, sequences, span }

type Spoil = damaged | swallowed | byte_short

// A hub that has the frames from `oldest` up to `next`, and all that's between it and a watch.
type Route {
  oldest: Int = 0,
  next: Int = 10_000,
  overload: u64? = none,
  spoiled: Set<u64> = Set(),  // every time that they're sent
  spoil: Spoil = :damaged,
  ending: LinkError = :timed_out,  // of a reply that's short
  greeting: Size = 0,  // how many stray bytes begin each connection
  scripted: List<Reply> = [],  // what's sent in place of the first replies
  deadline: Size? = none,  // how many frames' worth may come in a round before it's canceled
  is_connected: Bool = false,
  received: Size = 0,        // bytes, in this round
  requests: List<Int> = [],  // the sizes of this round's
}

fn damaged(sequence: u64) -> List<u8> { concat(["x", encoded(sequence)[1..]]) }

fn Route.carry(self, sequence: u64) -> List<u8> {
  if sequence == @overload { return encoded(sequence, 150_000) }
  if not @spoiled.has(sequence) { return encoded(sequence) }
  match @spoil {
    :damaged => damaged(sequence)
    :swallowed => []
    :byte_short => copy encoded(sequence)[1..]
  }
}

fn Route.reply(edit self, first: Int, count: Int) -> Reply {
  if not @scripted.is_empty() { return @scripted.remove(0) }

  var bytes = List.filled(if @is_connected { 0 } else { @greeting }, u8('x'))
  @is_connected = true
  for sequence in first..min(first + count, @next) { bytes.extend(@carry(u64(sequence))) }
  Reply { bytes, cut_off: @ending }
}

Route is Hub {
  fn exchange(edit self, request: [u8], reply_size: Size) -> Hub.exchange {
    some(:ask_frames(first, count)) = Message.decode(request) else panic("a watch asks for frames")
    @requests.push(count)
    var reply = @reply(max(Int(first), @oldest), count)
    reply.bytes.truncate(reply_size)
    if reply.bytes.size == reply_size { reply.cut_off = none }
    if @deadline is some(frames) and @received + reply.bytes.size > frames * frame_size {
      reply.bytes.truncate(frames * frame_size - @received)
      reply.cut_off = :canceled
    }

    @received += reply.bytes.size
    :ok(reply)
  }

  fn hang_up(edit self) { @is_connected = false }
}

// What some rounds gave, by frame.
data Tally {
  accepted: List<u64> = [],
  overloads: List<u64> = [],
  lost: List<u64> = [],
  stops: List<Stop> = [],
}

fn Route.run(edit self, edit watch: Watch, rounds: Size, size: Int) -> Tally {
  var tally = Tally {}
  for _ in 0..rounds {
    @requests.clear()
    @received = 0
    round = with Hub = edit self { watch.next_round(size) }
    expect @requests.first_items(1).all(first => first <= max(size, 16))

    tally.accepted.extend(sequences(round.readings))
    tally.overloads.extend(sequences(round.overloads))
    tally.lost.extend(round.lost.flat_map(stretch => span(Int(stretch.first), Int(stretch.last))))
    if round.stopped is some(why) { tally.stops.push(why) }
  }

  tally
}

test "a refusal in words is an outage" {
  words = "Port already in use\r\n".repeat(100).bytes[..each(21, 90, 2000)]
  var scripted = List.filled(300, Reply { bytes: copy words, cut_off: :closed })
  if each(false, true) {
    scripted.insert(0, Reply { bytes: concat([encoded(0), damaged(1), encoded(2), encoded(3)]) })
  }

  var watch = new_watch(), route = Route { next: 8, overload: 6, scripted }
  tally = route.run(edit watch, 320, 4)
  expect tally.lost.is_empty() and tally.accepted == [0, 1, 2, 3, 4, 5, 7]
  expect tally.overloads == [6] and watch.place() == 8
}

test "a damaged frame isn't lost until the hub has a later one" {
  var watch = new_watch(), route = Route { next: 2, spoiled: Set.of([1]) }
  expect route.run(edit watch, 3, 2)
    == Tally { accepted: [0], stops: List.filled(3, Stop.cut_off(1, :timed_out)) }

  route.next += 1
  expect route.run(edit watch, 1, 2) == Tally { accepted: [2], lost: [1] } and watch.place() == 3
}

test "a gateway's greeting costs nothing" {
  (rounds, size) = each((40, 1), (10, 4), (1, 100))
  var watch = new_watch(), route = Route { overload: 6, greeting: each(61, 300) }
  expect route.run(edit watch, rounds, size)
    == Tally { accepted: span(0, 5) + span(7, rounds * size - 1), overloads: [6] }
  expect watch.place() == u64(rounds * size)
}

test "small rounds get past a hundred damaged frames, and each ends at its last frame" {
  var watch = new_watch(), route = Route { overload: 110, spoiled: Set.of(span(1, 100)) }
  accepted = [0] + span(101, 109) + span(111, 159)
  expect route.run(edit watch, 40, 4) == Tally { accepted, overloads: [110], lost: span(1, 100) }
}

// Checks forty rounds on a route that spoils frames 1 to `last`, and has an overload in frame 20.
fn expect_to_lose_only(last: Int, size: Int, spoil: Spoil, ending: LinkError) {
  var watch = new_watch()
  var route = Route { overload: 20, spoiled: Set.of(span(1, last)), spoil, ending }
  tally = route.run(edit watch, 40, size)
  expect tally.lost == span(1, last) and tally.overloads == [20]
  expect tally.accepted == [0] + span(last + 1, 19) + span(21, Int(watch.place()) - 1)
}

test "frames that the link swallows don't stop a watch for good" {
  expect_to_lose_only(each(1, 15), size: each(1, 4, 100), :swallowed, :timed_out)
}

test "nor does a frame that's a byte short, whether the hub hangs up or a deadline passes" {
  expect_to_lose_only(1, size: each(1, 4, 100), :byte_short, each(LinkError.closed, :canceled))
}

test "rounds that are all canceled get past frames that are gone or damaged" {
  (oldest, spoiled) = each((5, List<u64>()), (0, span(1, 1)))
  var watch = new_watch()
  var route = Route { oldest, overload: 150, spoiled: Set.of(spoiled), deadline: 40 }
  tally = route.run(edit watch, 10, 200)
  expect tally.lost == span(0, oldest - 1) + spoiled and tally.overloads == [150]
  expect tally.stops.size == 10 and tally.stops.all(why => why is :cut_off(_, :canceled))
}

test "a round's first request doesn't use up the time for a hundred damaged frames" {
  var watch = new_watch()
  var route = Route { overload: 110, spoiled: Set.of(span(1, 100)), deadline: 126 }
  tally = route.run(edit watch, 40, size: each(4, 16, 50, 100, 101, 200))
  expect tally.lost == span(1, 100) and tally.overloads == [110]
}

type RoundSize = Int where 1 <= it <= 300
type Few = Int where 0 <= it <= 20
type StrayBytes = Int where 0 <= it <= 300
type Shortfall = Int where 0 <= it <= 99
type Missing = Int where 1 <= it <= 15

// Each is within README.md's limits. A run of damaged frames is that much short of the longest.
type Obstacle = greeting(StrayBytes) | damaged(Shortfall) | swallowed(Missing) | byte_short(Missing)

// What ends a wait. A deadline leaves time for that many frames more than README.md asks.
type Limit = patience | hanging_up | deadline(Few)

// The hub's first `gone` frames are gone, and it has `before` sound ones ahead of any that are
// spoiled. An overload follows those, and then `after` more.
data Course { size: RoundSize, gone: Few, before: Few, obstacle: Obstacle, after: Few }

test "within the limits, a watch loses just the spoiled frames, and gets past them" (
  course: Course,
  limit: Limit,
) {
  Course { size, gone, before, obstacle, after } = course
  var route = Route { oldest: gone }, length = 0
  match obstacle {
    :greeting(bytes) => route.greeting = bytes
    :damaged(shortfall) => length = max(100, size.ceil_div(2)) - shortfall
    :swallowed(frames) | :byte_short(frames) => {
      route.spoil = if obstacle is :swallowed(_) { :swallowed } else { :byte_short }
      length = frames
    }
  }

  first = gone + before
  overload = first + length
  route.spoiled = Set.of(span(first, overload - 1))
  route.overload = u64(overload)
  route.next = overload + 1 + after

  // A reply that's left empty looks like an outage, and may stop a few rounds.
  var stops = if route.spoil == :damaged { 0 } else { 5 }
  match limit {
    :patience => {}
    :hanging_up => route.ending = :closed
    :deadline(spare) => {
      route.ending = :canceled
      route.deadline = 25 + length + 1 + spare
      stops = 60
    }
  }

  var watch = new_watch()
  tally = route.run(edit watch, route.next.ceil_div(size) + stops, size)
  expect tally.lost == span(0, gone - 1) + span(first, overload - 1)
  expect tally.accepted == span(gone, first - 1) + span(overload + 1, overload + after)
  expect tally.overloads == [u64(overload)]
}
