// Tests a watch on a link that spoils, cuts short or fails its replies. It has to get past what's
// in its way, and lose nothing else.

import tensiometer { FakeHub, Hub, LinkError, Message, Reply, Round, Stop, Stretch, Watch }
import tensiometer { frame_size }
import ./helpers { encoded, every_time, new_watch, one, sequences, span, take_samples }
import ./link { Link, Spoil }

with tensiometer

test "stray bytes before every reply don't hide an overload in a round's last frame" {
  size = each(1..=4)
  take_samples(size - 1)
  Hub.report_overload(one)
  take_samples(3)
  var watch = new_watch()
  round = with Hub = Link { stray_bytes: each(1, 20, 40, 60) } { watch.next_round(size) }

  expect sequences(round.overloads) == [u64(size - 1)] and watch.place() == u64(size)
  expect round.lost.is_empty() and round.readings.size == size - 1
}

test "a stray byte before every reply loses nothing" {
  take_samples(8)
  var watch = new_watch()
  round = with Hub = Link { stray_bytes: 1 } { watch.next_round(4) }
  expect sequences(round.readings) == [0, 1, 2, 3] and round.lost.is_empty()
}

test "frames from an earlier round are accepted, though the hub no longer has them" {
  take_samples(4)
  Hub.corrupt_checksum(1)
  Hub.exchange.answer_next(Hub.exchange(Message.ask_frames(0, 4).encode(), 4 * frame_size))
  Hub.exchange.answer_next(:ok(Reply { bytes: [], cut_off: :unreachable("refused") }))
  var watch = new_watch()
  before = watch.next_round(4)
  expect sequences(before.readings) == [0] and before.lost.is_empty()
  expect before.stopped == :cut_off(1, :unreachable("refused")) and watch.place() == 1

  after = with Hub = FakeHub.new(first: 4) {
    take_samples(4)
    watch.next_round(3)
  }

  expect after.lost == [Stretch { first: 1, last: 1 }] and sequences(after.readings) == [2, 3]
  expect after.stopped is none and watch.place() == 4
}

test "a frame that always loses a byte is lost, and isn't taken for an outage" {
  size = each(2..=4)
  take_samples(8)
  var watch = new_watch()
  link = Link { target: :numbered([1]), spoil: :lost_byte(3) }
  round = with Hub = take link { watch.next_round(size) }
  expect round.lost == [Stretch { first: 1, last: 1 }] and round.readings.size == size - 1
  expect round.stopped is none
}

// A test's limit on its work stops these two if each fault costs the whole round again.
test "a link that spoils the end of each long reply is still quick" {
  take_samples(20_000)
  var watch = new_watch()
  link = Link { target: :last_of_several, spoil: :bad_checksum }
  round = with Hub = take link { watch.next_round(20_000) }
  expect round.readings.size == 20_000
}

test "a long round with many lost frames is still quick" {
  take_samples(20_000)
  for i in 0..20_000 by 4 { Hub.corrupt_checksum(u64(i), every_time) }
  var watch = new_watch()
  round = watch.next_round(20_000)
  expect round.readings.size == 15_000 and round.lost.size == 5000
}

test "a call that breaks stops the round, and loses nothing" {
  var watch = new_watch()
  for _ in 0..5 {
    Hub.exchange.answer_next(:malformed)
    expect watch.next_round(1) == Round { stopped: :cut_off(0, :garbled) }
  }
}

// What some rounds gave, by frame.
data Tally {
  accepted: List<u64> = [],
  overloads: List<u64> = [],
  lost: List<u64> = [],
  stops: List<Stop> = [],
}

fn Link.run(edit self, edit watch: Watch, rounds: Size, size: Int) -> Tally {
  var tally = Tally {}
  for _ in 0..rounds {
    @begin_round()
    round = with Hub = edit self { watch.next_round(size) }
    expect @requests.first_items(1).all(first => first <= max(size, 16))

    tally.accepted.extend(sequences(round.readings))
    tally.overloads.extend(sequences(round.overloads))
    tally.lost.extend(round.lost.flat_map(stretch => span(Int(stretch.first), Int(stretch.last))))
    if round.stopped is some(why) { tally.stops.push(why) }
  }

  tally
}

test "a refusal in words is an outage" {
  words = "Port already in use\r\n".repeat(100).bytes[..each(21, 90, 2000)]
  var scripted = List.filled(300, Reply { bytes: copy words, cut_off: :closed })
  if each(false, true) {
    damaged = concat(["x", encoded(1)[1..]])
    scripted.insert(0, Reply { bytes: concat([encoded(0), damaged, encoded(2), encoded(3)]) })
  }

  take_samples(8, overload: 6)
  var watch = new_watch(), link = Link { scripted }
  tally = link.run(edit watch, 320, 4)
  expect tally.lost.is_empty() and tally.accepted == [0, 1, 2, 3, 4, 5, 7]
  expect tally.overloads == [6] and watch.place() == 8
}

test "a damaged frame isn't lost until the hub has a later one" {
  take_samples(2)
  var watch = new_watch(), link = Link { target: :numbered([1]) }
  expect link.run(edit watch, 3, 2)
    == Tally { accepted: [0], stops: List.filled(3, Stop.cut_off(1, :timed_out)) }

  take_samples(1)
  expect link.run(edit watch, 1, 2) == Tally { accepted: [2], lost: [1] } and watch.place() == 3
}

// Checks four rounds on a link that fails every second request, when frame 1 never gets through.
fn expect_three_stops_and_a_loss(cause: LinkError) {
  take_samples(10_000, overload: 2)
  var watch = new_watch(), link = Link { outages: [none, cause] }
  stops: List<Stop> = [:cut_off(1, cause)]
  expect link.run(edit watch, 1, 4) == Tally { accepted: [0], overloads: [2], stops }
  for _ in 0..2 {
    expect link.run(edit watch, 1, 4) == Tally { stops } and watch.place() == 1
  }

  expect link.run(edit watch, 1, 4) == Tally { accepted: [3, 4], lost: [1] } and watch.place() == 5
}

test "replies count against a damaged frame across the outages that stop its rounds" {
  Hub.corrupt_checksum(1, every_time)
  expect_three_stops_and_a_loss(each(LinkError.closed, :timed_out, :canceled, :garbled))
}

test "and against a frame that's left out" {
  Hub.drop_frame(1, every_time)
  cause = each(LinkError.closed, :timed_out, :canceled, :garbled, :unreachable("refused"))
  expect_three_stops_and_a_loss(cause)
}

test "an unreachable hub doesn't make a request grow, so a damaged frame takes one more round" {
  take_samples(10_000)
  refused = LinkError.unreachable("refused")
  var watch = new_watch(), link = Link { target: :numbered([1]), outages: [none, refused] }
  expect link.run(edit watch, 4, 4)
    == Tally { accepted: [0], stops: List.filled(4, Stop.cut_off(1, refused)) }

  expect link.run(edit watch, 1, 4)
    == Tally { accepted: [2, 3], lost: [1], stops: [:cut_off(4, refused)] }
}

test "a damaged frame with nothing after it gets three tries in each round" {
  take_samples(1)
  var watch = new_watch(), link = Link { target: :numbered([0]) }
  for _ in 0..3 {
    expect link.run(edit watch, 1, 4).stops == [:cut_off(0, :timed_out)] and link.requests.size == 3
  }
}

test "the room that stray bytes call for carries over to the next frame and round" {
  take_samples(100)
  var watch = new_watch(), link = Link { stray_bytes: 60 }
  expect link.run(edit watch, 1, 1).accepted == [0] and link.requests == [1, 2, 4]
  expect link.run(edit watch, 1, 1).accepted == [1] and link.requests == [7]
}

test "a gateway's greeting costs nothing" {
  (rounds, size) = each((40, 1), (10, 4), (1, 100))
  take_samples(10_000, overload: 6)
  var watch = new_watch(), link = Link { greeting: each(61, 300) }
  expect link.run(edit watch, rounds, size)
    == Tally { accepted: span(0, 5) + span(7, rounds * size - 1), overloads: [6] }
  expect watch.place() == u64(rounds * size)
}

test "a greeting does stop live_sequence, each time" {
  take_samples(10_000)
  with Hub = Link { greeting: 61 } {
    for _ in 0..2 { expect tensiometer.live_sequence() fails :garbled }
  }
}

test "a round gives a loss that earlier replies showed, without asking again" {
  take_samples(10_000)
  var watch = new_watch(), link = Link { target: :numbered(span(1, 100)) }
  expect link.run(edit watch, 1, 4) == Tally { accepted: [0], lost: span(1, 3) }
  expect link.run(edit watch, 1, 4) == Tally { lost: span(4, 7) }
  expect link.requests.is_empty() and watch.place() == 8
}

test "a damaged frame costs three short requests" {
  take_samples(10_000)
  var watch = new_watch(), link = Link { target: :numbered([50]) }
  expect link.run(edit watch, 2, 100) == Tally { accepted: span(0, 49) + span(51, 199), lost: [50] }
  expect Hub.exchange.calls.filter_map(call => Message.decode(call.args.request)) == [
    :ask_frames(0, 100),
    :ask_frames(50, 2),
    :ask_frames(50, 2),
    :ask_frames(50, 2),
    :ask_frames(100, 100),
  ]
}

// Runs a round of four, and returns what it asked the hub for.
fn Link.next_requests(edit self, edit watch: Watch) -> List<Message> {
  earlier = Hub.exchange.calls.size
  _ = @run(edit watch, 1, 4)
  Hub.exchange.calls[earlier..].filter_map(call => Message.decode(call.args.request))
}

test "a request goes back to its usual size once damaged frames are given up" {
  take_samples(10_000)
  var watch = new_watch(), link = Link { target: :numbered(span(1, 10)) }
  expect link.run(edit watch, 3, 4).lost == span(1, 10)
  expect link.next_requests(edit watch).is_empty()
  expect link.next_requests(edit watch) == [:ask_frames(17, 3)]
  expect link.next_requests(edit watch) == [:ask_frames(20, 4)]
}

test "and once swallowed frames are" {
  take_samples(10_000)
  var watch = new_watch()
  var link = Link { target: :numbered(span(1, 15)), spoil: :swallowed, ending: :closed }
  expect link.run(edit watch, 3, 4)
    == Tally { accepted: [0], stops: List.filled(3, Stop.cut_off(1, :closed)) }

  expect link.run(edit watch, 1, 4) == Tally { lost: span(1, 15) } and watch.place() == 16
  expect link.next_requests(edit watch) == [:ask_frames(17, 3)]
  expect link.next_requests(edit watch) == [:ask_frames(20, 4)]
}

const largest: u64 = 18_446_744_073_709_551_615

test "a stretch crosses the wrap, behind a greeting" with Hub = FakeHub.new(largest - 2) {
  take_samples(10_000, overload: 3)
  var watch = new_watch(largest - 2)
  link = Link { target: :numbered([largest, 0, 1]), greeting: 300 }
  round = with Hub = take link { watch.next_round(8) }
  expect round.lost == [Stretch { first: largest, last: 1 }] and sequences(round.overloads) == [3]
  expect sequences(round.readings) == [largest - 2, largest - 1, 2, 4]
  expect round.stopped is none and watch.place() == 5
}

test "small rounds get past a hundred damaged frames, and each ends at its last frame" {
  take_samples(10_000, overload: 110)
  var watch = new_watch(), link = Link { target: :numbered(span(1, 100)) }
  accepted = [0] + span(101, 109) + span(111, 159)
  expect link.run(edit watch, 40, 4) == Tally { accepted, overloads: [110], lost: span(1, 100) }
}

// Checks forty rounds on a link that spoils frames 1 to `last`, with an overload in frame 20.
fn expect_to_lose_only(last: Int, size: Int, spoil: Spoil, ending: LinkError) {
  take_samples(10_000, overload: 20)
  var watch = new_watch(), link = Link { target: :numbered(span(1, last)), spoil, ending }
  tally = link.run(edit watch, 40, size)
  expect tally.lost == span(1, last) and tally.overloads == [20]
  expect tally.accepted == [0] + span(last + 1, 19) + span(21, Int(watch.place()) - 1)
}

test "frames that the link swallows don't stop a watch for good" {
  expect_to_lose_only(each(1, 15), size: each(1, 4, 100), :swallowed, :timed_out)
}

test "nor does a frame that's a byte short, whether the hub hangs up or a deadline passes" {
  expect_to_lose_only(1, size: each(1, 4, 100), :lost_byte(0), each(LinkError.closed, :canceled))
}

test "16 swallowed frames stop rounds of four for good, but not rounds of 17" {
  take_samples(10_000)
  var link = Link { target: :numbered(span(1, 16)), spoil: :swallowed }
  var small = new_watch(), large = new_watch()
  stuck = link.run(edit small, 10, 4)
  expect stuck.accepted == [0] and stuck.lost.is_empty()
  expect stuck.stops.map(why => "{why}")
    == List<Text>.filled(10, "frame 1 didn't arrive, as the hub didn't answer in time")

  expect link.run(edit large, 10, 17).lost == span(1, 16)
}

test "rounds that are all canceled get past frames that are gone or damaged" {
  (oldest, spoiled) = each((5, List<u64>()), (0, span(1, 1)))
  var watch = new_watch(), link = Link { target: :numbered(spoiled), deadline: 40 }
  tally = with Hub = FakeHub.new(u64(oldest)) {
    take_samples(10_000 - oldest, overload: 150)
    link.run(edit watch, 10, 200)
  }

  expect tally.lost == span(0, oldest - 1) + spoiled and tally.overloads == [150]
  expect tally.stops.size == 10 and tally.stops.all(why => why is :cut_off(_, :canceled))
}

test "a round's first request doesn't use up the time for a hundred damaged frames" {
  take_samples(10_000, overload: 110)
  var watch = new_watch(), link = Link { target: :numbered(span(1, 100)), deadline: 126 }
  tally = link.run(edit watch, 40, size: each(4, 16, 50, 100, 101, 200))
  expect tally.lost == span(1, 100) and tally.overloads == [110]
}

type RoundSize = Int where 1 <= it <= 300
type Few = Int where 0 <= it <= 20
type StrayBytes = Int where 0 <= it <= 300
type Shortfall = Int where 0 <= it <= 99
type Missing = Int where 1 <= it <= 15

// Each is within README.md's limits. A run of damaged frames is that much short of the longest.
type Obstacle = greeting(StrayBytes) | damaged(Shortfall) | swallowed(Missing) | byte_short(Missing)

// What ends a wait. A deadline leaves time for that many frames more than README.md asks.
type Limit = patience | hanging_up | deadline(Few)

// The hub's first `gone` frames are gone, and it has `before` sound ones ahead of any that are
// spoiled. An overload follows those, and then `after` more.
data Course { size: RoundSize, gone: Few, before: Few, obstacle: Obstacle, after: Few }

test "within the limits, a watch loses just the spoiled frames, and gets past them" (
  course: Course,
  limit: Limit,
) with Hub = FakeHub.new(u64(course.gone)) {
  Course { size, gone, before, obstacle, after } = course
  var link = Link {}, length = 0
  match obstacle {
    :greeting(bytes) => link.greeting = bytes
    :damaged(shortfall) => length = max(100, size.ceil_div(2)) - shortfall
    :swallowed(frames) | :byte_short(frames) => {
      link.spoil = if obstacle is :swallowed(_) { :swallowed } else { :lost_byte(0) }
      length = frames
    }
  }

  first = gone + before
  overload = first + length
  end = overload + 1 + after
  link.target = :numbered(span(first, overload - 1))
  take_samples(end - gone, u64(overload))

  // A reply that's left empty looks like an outage, and may stop a few rounds.
  var stops = if link.spoil == :bad_marker { 0 } else { 5 }
  match limit {
    :patience => {}
    :hanging_up => link.ending = :closed
    :deadline(spare) => {
      link.ending = :canceled
      link.deadline = 25 + length + 1 + spare
      stops = 60
    }
  }

  var watch = new_watch()
  tally = link.run(edit watch, end.ceil_div(size) + stops, size)
  expect tally.lost == span(0, gone - 1) + span(first, overload - 1)
  expect tally.accepted == span(gone, first - 1) + span(overload + 1, overload + after)
  expect tally.overloads == [u64(overload)]
}
