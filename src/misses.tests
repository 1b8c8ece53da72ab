import ./attempt { answered, cut_short }
import ./link { LinkError }

fn Misses.take_in(edit self, tried: Attempt) { @after(tried, tried.finding()) }

// What's given up after the last of these replies, when nothing was before it.
fn loss_after(replies: [List<u64?>], needed: BatchSize = 1) -> StretchSize? {
  var misses = Misses.new()
  for reply in replies {
    expect misses.loss(needed) is none
    misses.take_in(answered(reply))
  }

  misses.loss(needed)
}

test "a frame is given up at the third reply that has a later one" {
  expect loss_after([[none, 11], [11], [none, none, none, 13]]) == 1
  expect loss_after([[none], [none, 11], [none, none], [11], [none, 11]]) == 1
}

test "a stretch is as long as three replies show, without the damaged frames that end it" {
  expect loss_after([[500], [500], [500]]) == 490
  expect loss_after([[none], [none], [none, 501], [none, 501], [none, 501]]) == 490
  expect loss_after([[20], [21], [22]]) == 10
  expect loss_after([[30, 12], [9, 12], [12]]) == 2
}

test "damaged frames are given up together, as far as the round needs" {
  replies = List.filled(3, List<u64?>.filled(5, none) + [15])
  expect loss_after(replies, needed: 3) == 3 and loss_after(replies, needed: 9) == 5
}

test "a miss counts against each frame that it left out, until a reply has the frame that's due" {
  var misses = Misses.new()
  for first in [110, 210, 310] { misses.take_in(answered([u64(first)])) }
  misses.move_on(1)
  expect misses.all.map(miss => miss.size) == [99, 199, 299] and misses.loss(needed: 1) == 99
  misses.move_on(199)
  expect misses.all.map(miss => miss.size) == [100] and misses.loss(needed: 1) is none
  misses.take_in(answered([10]))
  expect misses.all.is_empty()
}

test "a reply that has the frame isn't a miss, wherever it has it" {
  reply: List<u64?> = each([10, none], [none, 10], [11, 10], [9, 10])
  expect loss_after([[none, 11], [none, 11], reply]) is none
}

test "replies with no intact frame are never misses" {
  var misses = Misses.new()
  for size in [1, 2, 4, 8, 16, 32, 64, 116] { misses.take_in(answered(List.filled(size, none))) }
  expect misses.all.is_empty()
}

test "an outage neither adds a miss nor forgets one" {
  cause = each(LinkError.timed_out, :closed, :garbled, :unreachable("refused"))
  var misses = Misses.new()
  for _ in 0..2 {
    misses.take_in(answered([none, 11]))
    for _ in 0..5 { misses.take_in(cut_short(cause)) }
  }

  expect misses.loss(needed: 9) is none
  misses.take_in(answered([none, 11]))
  expect misses.loss(needed: 9) == 1
}

test "earlier frames clear the misses" {
  var misses = Misses.new()
  for _ in 0..3 {
    for _ in 0..2 { misses.take_in(answered([none, 11])) }
    misses.take_in(answered([none, 1, 2]))
    expect misses.all.is_empty()
  }
}
