import ./attempt { answered, cut_short, place }

fn Retries.take_in(edit self, tried: Attempt, can_reach_further: Bool = true) -> Stop? {
  @after(tried, tried.finding(), can_reach_further)
}

test "a round goes on after any reply that has the frame, or a later one" {
  reply: List<u64?> = each([none, 10], [9, 10], [none, 11], [500], [30, 12], [9, 12])
  var retries = Retries.new()
  for _ in 0..5 {
    expect retries.take_in(answered(reply), can_reach_further: false) is none
  }
}

test "replies with no intact frame stop the round once the request can't grow" {
  var retries = Retries.new()
  for size in [1, 2, 4, 8, 16, 32, 64] {
    expect retries.take_in(answered(List.filled(size, none))) is none
  }

  expect retries.take_in(answered(List.filled(116, none)), can_reach_further: false)
    == :cut_off(place, :garbled)
}

test "each damaged frame with nothing after it gets three tries in a round" {
  var retries = Retries.new()
  for first in place..place + 3 {
    tried = Attempt { ..answered([none], short: 3), first }
    for _ in 0..2 { expect retries.take_in(tried) is none }
    expect retries.take_in(tried) == :cut_off(first, :timed_out)
  }
}

test "an outage stops the round" {
  cause = each(LinkError.timed_out, :closed, :garbled, :unreachable("refused"))
  var retries = Retries.new()
  expect retries.take_in(cut_short(cause, asked: each(1, 2))) == :cut_off(place, cause)
}

test "a lone frame that times out partway gets one look ahead" {
  var retries = Retries.new()
  expect retries.take_in(cut_short(:timed_out, asked: 1, received: 19)) is none
  expect retries.take_in(cut_short(:timed_out, asked: 2, received: 19))
    == :cut_off(place, :timed_out)
}

test "earlier frames stop the round" {
  var retries = Retries.new()
  expect retries.take_in(answered([none, 1, 2])) == :went_back(place, 1)
}
