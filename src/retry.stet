// Decides what a watch does about the frame at its place, after a rejected batch.

must only panic explicitly

import ./arrival { Arrival }
import ./batch { Problem }
import ./frame { Frame, frame_size }
import ./ledger { StretchSize }
import ./link { LinkError }

// Why a round ended early. Each case begins with the watch's place.
pub type Stop = cut_off(sequence: u64, cause: LinkError) | went_back(expected: u64, found: u64)

pub Stop is Shown {
  fn text(self) -> Text {
    match self {
      :cut_off(sequence, cause) => "{Problem.cut_off(sequence, cause)}"
      :went_back(expected, found) => "{Problem.out_of_sequence(expected, found)}"
    }
  }
}

// What a reply means for the frame at the place.
pub type Step = arrived | missing | stop(Stop)

const least_misses = 3

// A hub's oldest frame may move on between replies, so they needn't ever agree on a stretch.
const most_misses = 5

// A reply is only as long as was asked for, so stray bytes can push a lone frame out of it, and a
// lost byte makes one look late. Asking for some more frames shows what really came.
const look_ahead_size = 4

// How the tries for one frame have gone. Each miss is a reply that lacked that many frames, from
// this one on.
pub type Tries { misses: List<StretchSize> = [], looks_ahead: Bool = false }

// An upper limit on the tries that are left.
pub spec fn Tries.left(self) -> Int {
  max(most_misses - @misses.size, 0) + if @looks_ahead { 0 } else { 1 }
}

pub spec fn Tries.has_tries_left(self) -> Bool { @misses.size < most_misses }

// Whether a reply had none of the `size` frames from `place` on intact, but had a later one.
spec fn lacks(frames: [Frame?], place: u64, size: u64) -> Bool {
  (any slot in frames {
    slot is some(frame) and ledger.is_unsettled(frame.sequence, place)
  })
    and every slot in frames {
      if slot is some(frame) { frame.sequence -% place >= size }
    }
}

pub fn Tries.new() -> Tries { Tries {} }

// The misses carry over, or outages between them could keep a watch at a bad frame for ever.
pub fn Tries.begin_round(edit self) { @looks_ahead = @misses.size >= least_misses - 1 }

// Moves on by `settled` frames. A reply that left out later frames too still counts against them.
// Otherwise each gap would take replies of its own, and on a fast hub each of those opens another.
pub fn Tries.move_on(edit self, settled: u64) {
  // No frame gains a miss.
  claim every size: StretchSize {
    @misses.count(missed => missed >= size)
      <= (old @misses).count(missed => missed >= i128(size) + settled)
  }

  @misses = @misses.filter_map(missed => StretchSize.of(i128(missed) - settled))
  @begin_round()
}

// How many frames to give up, or none if the hub has to be asked. `gap` is how many frames come
// before the next one that has arrived.
pub fn Tries.loss(self, gap: u64) -> StretchSize? {
  // A frame is given up only after three replies that lacked it.
  claim if result is some(size) { @misses.count(missed => missed >= size) >= 3 }
  claim result is not none or @has_tries_left()

  if @misses.size < least_misses { return none }
  sizes = @misses.sorted()
  agreed = sizes[sizes.size - least_misses]
  if agreed < min(sizes[sizes.size - 1], gap) and sizes.size < most_misses { return none }
  agreed
}

// The fewest frames to ask for next.
pub fn Tries.least_size(self) -> Size {
  if @looks_ahead { look_ahead_size } else { 1 }
}

// Takes in the reply to a request for `asked` frames from `place`, which had `received` bytes.
pub fn Tries.after(edit self, arrived: Arrival, place: u64, asked: Size, received: Size) -> Step {
  claim @misses.is_empty()
    or @misses == old @misses
    or (@misses.last() is some(missed)
      and @misses == old @misses + [missed]
      and lacks(arrived.frames, place, missed))

  // An outage is never held against a frame.
  claim if arrived.frames.is_empty() { @misses == old @misses }

  // It doesn't ask for ever.
  claim (result is :arrived) == any slot in arrived.frames { slot?.sequence == place }
  claim if result is :missing and (old self).has_tries_left() { @left() < (old self).left() }

  cut_off = Stop.cut_off(place, arrived.cut_off else LinkError.garbled)
  match find(arrived.frames, place) {
    :intact => {
      // The hub has what it seemed to lack, so it may have the rest of that stretch too.
      @misses.clear()
      :arrived
    }
    :missed(size) => {
      @misses.push(size)
      if @misses.size >= least_misses - 1 { @looks_ahead = true }
      :missing
    }
    :only_earlier(found) => {
      // A damaged frame that was counted against this one may have been an earlier one too.
      @misses.clear()
      :stop(:went_back(place, found))
    }
    :nothing => {
      may_have_lost_a_byte = asked == 1 and received > 0 and arrived.cut_off == :timed_out
      if not may_have_lost_a_byte or @looks_ahead { return :stop(cut_off) }
      @looks_ahead = true
      :missing
    }
  }
}

type Finding = intact | missed(StretchSize) | only_earlier(u64) | nothing

// What a reply shows of the frame at `place`.
fn find(frames: [Frame?], place: u64) -> Finding {
  claim (result is :nothing) == frames.is_empty()
  claim (result is :intact) == any slot in frames { slot?.sequence == place }
  claim if result is :missed(size) { lacks(frames, place, size) }

  damaged = frames.find_where(slot => slot is not none)
    else return if frames.is_empty() { :nothing } else { :missed(1) }

  // The numbers wrap, so this is an earlier frame only if there's no other.
  nearest = frames.filter_map(slot => slot.map(frame => frame.sequence -% place)).min()
    else panic("one frame is intact")
  if nearest == 0 { return :intact }
  if Int.wrap(nearest) < 0 { return :only_earlier(place +% nearest) }

  // The damaged frames that lead the reply weren't left out, and get tries of their own.
  :missed(if nearest > u64(damaged) { nearest - u64(damaged) } else { 1 })
}
