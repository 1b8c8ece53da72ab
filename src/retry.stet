// Decides what a watch does about the frame at its place, after a rejected batch.

must only panic explicitly

import ./arrival { Arrival }
import ./batch { BatchSize, Problem }
import ./frame { Frame, frame_size, later_by }
import ./ledger { StretchSize }
import ./link { LinkError }
import ./pace { Ahead }

// Why a round ended early. Each case begins with the watch's place.
pub type Stop = cut_off(sequence: u64, cause: LinkError) | went_back(expected: u64, found: u64)

pub Stop is Shown {
  fn text(self) -> Text {
    match self {
      :cut_off(sequence, cause) => "{Problem.cut_off(sequence, cause)}"
      :went_back(expected, found) => "{Problem.out_of_sequence(expected, found)}"
    }
  }
}

// What a reply means for the frame at the place.
pub type Step = arrived | missing | stop(Stop)

const least_misses = 3
const most_retries = 2

// A reply that lacked `size` frames from the place on, and had the next one intact.
type Miss { size: StretchSize, reply: ProofOnly<List<Frame?>> }

// How the tries for the frame at the place have gone.
pub type Tries {
  misses: List<Miss> = [],
  left_out: u64 = 0,  // the most frames that one of those had no sign of
  pub readonly ahead: Ahead = Ahead {},
  retries: Size = most_retries,  // left in this round, for replies that have no intact frame
}

// An upper limit on the tries that are left. The reach only grows between one miss and the next.
pub spec fn Tries.left(self) -> Int {
  max(least_misses - @misses.size, 0) * 65_535 + (65_535 - @ahead.reach) + @retries
}

pub spec fn Tries.miss_count(self) -> Int { @misses.size }

pub spec fn Tries.has_tries_left(self) -> Bool { @misses.size < least_misses }

// Whether a reply had none of the `size` frames from `place` on intact, but had a later one.
pub spec fn lacks(frames: [Frame?], place: u64, size: u64) -> Bool {
  (any slot in frames {
    slot is some(frame) and ledger.is_unsettled(frame.sequence, place)
  })
    and every slot in frames {
      if slot is some(frame) { frame.sequence -% place >= size }
    }
}

// Whether each miss is true of the frames from `place` on.
pub spec fn Tries.are_at(self, place: u64) -> Bool {
  every miss in @misses { lacks(miss.reply, place, miss.size) }
}

// Whether three replies lacked the `size` frames from `place` on, and had a later one.
pub spec fn Tries.show_lost(self, place: u64, size: u64) -> Bool {
  @misses.size >= 3 and every miss in @misses { lacks(miss.reply, place, size) }
}

pub fn Tries.new() -> Tries { Tries {} }

// The rest carries over, or outages and deadlines could keep a watch at a bad frame for ever.
pub fn Tries.begin_round(edit self) { @retries = most_retries }

// Moves on by `settled` frames. A reply that lacked later frames too still counts against them.
// Otherwise each gap would take replies of its own, and on a fast hub each of those opens another.
pub fn Tries.move_on(edit self, settled: u64) {
  // No frame gains a miss.
  claim every size: StretchSize {
    @misses.count(miss => miss.size >= size)
      <= (old @misses).count(miss => miss.size >= i128(size) + settled)
  }

  claim every place: u64 {
    if (old self).are_at(place) { @are_at(place +% settled) }
  }

  if @misses.is_empty() { return }
  self = Tries {
    misses: @misses.filter_map(miss => {
      Miss { size: try StretchSize.of(i128(miss.size) - settled), reply: miss.reply }
    }),
    left_out: @left_out - min(settled, @left_out),
  }
}

// How many frames to give up, or none if the hub has to be asked. That's more than the `needed`
// that the round lacks only to finish a stretch that was left out.
pub fn Tries.loss(self, needed: BatchSize) -> StretchSize? {
  // A frame is given up only after three replies that lacked it.
  claim every place: u64 {
    if result is some(size) and @are_at(place) { @show_lost(place, size) }
  }

  claim result is not none or @has_tries_left()

  if @misses.size < least_misses { return none }
  agreed = @misses.map(miss => miss.size).min() else panic("there are misses")
  min(agreed, max(u64(needed), @left_out))
}

// Takes in the reply to a request for `asked` frames from `place`, which had `received` bytes. The
// reach grows no further than `longest`.
pub fn Tries.after(
  edit self,
  arrived: Arrival,
  place: u64,
  asked: BatchSize,
  received: Size,
  longest: BatchSize,
) -> Step {
  claim @misses.is_empty()
    or identical(@misses, old @misses)
    or (@misses.last() is some(miss)
      and identical(@misses, old @misses + [miss])
      and miss.reply == arrived.frames
      and lacks(arrived.frames, place, miss.size))

  claim if (old self).are_at(place) { @are_at(place) }
  claim if lacks(arrived.frames, place, 1) { @misses.size == old @misses.size + 1 }

  // A reply with no intact frame is never held against one.
  claim if arrived.frames.all(slot => slot is none) { identical(@misses, old @misses) }

  // It doesn't ask for ever.
  claim (result is :arrived) == any slot in arrived.frames { slot?.sequence == place }
  claim if result is :missing and (old self).has_tries_left() { @left() < (old self).left() }

  // These lead the reply, and are damaged frames or stray bytes.
  spoiled = arrived.frames.find_where(slot => slot is not none) else arrived.frames.size

  match find(arrived.frames, place) {
    :intact => {
      // The hub has what it seemed to lack, so it may have the rest of that stretch too. Stray
      // bytes may lead the next reply as well, so that's to have room for as many frames again.
      self = Tries { ahead: Ahead { spoiled, reach: min(2 * spoiled + 1, longest) } }
      :arrived
    }
    :missed(size) => {
      @misses.push(Miss { size, reply: proof_only(arrived.frames) })
      @left_out = max(@left_out, size - min(u64(spoiled), size))

      // The next reply has to get as far. If this one was short, the link may have swallowed some.
      swallowed = Int(min(u64(max(asked - arrived.frames.size, 0)), size))
      @ahead = Ahead { spoiled, reach: min(spoiled + swallowed + 1, longest) }
      :missing
    }
    :only_earlier(found) => {
      // The later frames that were counted against this one belong to another numbering.
      self = Tries {}
      :stop(:went_back(place, found))
    }
    :nothing => if @reach_further(arrived, asked, received, longest) {
      :missing
    } else {
      :stop(:cut_off(place, arrived.cut_off else LinkError.garbled))
    }
  }
}

// Takes in a reply that had no intact frame, and returns whether to ask again in this round.
fn Tries.reach_further(
  edit self,
  arrived: Arrival,
  asked: BatchSize,
  received: Size,
  longest: BatchSize,
) -> Bool {
  if arrived.cut_off is some(:unreachable(_)) { return false }

  // Even an empty reply reaches further, as the link may have swallowed all that was asked for.
  before = @ahead.reach
  @ahead.reach = max(before, min(2 * asked, longest))
  @ahead.spoiled = max(@ahead.spoiled, arrived.frames.size)

  may_have_lost_a_byte = asked == 1 and received > 0 and arrived.cut_off == :timed_out
  if arrived.frames.is_empty() and not may_have_lost_a_byte { return false }
  if @retries > 0 {
    @retries -= 1
    return true
  }

  // A reply that was cut off may have cost a long wait, which holds up the round's alarms.
  arrived.cut_off is none and @ahead.reach > before
}

type Finding = intact | missed(StretchSize) | only_earlier(u64) | nothing

// What a reply shows of the frame at `place`.
fn find(frames: [Frame?], place: u64) -> Finding {
  claim (result is :nothing) == frames.all(slot => slot is none)
  claim (result is :intact) == any slot in frames { slot?.sequence == place }
  claim if result is :missed(size) { lacks(frames, place, size) }

  // The first frame of a sound reply decides it, so the rest needn't be looked at.
  if frames.any(slot => slot?.sequence == place) { return :intact }

  distances = frames.filter_map(slot => slot.map(frame => later_by(frame.sequence, place)))
  if distances.filter(distance => distance > 0).min() is some(next) { return :missed(u64(next)) }
  earliest = distances.min() else return :nothing
  :only_earlier(place +% u64.wrap(earliest))
}
