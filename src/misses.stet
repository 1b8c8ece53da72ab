// Decides when a frame is lost: once three replies have lacked it, and had a later frame intact.

must only panic explicitly

import ./attempt { Attempt, Finding, lacks }
import ./batch { BatchSize }
import ./frame { Frame }
import ./ledger { StretchSize }

const least_misses = 3

// A reply that lacked `size` frames from the place on, and had the next one intact. It began with
// `spoiled` damaged frames, which are taken to be the last of those.
type Miss { size: StretchSize, spoiled: Size, reply: ProofOnly<List<Frame?>> }

// How many frames from the place on the reply had no sign of.
fn Miss.left_out(self) -> u64 { @size - min(u64(@spoiled), @size) }

// The replies that count against the frame at the place. They carry over from round to round, or
// outages and deadlines could keep a watch at a bad frame for ever.
pub type Misses { all: List<Miss> = [] }

pub spec fn Misses.count(self) -> Int { @all.size }

// How many of the replies count against the frame that's `distance` past the place.
pub spec fn Misses.against(self, distance: Int) -> Int { @all.count(miss => miss.size > distance) }

// What that count should be after a reply with these `frames`, to a request from `place`.
pub spec fn recount(count: Int, distance: Int, frames: [Frame?], place: u64) -> Int {
  opaque
  if frames.all(slot => slot is none) { return count }
  if not lacks(frames, place, 1) { return 0 }
  is_lacked = every slot in frames {
    if slot is some(frame) { frame.sequence -% place > distance }
  }

  if is_lacked { count + 1 } else { count }
}

pub spec fn Misses.are_too_few(self) -> Bool { @all.size < least_misses }

// Whether each miss is true of the frames from `place` on.
pub spec fn Misses.are_at(self, place: u64) -> Bool {
  every miss in @all { lacks(miss.reply, place, miss.size) }
}

// Whether three replies lacked the `size` frames from `place` on, and had a later one.
pub spec fn Misses.show_lost(self, place: u64, size: u64) -> Bool {
  @all.size >= 3 and every miss in @all { lacks(miss.reply, place, size) }
}

pub fn Misses.new() -> Misses { Misses {} }

// Takes in a request for the frames at the place.
pub fn Misses.after(edit self, attempt: Attempt, finding: Finding) {
  proved require finding.is_true_of(attempt)
  spec frames = attempt.arrived.frames

  claim @all.is_empty()
    or identical(@all, old @all)
    or (@all.last() is some(miss)
      and identical(@all, old @all + [miss])
      and miss.reply == frames
      and lacks(frames, attempt.first, miss.size))

  claim if (old self).are_at(attempt.first) { @are_at(attempt.first) }
  claim if lacks(frames, attempt.first, 1) { @all.size == old @all.size + 1 }
  claim if finding is :intact { @all.is_empty() }
  claim every distance: u64 {
    @against(distance) == recount((old self).against(distance), distance, frames, attempt.first)
  }

  // A reply with no intact frame is never held against one.
  claim if frames.all(slot => slot is none) { identical(@all, old @all) }

  match finding {
    :missed(size) => {
      @all.push(Miss { size, spoiled: attempt.spoiled(), reply: proof_only(frames) })
    }
    // The hub has what it seemed to lack, so it may have the rest of that stretch too.
    :intact => @all.clear()
    // The later frames that were counted against this one belong to another numbering.
    :only_earlier(_) => @all.clear()
    :nothing => {}
  }
}

// Moves on by `settled` frames. A reply that lacked later frames too still counts against them.
// Otherwise each gap would take replies of its own, and on a fast hub each of those opens another.
pub fn Misses.move_on(edit self, settled: u64) {
  // No frame gains a miss, or loses one.
  claim every distance: u64 { @against(distance) == (old self).against(distance + settled) }

  claim every place: u64 {
    if (old self).are_at(place) { @are_at(place +% settled) }
  }

  @all =
    @all.filter_map(miss => Miss { ..miss, size: try StretchSize.of(i128(miss.size) - settled) })
}

// How many frames to give up, or none if the hub has to be asked. That's more than the `needed`
// that the round lacks only to finish a stretch that was left out.
pub fn Misses.loss(self, needed: BatchSize) -> StretchSize? {
  // A frame is given up only after three replies that lacked it.
  claim every place: u64 {
    if result is some(size) and @are_at(place) { @show_lost(place, size) }
  }

  claim result is not none or @are_too_few()

  if @all.size < least_misses { return none }
  shortest = @all.min_by(miss => miss.size) else panic("there are misses")
  emptiest = @all.max_by(miss => miss.left_out()) else panic("there are misses")
  min(shortest.size, max(u64(needed), emptiest.left_out()))
}
