// Settles a watch's frames, each once and in order, and remembers those that arrive ahead of their
// turn.

must only panic explicitly

import sorted { SortedMap }
import ./batch { Problem, Reading }
import ./board { FrameCount }

// A frame from a rod that isn't listed.
pub data Uncalibrated { rod: u16, sequence: u64 }

pub Uncalibrated is Shown {
  fn text(self) -> Text { "{Problem.unknown_rod(@rod, @sequence)}" }
}

// Lost frames, from `first` to `last` inclusive.
pub data Stretch { first: u64, last: u64 }

pub Stretch is Shown {
  fn text(self) -> Text {
    if @first == @last { "frame {@first} is lost" } else { "frames {@first} to {@last} are lost" }
  }
}

pub type StretchSize = u64 where it >= 1

pub type Outcome =
  | accepted(Reading)
  | overload(Reading)
  | uncalibrated(Uncalibrated)
  | lost(Stretch)

// A frame's position is how far it is past the watch's first, so it never wraps.
pub data Settled { position: FrameCount, outcome: Outcome }

// An overload to report. Its position is negative if it's from before the watch's first frame.
pub data Alarm { position: i128, overload: Reading }

// What a round has settled, in order, and the overloads that it has to report, in any order.
pub data Page { settled: List<Settled> = [], alarms: Set<Alarm> = Set() }

// A frame that no batch will be accepted with, and so is settled without asking for it again.
type Refused = overload(Reading) | uncalibrated(Uncalibrated)

pub type Ledger {
  pub readonly place: u64,
  pub readonly position: FrameCount = 0,
  waiting: SortedMap<i128, Refused> = SortedMap.new(),
  page: Page = Page {},
}

pub fn Ledger.new(start: u64) -> Ledger { Ledger { place: start } }

// Sequence numbers wrap, so this goes by the shorter way around.
fn Ledger.position_of(self, sequence: u64) -> i128 { @position + Int.wrap(sequence -% @place) }

// Takes note of the overloads and uncalibrated frames in a rejected batch.
pub fn Ledger.note(edit self, problems: [Problem]) {
  for problem in problems {
    match problem {
      :overload(reading) => @note_overload(reading)
      :unknown_rod(rod, sequence) => {
        position = @position_of(sequence)
        if position >= @position and not @waiting.has(position) {
          _ = @waiting.put(position, :uncalibrated(Uncalibrated { rod, sequence }))
        }
      }
      :out_of_sequence(_, _) | :damaged(_) | :cut_off(_, _) => {}
    }
  }
}

// An overload that's waiting has been reported already. One from before the place always counts as
// new, since a hub whose numbering went back may have used its number again.
fn Ledger.note_overload(edit self, overload: Reading) {
  position = @position_of(overload.sequence)
  if position >= @position and @waiting.put(position, :overload(overload)) == :overload(overload) {
    return
  }

  @page.alarms.add(Alarm { position, overload })
}

// How many frames come before the next one that's waiting, up to `most`.
pub fn Ledger.room(self, most: u64) -> u64 {
  next = @waiting.first() else return most
  u64(min(next.key - @position, most))
}

// Settles the frame at the place, if it's waiting.
pub fn Ledger.settle_waiting(edit self) -> Bool {
  refused = @waiting.remove(@position) else return false
  match refused {
    :overload(reading) => @settle(:overload(reading), 1)
    :uncalibrated(frame) => @settle(:uncalibrated(frame), 1)
  }

  true
}

pub fn Ledger.accept(edit self, readings: [Reading]) {
  for reading in readings { @settle(:accepted(reading), 1) }
}

// Loses `size` frames, but stops at one that's waiting, since that did arrive.
pub fn Ledger.lose(edit self, size: StretchSize) {
  lost = @room(size)
  if lost > 0 {
    @settle(:lost(Stretch { first: @place, last: @place +% lost -% 1 }), lost)
  }
}

fn Ledger.settle(edit self, outcome: Outcome, size: u64) {
  @page.settled.push(Settled { position: @position, outcome })
  @place = @place +% size
  @position = FrameCount.of(@position + size) else panic("no watch settles 2^120 frames")
}

// Hands over all that has happened since the last call.
pub fn Ledger.turn_page(edit self) -> Page { replace(edit @page, Page {}) }
