// Settles a watch's frames, each once and in order, and remembers those that arrive ahead of their
// turn.

must only panic explicitly

import sorted { SortedMap }
import ./batch { Problem, Reading }
import ./board { FrameCount }
import ./frame { later_by }
import ./rod { Rod }

// A frame from a rod that isn't listed.
pub data Uncalibrated { rod: u16, sequence: u64 }

pub Uncalibrated is Shown {
  fn text(self) -> Text { "{Problem.unknown_rod(@rod, @sequence)}" }
}

// Lost frames, from `first` to `last` inclusive.
pub data Stretch { first: u64, last: u64 }

pub Stretch is Shown {
  fn text(self) -> Text {
    if @first == @last { "frame {@first} is lost" } else { "frames {@first} to {@last} are lost" }
  }
}

pub type StretchSize = u64 where it >= 1

pub type Outcome =
  | accepted(Reading)
  | overload(Reading)
  | uncalibrated(Uncalibrated)
  | lost(Stretch)

spec fn Outcome.first(self) -> u64 {
  match self {
    :accepted(reading) | :overload(reading) => reading.sequence
    :uncalibrated(frame) => frame.sequence
    :lost(stretch) => stretch.first
  }
}

spec fn Outcome.last(self) -> u64 {
  if self is :lost(stretch) { stretch.last } else { @first() }
}

// A frame's index is how far it is past the watch's first, so it never wraps.
pub data Settled { index: FrameCount, outcome: Outcome }

// An overload to report. Its index is negative if it's from before the watch's first frame.
pub data Alarm { index: i128, overload: Reading }

// What a round has settled, in order, and the overloads that it has to report, in any order.
pub data Page { settled: List<Settled> = [], alarms: Set<Alarm> = Set() }

// Whether each outcome begins right after the one before, from frame `first` up to frame `end`.
pub spec fn Page.covers(self, first: u64, end: u64) -> Bool {
  if @settled.is_empty() { return first == end }
  @settled[0].outcome.first() == first
    and @settled[@settled.size - 1].outcome.last() +% 1 == end
    and every i in 1..@settled.size {
      @settled[i].outcome.first() == @settled[i - 1].outcome.last() +% 1
    }
}

pub spec fn Page.accepts_no_overload(self) -> Bool {
  every each in @settled {
    if each.outcome is :accepted(reading) { reading.tension <= reading.proof_load }
  }
}

pub spec fn Page.reports(self, overload: Reading) -> Bool {
  any alarm in @alarms { alarm.overload == overload }
}

// Whether a frame was settled as having arrived, and was accepted if it `is_sound`.
pub spec fn Page.keeps(self, sequence: u64, is_sound: Bool) -> Bool {
  any each in @settled {
    each.outcome.first() == sequence
      and if is_sound { each.outcome is :accepted(_) } else { each.outcome is not :lost(_) }
  }
}

// A frame that has arrived intact, and so is settled without asking for it again. If frames share a
// number, a sound one comes first, and then an overload. `reported` is the overload that has been
// reported under that number, as it reads now. It's kept only so that it isn't reported again.
type Waiting =
  | sound(reading: Reading, reported: Reading?)
  | overload(Reading)
  | uncalibrated(Uncalibrated)

spec fn Waiting.sequence(self) -> u64 {
  match self {
    :sound(reading, _) | :overload(reading) => reading.sequence
    :uncalibrated(frame) => frame.sequence
  }
}

// The overload that has been reported for this frame's number, as it reads now.
fn Waiting.reported(self) -> Reading? {
  match self {
    :sound(_, reported) => reported
    :overload(reading) => reading
    :uncalibrated(_) => none
  }
}

// The reading that will be settled.
fn Waiting.reading(self) -> Reading? {
  match self {
    :sound(reading, _) | :overload(reading) => reading
    :uncalibrated(_) => none
  }
}

fn Waiting.involves(self, rod: u16) -> Bool { @reading()?.rod == rod or @reported()?.rod == rod }

pub type Ledger {
  pub readonly place: u64,
  pub readonly place_index: FrameCount = 0,  // which is how many frames are settled
  waiting: SortedMap<i128, Waiting> = SortedMap.new(),
  page: Page = Page {},
}
  claim @waiting.is_valid()
  claim every entry in @waiting.entries() {
    @place_index <= entry.key <= @place_index + Int.max_value()
      and entry.value.sequence() == @place +% u64(entry.key - @place_index)
  }

  claim every entry in @waiting.entries() {
    if entry.value is :sound(reading, reported) {
      reading.tension <= reading.proof_load
        and (reported is none or reported?.sequence == reading.sequence)
    }
  }

  claim @page.covers(@page_start(), @place) and @page.accepts_no_overload()

// The place at which the page was begun.
pub spec fn Ledger.page_start(self) -> u64 {
  if @page.settled.is_empty() { @place } else { @page.settled[0].outcome.first() }
}

// Whether an overload is waiting for its turn to be settled.
pub spec fn Ledger.holds(self, overload: Reading) -> Bool {
  any entry in @waiting.entries() { entry.value.reported() == overload }
}

// Whether a frame is waiting for its turn, and will be accepted if it `is_sound`.
pub spec fn Ledger.awaits(self, sequence: u64, is_sound: Bool) -> Bool {
  any entry in @waiting.entries() {
    entry.value.sequence() == sequence and (entry.value is :sound(_, _) or not is_sound)
  }
}

pub spec fn Ledger.keeps(self, sequence: u64, is_sound: Bool) -> Bool {
  @awaits(sequence, is_sound) or @page.keeps(sequence, is_sound)
}

// Whether frame `sequence` is at or after `place`, by the shorter way around.
pub spec fn is_unsettled(sequence: u64, place: u64) -> Bool { sequence -% place < 1 << 63 }

// Whether this is `before`, later in the same page. No alarm or frame has been dropped, and no
// overload has begun to wait without an alarm.
pub spec fn Ledger.continues(self, before: Ledger) -> Bool {
  @page_start() == before.page_start()
    and (every alarm in before.page.alarms { @page.alarms.has(alarm) })
    and (every sequence: u64 {
      (@keeps(sequence, is_sound: true) or not before.keeps(sequence, is_sound: true))
        and (@keeps(sequence, is_sound: false) or not before.keeps(sequence, is_sound: false))
    })
    and every overload: Reading {
      if @holds(overload) { before.holds(overload) or @reports(overload) }
    }
}

pub spec fn Ledger.reports(self, overload: Reading) -> Bool { @page.reports(overload) }

pub fn Ledger.new(start: u64) -> Ledger {
  claim result.place == start and result.page_start() == start
  claim every overload: Reading { not result.holds(overload) }

  Ledger { place: start }
}

fn Ledger.index_of(self, sequence: u64) -> i128 { @place_index + later_by(sequence, @place) }

// Keeps sound readings until their turn, apart from those whose frames are already settled.
pub fn Ledger.keep(edit self, readings: [Reading]) {
  proved require every reading in readings { reading.tension <= reading.proof_load }
  claim @continues(old self) and @place == old @place and @place_index == old @place_index
  claim every reading in readings {
    if is_unsettled(reading.sequence, @place) { @awaits(reading.sequence, is_sound: true) }
  }

  claim every sequence: u64 {
    if (old self).awaits(sequence, is_sound: false) { @awaits(sequence, is_sound: false) }
  }

  for reading in readings {
    index = @index_of(reading.sequence)
    before = @waiting.get(index)
    if index >= @place_index and before is not some(:sound(_, _)) {
      _ = @waiting.put(index, :sound(reading, before?.reported()))
    }
  }
}

// Takes note of the overloads and uncalibrated frames in a rejected batch.
pub fn Ledger.note(edit self, problems: [Problem]) {
  claim @continues(old self) and @place == old @place and @place_index == old @place_index
  claim every problem in problems {
    if problem is :overload(reading) { @reports(reading) or (old self).holds(reading) }
  }

  claim every problem in problems {
    if problem is :overload(Reading { sequence, .. }) | :unknown_rod(_, sequence) {
      @awaits(sequence, is_sound: false) or not is_unsettled(sequence, @place)
    }
  }

  for problem in problems {
    match problem {
      :overload(reading) => @note_overload(reading)
      :unknown_rod(rod, sequence) => {
        index = @index_of(sequence)
        if index >= @place_index and not @waiting.has(index) {
          _ = @waiting.put(index, :uncalibrated(Uncalibrated { rod, sequence }))
        }
      }
      :out_of_sequence(_, _) | :damaged(_) | :cut_off(_, _) => {}
    }
  }
}

// An overload that's waiting has been reported already. One from before the place always counts as
// new, since a hub whose numbering went back may have used its number again.
fn Ledger.note_overload(edit self, overload: Reading) {
  claim @continues(old self) and @place == old @place and @place_index == old @place_index

  // An overload is reported unless it's waiting, and one that's waiting isn't reported again.
  claim @reports(overload) or (old self).holds(overload)
  claim if (old self).holds(overload) { identical(@page, old @page) }
  claim if is_unsettled(overload.sequence, @place) { @awaits(overload.sequence, is_sound: false) }
  claim every sequence: u64 {
    if (old self).awaits(sequence, is_sound: false) { @awaits(sequence, is_sound: false) }
  }

  index = @index_of(overload.sequence)
  if index >= @place_index {
    before = @waiting.get(index)
    if before?.reported() == overload { return }
    _ = @waiting.put(index, match before {
      some(:sound(reading, _)) => :sound(reading, reported: overload)
      else => :overload(overload)
    })
  }

  @page.alarms.add(Alarm { index, overload })
}

// Whether what waits at `index` is what did in `before`, as it reads by `rod`'s calibration. It
// will be accepted exactly if it's within its proof load, and otherwise has an alarm or had one.
spec fn Ledger.has_reread_at(self, index: i128, before: Ledger, rod: Rod) -> Bool {
  now = @waiting.get(index)
  was = before.waiting.get(index) else return now is none
  :sound(stale, _) | :overload(stale) = was else return now == was
  if stale.rod != rod.id and was.reported()?.rod != rod.id { return now == was }

  reading = stale.reread(rod)
  if reading.tension <= reading.proof_load {
    return now is some(:sound(kept, _)) and kept == reading
  }

  now == :overload(reading)
    and (@reports(reading) or (was.reported() is some(earlier) and earlier.reread(rod) == reading))
}

pub spec fn Ledger.has_reread(self, before: Ledger, rod: Rod) -> Bool {
  every index: i128 { @has_reread_at(index, before, rod) }
}

// Whether nothing has been settled since `before`, and no alarm has been dropped.
spec fn Ledger.stands_at(self, before: Ledger) -> Bool {
  @place == before.place
    and @place_index == before.place_index
    and identical(@page.settled, before.page.settled)
    and every alarm in before.page.alarms { @page.alarms.has(alarm) }
}

// Reads a rod's waiting frames again, by its new calibration. That can take one across the proof
// load either way. One that becomes an overload raises an alarm, unless it has raised one before.
pub fn Ledger.reread(edit self, rod: Rod) {
  claim @stands_at(old self) and @has_reread(old self, rod)

  indexes =
    @waiting.iter().filter_map((index, frame) => if frame.involves(rod.id) { index } else { none })

  // Those are all of the rod's frames, and each comes once.
  prove indexes == @waiting.entries()
    .filter_map(entry => if entry.value.involves(rod.id) { entry.key } else { none })

  prove every index: i128 {
    indexes.has(index) == (@waiting.get(index) is some(frame) and frame.involves(rod.id))
  }

  prove every j in 0..indexes.size {
    every i in 0..j { indexes[i] < indexes[j] }
  }

  for at, index in indexes {
    // Reading a frame again settles nothing, and drops no alarm.
    invariant @stands_at(old self)
    invariant every i in 0..at { @has_reread_at(indexes[i], old self, rod) }
    invariant every other: i128 {
      indexes[..at].has(other) or @waiting.get(other) == (old @waiting).get(other)
    }

    spec so_far = self
    @reread_at(index, rod)
    prove every overload: Reading {
      if so_far.reports(overload) { @reports(overload) }
    }
  }
}

fn Ledger.reread_at(edit self, index: i128, rod: Rod) {
  claim @stands_at(old self)
  claim if (old @waiting).get(index) is some(was) and was.involves(rod.id) {
    @has_reread_at(index, old self, rod)
  }

  claim every other: i128 {
    other == index or @waiting.get(other) == (old @waiting).get(other)
  }

  before = @waiting.get(index) else return
  stale = before.reading() else return
  reading = stale.reread(rod)
  reported = before.reported().map(overload => overload.reread(rod))
  if reading.tension <= reading.proof_load {
    _ = @waiting.put(index, :sound(reading, reported))
  } else {
    _ = @waiting.put(index, :overload(reading))
    if reported != reading { @page.alarms.add(Alarm { index, overload: reading }) }
  }
}

// How many frames come before the next one that's waiting, up to `most`.
pub fn Ledger.room(self, most: u64) -> u64 {
  claim result <= most
  claim every entry in @waiting.entries() { entry.key >= @place_index + result }
  claim result == most or any entry in @waiting.entries() { entry.key == @place_index + result }

  next = @waiting.first() else return most
  u64(min(next.key - @place_index, most))
}

// Settles the frame at the place, if it's waiting.
pub fn Ledger.settle_waiting(edit self) -> Bool {
  claim @continues(old self) and result == ((old self).room(1) == 0)
  claim @place_index == old @place_index + if result { 1 } else { 0 }
  claim @place == if result { old @place +% 1 } else { old @place }

  next = @waiting.remove(@place_index) else return false
  match next {
    :sound(reading, _) => @settle(:accepted(reading), 1)
    :overload(reading) => @settle(:overload(reading), 1)
    :uncalibrated(frame) => @settle(:uncalibrated(frame), 1)
  }

  true
}

pub fn Ledger.accept(edit self, readings: [Reading]) {
  proved require @room(u64(readings.size)) == u64(readings.size)
  proved require every i, reading in readings { reading.sequence == @place +% u64(i) }
  proved require every reading in readings { reading.tension <= reading.proof_load }
  claim @continues(old self) and @place_index == old @place_index + readings.size
  claim @place == old @place +% u64(readings.size)
  claim every reading in readings { @keeps(reading.sequence, is_sound: true) }

  for reading in readings { @settle(:accepted(reading), 1) }
}

// Loses `size` frames, but stops at one that's waiting, since that did arrive.
pub fn Ledger.lose(edit self, size: StretchSize) {
  claim @continues(old self) and @place_index == old @place_index + (old self).room(size)
  claim @place == old @place +% (old self).room(size) and identical(@page.alarms, old @page.alarms)

  lost = @room(size)
  if lost > 0 {
    @settle(:lost(Stretch { first: @place, last: @place +% lost -% 1 }), lost)
  }
}

fn Ledger.settle(edit self, outcome: Outcome, size: u64) {
  proved require outcome.first() == @place and outcome.last() +% 1 == @place +% size
  proved require every entry in @waiting.entries() { entry.key >= @place_index + size }
  proved require if outcome is :accepted(reading) { reading.tension <= reading.proof_load }
  claim @continues(old self) and identical(@waiting, old @waiting)
  claim @place_index == old @place_index + size and @place == old @place +% size

  @page.settled.push(Settled { index: @place_index, outcome })
  @place = @place +% size
  @place_index = FrameCount.of(@place_index + size) else panic("no watch settles 2^120 frames")
}

// Hands over all that has happened since the last call.
pub fn Ledger.turn_page(edit self) -> Page {
  claim result.covers((old self).page_start(), @place) and @page_start() == @place
  claim result.accepts_no_overload() and @place == old @place and @place_index == old @place_index
  claim every overload: Reading {
    result.reports(overload) == (old self).reports(overload)
      and @holds(overload) == (old self).holds(overload)
  }

  claim identical(result, old @page) and identical(@waiting, old @waiting)

  replace(edit @page, Page {})
}
