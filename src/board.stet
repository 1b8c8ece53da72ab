// What a watch knows of each rod, and the rules for a rod's level.

must only panic explicitly

import ./batch { Reading }
import ./rod { Kilonewtons, Rods }

// A whole percent of a rod's proof load.
pub type WarningShare = Int where 1 <= it <= 100

pub type CalmCount = Int where it >= 1
pub type SilenceLimit = Int where it >= 1

// A number of settled frames. It's wider than a sequence number, since those wrap and this doesn't.
pub type FrameCount = i128 where 0 <= it <= 1 << 120

pub type Level = unseen | normal | warning | overloaded

// A rod's new level, and the frame that caused it.
pub data LevelChange { rod: u16, level: Level, sequence: u64 }

pub LevelChange is Shown {
  fn text(self) -> Text { "rod {@rod} became {@level.name} at frame {@sequence}" }
}

// One line of the board. `latest` is the last reading that was settled, while `peak` also counts an
// overload that has only been reported.
pub data RodStatus { rod: u16, level: Level, latest: Reading?, peak: Kilonewtons?, is_silent: Bool }

type RodState {
  level: Level = :unseen,
  latest: Reading? = none,
  peak: Kilonewtons? = none,
  heard_at: i128 = 0,       // how many frames had been settled, with `latest`
  calm_readings: Size = 0,  // in a row, during a warning
  losses_seen: Size = 0,    // the board's `losses`, when `calm_readings` was counted
}

pub type Board {
  warning_share: WarningShare,
  calm_count: CalmCount,
  silence_limit: SilenceLimit,
  ids: List<u16>,
  states: Map<u16, RodState> = Map(),
  losses: Size = 0,
}

pub fn Board.new(
  rods: Rods,
  warning_share: WarningShare,
  calm_count: CalmCount,
  silence_limit: SilenceLimit,
) -> Board {
  Board { warning_share, calm_count, silence_limit, ids: rods.ids().sorted() }
}

fn Board.state(self, rod: u16) -> RodState { @states.get(rod) else RodState {} }

// Lists the rods by id, as they stand when `settled` frames have been settled.
pub fn Board.list(self, settled: FrameCount) -> List<RodStatus> {
  @ids.map(rod => {
    RodState { level, latest, peak, heard_at, .. } = @state(rod)
    RodStatus { rod, level, latest, peak, is_silent: settled - @silence_limit >= heard_at }
  })
}

// Takes in a reading that has just been settled, after `position` other frames.
pub fn Board.record(edit self, reading: Reading, position: FrameCount) -> LevelChange? {
  before = @state(reading.rod)
  is_high = i128(reading.tension.units) * 100 >= i128(reading.proof_load.units) * @warning_share
  calm_so_far = if before.losses_seen == @losses { before.calm_readings } else { 0 }

  var level = Level.normal, calm_readings: Size = 0
  if before.level == :overloaded or reading.tension > reading.proof_load {
    level = :overloaded
  } else if is_high {
    level = :warning
  } else if before.level == :warning and calm_so_far + 1 < @calm_count {
    level = :warning
    calm_readings = calm_so_far + 1
  }

  @states[reading.rod] = RodState {
    level,
    latest: reading,
    peak: before.peak_with(reading),
    heard_at: position + 1,
    calm_readings,
    losses_seen: @losses,
  }

  before.change_to(level, reading)
}

// Takes in an overload that's being reported, whether or not its frame has been settled.
pub fn Board.raise(edit self, overload: Reading) -> LevelChange? {
  before = @state(overload.rod)
  @states[overload.rod] = RodState {
    ..before,
    level: :overloaded,
    peak: before.peak_with(overload),
  }

  before.change_to(:overloaded, overload)
}

// This takes no longer with 65,536 rods than with one, since each rod catches up when it's read.
pub fn Board.restart_calm_counts(edit self) { @losses += 1 }

fn RodState.peak_with(self, reading: Reading) -> Kilonewtons {
  max(@peak else reading.tension, reading.tension)
}

fn RodState.change_to(self, level: Level, cause: Reading) -> LevelChange? {
  if level == @level { return none }
  LevelChange { rod: cause.rod, level, sequence: cause.sequence }
}
