// What a watch knows of each rod, and the rules for a rod's level.

must only panic explicitly

import ./batch { Reading }
import ./rod { Kilonewtons, Rods }

// A whole percent of a rod's proof load.
pub type WarningShare = Int where 1 <= it <= 100

pub type CalmCount = Int where it >= 1
pub type SilenceLimit = Int where it >= 1

// A number of settled frames. It's wider than a sequence number, since those wrap and this doesn't.
pub type FrameCount = i128 where 0 <= it <= 1 << 120

pub type Level = unseen | normal | warning | overloaded

// A rod's new level, and the frame that caused it.
pub data LevelChange { rod: u16, level: Level, sequence: u64 }

pub LevelChange is Shown {
  fn text(self) -> Text { "rod {@rod} became {@level.name} at frame {@sequence}" }
}

// One line of the board. `latest` is the last reading that was settled, while `peak` also counts an
// overload that has only been reported.
pub data RodStatus { rod: u16, level: Level, latest: Reading?, peak: Kilonewtons?, is_silent: Bool }

type RodState {
  level: Level = :unseen,
  latest: Reading? = none,
  peak: Kilonewtons? = none,
  heard_at: i128 = 0,      // how many frames had been settled, with `latest`
  calm_readings: Int = 0,  // in a row, during a warning
  losses_seen: Size = 0,   // the board's `losses`, when `calm_readings` was counted
}

pub type Board {
  warning_share: WarningShare,
  calm_count: CalmCount,
  silence_limit: SilenceLimit,
  ids: List<u16>,
  states: Map<u16, RodState> = Map(),
  losses: Size = 0,
}
  claim every _, state in @states { state.losses_seen <= @losses }

  // No rod looks safe while its latest reading is high.
  claim every _, state in @states {
    if state.latest is some(reading) and is_at_share(reading, @warning_share) {
      state.level is :warning | :overloaded
    }
  }

  // Nor does one whose latest reading could come from a broken gauge.
  claim every _, state in @states {
    if state.latest is some(reading) and is_far_below_zero(reading) {
      state.level is :warning | :overloaded
    }
  }

spec fn is_far_below_zero(reading: Reading) -> Bool {
  -2 * reading.tension.units > reading.proof_load.units
}

spec fn is_at_share(reading: Reading, share: Int) -> Bool {
  100 * reading.tension.units >= share * reading.proof_load.units
}

pub spec fn Board.settings(self) -> (Int, Int, Int) {
  (@warning_share, @calm_count, @silence_limit)
}

pub spec fn Board.level(self, rod: u16) -> Level { @state(rod).level }

// The calm readings that a rod in warning has given in a row, since the last loss.
spec fn Board.calm_run(self, rod: u16) -> Int {
  if @state(rod).losses_seen == @losses { @state(rod).calm_readings } else { 0 }
}

// Whether only `rod` differs from how it was on the board `before`.
spec fn Board.differs_only_in(self, rod: u16, before: Board) -> Bool {
  identical(self, Board { ..before, states: @states })
    and every other: u16 { other == rod or @state(other) == before.state(other) }
}

// Whether `change` and the peak are right, for a board that has just taken in `reading`.
spec fn Board.has_noted(self, reading: Reading, change: LevelChange?, before: Board) -> Bool {
  Reading { rod, sequence, tension, .. } = reading
  made = LevelChange { rod, level: @level(rod), sequence }
  is_new_peak = before.state(rod).peak is not some(peak) or peak < tension
  (if @level(rod) == before.level(rod) { change is none } else { change == made })
    and (if is_new_peak {
      @state(rod).peak == tension
    } else {
      @state(rod).peak == before.state(rod).peak
    })
}

pub fn Board.new(
  rods: Rods,
  warning_share: WarningShare,
  calm_count: CalmCount,
  silence_limit: SilenceLimit,
) -> Board {
  claim result.settings() == (warning_share, calm_count, silence_limit)
  claim result.ids.is_sorted()
  claim every rod: u16 {
    result.ids.has(rod) == (rods.get(rod) is not none) and result.level(rod) == :unseen
  }

  Board { warning_share, calm_count, silence_limit, ids: rods.ids().sorted() }
}

fn Board.state(self, rod: u16) -> RodState { @states.get(rod) else RodState {} }

pub fn Board.latest(self, rod: u16) -> Reading? {
  // It's the one that `list` shows.
  claim result == @state(rod).latest

  @state(rod).latest
}

// Lists the rods by id, as they stand when `settled` frames have been settled.
pub fn Board.list(self, settled: FrameCount) -> List<RodStatus> {
  claim result.map(status => status.rod) == @ids
  claim every status in result {
    state = @state(status.rod)
    (status.level, status.latest, status.peak) == (state.level, state.latest, state.peak)
      and status.is_silent == (settled - state.heard_at >= @silence_limit)
  }

  @ids.map(rod => {
    RodState { level, latest, peak, heard_at, .. } = @state(rod)
    RodStatus { rod, level, latest, peak, is_silent: settled - @silence_limit >= heard_at }
  })
}

// Takes in a reading that has just been settled, after `index` other frames.
pub fn Board.record(edit self, reading: Reading, index: FrameCount) -> LevelChange? {
  spec rod = reading.rod
  spec was = (old self).level(rod)
  spec is_calm = not is_at_share(reading, old @warning_share) and not is_far_below_zero(reading)
  spec run = (old self).calm_run(rod) + 1

  claim @level(rod)
    == if was == :overloaded or reading.tension > reading.proof_load {
      Level.overloaded
    } else if not is_calm or (was == :warning and run < @calm_count) {
      Level.warning
    } else {
      Level.normal
    }

  claim if @level(rod) == :warning {
    @calm_run(rod) == if is_calm { run } else { 0 }
  }

  claim @state(rod).latest == reading and @state(rod).heard_at == index + 1
  claim @has_noted(reading, result, old self) and @differs_only_in(rod, old self)

  before = @state(reading.rod)
  is_high = i128(reading.tension.units) * 100 >= i128(reading.proof_load.units) * @warning_share
  may_be_broken = i128(reading.tension.units) * 2 + reading.proof_load.units < 0
  calm_so_far = if before.losses_seen == @losses { before.calm_readings } else { 0 }

  var level = Level.normal, calm_readings = 0
  if before.level == :overloaded or reading.tension > reading.proof_load {
    level = :overloaded
  } else if is_high or may_be_broken {
    level = :warning
  } else if before.level == :warning and calm_so_far < @calm_count - 1 {
    level = :warning
    calm_readings = calm_so_far + 1
  }

  @states[reading.rod] = RodState {
    level,
    latest: reading,
    peak: before.peak_with(reading),
    heard_at: index + 1,
    calm_readings,
    losses_seen: @losses,
  }

  before.change_to(level, reading)
}

// Takes in an overload that's being reported, whether or not its frame has been settled.
pub fn Board.raise(edit self, overload: Reading) -> LevelChange? {
  spec rod = overload.rod
  claim @level(rod) == :overloaded
  claim @state(rod).latest == (old self).state(rod).latest
    and @state(rod).heard_at == (old self).state(rod).heard_at
  claim @has_noted(overload, result, old self) and @differs_only_in(rod, old self)

  before = @state(overload.rod)
  @states[overload.rod] = RodState {
    ..before,
    level: :overloaded,
    peak: before.peak_with(overload),
  }

  before.change_to(:overloaded, overload)
}

// This takes no longer with 65,536 rods than with one, since each rod catches up when it's read.
pub fn Board.restart_calm_counts(edit self) {
  claim every rod: u16 { @calm_run(rod) == 0 }
  claim identical(self, Board { ..old self, losses: @losses })

  @losses += 1
}

fn RodState.peak_with(self, reading: Reading) -> Kilonewtons {
  max(@peak else reading.tension, reading.tension)
}

fn RodState.change_to(self, level: Level, cause: Reading) -> LevelChange? {
  if level == @level { return none }
  LevelChange { rod: cause.rod, level, sequence: cause.sequence }
}
