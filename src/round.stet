// What a round of a watch gives its caller.

must only panic explicitly

import ./batch { Reading }
import ./board { Board, LevelChange }
import ./ledger { Outcome, Page, Stretch, Uncalibrated }
import ./retry { Stop }

// Each list is in frame order. `stopped` is none if the round settled all that it was asked to.
pub data Round {
  readings: List<Reading> = [],
  overloads: List<Reading> = [],
  uncalibrated: List<Uncalibrated> = [],
  lost: List<Stretch> = [],
  changes: List<LevelChange> = [],
  stopped: Stop? = none,
}

pub spec fn Round.accepts(self, sequence: u64) -> Bool {
  any reading in @readings { reading.sequence == sequence }
}

spec fn accepted_in(outcome: Outcome) -> Reading? {
  if outcome is :accepted(reading) { reading } else { none }
}

// Whether the rod of each of `overloads` is overloaded, as is each one that was `before`.
pub spec fn has_raised(board: Board, before: Board, overloads: [Reading]) -> Bool {
  (every overload in overloads { board.level(overload.rod) == :overloaded }) and every rod: u16 {
    if before.level(rod) == :overloaded { board.level(rod) == :overloaded }
  }
}

// Brings the board up to date with a round. An overload often arrives before the frames ahead of it
// are accepted, so this waits for the round's end, and then takes everything in frame order.
pub fn close(page: Page, edit board: Board, take stopped: Stop?) -> Round {
  claim result.stopped == old stopped
  claim result.readings == page.settled.filter_map(each => accepted_in(each.outcome))
  claim every sequence: u64 {
    if page.keeps(sequence, is_sound: true) { result.accepts(sequence) }
  }

  claim every overload: Reading { result.overloads.has(overload) == page.reports(overload) }
  claim has_raised(board, old board, result.overloads)
  claim board.settings() == (old board).settings()

  var round = Round { stopped }, raised = 0
  alarms = page.alarms.keys().sorted_by(alarm => alarm.index)

  for each in page.settled {
    invariant round.stopped == old stopped and has_raised(board, old board, round.overloads)
    invariant round.overloads == alarms[..raised].map(alarm => alarm.overload)

    while raised < alarms.size and alarms[raised].index <= each.index {
      round.report(alarms[raised].overload, edit board)
      raised += 1
    }

    match each.outcome {
      :accepted(reading) => {
        round.readings.push(reading)
        round.add_change(board.record(reading, each.index))
      }
      :overload(reading) => round.add_change(board.record(reading, each.index))
      :uncalibrated(frame) => round.uncalibrated.push(frame)
      :lost(stretch) => {
        round.add_loss(stretch)
        board.restart_calm_counts()
      }
    }
  }

  for alarm in alarms[raised..] { round.report(alarm.overload, edit board) }

  // These keep the proof that every alarm is reported quick.
  prove round.overloads == alarms.map(alarm => alarm.overload)
  prove every alarm in page.alarms { alarms.has(alarm) and round.overloads.has(alarm.overload) }
  round
}

fn Round.report(edit self, overload: Reading, edit board: Board) {
  @overloads.push(overload)
  @add_change(board.raise(overload))
}

fn Round.add_change(edit self, change: LevelChange?) {
  if change is some(made) { @changes.push(made) }
}

fn Round.add_loss(edit self, stretch: Stretch) {
  if edit @lost.last() is some(before) and before.last +% 1 == stretch.first {
    before.last = stretch.last
  } else {
    @lost.push(stretch)
  }
}
