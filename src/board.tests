import ./rod { Rod }

fn gauge(id: u16) -> Rod { Rod { id, offset: 0, scale: 1, proof_load: 100 } }

fn new_board(warning_share: WarningShare = 80, calm_count: CalmCount = 2) -> Board {
  Board.new(Rods.new([gauge(2), gauge(1)]), warning_share, calm_count, silence_limit: 4)
}

fn reading(tension: Kilonewtons, rod: u16 = 1) -> Reading {
  Reading { rod, sequence: 7, counts: 0, tension, proof_load: 100 }
}

// Rod 1's level after each of these readings.
fn Board.levels_after(edit self, tensions: [Kilonewtons]) -> List<Level> {
  tensions.map(tension => {
    _ = @record(reading(tension), 0)
    @list(0)[0].level
  })
}

test "a new board lists its rods by id, with nothing known" {
  unseen = RodStatus { rod: 1, level: :unseen, latest: none, peak: none, is_silent: false }
  expect new_board().list(0) == [unseen, RodStatus { ..unseen, rod: 2 }]
}

test "a warning begins at the share, and ends after the calm count in a row" {
  var board = new_board()
  expect board.levels_after([79.999, 80, 79, 85, 79, 79, 79])
    == [:normal, :warning, :warning, :warning, :warning, :normal, :normal]
}

test "the settings work at their ends" {
  var strict = new_board(warning_share: 1, calm_count: 1)
  expect strict.levels_after([0.999, 1, 0.999]) == [:normal, :warning, :normal]

  var lax = new_board(warning_share: 100, calm_count: Int.max_value())
  expect lax.levels_after([99.999, 100, 0, 0]) == [:normal, :warning, :warning, :warning]
}

test "the share is exact for the largest tensions" {
  var board = new_board()
  heavy = Reading { ..reading(3_200_000_000_000_000), proof_load: 4_000_000_000_000_000 }
  expect board.record(Reading { ..heavy, tension: heavy.tension - 0.001 }, 1)?.level == :normal
  expect board.record(heavy, 2)?.level == :warning
}

test "a loss restarts a calm count, and doesn't bring a warning back" {
  var board = new_board()
  expect board.levels_after([90, 50]) == [:warning, :warning]
  board.restart_calm_counts()
  expect board.levels_after([50, 50]) == [:warning, :normal]
  board.restart_calm_counts()
  expect board.levels_after([50]) == [:normal]
}

test "an overload sets the peak before it's settled, and the level for good" {
  var board = new_board()
  change = board.raise(reading(120)) else panic("the level changed")
  expect "{change}" == "rod 1 became overloaded at frame 7"
  expect board.list(0)[0] is RodStatus { level: :overloaded, latest: none, peak: some(120), .. }
  expect board.raise(reading(110)) is none
  expect board.levels_after([90, 50, 50, 50]).all(level => level == :overloaded)
  expect board.list(0)[0].peak == 120
}

test "a slack rod's peak is negative" {
  var board = new_board()
  _ = board.levels_after([-3, -5])
  expect board.list(0)[0].peak == -3
}

test "a rod is silent from the limit after its latest reading, or after the start" {
  var board = new_board()
  _ = board.record(reading(50), index: 1)
  expect board.list(3).map(status => status.is_silent) == [false, false]
  expect board.list(5).map(status => status.is_silent) == [false, true]
  expect board.list(6).map(status => (status.is_silent, status.level))
    == [(true, :normal), (true, :unseen)]
}
